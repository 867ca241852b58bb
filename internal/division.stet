// A sequence that's divided into stretches copied from a reference, and runs of literals.

import ./index { Index }
import ./numbers { Numbers }

pub type Piece = copied(Stretch) | literals(List<u8>)

// The positions of the reference from start up to, but not including, end.
pub data Stretch { start: Size, end: Size }

// Piece i ends at position ends[i] of the sequence, and its bytes begin at sources[i]. A source
// counts through the reference and then on through the literals, so a piece needs no tag. A
// Division has no copy of its reference, so each call has to be given the one it was made from.
pub type Division { ends: Numbers, sources: Numbers, literals: List<u8> }

// Divides the sequence greedily, or returns none as soon as that takes more bytes than the budget.
pub fn divide(reference: [u8], index: Index, sequence: [u8], budget: Size) -> Division? {
  var division = Division { ends: Numbers.new(), sources: Numbers.new(), literals: [] }
  var at = 0
  while at < sequence.size {
    rest = sequence[at..]
    if index.best_start(reference, rest) is some(start) {
      // Measuring the match here means that reading back doesn't depend on the search being right.
      at += reference[start..].common_prefix(rest).size
      division.sources.push(start)
    } else {
      size = 1 + index.count_absent(rest[1..])
      division.sources.push(reference.size + division.literals.size)
      division.literals.extend(rest[..size])
      at += size
    }

    division.ends.push(at)
    if division.stored_size() > budget { return none }
  }

  division.ends.shrink_to_fit()
  division.sources.shrink_to_fit()
  division.literals.shrink_to_fit()
  division
}

// The bytes that it holds.
pub fn Division.stored_size(self) -> Int {
  @ends.stored_size() + @sources.stored_size() + @literals.size
}

// The number of bytes in the sequence.
pub fn Division.length(self) -> Size { @start_of(@ends.size()) }

pub fn Division.at(self, reference: [u8], position: Size) -> u8 {
  require position < @length()

  piece = @piece_at(position)
  @bytes_of(reference, piece)[position - @start_of(piece)]
}

// Reads only the pieces that the slice touches.
pub fn Division.slice(self, reference: [u8], start: Size, end: Size) -> List<u8> {
  require start <= end <= @length()

  var out = List<u8>()
  out.reserve_exact(end - start)
  var piece = @piece_at(start)
  while start + out.size < end {
    at = start + out.size
    out.extend(@bytes_of(reference, piece)[at - @start_of(piece)..].first_items(end - at))
    piece += 1
  }

  out
}

pub fn Division.pieces(self, reference: [u8]) -> List<Piece> {
  List.filled_by(@ends.size(), piece => {
    start = @sources.at(piece)
    bytes = @bytes_of(reference, piece)
    if start < reference.size {
      Piece.copied(Stretch { start, end: start + bytes.size })
    } else {
      Piece.literals(copy bytes)
    }
  })
}

// Whether one copied stretch starts at or before one position and ends at or after another. The
// first has to be inside the reference, which is what leaves out the literals.
pub fn Division.has_stretch(self, starts_by: Size, reaches: Size) -> Bool {
  for piece in 0..@sources.size() {
    start = @sources.at(piece)
    end = start + (@ends.at(piece) - @start_of(piece))
    if start <= starts_by and end >= reaches { return true }
  }

  false
}

// The first piece that ends after the position, or the number of pieces if none does.
fn Division.piece_at(self, position: Size) -> Size {
  var low = 0, high: Int = @ends.size()
  while low < high {
    middle = (low + high) / 2
    if @ends.at(middle) <= position { low = middle + 1 } else { high = middle }
  }

  low
}

// Where a piece starts in the sequence.
fn Division.start_of(self, piece: Int) -> Size {
  if piece == 0 { 0 } else { @ends.at(piece - 1) }
}

fn Division.bytes_of(self, reference: [u8], piece: Int) -> [u8] {
  source = @sources.at(piece)
  size = @ends.at(piece) - @start_of(piece)
  if source < reference.size {
    reference[source..source + size]
  } else {
    @literals[source - reference.size..source - reference.size + size]
  }
}
