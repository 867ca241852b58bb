// A sequence that's divided into stretches copied from a reference, and runs of literals.

part proofs/greedy, proofs/sizes, proofs/tables

import ./index { Index, Reference }
import ./numbers { Numbers }
import ./rules {
  divided_size, ends_of, first_piece, fits, greedy_pieces, literal_count, literals_of, match_size,
  size_of, sources_of, table_size,
}

pub type Piece = copied(Stretch) | literals(List<u8>)

// The positions of the reference from start up to, but not including, end.
pub data Stretch { start: Size, end: Size }

// Piece i ends at position ends[i] of the sequence, and its bytes begin at sources[i]. A source
// counts through the reference and then on through the literals, so a piece needs no tag.
pub type Division {
  pub readonly reference: Reference,
  pub readonly ends: Numbers = Numbers.new(),
  pub readonly sources: Numbers = Numbers.new(),
  pub readonly literals: List<u8> = [],
  // These two are only for proofs, and take no room. `sequence` is the bytes that were divided.
  // `pushed` is the pieces that `push_copy` and `push_literals` added, in order. The tables encode
  // them, but this is the form that the rules use, so claims can compare it with `greedy_pieces`.
  pub readonly sequence: ProofOnly<List<u8>> = proof_only([]),
  pub readonly pushed: ProofOnly<List<Piece>> = proof_only([]),
}
  // The pieces spell out the sequence that was divided.
  claim @sources.size() == @ends.size() and @length() == @sequence.size
  claim every piece in 0..@ends.size() { @spells(piece) }

  // The tables hold the pieces that were pushed.
  claim @pushed.size == @ends.size() and every i, piece in @pushed { @holds(i, piece) }
  claim @ends.values() == ends_of(@pushed) and @sources.values() == sources_of(@reference, @pushed)
  claim @literals.size == literal_count(@pushed) and @literals == literals_of(@pushed)

// Whether row i of the tables encodes this piece: a copy of that stretch, or that run of literals.
// This ties the tables to `pushed`, and so says how the sequence is divided.
spec fn Division.holds(self, i: Int, piece: Piece) -> Bool {
  require 0 <= i < @ends.size() == @sources.size()

  (source, start, end) = (@sources.at(i), @start_of(i), @ends.at(i))
  size_of(piece) == end - start and match piece {
    :copied(stretch) => source == stretch.start < stretch.end <= @reference.size
    :literals(run) => source >= @reference.size and appears_at(@sequence, run, start)
  }
}

// Whether a piece's part of the sequence is what's found at its source. This ties the tables to
// `sequence`, and so says that reading gives the right bytes, however they're divided.
spec fn Division.spells(self, piece: Int) -> Bool {
  require 0 <= piece < @ends.size() == @sources.size()

  (source, start, end) = (@sources.at(piece), @start_of(piece), @ends.at(piece))
  start < end <= @sequence.size
    and if source < @reference.size {
      appears_at(@reference, @sequence[start..end], source)
    } else {
      appears_at(@literals, @sequence[start..end], source - @reference.size)
    }
}

// Divides the sequence greedily, or returns none as soon as that takes more bytes than the budget.
pub fn divide(index: Index, sequence: [u8], budget: Size) -> Division? {
  claim if result is some(done) {
    done.reference == index.reference and done.sequence == sequence
  }

  spec greedy = greedy_pieces(index.reference, sequence)
  claim if result is some(done) { done.pushed == greedy and done.stored_size() <= budget }
  claim (result is none) == (divided_size(index.reference, greedy) > budget)
  claim never panics
  claim terminates

  var division = Division { reference: index.reference }
  while division.length() < sequence.size {
    invariant division.sequence.is_prefix_of(sequence) and division.reference == index.reference
    invariant greedy
      == division.pushed + greedy_pieces(index.reference, sequence[division.length()..])
    decreases sequence.size - division.length()

    rest = sequence[division.length()..]
    spec before = division.pushed
    spec piece = first_piece(index.reference, rest)
    if index.best_start(rest) is some(start) {
      // Measuring the match here means that reading back doesn't depend on the search being right.
      division.push_copy(start, index.reference[start..].common_prefix(rest).size)
    } else {
      division.push_literals(rest[..1 + index.count_absent(rest[1..])])
    }

    prove division.pushed == before + [piece]
    prove sequence[division.length()..] == rest[size_of(piece)..]
    proof size_never_falls(
      index.reference,
      division.pushed,
      greedy_pieces(index.reference, rest[size_of(piece)..]),
    )
    if division.stored_size() > budget { return none }
  }

  division.shrink_to_fit()
  division
}

// Returns the division that has these tables and literals, or none if they don't describe one. Its
// pieces needn't be the greedy ones.
pub fn Division.from_tables(
  reference: Reference,
  ends: Numbers,
  sources: Numbers,
  literals: [u8],
) -> Division? {
  require ends.size() == sources.size()
  claim if result is some(done) { done.has_tables(reference, ends, sources, literals) }
  claim every other: Division {
    if other.has_tables(reference, ends, sources, literals) {
      result is some(done) and done.pushed == other.pushed and done.sequence == other.sequence
    }
  }

  claim never panics

  var division = Division { reference }
  for piece in 0..ends.size() {
    invariant division.reference == reference and fits(division.sequence)
    invariant division.ends.values() == ends.values()[..piece]
    invariant division.sources.values() == sources.values()[..piece]
    invariant division.literals.is_prefix_of(literals)
    invariant every other: Division {
      if other.has_tables(reference, ends, sources, literals) {
        division.literals.size == literal_count(other.pushed[..piece])
      }
    }

    (source, size) = (sources.at(piece), ends.at(piece) - division.length())
    used = division.literals.size
    prove every other: Division {
      if other.has_tables(reference, ends, sources, literals) {
        after = literal_count(other.pushed[..piece + 1])
        size > 0
          and ends.at(piece) <= Size.max_items()
          and if source + size <= reference.size {
            after == used
          } else {
            source == reference.size + used and used + size == after <= literals.size
          }
      }
    } by {
      source_is_valid(other, piece)
    }

    // A sequence that's too long for any list can't have been added, and could never be read.
    if size <= 0 or ends.at(piece) > Size.max_items() { return none }

    if source + size <= reference.size {
      division.push_copy(source, size)
    } else if source == reference.size + used and used + size <= literals.size {
      division.push_literals(literals[used..used + size])
    } else {
      return none
    }
  }

  if division.literals.size < literals.size { return none }
  prove every other: Division {
    if other.has_tables(reference, ends, sources, literals) {
      division.pushed == other.pushed and division.sequence == other.sequence
    }
  } by {
    tables_settle_pieces(division, other)
  }

  division.shrink_to_fit()
  division
}

pub spec fn Division.has_tables(
  self,
  reference: Reference,
  ends: Numbers,
  sources: Numbers,
  literals: [u8],
) -> Bool {
  @reference == reference
    and fits(@sequence)
    and @ends.values() == ends.values()
    and @sources.values() == sources.values()
    and @literals == literals
}

// Returns a copy that points to this reference, which has the same bytes as its own. An ordinary
// copy would read the same, but would keep a second reference in memory.
pub fn Division.copy_sharing(self, reference: Reference) -> Division {
  proved require reference == @reference

  Division { ..self, reference }
}

// Whether these are the pieces that `divide` would make. Which piece comes next depends only on its
// own bytes and the one after them, so this never unpacks more, however long the sequence is.
pub fn Division.is_greedy(self, index: Index) -> Bool {
  proved require index.reference == @reference and fits(@sequence)

  spec greedy = greedy_pieces(@reference, @sequence)
  claim result == (@pushed == greedy)
  claim never panics
  claim terminates

  var text = List<u8>()
  for piece in 0..@ends.size() {
    invariant greedy == @pushed[..piece] + greedy_pieces(@reference, @sequence[@start_of(piece)..])

    bytes = @bytes_of(piece)
    text.clear()
    text.reserve_exact(min(bytes.size + 1, @length()))
    text.extend(bytes)
    if piece + 1 < @ends.size() { text.push(@bytes_of(piece + 1)[0]) }

    spec rest = @sequence[@start_of(piece)..]
    prove text == rest[..min(bytes.size + 1, rest.size)]
    proof first_piece_is_local(@reference, rest, bytes.size)
    prove greedy[piece] == first_piece(@reference, rest)
    if not @is_first_piece(piece, index, text) { return false }
    prove @pushed[piece] == first_piece(@reference, rest)
    prove @sequence[@start_of(piece + 1)..] == rest[size_of(@pushed[piece])..]
  }

  true
}

// Whether `divide` would begin a text with this piece, given that the text begins with its bytes.
fn Division.is_first_piece(self, piece: Int, index: Index, text: [u8]) -> Bool {
  proved require 0 <= piece < @ends.size() and index.reference == @reference
  proved require @bytes_of(piece).is_prefix_of(text)
  claim result == (@pushed[piece] == first_piece(@reference, text))
  claim never panics

  (source, size) = (@sources.at(piece), @bytes_of(piece).size)
  if not @is_copy(source) { return index.count_absent(text) == size }
  index.best_start(text) == source and @reference[source..].common_prefix(text).size == size
}

fn Division.push_copy(edit self, start: Size, size: Size) {
  require size > 0 and start + size <= @reference.size
  claim @sequence == old @sequence + @reference[start..start + size]
  claim @pushed == old @pushed + [Piece.copied(Stretch { start, end: start + size })]

  proof one_more_piece(@reference, @pushed, :copied(Stretch { start, end: start + size }))
  @ends.push(@length() + size)
  @sources.push(start)
  @sequence = proof_only(@sequence + @reference[start..start + size])
  @pushed = proof_only(@pushed + [Piece.copied(Stretch { start, end: start + size })])
}

fn Division.push_literals(edit self, bytes: [u8]) {
  require not bytes.is_empty()
  claim @sequence == old @sequence + bytes and @pushed == old @pushed + [Piece.literals(bytes)]

  proof one_more_piece(@reference, @pushed, :literals(bytes))
  @ends.push(@length() + bytes.size)
  @sources.push(@reference.size + @literals.size)
  @literals.extend(bytes)
  @sequence = proof_only(@sequence + bytes)
  @pushed = proof_only(@pushed + [Piece.literals(bytes)])
}

// Frees the room that was set aside for later pieces.
fn Division.shrink_to_fit(edit self) {
  claim identical(self, old self)

  @ends.shrink_to_fit()
  @sources.shrink_to_fit()
  @literals.shrink_to_fit()
}

// The bytes that it holds.
pub fn Division.stored_size(self) -> Int {
  claim result == divided_size(@reference, @pushed)

  @ends.stored_size() + @sources.stored_size() + @literals.size
}

// The number of bytes in the sequence.
pub fn Division.length(self) -> Size { @start_of(@ends.size()) }

pub fn Division.at(self, position: Size) -> u8 {
  proved require position < @length()
  claim result == @sequence[position]
  claim never panics

  piece = @piece_at(position)
  @bytes_of(piece)[position - @start_of(piece)]
}

// Reads only the pieces that the slice touches.
pub fn Division.slice(self, start: Size, end: Size) -> List<u8> {
  proved require start <= end <= @length()
  claim result == @sequence[start..end]
  claim never panics

  var out = List<u8>()
  out.reserve_exact(end - start)
  var piece = @piece_at(start)
  while start + out.size < end {
    invariant start + out.size == end
      or (piece < @ends.size() and @start_of(piece) <= start + out.size <= @ends.at(piece))

    at = start + out.size
    out.extend(@bytes_of(piece)[at - @start_of(piece)..].first_items(end - at))
    piece += 1
  }

  out
}

pub fn Division.pieces(self) -> List<Piece> {
  claim result == @pushed

  List.filled_by(@ends.size(), piece => {
    start = @sources.at(piece)
    bytes = @bytes_of(piece)
    if @is_copy(start) {
      Piece.copied(Stretch { start, end: start + bytes.size })
    } else {
      Piece.literals(copy bytes)
    }
  })
}

// Whether one copied stretch starts at or before one position and ends at or after another. The
// first has to be inside the reference, which is what leaves out the literals.
pub fn Division.has_stretch(self, starts_by: Size, reaches: Size) -> Bool {
  claim result == any piece in 0..@ends.size() {
    @sources.at(piece) <= starts_by and @source_end(piece) >= reaches
  }

  for piece in 0..@ends.size() {
    if @sources.at(piece) <= starts_by and @source_end(piece) >= reaches { return true }
  }

  false
}

// The first piece that ends after the position, or the number of pieces if none does.
fn Division.piece_at(self, position: Size) -> Size {
  claim result <= @ends.size() and @start_of(result) <= position
  claim result == @ends.size() or position < @ends.at(result)

  var low = 0, high: Int = @ends.size()
  while low < high {
    middle = (low + high) / 2
    if @ends.at(middle) <= position { low = middle + 1 } else { high = middle }
  }

  low
}

// Where a piece starts in the sequence.
fn Division.start_of(self, piece: Int) -> Size {
  require 0 <= piece <= @ends.size()
  claim never panics

  if piece == 0 { 0 } else { @ends.at(piece - 1) }
}

// Whether the piece with this source is copied from the reference. If not, it's a run of literals.
inline fn Division.is_copy(self, source: Size) -> Bool { source < @reference.size }

fn Division.source_end(self, piece: Int) -> Int {
  require 0 <= piece < @ends.size()
  claim never panics

  @sources.at(piece) + (@ends.at(piece) - @start_of(piece))
}

fn Division.bytes_of(self, piece: Int) -> [u8] {
  proved require 0 <= piece < @ends.size()
  claim result == @sequence[@start_of(piece)..@ends.at(piece)]

  source = @sources.at(piece)
  size = @ends.at(piece) - @start_of(piece)
  if @is_copy(source) {
    @reference[source..source + size]
  } else {
    @literals[source - @reference.size..source - @reference.size + size]
  }
}
