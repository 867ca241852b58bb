// The slow and obvious version, written from the spec's words. It calls none of the package's code.

import ./division { Piece, Stretch }

pub fn greedy_pieces(reference: [u8], sequence: [u8]) -> List<Piece> {
  var pieces = List<Piece>(), at = 0
  while at < sequence.size {
    var best = 0, longest = 0
    for start in 0..reference.size {
      var size = 0
      while reference.get(start + size) is some(item) and sequence.get(at + size) == item {
        size += 1
      }

      if size > longest { (best, longest) = (start, size) }
    }

    if longest > 0 {
      pieces.push(:copied(Stretch { start: best, end: best + longest }))
    } else if edit pieces.last() is some(:literals(run)) {
      run.push(sequence[at])
    } else {
      pieces.push(:literals([sequence[at]]))
    }

    at += max(longest, 1)
  }

  pieces
}

// Each piece takes a position in the sequence and a source, and each literal takes a byte. The
// literals' sources are numbered on from the end of the reference.
pub fn divided_size(reference: [u8], pieces: [Piece]) -> Int {
  var length = 0, literal_count = 0, largest_source = 0
  for piece in pieces {
    match piece {
      :copied(stretch) => {
        largest_source = max(largest_source, stretch.start)
        length += stretch.end - stretch.start
      }
      :literals(run) => {
        largest_source = reference.size + literal_count
        literal_count += run.size
        length += run.size
      }
    }
  }

  pieces.size * (width(length) + width(largest_source)) + literal_count
}

// The stretches that a member copies, which are none if it's smaller when stored plainly.
pub fn stored_stretches(reference: [u8], sequence: [u8]) -> List<Stretch> {
  pieces = greedy_pieces(reference, sequence)
  if sequence.size < divided_size(reference, pieces) { return [] }
  pieces.filter_map(piece => if piece is :copied(stretch) { some(stretch) } else { none })
}

table width(largest: Int) -> Int {
  0..=0xff               => 1
  0x100..=0xffff         => 2
  0x1_0000..=0xffff_ffff => 4
  else                   => 8
}
