// The slow and obvious version, written from the spec's words. It calls none of the package's code.

import crc
import ./division { Piece, Stretch }

pub fn greedy_pieces(reference: [u8], sequence: [u8]) -> List<Piece> {
  var pieces = List<Piece>(), at = 0
  while at < sequence.size {
    var best = 0, longest = 0
    for start in 0..reference.size {
      var size = 0
      while reference.get(start + size) is some(item) and sequence.get(at + size) == item {
        size += 1
      }

      if size > longest { (best, longest) = (start, size) }
    }

    if longest > 0 {
      pieces.push(:copied(Stretch { start: best, end: best + longest }))
    } else if edit pieces.last() is some(:literals(run)) {
      run.push(sequence[at])
    } else {
      pieces.push(:literals([sequence[at]]))
    }

    at += max(longest, 1)
  }

  pieces
}

// Each piece takes a position in the sequence and a source, and each literal takes a byte. The
// literals' sources are numbered on from the end of the reference.
pub fn divided_size(reference: [u8], pieces: [Piece]) -> Int {
  var length = 0, literal_count = 0, largest_source = 0
  for piece in pieces {
    match piece {
      :copied(stretch) => {
        largest_source = max(largest_source, stretch.start)
        length += stretch.end - stretch.start
      }
      :literals(run) => {
        largest_source = reference.size + literal_count
        literal_count += run.size
        length += run.size
      }
    }
  }

  pieces.size * (width(length) + width(largest_source)) + literal_count
}

// A collection's total size, with its index freed.
pub fn total_size(reference: [u8], sequences: [List<u8>]) -> Int {
  reference.size + sequences.sum(
    sequence => min(sequence.size, divided_size(reference, greedy_pieces(reference, sequence)))
  )
}

// The stretches that a member copies, which are none if it's smaller when stored plainly.
pub fn stored_stretches(reference: [u8], sequence: [u8]) -> List<Stretch> {
  pieces = greedy_pieces(reference, sequence)
  if sequence.size < divided_size(reference, pieces) { return [] }
  pieces.filter_map(piece => if piece is :copied(stretch) { some(stretch) } else { none })
}

table width(largest: Int) -> Int {
  0..=0xff               => 1
  0x100..=0xffff         => 2
  0x1_0000..=0xffff_ffff => 4
  else                   => 8
}

// The rest is the README's layout. Its parts can be put together into bytes that break a rule.

pub fn saved(reference: [u8], sequences: [List<u8>], names: [Text?]) -> List<u8> {
  members = List.filled_by(sequences.size, id => {
    (name, sequence) = (names[id] else "", sequences[id])
    pieces = greedy_pieces(reference, sequence)
    if sequence.size < divided_size(reference, pieces) {
      plain_member(name, sequence)
    } else {
      divided_member(name, reference, pieces)
    }
  })

  file(reference, members.size, members.join([]))
}

pub fn file(reference: [u8], count: Int, members: [u8]) -> List<u8> {
  sealed(concat([[0x89], "VARIANT", number(1, 4), sized(reference), number(count, 8), members]))
}

pub fn sealed(body: [u8]) -> List<u8> { concat([body, number(crc.crc32(0, body), 4)]) }

pub fn plain_member(name: [u8], sequence: [u8]) -> List<u8> {
  concat([sized(name), [0], sized(sequence)])
}

pub fn divided_member(name: [u8], reference: [u8], pieces: [Piece]) -> List<u8> {
  var length = 0, ends = List<Int>(), sources = List<Int>(), literals = List<u8>()
  for piece in pieces {
    match piece {
      :copied(stretch) => {
        sources.push(stretch.start)
        length += stretch.end - stretch.start
      }
      :literals(run) => {
        sources.push(reference.size + literals.size)
        literals.extend(run)
        length += run.size
      }
    }

    ends.push(length)
  }

  concat([
    sized(name),
    [1],
    number(pieces.size, 8),
    numbers(ends),
    numbers(sources),
    sized(literals),
  ])
}

pub fn numbers(values: [Int]) -> List<u8> {
  size = width(values.max() else 0)
  concat([[u8(size)], values.flat_map(value => number(value, size))])
}

pub fn sized(bytes: [u8]) -> List<u8> { concat([number(bytes.size, 8), bytes]) }

// A negative value gives one of the largest numbers.
pub fn number(value: Int, size: Int) -> List<u8> { copy u64.wrap(value).be_bytes()[8 - size..] }
