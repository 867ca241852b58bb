// The rules of SPEC.md and NOTES.md, in the words that the claims use. None of this ever runs, and
// it calls none of the package's code, so a slip in the code can't change the rules too.

import ./division { Piece, Stretch }

// The number of items at the beginning of the text that match the reference from this start on.
pub spec fn match_size(reference: [u8], start: Int, text: [u8]) -> Int {
  opaque

  require 0 <= start <= reference.size
  claim 0 <= result <= min(text.size, reference.size - start)
  claim every at in 0..result { reference[start + at] == text[at] }
  claim result == min(text.size, reference.size - start)
    or reference[start + result] != text[result]

  size = min(text.size, reference.size - start)
  range_list(0, size).find_where(at => reference[start + at] != text[at]) else size
}

// Whether the longest match for the beginning of the text starts here, and no earlier one ties.
pub spec fn is_best_start(reference: [u8], start: Int, text: [u8]) -> Bool {
  0 <= start < reference.size
    and match_size(reference, start, text) > 0
    and (every earlier in 0..start {
      match_size(reference, earlier, text) < match_size(reference, start, text)
    })
    and every later in start..reference.size {
      match_size(reference, later, text) <= match_size(reference, start, text)
    }
}

// The start of the longest match among the first few starts, and the earliest on a tie.
spec fn best_among(reference: [u8], count: Int, text: [u8]) -> Int {
  opaque

  require 0 < count <= reference.size
  claim 0 <= result < count
  claim every other in 0..count {
    match_size(reference, other, text) + Int(other < result) <= match_size(reference, result, text)
  }

  if count == 1 { return 0 }
  best = best_among(reference, count - 1, text)
  if match_size(reference, count - 1, text) > match_size(reference, best, text) {
    count - 1
  } else {
    best
  }
}

// The items that a piece stands for.
pub spec fn items_of(piece: Piece, reference: [u8]) -> [u8] {
  match piece {
    :copied(stretch) => reference.slice(stretch.start, stretch.end) else []
    :literals(run) => run
  }
}

pub spec fn size_of(piece: Piece) -> Int {
  match piece {
    :copied(stretch) => stretch.end - stretch.start
    :literals(run) => run.size
  }
}

// Whether a program could hold these items. A proof's own lists have no limit.
pub spec fn fits(items: [u8]) -> Bool { items.size <= Size.max_items() }

// The piece that a text begins with: its best match, or else all its first items that the reference
// has nowhere.
pub spec fn first_piece(reference: [u8], text: [u8]) -> Piece {
  opaque

  require fits(reference) and fits(text) and text.size > 0
  claim 0 < size_of(result) <= text.size and items_of(result, reference) == text[..size_of(result)]
  claim match result {
    :copied(stretch) => is_best_start(reference, stretch.start, text)
      and size_of(result) == match_size(reference, stretch.start, text)
    :literals(run) => (every item in run { not reference.has(item) })
      and (run.size == text.size or reference.has(text[run.size]))
  }

  found = reference.find(text[0])
    else return :literals(text[..text.find_where(item => reference.has(item)) else text.size])

  prove match_size(reference, found, text) > 0
  start = best_among(reference, reference.size, text)
  :copied(Stretch { start, end: start + match_size(reference, start, text) })
}

// The greedy division of a sequence.
pub spec fn greedy_pieces(reference: [u8], sequence: [u8]) -> [Piece] {
  opaque

  require fits(reference) and fits(sequence)
  decreases sequence.size
  claim result.flat_map(piece => items_of(piece, reference)) == sequence

  if sequence.is_empty() { return [] }
  piece = first_piece(reference, sequence)
  [piece] + greedy_pieces(reference, sequence[size_of(piece)..])
}

// The bytes that a table takes, with each number as wide as its largest needs.
pub spec fn table_size(numbers: [Int]) -> Int {
  if numbers.all(number => number <= 0xff) { return numbers.size }
  if numbers.all(number => number <= 0xffff) { return 2 * numbers.size }
  if numbers.all(number => number <= 0xffff_ffff) { return 4 * numbers.size }
  8 * numbers.size
}

// Whether a search index may take this many bytes: a number for each position of the reference, and
// at most a fifteenth more.
pub spec fn is_index_size(reference: [u8], size: Int) -> Bool {
  positions = table_size(range_list(0, reference.size))
  positions <= size <= positions + positions / 15
}

pub spec fn literal_count(pieces: [Piece]) -> Int {
  claim result >= 0

  pieces.sum(piece => if piece is :literals(run) { run.size } else { 0 })
}

// All the pieces' literals, in order.
pub spec fn literals_of(pieces: [Piece]) -> [u8] {
  pieces.flat_map(piece => if piece is :literals(run) { run } else { [] })
}

// Where each piece ends in the sequence.
pub spec fn ends_of(pieces: [Piece]) -> [Int] {
  range_list(0, pieces.size).map(i => pieces[..i + 1].sum(piece => size_of(piece)))
}

// Where each piece's items are found, counting through the reference and then the literals.
pub spec fn sources_of(reference: [u8], pieces: [Piece]) -> [Int] {
  range_list(0, pieces.size).map(i => match pieces[i] {
    :copied(stretch) => Int(stretch.start)
    :literals(_) => reference.size + literal_count(pieces[..i])
  })
}

// The bytes that pieces take: two numbers for each piece, and a byte for each literal.
pub spec fn divided_size(reference: [u8], pieces: [Piece]) -> Int {
  opaque

  table_size(ends_of(pieces)) + table_size(sources_of(reference, pieces)) + literal_count(pieces)
}

// The bytes that a sequence would take if it were divided, whether it is or not.
pub spec fn size_if_divided(reference: [u8], sequence: [u8]) -> Int {
  require fits(reference) and fits(sequence)

  divided_size(reference, greedy_pieces(reference, sequence))
}

// The bytes that a sequence takes as a member, in whichever form is smaller.
pub spec fn size_if_stored(reference: [u8], sequence: [u8]) -> Int {
  require fits(reference) and fits(sequence)

  min(sequence.size, size_if_divided(reference, sequence))
}

// The total size, with no index, of a collection that has this reference and these members.
pub spec fn total_if_stored(reference: [u8], sequences: [[u8]]) -> Int {
  require fits(reference) and every sequence in sequences { fits(sequence) }

  reference.size + sequences.sum(sequence => size_if_stored(reference, sequence))
}

// Whether this id of ours has the first of their names that we have too.
pub spec fn is_first_shared(ours: [Text?], theirs: [Text?], id: Int) -> Bool {
  0 <= id < ours.size
    and theirs.find_where(name => name is not none and ours.has(name)) is some(first)
    and ours[id] == theirs[first]
}
