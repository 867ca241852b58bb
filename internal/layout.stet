// The README's layout of the saved bytes, in the words that the claims use. As in rules.stet, none
// of this ever runs, and it calls none of the package's code.

import crc
import ./division { Piece }
import ./rules { ends_of, fits, greedy_pieces, literals_of, size_if_divided, sources_of }

// The bytes for this reference, with these sequences under these names.
pub spec fn saved_bytes(reference: [u8], sequences: [[u8]], names: [Text?]) -> [u8] {
  require names.size == sequences.size and fits(reference)
  require every sequence in sequences { fits(sequence) }

  sealed(contents(reference, names, sequences.map(sequence => form_of(reference, sequence))))
}

// Whether the bytes are the original ones cut short, with more appended, or with one changed.
pub spec fn is_spoiled(bytes: [u8], original: [u8]) -> Bool {
  opaque

  if bytes.size == original.size {
    any at in 0..bytes.size {
      bytes[at] != original[at] and bytes == original.with_item_at(at, bytes[at])
    }
  } else {
    bytes.is_prefix_of(original) or original.is_prefix_of(bytes)
  }
}

// The version that the bytes say they have, if they begin with the mark and a version.
pub spec fn version_of(bytes: [u8]) -> Int? {
  if mark().is_prefix_of(bytes) and bytes.size >= 12 { big_endian(bytes[8..12]) } else { none }
}

pub spec fn mark() -> [u8] { [u8(0x89)] + "VARIANT".bytes }
pub spec fn header() -> [u8] { mark() + number(1, 4) }

// Puts the mark and the version in front, and the checksum behind.
pub spec fn sealed(inside: [u8]) -> [u8] {
  header() + inside + number(crc.crc32_of(0, header() + inside), 4)
}

// A form is the bytes of a member that follow its name.
pub spec fn contents(reference: [u8], names: [Text?], forms: [[u8]]) -> [u8] {
  require names.size == forms.size

  sized(reference) + number(forms.size, 8) + first_members(names, forms, forms.size)
}

pub spec fn first_members(names: [Text?], forms: [[u8]], count: Int) -> [u8] {
  require 0 <= count <= forms.size == names.size

  range_list(0, count).flat_map(id => name(names[id]) + forms[id])
}

pub spec fn name(given: Text?) -> [u8] {
  if given is some(text) { sized(text.bytes) } else { sized([]) }
}

pub spec fn form_of(reference: [u8], sequence: [u8]) -> [u8] {
  require fits(reference) and fits(sequence)

  if sequence.size < size_if_divided(reference, sequence) {
    plain(sequence)
  } else {
    divided(reference, greedy_pieces(reference, sequence))
  }
}

pub spec fn plain(sequence: [u8]) -> [u8] { [u8(0)] + sized(sequence) }

pub spec fn divided(reference: [u8], pieces: [Piece]) -> [u8] {
  [u8(1)]
    + number(pieces.size, 8)
    + table_of(ends_of(pieces))
    + table_of(sources_of(reference, pieces))
    + sized(literals_of(pieces))
}

pub spec fn table_of(numbers: [Int]) -> [u8] {
  [width_of(numbers)] + cells(numbers, width_of(numbers))
}

pub spec fn width_of(numbers: [Int]) -> u8 {
  if numbers.all(value => value <= 0xff) { return 1 }
  if numbers.all(value => value <= 0xffff) { return 2 }
  if numbers.all(value => value <= 0xffff_ffff) { return 4 }
  8
}

pub spec fn cells(numbers: [Int], width: u8) -> [u8] {
  numbers.flat_map(value => number(value, width))
}

pub spec fn sized(bytes: [u8]) -> [u8] { number(bytes.size, 8) + bytes }

// No number in the layout is negative, but a definition has to cover every value.
pub spec fn number(value: Int, width: u8) -> [u8] { big_endian_bytes(max(value, 0), width) }
