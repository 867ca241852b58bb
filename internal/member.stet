// One sequence of a collection, in whichever form is smaller. Each call has to be given the
// reference that the member was made from.

import ./division { Division, Piece, divide }
import ./index { Index }

pub type Member = plain(List<u8>) | divided(Division)

// The sequence that the member was made from.
pub spec fn Member.sequence(self) -> [u8] {
  match self {
    :plain(bytes) => bytes
    :divided(division) => division.sequence
  }
}

// Whether the member can be read against this reference.
pub spec fn Member.fits(self, reference: [u8]) -> Bool {
  if self is :divided(division) { division.fits(reference) }
}

pub fn Member.new(reference: [u8], index: Index, sequence: [u8]) -> Member {
  claim result.fits(reference) and result.sequence() == sequence
  claim result.stored_size() <= sequence.size

  division = divide(reference, index, sequence, budget: sequence.size)
  match take division {
    some(divided) => :divided(divided)
    none => :plain(copy sequence)
  }
}

pub fn Member.length(self) -> Size {
  match self {
    :plain(bytes) => bytes.size
    :divided(division) => division.length()
  }
}

pub fn Member.stored_size(self) -> Int {
  match self {
    :plain(bytes) => bytes.size
    :divided(division) => division.stored_size()
  }
}

pub fn Member.at(self, reference: [u8], position: Size) -> u8 {
  proved require @fits(reference) and position < @length()
  claim result == @sequence()[position]

  match self {
    :plain(bytes) => bytes[position]
    :divided(division) => division.at(reference, position)
  }
}

pub fn Member.slice(self, reference: [u8], start: Size, end: Size) -> List<u8> {
  proved require @fits(reference) and start <= end <= @length()
  claim result == @sequence()[start..end]

  match self {
    :plain(bytes) => copy bytes[start..end]
    :divided(division) => division.slice(reference, start, end)
  }
}

pub fn Member.pieces(self, reference: [u8]) -> List<Piece>? {
  proved require @fits(reference)

  match self {
    :plain(_) => none
    :divided(division) => division.pieces(reference)
  }
}
