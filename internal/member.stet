// One sequence of a collection, in whichever form is smaller. Each call has to be given the
// reference that the member was made from.

import ./division { Division, Piece, divide }
import ./index { Index }

pub type Member = plain(List<u8>) | divided(Division)

pub fn Member.new(reference: [u8], index: Index, sequence: [u8]) -> Member {
  division = divide(reference, index, sequence, budget: sequence.size)
  match take division {
    some(divided) => :divided(divided)
    none => :plain(copy sequence)
  }
}

pub fn Member.length(self) -> Size {
  match self {
    :plain(bytes) => bytes.size
    :divided(division) => division.length()
  }
}

pub fn Member.stored_size(self) -> Int {
  match self {
    :plain(bytes) => bytes.size
    :divided(division) => division.stored_size()
  }
}

pub fn Member.at(self, reference: [u8], position: Size) -> u8 {
  require position < @length()

  match self {
    :plain(bytes) => bytes[position]
    :divided(division) => division.at(reference, position)
  }
}

pub fn Member.slice(self, reference: [u8], start: Size, end: Size) -> List<u8> {
  require start <= end <= @length()

  match self {
    :plain(bytes) => copy bytes[start..end]
    :divided(division) => division.slice(reference, start, end)
  }
}

pub fn Member.pieces(self, reference: [u8]) -> List<Piece>? {
  match self {
    :plain(_) => none
    :divided(division) => division.pieces(reference)
  }
}
