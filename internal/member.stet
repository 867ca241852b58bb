// One sequence of a collection, in whichever form is smaller.

import ./division { Division, Piece, divide }
import ./index { Index, Reference }
import ./rules { fits, greedy_pieces, size_if_divided, size_if_stored }

pub type Member = plain(List<u8>) | divided(Division)

// The sequence that the member was made from.
pub spec fn Member.sequence(self) -> [u8] {
  match self {
    :plain(bytes) => bytes
    :divided(division) => division.sequence
  }
}

// Whether the member is stored as the rules say that it should be, against this reference.
pub spec fn Member.is_against(self, reference: Reference) -> Bool {
  fits(@sequence()) and match self {
    :plain(bytes) => bytes.size < size_if_divided(reference, bytes)
    :divided(division) => division.reference == reference
      and division.pushed == greedy_pieces(reference, division.sequence)
  }
}

// Whether the member could be read, and any copies in it are from this reference.
pub spec fn Member.refers_to(self, reference: Reference) -> Bool {
  fits(@sequence()) and if self is :divided(division) { division.reference == reference }
}

// Whether two members have the same sequence, and store it in the same way.
pub spec fn Member.is_like(self, other: Member) -> Bool {
  @sequence() == other.sequence() and match self {
    :plain(_) => other is :plain(_)
    :divided(ours) => other is :divided(theirs)
      and ours.reference == theirs.reference
      and ours.pushed == theirs.pushed
  }
}

pub fn Member.new(index: Index, sequence: [u8]) -> Member {
  claim result.is_against(index.reference) and result.sequence() == sequence
  claim result.stored_size() <= sequence.size
  claim never panics

  division = divide(index, sequence, budget: sequence.size)
  match take division {
    some(divided) => :divided(divided)
    none => :plain(copy sequence)
  }
}

// Returns a copy for another collection, whose reference has the same bytes.
pub fn Member.copy_sharing(self, reference: Reference) -> Member {
  proved require @refers_to(reference)

  match self {
    :plain(bytes) => :plain(bytes)
    :divided(division) => :divided(division.copy_sharing(reference))
  }
}

// Whether it's stored just as `Member.new` would store its sequence.
pub fn Member.keeps_rules(self, index: Index) -> Bool {
  proved require @refers_to(index.reference)
  claim result == (@is_against(index.reference) and @stored_size() <= @sequence().size)
  claim never panics

  match self {
    :plain(bytes) => divide(index, bytes, budget: bytes.size) is none
    :divided(division) => division.stored_size() <= division.length() and division.is_greedy(index)
  }
}

pub fn Member.length(self) -> Size {
  match self {
    :plain(bytes) => bytes.size
    :divided(division) => division.length()
  }
}

pub fn Member.stored_size(self) -> Int {
  match self {
    :plain(bytes) => bytes.size
    :divided(division) => division.stored_size()
  }
}

// The bytes that it would take if it were stored against the index's reference. This unpacks it.
pub fn Member.size_against(self, index: Index) -> Int {
  proved require fits(@sequence())
  claim result == size_if_stored(index.reference, @sequence())
  claim never panics

  sequence = @slice(0, @length())
  divide(index, sequence, budget: sequence.size)?.stored_size() else sequence.size
}

pub fn Member.at(self, position: Size) -> u8 {
  proved require position < @length()
  claim result == @sequence()[position]

  match self {
    :plain(bytes) => bytes[position]
    :divided(division) => division.at(position)
  }
}

pub fn Member.slice(self, start: Size, end: Size) -> List<u8> {
  proved require start <= end <= @length()
  claim result == @sequence()[start..end]

  match self {
    :plain(bytes) => copy bytes[start..end]
    :divided(division) => division.slice(start, end)
  }
}

pub fn Member.pieces(self) -> List<Piece>? {
  match self {
    :plain(_) => none
    :divided(division) => division.pieces()
  }
}
