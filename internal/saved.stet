// The bytes that a collection is saved as. README.md gives their layout.

part proofs/damage, proofs/members

import crc
import cursor { Cursor }
import ./division { Division }
import ./index { Reference }
import ./layout
import ./member { Member }
import ./names { Names }
import ./numbers { Numbers }

// No UTF-8 text begins with 0x89, so a text file is never taken for a collection.
const mark: [u8; 8] = [0x89, 'V', 'A', 'R', 'I', 'A', 'N', 'T']
const version = 1
const header_size = 12  // The mark and the version.
const checksum_size = 4

const plain_form = 0
const divided_form = 1

pub type LoadProblem = not_a_collection | unknown_version(Int) | damaged | over_limit(Int)

pub LoadProblem is Shown {
  fn text(self) -> Text {
    match self {
      :not_a_collection => "these bytes aren't a saved collection"
      :unknown_version(found) => "the saved collection has the unknown format version {found}"
      :damaged => "the saved collection is damaged"
      :over_limit(limit) => "the members' total length is over the limit of {limit}"
    }
  }
}

// What well-formed bytes hold. Its members may not be stored as the rules say.
pub data Contents { reference: Reference, members: List<Member>, names: Names }

// Whether the names, the members and the reference belong together.
pub spec fn Contents.is_whole(self) -> Bool {
  @names.by_id.size == @members.size and every member in @members { member.refers_to(@reference) }
}

// The bytes between the version and the checksum.
pub spec fn Contents.bytes(self) -> [u8] {
  require @is_whole()

  layout.contents(@reference, @names.by_id, @members.map(form_bytes))
}

pub spec fn Contents.is_like(self, other: Contents) -> Bool {
  @reference == other.reference
    and @names.by_id == other.names.by_id
    and @members.size == other.members.size
    and every id, member in @members { member.is_like(other.members[id]) }
}

// A member's bytes in the form that it has, whether or not that's the right one.
pub spec fn form_bytes(member: Member) -> [u8] {
  match member {
    :plain(bytes) => layout.plain(bytes)
    :divided(division) => layout.divided(division.reference, division.pushed)
  }
}

// ## Writing

pub fn write(reference: [u8], members: [Member], names: Names) -> List<u8> {
  require names.by_id.size == members.size
  claim result == layout.sealed(layout.contents(reference, names.by_id, members.map(form_bytes)))
  claim result.size
    <= reference.size
      + 32
      + range_list(0, members.size)
        .sum(id => members[id].stored_size() + (names.by_id[id]?.size else 0) + 27)
  claim never panics

  var out = List<u8>()
  out.extend(mark)
  out.put_be32(version)
  put_sized(edit out, reference)
  out.put_be64(u64(members.size))
  for id, member in members {
    invariant out
      == layout.header()
        + layout.sized(reference)
        + layout.number(members.size, 8)
        + layout.first_members(names.by_id, members.map(form_bytes), id)
    invariant out.size
      <= reference.size
        + 28
        + range_list(0, id)
          .sum(done => members[done].stored_size() + (names.by_id[done]?.size else 0) + 27)

    spec before = out.size
    put_sized(edit out, names.by_id[id] else "")
    put_member(edit out, member)

    // Without this step, the bound on the size takes a long search.
    prove out.size <= before + members[id].stored_size() + (names.by_id[id]?.size else 0) + 27
  }

  out.put_be32(crc.crc32(0, out))
  out
}

fn put_member(edit out: List<u8>, member: Member) {
  claim out == old out + form_bytes(member)
  claim out.size <= old out.size + member.stored_size() + 27
  claim never panics

  match member {
    :plain(bytes) => {
      out.push(plain_form)
      put_sized(edit out, bytes)
    }
    :divided(division) => {
      out.push(divided_form)
      out.put_be64(u64(division.ends.size()))
      put_table(edit out, division.ends)
      put_table(edit out, division.sources)
      put_sized(edit out, division.literals)
    }
  }
}

fn put_table(edit out: List<u8>, numbers: Numbers) {
  claim out == old out + layout.table_of(numbers.values())
  claim out.size == old out.size + 1 + numbers.stored_size()
  claim never panics

  width = numbers.width()
  out.push(width)
  for index in 0..numbers.size() {
    invariant out == old out + [width] + layout.cells(numbers.values()[..index], width)
    invariant out.size == old out.size + 1 + index * width

    put_number(edit out, numbers.at(index), width)
  }
}

fn put_number(edit out: List<u8>, number: Size, width: u8) {
  proved require (width is 1 | 2 | 4 | 8) and number < 1 << (8 * width)
  claim out == old out + layout.number(number, width)
  claim never panics

  match width {
    1 => out.push(u8(number))
    2 => out.put_be16(u16(number))
    4 => out.put_be32(u32(number))
    else => out.put_be64(u64(number))
  }
}

fn put_sized(edit out: List<u8>, bytes: [u8]) {
  claim out == old out + layout.sized(bytes)

  out.put_be64(u64(bytes.size))
  out.extend(bytes)
}

// ## Reading

// Accepts just the bytes that `write` makes. It unpacks no member, and searches nothing.
pub fn read(bytes: [u8]) -> Contents fails LoadProblem {
  claim if succeeds { result.is_whole() and bytes == layout.sealed(result.bytes()) }
  claim every other: Contents {
    if other.is_whole() and bytes == layout.sealed(other.bytes()) {
      succeeds and result.is_like(other)
    }
  }

  claim (fails :not_a_collection) == not layout.mark().is_prefix_of(bytes)
  claim (fails :unknown_version(_)) == (layout.version_of(bytes) is some(found) and found != 1)
  claim if fails :unknown_version(found) { layout.version_of(bytes) == found }
  claim never fails :over_limit(_)
  claim never panics

  if not bytes.starts_with(mark) { fail :not_a_collection }

  // The version comes before the checksum, since another version may have another kind.
  found = bytes.be32(mark.size) else fail :damaged
  if found != version { fail :unknown_version(found) }

  end = bytes.size - checksum_size
  if end < header_size or bytes.be32(end) != crc.crc32(0, bytes[..end]) { fail :damaged }

  var input = cursor.new(bytes[header_size..end])
  contents = read_contents(edit input) catch _ { fail :damaged }
  if not input.is_at_end() { fail :damaged }
  contents
}

// A field is all there, but `write` would never have made it.
type Malformed {}

fn read_contents(edit input: Cursor) -> Contents {
  claim if succeeds { result.is_whole() }
  claim if succeeds { old input.rest == result.bytes() + input.rest }
  claim every other: Contents {
    if other.is_whole() and (old input.rest).starts_with(other.bytes()) {
      succeeds and result.is_like(other) and old input.rest == other.bytes() + input.rest
    }
  }

  reference = Frozen.of(copy read_sized(edit input))
  count = read_number(edit input, 8)
  prove every other: Contents {
    if other.is_whole() and (old input.rest).starts_with(other.bytes()) {
      other.is_at(input.rest, reference, count)
    }
  } by {
    prove other.bytes()
      == layout.sized(other.reference)
        + layout.number(other.members.size, 8)
        + other.first_bytes(other.members.size)
  }

  read_members(edit input, reference, count)
}

// Nothing is reserved for the count, so a false one just runs out of bytes.
fn read_members(edit input: Cursor, reference: Reference, count: Size) -> Contents {
  claim if succeeds {
    result.is_at(old input.rest, reference, count)
      and old input.rest == result.first_bytes(count) + input.rest
  }

  claim every other: Contents {
    if other.is_at(old input.rest, reference, count) {
      succeeds and result.is_like(other) and old input.rest == other.first_bytes(count) + input.rest
    }
  }

  var members = List<Member>(), names = Names.new()
  for id in 0..count {
    invariant members.size == id and names.by_id.size == id
    invariant old input.rest == first_bytes(names.by_id, members, id) + input.rest
    invariant every other: Contents {
      if other.is_at(old input.rest, reference, count) {
        names.by_id == other.names.by_id[..id]
          and (every done, member in members { member.is_like(other.members[done]) })
          and old input.rest == other.first_bytes(id) + input.rest
      }
    }

    prove every other: Contents {
      if other.is_at(old input.rest, reference, count) {
        next = entry_bytes(other.names.by_id[id], other.members[id])
        other.names.by_id[id] != ""
          and other.members[id].refers_to(reference)
          and next.is_prefix_of(input.rest)
          and other.first_bytes(id + 1) == other.first_bytes(id) + next
      }
    } by {
      next_member(other.names.by_id, other.members, id, old input.rest, input.rest)
    }

    (name, member) = read_entry(edit input, reference)
    if name is some(text) and names.id_of(text) is not none { fail Malformed {} }
    proof one_more_member(names.by_id, members, name, member)
    names.push(name)
    members.push(member)
  }

  Contents { reference, members, names }
}

fn read_entry(edit input: Cursor, reference: Reference) -> (Str?, Member) {
  claim if succeeds { result.0 != "" and result.1.refers_to(reference) }
  claim if succeeds {
    old input.rest == entry_bytes(result.0, result.1) + input.rest
  }

  claim every name: Text? {
    every member: Member {
      if name != ""
          and member.refers_to(reference)
          and entry_bytes(name, member).is_prefix_of(old input.rest) {
        succeeds
          and result.0 == name
          and result.1.is_like(member)
          and old input.rest == entry_bytes(name, member) + input.rest
      }
    }
  }

  name = read_name(edit input)
  (name, read_member(edit input, reference))
}

fn read_name(edit input: Cursor) -> Str? {
  claim if succeeds {
    result != "" and old input.rest == layout.sized(result else "") + input.rest
  }

  claim every other: Text? {
    if other != "" and (old input.rest).starts_with(layout.name(other)) {
      succeeds and result == other
    }
  }

  name = read_sized(edit input).utf8() else fail Malformed {}
  if name.is_empty() { none } else { name }
}

fn read_member(edit input: Cursor, reference: Reference) -> Member {
  claim if succeeds { result.refers_to(reference) }
  claim if succeeds { old input.rest == form_bytes(result) + input.rest }
  claim every other: Member {
    if other.refers_to(reference) and (old input.rest).starts_with(form_bytes(other)) {
      succeeds and result.is_like(other)
    }
  }

  form = input.u8()
  if form == plain_form { return :plain(copy read_sized(edit input)) }
  if form != divided_form { fail Malformed {} }

  count = read_number(edit input, 8)
  ends = read_table(edit input, count)
  sources = read_table(edit input, count)
  literals = read_sized(edit input)
  :divided(Division.from_tables(reference, ends, sources, literals) else fail Malformed {})
}

fn read_table(edit input: Cursor, count: Size) -> Numbers {
  claim if succeeds { result.size() == count }
  claim if succeeds {
    old input.rest == layout.table_of(result.values()) + input.rest
  }

  claim every other: Numbers {
    if other.size() == count and (old input.rest).starts_with(layout.table_of(other.values())) {
      succeeds and result.values() == other.values()
    }
  }

  width = input.u8()
  if width is not (1 | 2 | 4 | 8) { fail Malformed {} }

  var numbers = Numbers.new()
  for index in 0..count {
    invariant numbers.size() == index
    invariant old input.rest == [width] + layout.cells(numbers.values(), width) + input.rest
    invariant every other: Numbers {
      if other.size() == count and (old input.rest).starts_with(layout.table_of(other.values())) {
        numbers.values() == other.values()[..index]
      }
    }

    numbers.push(read_number(edit input, width))
  }

  // A table that's wider than it has to be wouldn't save as the same bytes.
  if numbers.width() != width { fail Malformed {} }
  numbers
}

fn read_number(edit input: Cursor, width: u8) -> Size {
  proved require width is 1 | 2 | 4 | 8
  claim if succeeds { old input.rest == layout.number(result, width) + input.rest }
  claim every other: Size {
    if other < 1 << (8 * width) and (old input.rest).starts_with(layout.number(other, width)) {
      succeeds and result == other
    }
  }

  match width {
    1 => input.u8()
    2 => input.be16()
    4 => input.be32()
    else => Size.of(input.be64()) else fail Malformed {}
  }
}

fn read_sized(edit input: Cursor) -> [u8] {
  claim if succeeds { old input.rest == layout.sized(result) + input.rest }
  claim every other: List<u8> {
    if (old input.rest).starts_with(layout.sized(other)) { succeeds and result == other }
  }

  size = read_number(edit input, 8)
  input.bytes(size)
}
