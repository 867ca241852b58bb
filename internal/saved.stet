// The bytes that a collection is saved as. README.md gives their layout.

import crc
import cursor { Cursor }
import ./division { Division }
import ./index { Reference }
import ./layout
import ./member { Member }
import ./names { Names }
import ./numbers { Numbers }

// No UTF-8 text begins with 0x89, so a text file is never taken for a collection.
const mark: [u8; 8] = [0x89, 'V', 'A', 'R', 'I', 'A', 'N', 'T']
const version = 1
const header_size = 12  // The mark and the version.
const checksum_size = 4

const plain_form = 0
const divided_form = 1

pub type LoadProblem = not_a_collection | unknown_version(Int) | damaged | over_limit(Int)

pub LoadProblem is Shown {
  fn text(self) -> Text {
    match self {
      :not_a_collection => "these bytes aren't a saved collection"
      :unknown_version(found) => "the saved collection has the unknown format version {found}"
      :damaged => "the saved collection is damaged"
      :over_limit(limit) => "the members' total length is over the limit of {limit}"
    }
  }
}

// What well-formed bytes hold. Its members may not be stored as the rules say.
pub data Contents { reference: Reference, members: List<Member>, names: Names }

pub spec fn Contents.is_whole(self) -> Bool {
  @names.by_id.size == @members.size and every member in @members { member.refers_to(@reference) }
}

// A member's bytes in the form that it has, whether or not that's the right one.
pub spec fn form_bytes(member: Member) -> [u8] {
  match member {
    :plain(bytes) => layout.plain(bytes)
    :divided(division) => layout.divided(division.reference, division.pushed)
  }
}

// ## Writing

pub fn write(reference: [u8], members: [Member], names: Names) -> List<u8> {
  require names.by_id.size == members.size
  claim result == layout.sealed(layout.contents(reference, names.by_id, members.map(form_bytes)))
  claim result.size
    <= reference.size
      + 32
      + range_list(0, members.size)
        .sum(id => members[id].stored_size() + (names.by_id[id]?.size else 0) + 27)
  claim never panics

  var out = List<u8>()
  out.extend(mark)
  out.put_be32(version)
  put_sized(edit out, reference)
  out.put_be64(u64(members.size))
  for id, member in members {
    invariant out
      == layout.header()
        + layout.sized(reference)
        + layout.number(members.size, 8)
        + layout.first_members(names.by_id, members.map(form_bytes), id)
    invariant out.size
      <= reference.size
        + 28
        + range_list(0, id)
          .sum(done => members[done].stored_size() + (names.by_id[done]?.size else 0) + 27)

    put_sized(edit out, names.by_id[id] else "")
    put_member(edit out, member)
  }

  out.put_be32(crc.crc32(0, out))
  out
}

fn put_member(edit out: List<u8>, member: Member) {
  claim out == old out + form_bytes(member)
  claim out.size <= old out.size + member.stored_size() + 27
  claim never panics

  match member {
    :plain(bytes) => {
      out.push(plain_form)
      put_sized(edit out, bytes)
    }
    :divided(division) => {
      out.push(divided_form)
      out.put_be64(u64(division.ends.size()))
      put_table(edit out, division.ends)
      put_table(edit out, division.sources)
      put_sized(edit out, division.literals)
    }
  }
}

fn put_table(edit out: List<u8>, numbers: Numbers) {
  claim out == old out + layout.table_of(numbers.values())
  claim out.size == old out.size + 1 + numbers.stored_size()
  claim never panics

  width = numbers.width()
  out.push(width)
  for index in 0..numbers.size() {
    invariant out == old out + [width] + layout.cells(numbers.values()[..index], width)
    invariant out.size == old out.size + 1 + index * width

    put_number(edit out, numbers.at(index), width)
  }
}

fn put_number(edit out: List<u8>, number: Size, width: u8) {
  proved require (width is 1 | 2 | 4 | 8) and number < 1 << (8 * width)
  claim out == old out + layout.number(number, width)
  claim never panics

  match width {
    1 => out.push(u8(number))
    2 => out.put_be16(u16(number))
    4 => out.put_be32(u32(number))
    else => out.put_be64(u64(number))
  }
}

fn put_sized(edit out: List<u8>, bytes: [u8]) {
  claim out == old out + layout.sized(bytes)

  out.put_be64(u64(bytes.size))
  out.extend(bytes)
}

// ## Reading

// Accepts just the bytes that `write` makes. It unpacks no member, and searches nothing.
pub fn read(bytes: [u8]) -> Contents fails LoadProblem {
  claim if succeeds { result.is_whole() }
  claim never panics

  if not bytes.starts_with(mark) { fail :not_a_collection }

  // The version comes before the checksum, since another version may have another kind.
  found = bytes.be32(mark.size) else fail :damaged
  if found != version { fail :unknown_version(found) }

  end = bytes.size - checksum_size
  if end < header_size or bytes.be32(end) != crc.crc32(0, bytes[..end]) { fail :damaged }

  var input = cursor.new(bytes[header_size..end])
  contents = read_contents(edit input) catch _ { fail :damaged }
  if not input.is_at_end() { fail :damaged }
  contents
}

// A field is all there, but `write` would never have made it.
type Malformed {}

fn read_contents(edit input: Cursor) -> Contents {
  claim if succeeds { result.is_whole() }

  reference = Frozen.of(copy read_sized(edit input))

  // Nothing is reserved for a count, so a false one just runs out of bytes.
  count = read_number(edit input, 8)
  var members = List<Member>(), names = Names.new()
  for _ in 0..count {
    name = read_name(edit input)
    if name is some(text) and names.id_of(text) is not none { fail Malformed {} }
    names.push(name)
    members.push(read_member(edit input, reference))
  }

  Contents { reference, members, names }
}

fn read_name(edit input: Cursor) -> Str? {
  name = read_sized(edit input).utf8() else fail Malformed {}
  if name.is_empty() { none } else { name }
}

fn read_member(edit input: Cursor, reference: Reference) -> Member {
  claim if succeeds { result.refers_to(reference) }

  form = input.u8()
  if form == plain_form { return :plain(copy read_sized(edit input)) }
  if form != divided_form { fail Malformed {} }

  count = read_number(edit input, 8)
  ends = read_table(edit input, count)
  sources = read_table(edit input, count)
  literals = read_sized(edit input)
  :divided(Division.from_tables(reference, ends, sources, literals) else fail Malformed {})
}

fn read_table(edit input: Cursor, count: Size) -> Numbers {
  claim if succeeds { result.size() == count }

  width = input.u8()
  if width is not (1 | 2 | 4 | 8) { fail Malformed {} }

  var numbers = Numbers.new()
  for _ in 0..count { numbers.push(read_number(edit input, width)) }

  // A table that's wider than it has to be wouldn't save as the same bytes.
  if numbers.width() != width { fail Malformed {} }
  numbers
}

fn read_number(edit input: Cursor, width: u8) -> Size {
  match width {
    1 => input.u8()
    2 => input.be16()
    4 => input.be32()
    else => Size.of(input.be64()) else fail Malformed {}
  }
}

fn read_sized(edit input: Cursor) -> [u8] {
  size = read_number(edit input, 8)
  input.bytes(size)
}
