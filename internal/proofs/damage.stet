// Why saved bytes that are cut short, lengthened or changed in one byte are never well formed.

part of saved

pub proof fn damage_shows(one: Contents, other: Contents) {
  require one.is_whole() and other.is_whole()

  spec ours = layout.sealed(one.bytes())
  spec theirs = layout.sealed(other.bytes())
  claim not layout.is_spoiled(ours, theirs)

  if ours.is_prefix_of(theirs) { none_begins_another(one, other) }  // Cut short.
  if theirs.is_prefix_of(ours) { none_begins_another(other, one) }  // Lengthened.
  if ours.size == theirs.size {
    prove every at in 0..ours.size {
      if ours == theirs.with_item_at(at, ours[at]) { ours[at] == theirs[at] }
    } by {
      change_shows(layout.header() + one.bytes(), layout.header() + other.bytes(), at)
    }
  }
}

// Two runs of bytes that end with their checksums never differ in just one place.
proof fn change_shows(one: [u8], other: [u8], at: Int) {
  spec ours = one + layout.number(crc.crc32_of(0, one), 4)
  spec theirs = other + layout.number(crc.crc32_of(0, other), 4)

  require one.size == other.size and 0 <= at < ours.size
  require ours == theirs.with_item_at(at, ours[at])

  claim ours[at] == theirs[at]

  // A change before the checksum would have changed the checksum too.
  if at < one.size {
    prove one == other.with_item_at(at, one[at])
    crc.crc32_shows_change(0, other, at, one[at])
  }
}

// The counts say where the bytes end, so this doesn't rely on the checksum.
proof fn none_begins_another(one: Contents, other: Contents) {
  require one.is_whole() and other.is_whole()
  require layout.sealed(one.bytes()).is_prefix_of(layout.sealed(other.bytes()))
  claim one.bytes().size == other.bytes().size

  spec bytes = layout.sealed(other.bytes())[header_size..]
  fields_of(one, bytes)    // Both have their counts in the same bytes.
  fields_of(other, bytes)  // So they have as many members, starting at the same place.
  members_end_alike(one, other, one.members.size, bytes[16 + one.reference.size..])
}

proof fn fields_of(contents: Contents, bytes: [u8]) {
  require contents.is_whole() and contents.bytes().is_prefix_of(bytes)

  spec size = contents.reference.size
  spec members = contents.first_bytes(contents.members.size)
  claim contents.bytes().size == 16 + size + members.size
  claim size == big_endian(bytes[..8])
  claim contents.members.size == big_endian(bytes[8 + size..16 + size])
  claim members.is_prefix_of(bytes[16 + size..])
}

proof fn members_end_alike(one: Contents, other: Contents, count: Int, bytes: [u8]) {
  require one.is_whole()
    and other.is_whole()
    and 0 <= count <= one.members.size == other.members.size
  require one.first_bytes(count).is_prefix_of(bytes)
    and other.first_bytes(count).is_prefix_of(bytes)
  claim one.first_bytes(count).size == other.first_bytes(count).size

  if count > 0 {
    id = count - 1
    fewer_come_first(one.names.by_id, one.members, id, count)
    fewer_come_first(other.names.by_id, other.members, id, count)
    members_end_alike(one, other, id, bytes)

    rest = bytes[one.first_bytes(id).size..]
    prove one.first_bytes(count)
      == one.first_bytes(id) + entry_bytes(one.names.by_id[id], one.members[id])
    prove other.first_bytes(count)
      == other.first_bytes(id) + entry_bytes(other.names.by_id[id], other.members[id])
    entry_gives_its_size(one.names.by_id[id], one.members[id], rest)
    entry_gives_its_size(other.names.by_id[id], other.members[id], rest)
  }
}

spec fn number_at(bytes: [u8], at: Int, width: Int) -> Int {
  if 0 <= at <= at + width <= bytes.size { big_endian(bytes[at..at + width]) } else { 0 }
}

// The size of the name and the form that the bytes begin with, going by their counts.
spec fn entry_size(bytes: [u8]) -> Int {
  opaque

  name_size = 8 + number_at(bytes, 0, 8)
  name_size + form_size(bytes[min(name_size, bytes.size)..])
}

spec fn form_size(bytes: [u8]) -> Int {
  opaque

  count = number_at(bytes, 1, 8)
  if bytes.first() == plain_form { return 9 + count }
  sources = 10 + count * (bytes.get(9) else 0)
  literals = sources + 1 + count * (bytes.get(sources) else 0)
  literals + 8 + number_at(bytes, literals, 8)
}

proof fn entry_gives_its_size(name: Text?, member: Member, bytes: [u8]) {
  require entry_bytes(name, member).is_prefix_of(bytes) and (name?.size else 0) <= Size.largest()
  claim entry_bytes(name, member).size == entry_size(bytes)

  form_gives_its_size(member, bytes[layout.name(name).size..])
}

proof fn form_gives_its_size(member: Member, bytes: [u8]) {
  require form_bytes(member).is_prefix_of(bytes)
  claim form_bytes(member).size == form_size(bytes)

  if member is :divided(division) {
    count = division.pushed.size
    ends = layout.table_of(division.ends.values())
    sources = layout.table_of(division.sources.values())
    prove form_bytes(member)
      == [u8(1)] + layout.number(count, 8) + ends + sources + layout.sized(division.literals)
    prove number_at(bytes, 1, 8) == count
    size_of_cells(division.ends.values(), ends[0])
  }
}

proof fn size_of_cells(numbers: [Int], width: u8) {
  claim layout.cells(numbers, width).size == numbers.size * width

  if numbers.size > 0 { size_of_cells(numbers[..numbers.size - 1], width) }
}
