// How the saved members' bytes follow one another.

part of saved

spec fn entry_bytes(name: Text?, member: Member) -> [u8] {
  opaque

  layout.name(name) + form_bytes(member)
}

// The bytes of the first few members.
spec fn first_bytes(names: [Text?], members: [Member], count: Int) -> [u8] {
  opaque

  require 0 <= count <= members.size == names.size

  layout.first_members(names, members.map(form_bytes), count)
}

spec fn Contents.first_bytes(self, count: Int) -> [u8] {
  require 0 <= count <= @members.size == @names.by_id.size

  first_bytes(@names.by_id, @members, count)
}

// Whether it has this reference and this many members, and the bytes begin with those members.
spec fn Contents.is_at(self, bytes: [u8], reference: Reference, count: Int) -> Bool {
  @is_whole()
    and @reference == reference
    and @members.size == count
    and @first_bytes(count).is_prefix_of(bytes)
}

proof fn one_more_member(names: [Text?], members: [Member], name: Text?, member: Member) {
  require names.size == members.size
  claim first_bytes(names + [name], members + [member], members.size + 1)
    == first_bytes(names, members, members.size) + entry_bytes(name, member)

  spec (forms, more_forms) = (members.map(form_bytes), (members + [member]).map(form_bytes))
  spec ids = range_list(0, members.size)
  flat_map_same(
    ids,
    id => layout.name(names[id]) + forms[id],
    ids,
    id => layout.name((names + [name])[id]) + more_forms[id],
  )
}

// If bytes begin with all the members, then what's left after some of them begins with the next.
proof fn next_member(names: [Text?], members: [Member], id: Int, bytes: [u8], rest: [u8]) {
  require 0 <= id < members.size == names.size
  require first_bytes(names, members, members.size).is_prefix_of(bytes)
  require bytes == first_bytes(names, members, id) + rest

  spec next = entry_bytes(names[id], members[id])
  claim first_bytes(names, members, id + 1) == first_bytes(names, members, id) + next
  claim next.is_prefix_of(rest)

  fewer_come_first(names, members, id + 1, members.size)
}

proof fn fewer_come_first(names: [Text?], members: [Member], fewer: Int, more: Int) {
  require 0 <= fewer <= more <= members.size == names.size
  decreases more
  claim first_bytes(names, members, fewer).is_prefix_of(first_bytes(names, members, more))

  if fewer < more { fewer_come_first(names, members, fewer, more - 1) }
}
