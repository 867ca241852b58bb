// Why what's read from a collection's saved bytes passes the rest of `load`'s checks.

part of variants

spec fn Collection.contents(self) -> Contents {
  Contents { reference: @reference, members: @members, names: @names }
}

// Whether the contents have this collection's sequences, each stored as the rules say.
spec fn Collection.is_held_in(self, contents: Contents) -> Bool {
  members = contents.members
  members.map(member => member.sequence()) == @added()
    and members.sum(member => member.sequence().size) == @added().sum(sequence => sequence.size)
    and every member in members {
      member.is_against(contents.reference) and member.stored_size() <= member.sequence().size
    }
}

proof fn like_contents_hold(collection: Collection, contents: Contents) {
  claim if contents.is_like(collection.contents()) { collection.is_held_in(contents) }
}
