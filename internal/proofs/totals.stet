// Why counting a limit down, member by member, compares it with the rules' total for a merge.

part of variants

// Members are stored as the rules say, so their sizes add up to the rules' total.
proof fn size_is_total(collection: Collection) {
  claim collection.size_without_index() == total_if_stored(collection.reference, collection.added())
}

// More members add just their own sizes to the total, so they never make it smaller.
proof fn totals_add_up(reference: [u8], sequences: [[u8]], more: [Member]) {
  require fits(reference) and every sequence in sequences { fits(sequence) }
  require every member in more { fits(member.sequence()) }
  claim total_if_stored(reference, sequences + more.map(member => member.sequence()))
    == total_if_stored(reference, sequences)
      + more.sum(member => size_if_stored(reference, member.sequence()))
  claim more.sum(member => size_if_stored(reference, member.sequence())) >= 0
}
