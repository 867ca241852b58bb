// How the size of a division grows as pieces are pushed.

part of division

proof fn one_more_piece(reference: [u8], pieces: [Piece], piece: Piece) {
  spec source = if piece is :copied(stretch) {
    Int(stretch.start)
  } else {
    reference.size + literal_count(pieces)
  }

  claim ends_of(pieces + [piece])
    == ends_of(pieces) + [(ends_of(pieces).last() else 0) + size_of(piece)]
  claim sources_of(reference, pieces + [piece]) == sources_of(reference, pieces) + [source]
}

// More pieces never take less room, so it's safe to give up as soon as the budget is spent.
proof fn size_never_falls(reference: [u8], pieces: [Piece], more: [Piece]) {
  claim divided_size(reference, pieces) <= divided_size(reference, pieces + more)

  table_never_shrinks(ends_of(pieces), ends_of(pieces + more))
  table_never_shrinks(sources_of(reference, pieces), sources_of(reference, pieces + more))
}

proof fn table_never_shrinks(numbers: [Int], longer: [Int]) {
  require numbers.is_prefix_of(longer)
  claim table_size(numbers) <= table_size(longer)
}
