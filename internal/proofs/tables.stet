// Why a division can be rebuilt from its tables and its literals.

part of division

// Each piece is a stretch of the reference, or else the next of the literals.
proof fn source_is_valid(division: Division, piece: Int) {
  require 0 <= piece < division.ends.size()

  spec source = division.sources.at(piece)
  spec size = division.ends.at(piece) - division.start_of(piece)
  spec before = literal_count(division.pushed[..piece])
  spec after = literal_count(division.pushed[..piece + 1])
  claim size > 0 and division.ends.at(piece) <= division.sequence.size
  claim if source + size <= division.reference.size {
    after == before
  } else {
    source == division.reference.size + before and before + size == after <= division.literals.size
  }

  prove source == sources_of(division.reference, division.pushed)[piece]
}

proof fn tables_settle_pieces(one: Division, other: Division) {
  require other.has_tables(one.reference, one.ends, one.sources, one.literals)
  claim one.sequence == other.sequence and one.pushed == other.pushed

  spell_alike(one, other, one.ends.size())
  prove every i in 0..one.pushed.size { one.pushed[i] == other.pushed[i] } by {
    prove one.holds(i, one.pushed[i]) and other.holds(i, other.pushed[i])
  }
}

proof fn spell_alike(one: Division, other: Division, count: Int) {
  require other.has_tables(one.reference, one.ends, one.sources, one.literals)
  require 0 <= count <= one.ends.size()
  claim one.sequence[..one.start_of(count)] == other.sequence[..other.start_of(count)]

  if count > 0 {
    spell_alike(one, other, count - 1)
    prove one.spells(count - 1) and other.spells(count - 1)
  }
}
