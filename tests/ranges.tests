// Who copies a range of the reference.

import random
import variants { Collection }
import /internal/samples { copied, mutated, random_genome, repetitive }
import ./helpers { expect_copiers, loaded_mine, pangram }

test "it says who copies all of a range, and who copies any of it" {
  var collection = Collection.new(pangram)
  whole = collection.add(pangram)
  changed = collection.add("the quick brOwn fox")
  split = collection.add("the quick br--own fox")
  tail = collection.add("lazy dog!")

  // "brown" is at 10..15.
  expect collection.members_copying(10, 15) == [whole]
  expect collection.members_copying_any_of(10, 15) == [whole, changed, split]
  expect collection.members_copying_any_of(12, 13) == [whole, split]
  expect collection.members_copying(35, 43) == [whole, tail]

  // A stretch that only touches a range has none of it.
  expect collection.members_copying_any_of(19, 35) == [whole]
  expect collection.members_copying(12, 12).is_empty()
  expect collection.members_copying_any_of(12, 12).is_empty()
}

test "a member copies only the place that it's stored from, and a plain one copies nothing" {
  var collection = Collection.new("abcd-abcd")
  divided = collection.add("abcd")
  plain = collection.add("abXY")
  expect collection.is_plain(plain)
  expect collection.members_copying_any_of(0, 9) == [divided]
  expect collection.members_copying_any_of(5, 9).is_empty()
}

// README.md gives this example.
test "one change can hide the unchanged byte after it from both calls" {
  var collection = Collection.new(pangram)
  id = collection.add("the quick brown dox jumps over the lazy dog")
  expect collection.pieces(id) == [copied(0, 16), copied(40, 42), copied(18, 43)]
  expect collection.slice(id, 17, 43) == pangram.bytes[17..]
  expect collection.members_copying(17, 18).is_empty()
  expect collection.members_copying_any_of(17, 18).is_empty()
  expect collection.members_copying(18, 43) == [id]
  expect collection.members_copying_any_of(18, 43) == [id]
}

// A byte that the reference has must be copied, one at a time.
test "one N at the end of a 100 KB reference makes a member with 12,500 Ns plain and unlisted" {
  genome = random_genome(seed: 0, size: 100_000)
  var collection = Collection.new(genome)
  id = collection.add(concat([genome[..87_500], List.filled(12_500, u8('N'))]))
  expect collection.stored_size(id) < 13_000 and collection.members_copying(0, 87_500) == [id]

  collection.switch_reference(genome + ['N'])
  expect collection.is_plain(id) and collection.members_copying_any_of(0, 87_500).is_empty()

  collection.switch_reference(genome + List.filled(1000, u8('N')))
  expect collection.stored_size(id) < 200 and collection.members_copying(0, 87_500) == [id]
}

// README.md gives this example, for any such reference.
test "whether a long run makes a member plain depends on where the reference's N is" (seed: u8) {
  n_at = each(50_000, 90_000)
  var reference = random_genome(seed, size: 100_000)
  reference[n_at] = 'N'
  var collection = Collection.new(reference)
  id = collection.add(concat([
    reference[..20_000],
    List.filled(12_500, u8('N')),
    reference[32_500..],
  ]))
  if n_at == 50_000 {
    expect not collection.is_plain(id) and collection.stored_size(id) == 75_012
    expect collection.members_copying(0, 100) == [id]
  } else {
    expect collection.is_plain(id) and collection.members_copying_any_of(0, 100).is_empty()
  }

  collection.switch_reference(reference + List.filled(1000, u8('N')))
  expect collection.stored_size(id) < 200
}

test "a range that isn't in the reference is refused" {
  collection = Collection.new("abc")
  for (start, end) in [(-1, 2), (2, 1), (0, 4), (4, 4), (Int.min_value(), Int.max_value())] {
    expect collection.members_copying(start, end) fails :bad_range(_)
    expect collection.members_copying_any_of(start, end) fails :bad_range(_)
  }
}

test "every range has the copiers that the model gives it" (seed: u32) {
  var rng = random.new(seed)
  reference = repetitive(edit rng, rng.below(30), "acgt")
  sequences = List.filled_by(5, changes => mutated(edit rng, reference, changes, "acgtn"))
  var collection = Collection.new(reference)
  for sequence in sequences { collection.add(sequence) }
  expect_copiers(collection, reference, sequences)
}

test "a range may reach the reference's end, and a refusal says where that is" {
  mine = loaded_mine()
  expect mine.members_copying(43, 43).is_empty() and mine.members_copying_any_of(43, 43).is_empty()

  var messages = List<Text>()
  _ = mine.members_copying(40, 44) catch e { messages.push("{e}") }
  _ = mine.members_copying_any_of(40, 44) catch e { messages.push("{e}") }
  expect messages == ["40..44 isn't a range within 0..43", "40..44 isn't a range within 0..43"]
}
