// Switching and merging with a limit on the total size.

import tasks
import variants { Collection, NameProblem }
import /internal/model
import /internal/samples { copied, random_genome }
import ./helpers { indexed_mine, loaded_batch, loaded_mine, near, pangram, random_batch, reloaded }

fn expect_as_loaded(mine: Collection) {
  expect mine.total_size() == 55 and mine.save() == loaded_mine().save()
  expect mine.id_of("red") == 0 and mine.id_of("lazy") is none and mine.id_of("loud") is none
}

// The total size shows whether there's an index, and the saved bytes show all the rest.
fn expect_same(collection: Collection, other: Collection) {
  expect collection.save() == other.save() and collection.total_size() == other.total_size()
}

fn loud_batch(name: Str) -> Collection {
  var batch = Collection.new("THE LAZY FOX")
  batch.add_named(name, "THE LAZY FOX")
  batch
}

// ## Switching

test "a switch that would make the members plain is refused if that's over the limit" {
  var mine = loaded_mine()
  expect mine.switch_reference_within(pangram.upper_ascii(), limit: 68) fails :over_limit(68)
  expect_as_loaded(mine)

  mine.switch_reference_within(pangram.upper_ascii(), limit: 69)
  expect mine.is_plain(0) and mine.is_plain(1) and mine.id_of("red") == 0
  mine.drop_index()
  expect mine.total_size() == 69
}

test "a switch is refused over the limit even if it would shrink the collection" {
  var mine = loaded_mine(), unlimited = loaded_mine()
  for limit in [36, 0, -1, Int.min_value()] {
    expect mine.switch_reference_within("a quick RED fox", limit) fails :over_limit(limit)
    expect_as_loaded(mine)
  }

  mine.switch_reference_within("a quick RED fox", limit: each(37, Int.max_value()))
  unlimited.switch_reference("a quick RED fox")
  expect mine.save() == unlimited.save() and mine.save().size == 116
}

test "a switch to my own reference is refused over the limit, and only adds an index within it" {
  var mine = loaded_mine()
  expect mine.switch_reference_within(pangram, limit: 54) fails :over_limit(54)
  expect_as_loaded(mine)

  mine.switch_reference_within(pangram, limit: 55)
  expect mine.save() == loaded_mine().save() and mine.save().size == 134
  expect mine.total_size() == 100
}

test "with no members, a switch's limit is on the new reference alone" {
  (reference, total, saved_size) = each(("abc", 6, 35), ("", 0, 32))
  limit = reference.size
  var empty = reloaded(Collection.new(pangram))
  expect empty.switch_reference_within(reference, limit - 1) fails :over_limit(limit - 1)
  expect_same(empty, Collection.new(pangram))

  empty.switch_reference_within(reference, limit)
  expect empty.total_size() == total and empty.save().size == saved_size
}

test "a refused switch keeps my index" {
  var mine = indexed_mine()
  expect mine.total_size() == 100
  expect mine.switch_reference_within("a quick RED fox", limit: 36) fails :over_limit(36)
  expect mine.total_size() == 100
}

test "any switch is refused just under the model's total, and is the usual one at it" (
  seeds: (u8, u8),
  has_index: Bool,
) {
  var mine = random_batch(seeds.0, "gattacagattacacatgcc")
  if not has_index { mine.collection.drop_index() }
  reference = random_batch(seeds.1, mine.collection.reference()).collection.reference()
  total = model.total_size(reference, mine.sequences)

  var limited = copy mine.collection
  expect limited.switch_reference_within(reference, total - 1) fails :over_limit(total - 1)
  expect_same(limited, mine.collection)

  limited.switch_reference_within(reference, total)
  mine.collection.switch_reference(reference)
  expect_same(limited, mine.collection)
}

// ## Merging

test "a merge is refused over the limit, whatever the other's reference" {
  var mine = loaded_mine()
  batch = loaded_batch(each(pangram, "a lazy RED fox"))
  for limit in [61, -1, Int.min_value()] {
    expect mine.merge_within(batch, limit) fails :over_limit(limit)
    expect_as_loaded(mine)
  }

  expect mine.merge_within(batch, limit: each(62, Int.max_value())) == 2
  expect mine.save().size == 221
}

test "merging a collection with no members is refused if mine is already over the limit" {
  var mine = loaded_mine()
  empty = Collection.new(each(pangram, "a lazy RED fox"))
  expect mine.merge_within(empty, limit: 54) fails :over_limit(54)
  expect mine.merge_within(empty, limit: 55) == 2
  expect_as_loaded(mine)
}

test "a collection with no names can be merged into itself within a limit" {
  var unnamed = Collection.new(pangram)
  unnamed.add("the lazy fox")
  unnamed.add("XYZ")
  var mine = reloaded(unnamed)
  expect mine.merge_within(mine, limit: 56) fails :over_limit(56)
  expect mine.total_size() == 50 and mine.save() == unnamed.save()

  expect mine.merge_within(mine, limit: 57) == 2
  expect mine.total_size() == 57 and mine.save().size == 177
  expect mine.members_copying(16, 19) == [0, 2]
}

test "merged empty members take no room, and leave an index if they're from another reference" {
  (reference, total) = each((pangram, 55), ("", 100))
  var mine = loaded_mine(), batch = Collection.new(reference)
  batch.add_named("blank", "")
  batch.add("")
  expect mine.merge_within(reloaded(batch), limit: 54) fails :over_limit(54)
  expect_as_loaded(mine)

  expect mine.merge_within(reloaded(batch), limit: 55) == 2 and mine.id_of("blank") == 2
  expect mine.save().size == 193 and mine.total_size() == total
}

test "a merged member counts for the room that it would take in mine" {
  var mine = loaded_mine()
  batch = loud_batch("loud")
  expect batch.stored_size(0) == 2
  expect mine.merge_within(batch, limit: 66) fails :over_limit(66)
  expect_as_loaded(mine)
  expect mine.merge_within(batch, limit: 67) == 2 and mine.stored_size(2) == 12
}

test "a merged member that's smaller in mine needs only that much room" {
  var mine = loaded_mine(), batch = Collection.new("")
  batch.add_named("all", pangram)
  expect batch.stored_size(0) == 43
  expect mine.merge_within(reloaded(batch), limit: 56) fails :over_limit(56)
  expect_as_loaded(mine)

  expect mine.merge_within(reloaded(batch), limit: 57) == 2 and mine.save().size == 166
  expect mine.pieces(2) == [copied(0, 43)] and mine.members_copying(0, 43) == [2]
}

test "a merge that's over the limit and has a name in use is refused for the name" {
  var mine = loaded_mine()
  expect mine.merge_within(loud_batch("red"), limit: 0) fails :name_in_use(0)
  expect mine.merge_within(mine, limit: 0) fails :name_in_use(0)
  expect_as_loaded(mine)
}

test "any merge is refused just under the model's total, and is the usual one at it" (
  seeds: (u8, u8),
  has_index: Bool,
) {
  var mine = random_batch(seeds.0, "gattacagattacacatgcc")
  if not has_index { mine.collection.drop_index() }
  batch = random_batch(seeds.1, mine.collection.reference())
  total = model.total_size(mine.collection.reference(), mine.sequences + batch.sequences)

  var limited = copy mine.collection
  if batch.names.filter_map(name => mine.names.find(try name)).first() is some(holder) {
    for limit in [total - 1, total] {
      expect limited.merge_within(batch.collection, limit) fails :name_in_use(holder)
    }
  } else {
    expect limited.merge_within(batch.collection, total - 1) fails :over_limit(total - 1)
    expect_same(limited, mine.collection)
    expect limited.merge_within(batch.collection, total) == mine.collection.merge(batch.collection)
  }

  expect_same(limited, mine.collection)
}

// These members' bookkeeping is 3 MB, so setting them aside until the total is known wouldn't do.
test "a merge of 20,000 tiny members that's one byte over the limit is refused in 1 MB of memory" {
  var batch = Collection.new(each(pangram, "a lazy RED fox"))
  for _ in 0..20_000 { batch.add("fox") }
  tasks.isolated(limits: tasks.Limits { memory: 1_000_000 }, () => {
    var mine = Collection.new(pangram)
    expect mine.merge_within(batch, limit: 40_042) fails :over_limit(40_042)
  })
}

// ## Both

test "a refusal for size says so, and gives the limit" {
  var mine = loaded_mine(), messages = List<Text>()
  mine.switch_reference_within("", limit: 25) catch e { messages.push("{e}") }
  _ = mine.merge_within(loaded_batch(), limit: 61) catch e { messages.push("{e}") }
  expect messages == [
    "the collection's total size would be over the limit of 25",
    "the collection's total size would be over the limit of 61",
  ]
}

// Callers that list their failures would stop compiling if either call could fail in a new way.
fn switch_and_merge(edit mine: Collection, other: Collection) -> Size fails NameProblem {
  mine.switch_reference(other.reference())
  mine.merge(other)
}

test "without a limit, a switch or a merge can't be refused for its size" {
  var mine = loaded_mine()
  expect switch_and_merge(edit mine, loud_batch("loud")) == 2
}

test "a switch or a merge that would take 50 MB is refused in 2 MB of memory" {
  genome = random_genome(seed: 0, size: 50_000)
  var genomes = Collection.new(genome)
  for seed in 0..1000 { genomes.add(near(u8(seed % 256), genome)) }
  is_switch = each(true, false)
  tasks.isolated(limits: tasks.Limits { memory: 2_000_000 }, () => {
    if is_switch {
      var mine = copy genomes
      expect mine.switch_reference_within(genome.lower_ascii(), 500_000) fails :over_limit(500_000)
    } else {
      var mine = Collection.new("")
      expect mine.merge_within(genomes, 500_000) fails :over_limit(500_000)
    }
  })
}
