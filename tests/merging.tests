// Merging another collection into mine. A merge with a limit is in limits.tests.

import random
import tasks
import variants { Collection }
import /internal/samples { copied, literals }
import ./helpers {
  add_batch, expect_member, indexed_mine, loaded_batch, loaded_mine, near, pangram, reloaded,
  sample,
}

test "a merge puts the other's members after mine, with their names, and leaves the other alone" {
  var mine = loaded_mine()
  batch = loaded_batch()
  before = batch.save()
  expect mine.merge(batch) == 2 and mine.count() == 5 and mine.total_size() == 62
  expect mine.id_of("red") == 0 and mine.id_of("lazy") == 2 and mine.id_of("blank") == 4
  expect mine.pieces(2) == [copied(31, 40), copied(16, 19)]
  for id in [1, 3] {
    expect mine.read(id) == "XYZ".bytes and mine.is_plain(id) and mine.name(id) is none
  }

  expect mine.members_copying(16, 19) == [0, 2]
  expect batch.save() == before and before.size == 162 and batch.id_of("lazy") == 0
}

test "after a merge, it's as if the members had been added one by one" {
  var mine = loaded_mine(), added = indexed_mine()
  batch = loaded_batch()
  mine.merge(batch)
  add_batch(edit added)
  expect mine.save().size == 221 and mine.save() == added.save() and reloaded(mine).count() == 5

  expect mine.add_named("lazy", "over the dog") fails :name_in_use(2)
  expect mine.add_named("dog", "over the dog") == 5 and batch.id_of("dog") is none
}

test "after a merge, switching either collection leaves the other alone" {
  var mine = loaded_mine(), batch = loaded_batch()
  mine.merge(batch)
  merged = mine.save()
  batch.switch_reference("a lazy RED fox")
  expect mine.save() == merged and merged.size == 221

  mine.switch_reference("a lazy RED fox")
  expect mine.pieces(2) == [literals("the"), copied(1, 7), copied(11, 14)]
  expect mine.read(2) == "the lazy fox".bytes

  mine.switch_reference("")
  expect batch.save() == loaded_batch("a lazy RED fox").save()
}

test "merging a collection with no members changes nothing, whatever its reference" {
  var mine = loaded_mine()
  before = mine.save()
  expect mine.merge(Collection.new(each(pangram, "a lazy RED fox", ""))) == 2
  expect mine.total_size() == 55 and mine.save() == before and before.size == 134
}

test "merging into a collection with no members gives the other's bytes" {
  var empty = Collection.new(pangram)
  expect empty.merge(loaded_batch()) == 0
  expect empty.save() == loaded_batch().save() and empty.save().size == 162
}

test "members from another reference are stored against mine, however alike the two are" {
  reference = each("", "XYZ", pangram.replace("fox", "cat"), pangram[..35], pangram + "XYZ")
  var mine = loaded_mine(), added = loaded_mine()
  batch = loaded_batch(reference)
  expect mine.merge(batch) == 2
  add_batch(edit added)
  expect mine.save() == added.save() and mine.total_size() == added.total_size()
  expect_member(mine, 2, pangram, "the lazy fox")
  expect_member(mine, 3, pangram, "XYZ")
  expect batch.save() == loaded_batch(reference).save()
}

test "a merge is refused for the other's first name that's in use, and changes nothing" {
  var mine = reloaded(sample()), batch = loaded_batch(each(pangram, "a lazy RED fox"))
  batch.add_named("red", "fox")
  expect mine.merge(batch) fails :name_in_use(2)  // Both have the empty sequence as "blank".
  expect mine.save() == sample().save() and mine.total_size() == 55 and mine.id_of("lazy") is none
}

test "a collection can be merged into itself, unless a member has a name" {
  var collection = Collection.new(pangram)
  collection.add("the lazy fox")
  expect collection.merge(collection) == 1 and collection.count() == 2
  expect collection.read(1) == "the lazy fox".bytes

  collection.add_named("dog", "over the dog")
  expect collection.merge(collection) fails :name_in_use(2)
}

test "with the same reference, a merge keeps my index, and doesn't take the other's" {
  var indexed = sample(), unindexed = Collection.new(pangram), batch = Collection.new(pangram)
  batch.add("the lazy fox")
  indexed.merge(batch)
  unindexed.merge(batch)
  expect indexed.total_size() == sample().total_size() + 4 and unindexed.total_size() == 43 + 4
}

// No size that's reported would show it if the merged members held on to their old references.
test "40 batches, each with its own copy of a 50 KB reference, are merged in 2 MB of memory" {
  var rng = random.new(0)
  reference = rng.bytes(50_000)
  tasks.isolated(limits: tasks.Limits { memory: 2_000_000 }, () => {
    var mine = Collection.new(reference)
    for seed in 0..40 {
      var batch = Collection.new(reference)
      batch.add(near(u8(seed), reference))
      mine.merge(batch)
    }

    for id in 0..40 { expect mine.read(id) == near(u8(id), reference) }
  })
}

test "50 MB of members from another reference are merged in 2 MB of memory" {
  var rng = random.new(0)
  reference = rng.bytes(50_000)
  var batch = Collection.new(reference + [0])
  for seed in 0..1000 { batch.add(near(u8(seed % 256), reference)) }
  tasks.isolated(limits: tasks.Limits { memory: 2_000_000 }, () => {
    var mine = Collection.new(reference)
    mine.merge(batch)
    for id in 0..1000 { expect mine.read(id) == near(u8(id % 256), reference) }
  })
}
