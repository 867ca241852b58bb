// Switching to another reference. A switch with a limit is in limits.tests.

import random
import tasks
import variants { Collection }
import /internal/samples { copied }
import ./helpers { near, pangram }

test "a switch of reference can make a plain member divided, and a divided one plain" {
  var collection = Collection.new(pangram)
  lower = collection.add("the quick brown")
  upper = collection.add("THE QUICK BROWN")
  expect not collection.is_plain(lower) and collection.is_plain(upper)

  collection.switch_reference(collection.read(upper))
  expect collection.reference() == "THE QUICK BROWN".bytes
  expect collection.is_plain(lower) and collection.pieces(upper) == [copied(0, 15)]
  expect collection.read(lower) == "the quick brown".bytes
  expect collection.members_copying(0, 15) == [upper]
}

test "members outlast a switch to an empty reference and back" {
  var collection = Collection.new(pangram)
  id = collection.add(pangram)
  collection.switch_reference("")
  expect collection.is_plain(id) and collection.read(id) == pangram.bytes
  collection.switch_reference(pangram)
  collection.switch_reference(copy collection.reference())
  expect collection.pieces(id) == [copied(0, 43)]
}

test "a switch leaves an index, even if the last one was dropped" {
  var collection = Collection.new("abc")
  collection.drop_index()
  collection.switch_reference(pangram)
  expect collection.total_size() == 43 + (43 + 2)
}

// The sizes above are only counts, so this has the runtime measure the memory that's really held.
test "50 MB of near-identical members are added, switched and read in 2 MB of memory" {
  var rng = random.new(0)
  reference = rng.bytes(50_000)
  tasks.isolated(limits: tasks.Limits { memory: 2_000_000 }, () => {
    var collection = Collection.new(reference)
    for seed in 0..1000 { collection.add(near(u8(seed % 256), reference)) }
    collection.switch_reference(near(1, reference))
    for id in 0..1000 { expect collection.read(id) == near(u8(id % 256), reference) }
  })
}
