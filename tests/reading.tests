// How a member is stored, and what reading it gives.

import random
import variants { Collection }
import /internal/samples { copied, literals, mutated, repetitive }
import ./helpers { expect_member, expect_saved, loaded_mine, pangram }

test "a member is kept as copies and literals, and reads back" {
  var collection = Collection.new(pangram)
  id = collection.add("the quick RED fox jumps")
  expect id == 0 and collection.count() == 1 and collection.length(id) == 23
  expect collection.pieces(id) == [copied(0, 10), literals("RED"), copied(15, 25)]
  expect collection.stored_size(id) == 9
  expect collection.read(id) == "the quick RED fox jumps".bytes
  expect collection.slice(id, 8, 15) == "k RED f".bytes
  expect collection.at(id, 11) == 'E'
}

fn stored_as(sequence: Str) -> Text {
  var collection = Collection.new(pangram)
  id = collection.add(sequence)
  "{if collection.is_plain(id) { "plain" } else { "divided" }} in {collection.stored_size(id)}"
}

test stored_as {
  "q"      => "plain in 1"
  "qu"     => "divided in 2"  // On a tie, it stays divided.
  "qui"    => "divided in 2"
  "quicX"  => "divided in 5"
  "quiX"   => "plain in 4"
  "XYZ"    => "plain in 3"
  "zyxwvu" => "plain in 6"
  ""       => "divided in 0"
}

test "members from near to far are stored as the model says" (seed: u32) {
  var rng = random.new(seed)
  reference = repetitive(edit rng, rng.below(400), "acgt")
  var collection = Collection.new(reference)
  for changes in [0, 3, 30, 100] {
    sequence = mutated(edit rng, reference, changes, "acgtn")
    id = collection.add(sequence)
    expect_member(collection, id, reference, sequence)
  }
}

test "members are stored as the model says, around where positions get wider" {
  size = each(255, 256, 257, 65_535, 65_536, 65_537, 70_000)
  var rng = random.new(size)

  // Only the last two places have an x or a y, so some sources are as large as they can be.
  reference = concat([repetitive(edit rng, size - 2, "acgt"), "xy"])
  tail = reference.last_items(200)
  sequences = [
    copy reference,
    concat([mutated(edit rng, reference, 3, "acgtn"), "nyn"]),
    concat([mutated(edit rng, tail, 3, "acgt"), "y", tail[..9]]),
    concat([tail.last_items(6), "n"]),  // Whether it's plain depends on how wide a source is.
  ]

  var collection = Collection.new(reference)
  for sequence in sequences {
    id = collection.add(sequence)
    expect_member(collection, id, reference, sequence)
  }

  expect_saved(collection, reference, sequences, [none, none, none, none])
}

test "a bad id, position or range is refused" {
  var collection = Collection.new(pangram)
  id = collection.add(each("quick", "QUICK"))

  for bad in [-1, 1, Int.min_value(), Int.max_value()] {
    expect collection.read(bad) fails :no_member(_)
    expect collection.length(bad) fails :no_member(_)
    expect collection.at(bad, 0) fails :no_member(_)
    expect collection.slice(bad, 0, 0) fails :no_member(_)
    expect collection.pieces(bad) fails :no_member(_)
    expect collection.is_plain(bad) fails :no_member(_)
    expect collection.stored_size(bad) fails :no_member(_)
  }

  for position in [-1, 5, Int.min_value(), Int.max_value()] {
    expect collection.at(id, position) fails :bad_position(_)
  }

  for (start, end) in [(-1, 2), (3, 2), (0, 6), (6, 6), (Int.min_value(), Int.max_value())] {
    expect collection.slice(id, start, end) fails :bad_range(_)
  }

  expect collection.slice(id, 5, 5).is_empty()
}

test "a refusal says what was asked for" {
  var collection = Collection.new(pangram), messages = List<Text>()
  id = collection.add("quick")
  _ = collection.read(7) catch e { messages.push("{e}") }
  _ = collection.at(id, 5) catch e { messages.push("{e}") }
  _ = collection.slice(id, 2, 9) catch e { messages.push("{e}") }
  expect messages
    == ["no member has the id 7", "position 5 isn't in 0..5", "2..9 isn't a range within 0..5"]
}

test "a bad id is refused before a bad range or position" {
  mine = loaded_mine()
  var messages = List<Text>()
  _ = mine.slice(2, 5, 3) catch e { messages.push("{e}") }
  _ = mine.at(-1, -1) catch e { messages.push("{e}") }
  expect messages == ["no member has the id 2", "no member has the id -1"]
}
