// What loading refuses, in which order, and in how much memory.

import random
import tasks
import variants { Collection, Piece }
import /internal/model { divided_member, file, number, numbers, plain_member, sealed, sized }
import /internal/samples { copied, literals, mutated }
import ./helpers { sample }

fn sample_bytes() -> List<u8> { sample().save() }

test "a refusal says which it is" {
  var next_version = sample_bytes(), messages = List<Text>()
  next_version[11] += 1
  expect Collection.load([]) fails :not_a_collection
  expect Collection.load(">chr1 ACGTACGTACGT") fails :not_a_collection
  expect Collection.load(next_version) fails :unknown_version(2)
  expect Collection.load(sample_bytes().replace("RED", "RAD")) fails :damaged

  for bytes in [List<u8>(), next_version, sample_bytes() + [0]] {
    _ = Collection.load(bytes) catch e { messages.push("{e}") }
  }

  expect messages == [
    "these bytes aren't a saved collection",
    "the saved collection has the unknown format version 2",
    "the saved collection is damaged",
  ]
}

test "bytes that are cut short or lengthened are refused, even with a checksum that's right" {
  (bytes, limit) = (sample_bytes(), each(none, some(0)))
  body = bytes[..bytes.size - 4]
  for size in 0..8 {
    expect Collection.load(bytes[..size], limit) fails :not_a_collection
  }

  for size in 8..bytes.size { expect Collection.load(bytes[..size], limit) fails :damaged }
  for size in 12..body.size {
    expect Collection.load(sealed(body[..size]), limit) fails :damaged
  }

  for byte in 0..256 {
    expect Collection.load(bytes + [u8(byte)], limit) fails :damaged
  }

  for longer in [bytes + bytes, sealed(bytes), sealed(body + [0])] {
    expect Collection.load(longer, limit) fails :damaged
  }
}

test "every change of one byte is refused" {
  (bytes, limit) = (sample_bytes(), each(none, some(0)))
  for at in 0..bytes.size {
    var changed = copy bytes
    for _ in 1..256 {
      changed[at] +%= 1
      match at {
        0..=7 => expect Collection.load(changed, limit) fails :not_a_collection
        8..=11 => expect Collection.load(changed, limit) fails :unknown_version(_)
        else => expect Collection.load(changed, limit) fails :damaged
      }
    }
  }
}

const twice = "abcdefgh-abcdefgh"

fn load_member(member: [u8]) -> Collection { Collection.load(file(twice, 1, member)) }
fn load_pieces(pieces: [Piece]) -> Collection { load_member(divided_member("", twice, pieces)) }

test "well-formed bytes are damaged if a member isn't stored as the rules say" {
  expect load_pieces([copied(0, 8)]).read(0) == "abcdefgh".bytes
  expect load_pieces([copied(9, 17)]) fails :damaged
  expect load_pieces([copied(0, 4), copied(4, 8)]) fails :damaged
  expect load_pieces([copied(0, 7), literals("h")]) fails :damaged
  expect load_member(plain_member("", "abcdefgh")) fails :damaged

  expect load_pieces([copied(0, 17), literals("XY")]).length(0) == 19
  expect load_pieces([copied(0, 17), literals("X"), literals("Y")]) fails :damaged
  expect load_pieces([copied(0, 17), literals("Xa")]) fails :damaged
  expect load_pieces([literals("XYZ")]) fails :damaged
  expect load_member(plain_member("", each("", "ab"))) fails :damaged  // A tie stays divided.
}

test "a piece that's empty, or that isn't all in the reference, is damaged" {
  expect load_pieces([copied(10, 18)]) fails :damaged
  expect load_pieces([copied(0, 18), literals("X")]) fails :damaged
  expect load_pieces([copied(17, 25)]) fails :damaged
  expect load_pieces([copied(0, Size.largest())]) fails :damaged
  expect load_pieces([copied(0, 17), copied(0, 0)]) fails :damaged
  expect load_pieces([copied(0, 17), copied(3, 0)]) fails :damaged
  expect load_pieces([copied(0, 17), literals("")]) fails :damaged
}

fn load_tables(ends: [u8], sources: [u8], run: Str) -> Collection {
  load_member(concat([sized(""), [1], number(2, 8), ends, sources, sized(run)]))
}

test "the right pieces are damaged if they're written in any other way" {
  (ends, sources) = (numbers([17, 18]), numbers([0, 17]))
  expect load_tables(ends, sources, "X").pieces(0) == [copied(0, 17), literals("X")]
  expect load_tables(ends, sources, each("", "XX")) fails :damaged
  expect load_tables(ends, numbers([0, 18]), "XX") fails :damaged
  expect load_tables([2, 0, 17, 0, 18], sources, "X") fails :damaged
  expect load_tables(ends, [2, 0, 0, 0, 17], "X") fails :damaged
  expect load_tables(ends, [3, 0, 0, 0, 0, 0, 17], "X") fails :damaged
}

fn load_names(names: [[u8]]) -> Collection {
  members = names.flat_map(name => divided_member(name, twice, [copied(0, 8)]))
  Collection.load(file(twice, names.size, members))
}

test "a name that's repeated, or that isn't text, is damaged" {
  expect load_names(["a", "", "", "A"]).id_of("A") == 3
  expect load_names(["a", "a"]) fails :damaged
  expect load_names(["a", "b", "", "a"]) fails :damaged
  expect load_names([[0xff]]) fails :damaged
}

test "a false count is refused without reserving room for it" {
  count = each(1_000_000_000, 1 << 48, 1 << 56, Int.max_value(), -1)
  tasks.isolated(limits: tasks.Limits { memory: 1_000_000 }, () => {
    member = divided_member("", twice, [copied(0, 8)])
    expect Collection.load(file(twice, count, member)) fails :damaged

    // These are the counts of a name's bytes, of pieces and of literals.
    for at in [0, 9, 21] {
      expect load_member(concat([member[..at], number(count, 8), member[at + 8..]])) fails :damaged
    }

    expect load_member(concat([sized(""), [0], number(count, 8), "XYZ"])) fails :damaged
    expect load_member(concat([sized(""), [1], number(count, 8), [0, 0], sized("")])) fails :damaged
    expect Collection.load(sealed(sample_bytes()[..12] + number(count, 8))) fails :damaged
  })
}

// If the bytes load, then they're what the model saves for the sequences that they read as.
fn expect_refused_or_right(bytes: [u8]) {
  loaded = Collection.load(bytes) catch _ { return }
  sequences = List.filled_by(loaded.count(), id => loaded.read(id))
  names = List.filled_by(loaded.count(), id => loaded.name(id).map(name => copy name))
  expect model.saved(loaded.reference(), sequences, names) == bytes and loaded.save() == bytes
  for id, entry in names {
    if entry is some(name) { expect loaded.id_of(name) == id }
  }
}

test "with any one byte changed and the checksum mended, bytes are refused or keep every rule" {
  bytes = sample_bytes()
  for at in 0..bytes.size - 4 {
    var body = copy bytes[..bytes.size - 4]
    for _ in 1..256 {
      body[at] +%= 1
      expect_refused_or_right(sealed(body))
    }
  }
}

test "so are bytes with several changes" (seed: u32) {
  var rng = random.new(seed)
  bytes = sample_bytes()
  for _ in 0..100 {
    body = mutated(edit rng, bytes[..bytes.size - 4], 1 + rng.below(3), [0, 1, 2, 8, 'e', 255])
    expect_refused_or_right(sealed(body))
  }
}

test "the limit is on the members' total length" {
  expect Collection.load(sample_bytes(), limit: each(26, Int.max_value())).count() == 3
  for limit in [25, 23, 0, -1, Int.min_value()] {
    expect Collection.load(sample_bytes(), limit) fails :over_limit(limit)
  }

  expect Collection.load(Collection.new("").save(), limit: 0).count() == 0

  var message = ""
  _ = Collection.load(sample_bytes(), limit: 25) catch e { message = "{e}" }
  expect message == "the members' total length is over the limit of 25"
}

test "the refusal is the first that applies in the README's table" {
  name = each("", "a")
  outside = file(twice, 1, divided_member(name, twice, [copied(10, 18)]))
  late = divided_member("a", twice, [copied(9, 17)])
  repeated_name = file(twice, 2, late + late)
  next_version = concat([outside[..8], number(2, 4), outside[12..]])

  // These come before the limit.
  for limit in [none, some(0), some(7), some(100)] {
    expect Collection.load(next_version[1..], limit) fails :not_a_collection
    expect Collection.load(next_version, limit) fails :unknown_version(2)
    expect Collection.load(outside, limit) fails :damaged
    expect Collection.load(repeated_name, limit) fails :damaged
  }

  // A member that isn't stored as adding would store it comes after. Each is given with its length.
  wrongly_stored: List<(List<Piece>, Int)> = [
    ([copied(9, 17)], 8),
    ([literals("XYZ")], 3),
    ([copied(0, 9), literals("X"), literals("Y")], 11),
    ([copied(0, 4), copied(4, 8)], 8),
  ]

  for (pieces, length) in wrongly_stored {
    bytes = file(twice, 1, divided_member(name, twice, pieces))
    for limit in [0, length - 1] {
      expect Collection.load(bytes, limit) fails :over_limit(limit)
    }

    for limit in [none, some(length), some(100)] {
      expect Collection.load(bytes, limit) fails :damaged
    }
  }
}

test "a member of 100 MB is refused, loaded and saved in 2 MB of memory" {
  var rng = random.new(0)
  reference = rng.bytes(50_000)
  bytes = file(reference, 1, divided_member("", reference, List.filled(2000, copied(0, 50_000))))
  tasks.isolated(limits: tasks.Limits { memory: 2_000_000 }, () => {
    expect Collection.load(bytes, limit: 99_999_999) fails :over_limit(99_999_999)
    loaded = Collection.load(bytes)
    expect loaded.at(0, 99_999_999) == reference.last() and loaded.save() == bytes
  })
}

test "saving, or refusing what's over the limit, takes less memory than an index would" {
  var rng = random.new(0), collection = Collection.new(rng.bytes(200_000))
  collection.add("XYZ")
  collection.drop_index()
  tasks.isolated(limits: tasks.Limits { memory: 1_200_000 }, () => {
    expect Collection.load(collection.save(), limit: 2) fails :over_limit(2)
  })
}
