// Saving a collection, and getting it back. What `load` refuses is in loading.tests.

import codec
import variants { Collection }
import /internal/samples { copied, literals }
import ./helpers { expect_saved, pangram, reloaded, sample }

test "the sample saves as the README's layout says, and saving builds no index" {
  var collection = sample()
  collection.drop_index()
  sequences = [copy "the quick RED fox jumps".bytes, copy "XYZ".bytes, []]
  expect_saved(collection, pangram, sequences, ["red", none, "blank"])
  expect collection.save().size == 166 and collection.total_size() == 55
  expect Collection.new("").save().size == 32
}

test "a small collection saves as exactly these bytes, and they load as it" {
  hex = concat([
    "89 56 41 52 49 41 4e 54  00 00 00 01",         // The mark and the version.
    "00 00 00 00 00 00 00 04  61 62 63 64",         // The reference.
    "00 00 00 00 00 00 00 02",                      // The number of members.
    "00 00 00 00 00 00 00 01  6e  01",              // The first is named n, and is divided.
    "00 00 00 00 00 00 00 02  01 04 05  01 00 04",  // Its two pieces' ends and sources.
    "00 00 00 00 00 00 00 01  58",                  // Its literal.
    "00 00 00 00 00 00 00 00  00",                  // The second has no name, and is plain.
    "00 00 00 00 00 00 00 01  58",                  // Its byte.
    "ef 1d 9b 17",                                  // The checksum.
  ])
  bytes = codec.from_hex(hex.replace(" ", "")) else panic("those are pairs of hex digits")

  var collection = Collection.new("abcd")
  collection.add_named("n", "abcdX")
  collection.add("X")
  expect collection.save() == bytes and bytes.size == 87
  expect_saved(Collection.load(bytes), "abcd", [copy "abcdX".bytes, copy "X".bytes], ["n", none])
}

test "the loaded sample answers as the saved one does without its index" {
  loaded = reloaded(sample())
  expect loaded.reference() == pangram.bytes and loaded.count() == 3 and loaded.total_size() == 55
  expect loaded.pieces(0) == [copied(0, 10), literals("RED"), copied(15, 25)]
  expect loaded.slice(0, 10, 17) == "RED fox".bytes
  expect loaded.is_plain(1) and loaded.name(1) is none
  expect loaded.pieces(2) == []
  expect loaded.id_of("blank") == 2 and loaded.id_of("Red") is none
  expect loaded.members_copying(4, 9) == [0]
  expect loaded.name(3) fails :no_member(3)
}

test "the saved bytes don't depend on earlier switches and loads" {
  var loaded = reloaded(sample())
  loaded.switch_reference("a quick RED fox")
  expect loaded.id_of("red") == 0 and loaded.stored_size(0) == 19
  expect loaded.read(0) == "the quick RED fox jumps".bytes
  expect loaded.save() == sample("a quick RED fox").save()

  loaded.switch_reference(pangram)
  expect loaded.save() == sample().save()
}
