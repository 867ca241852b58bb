// Adding members under names, and finding them.

import variants { Collection }
import /internal/samples { copied }
import ./helpers { odd_names, pangram, reloaded, sample }

test "a name finds its member, before and after a switch" {
  var collection = sample()
  if each(false, true) { collection.switch_reference("a quick RED fox") }
  expect collection.name(0) == "red" and collection.id_of("red") == 0
  expect collection.name(1) is none
  expect collection.name(2) == "blank" and collection.id_of("blank") == 2
  for unknown in ["", "Red", "red ", "XYZ"] { expect collection.id_of(unknown) is none }
  for bad in [-1, 3, Int.min_value(), Int.max_value()] {
    expect collection.name(bad) fails :no_member(_)
  }
}

test "names are compared byte for byte" {
  var collection = Collection.new(pangram)
  for name in odd_names { collection.add_named(name, "fox") }
  for id, name in odd_names {
    expect collection.id_of(name) == id and collection.name(id) == name
  }
}

test "an empty name or one in use is refused, and not even the index is built" {
  var collection = sample(), messages = List<Text>()
  collection.drop_index()
  expect collection.add_named("", "fox") fails :empty_name
  expect collection.add_named("blank", "fox") fails :name_in_use(2)
  expect collection.count() == 3 and collection.total_size() == 55

  for name in ["", "red"] {
    _ = collection.add_named(name, "") catch e { messages.push("{e}") }
  }

  expect messages == ["a name can't be empty", "member 0 already has that name"]
}

test "a loaded collection refuses its names, and takes new ones" {
  var loaded = reloaded(sample())
  expect loaded.add_named("red", "the lazy fox") fails :name_in_use(0)
  expect loaded.add_named("", "the lazy fox") fails :empty_name
  expect loaded.total_size() == 55 and loaded.save() == sample().save()

  expect loaded.add_named("Red", "the lazy fox") == 3
  expect loaded.pieces(3) == [copied(31, 40), copied(16, 19)]
  expect loaded.add_named("échantillon 7", "the lazy fox") == 4
  again = reloaded(loaded)
  expect again.id_of("Red") == 3 and again.id_of("échantillon 7") == 4
}
