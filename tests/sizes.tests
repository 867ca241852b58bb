// What a collection's total size counts, with its index and without.

import variants { Collection }
import /internal/samples { copied }
import ./helpers { pangram }

test "without its index, a collection holds just the reference and its members' pieces" {
  var collection = Collection.new(pangram)
  expect collection.total_size() == 43
  id = collection.add("the quick RED fox jumps")
  expect collection.total_size() == 43 + 9 + (43 + 2)

  collection.drop_index()
  expect collection.total_size() == 43 + 9
  expect collection.read(id) == "the quick RED fox jumps".bytes

  later = collection.add("lazy dog")
  expect collection.pieces(later) == [copied(35, 43)]
}

fn index_size(reference_size: Size) -> Int {
  var collection = Collection.new(List.filled(reference_size, u8(0)))
  collection.add("")
  collection.total_size() - reference_size
}

// The index has a number for each position, one for each whole 16 of those, and so on. Each level
// is as wide as its own largest number needs.
test "the total counts all of the index, and no more" {
  expect index_size(0) == 0
  expect index_size(15) == 15
  expect index_size(16) == 16 + 1
  expect index_size(256) == 256 + 16 + 1
  expect index_size(257) == 2 * 257 + 16 + 1
  expect index_size(65_536) == 2 * (65_536 + 4096 + 256 + 16) + 1
  expect index_size(70_000) == 4 * (70_000 + 4375 + 273 + 17) + 2
}
