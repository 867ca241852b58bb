// What the tests of the package's calls share.

import random
import variants { Collection }
import /internal/model
import /internal/samples { mutated, repetitive }

// ## Fixed collections

pub const pangram = "the quick brown fox jumps over the lazy dog"

// Against the pangram, the first member is divided and the second is plain.
pub fn indexed_mine(reference: Str = pangram) -> Collection {
  var collection = Collection.new(reference)
  collection.add_named("red", "the quick RED fox jumps")
  collection.add("XYZ")
  collection
}

pub fn loaded_mine() -> Collection { reloaded(indexed_mine()) }

// The same two members, and an empty one.
pub fn sample(reference: Str = pangram) -> Collection {
  var collection = indexed_mine(reference)
  collection.add_named("blank", "")
  collection
}

pub fn add_batch(edit collection: Collection) {
  collection.add_named("lazy", "the lazy fox")
  collection.add("XYZ")
  collection.add_named("blank", "")
}

pub fn loaded_batch(reference: Str = pangram) -> Collection {
  var collection = Collection.new(reference)
  add_batch(edit collection)
  reloaded(collection)
}

// A collection that has just been loaded has no index.
pub fn reloaded(collection: Collection) -> Collection { Collection.load(collection.save()) }

// ## Random collections

pub fn near(seed: u8, reference: [u8]) -> List<u8> {
  var rng = random.new(seed)
  mutated(edit rng, reference, rng.below(4), "acgtn")
}

pub fn unrelated(seed: u8) -> List<u8> {
  var rng = random.new(seed)
  repetitive(edit rng, rng.below(24), [0, 'a', 'c', 255])
}

// The first two look alike, but one has a combining accent.
pub const odd_names: List<Text> = ["\u{e9}", "e\u{301}", "e", "E", " ", "e ", "\0", "e\0", "\n"]

pub data Batch { collection: Collection, sequences: List<List<u8>> = [], names: List<Text?> = [] }

// Makes up to three members, against this reference, one that's near it or one that's unrelated.
pub fn random_batch(seed: u8, reference: [u8]) -> Batch {
  references = [copy reference, near(seed, reference), unrelated(seed)]
  var rng = random.new(seed), batch = Batch { collection: Collection.new(references[seed % 3]) }
  for byte in rng.bytes(rng.below(4)) {
    sequence = if rng.below(3) == 0 { unrelated(byte) } else { near(byte, reference) }
    name = odd_names[byte % odd_names.size]
    if rng.below(3) == 0 or batch.names.has(name) {
      batch.collection.add(sequence)
      batch.names.push(none)
    } else {
      batch.collection.add_named(name, sequence)
      batch.names.push(name)
    }

    batch.sequences.push(sequence)
  }

  batch
}

// ## Comparing with the model

// Expects a member to read as the sequence, and to be stored as the model says.
pub fn expect_member(collection: Collection, id: Int, reference: [u8], sequence: [u8]) {
  expect collection.read(id) == sequence and collection.length(id) == sequence.size
  for position in 0..sequence.size by 7 {
    end = min(position + 20, sequence.size)
    expect collection.at(id, position) == sequence[position]
    expect collection.slice(id, position, end) == sequence[position..end]
  }

  pieces = model.greedy_pieces(reference, sequence)
  divided_size = model.divided_size(reference, pieces)
  expect collection.stored_size(id) == min(sequence.size, divided_size)
  expect collection.is_plain(id) == (sequence.size < divided_size)
  expect collection.pieces(id) == if sequence.size < divided_size { none } else { some(pieces) }
}

// Expects the model's bytes, within the bound on their length, and that they load as they were.
pub fn expect_saved(
  collection: Collection,
  reference: [u8],
  sequences: [List<u8>],
  names: [Text?],
) {
  bytes = collection.save()
  expect bytes == model.saved(reference, sequences, names)

  var bound = reference.size + 64
  for id, name in names {
    bound += collection.stored_size(id) + (name?.size else 0) + 32
  }

  expect bytes.size <= bound

  var unindexed = copy collection
  unindexed.drop_index()
  loaded = Collection.load(bytes)
  expect loaded.reference() == reference and loaded.count() == sequences.size
  expect loaded.total_size() == unindexed.total_size() and loaded.save() == bytes
  for id, sequence in sequences {
    expect loaded.read(id) == sequence and loaded.name(id) == names[id]
    expect loaded.pieces(id) == collection.pieces(id)
  }
}

// Asks about every range of the reference, and works out the answers position by position.
pub fn expect_copiers(collection: Collection, reference: [u8], sequences: [List<u8>]) {
  stretches = sequences.map(sequence => model.stored_stretches(reference, sequence))
  ids = List.filled_by(sequences.size, id => Size(id))
  for start in 0..reference.size {
    for end in start + 1..=reference.size {
      positions = List.filled_by(end - start, offset => start + offset)
      expect collection.members_copying(start, end)
        == ids.filter(id => stretches[id].any(s => positions.all(at => s.start <= at < s.end)))
      expect collection.members_copying_any_of(start, end)
        == ids.filter(id => stretches[id].any(s => positions.any(at => s.start <= at < s.end)))
    }
  }
}
