// Mixes the calls, and compares the collection with the model after each. The tests of each
// subject by itself are in tests/.

import ./tests/helpers {
  expect_copiers, expect_member, expect_saved, near, odd_names, random_batch, reloaded, unrelated,
}

// A step's number seeds the sequences or the reference that it makes from the current reference.
type Step =
  | add_near(u8)
  | add_unrelated(u8)
  | switch_near(u8)
  | switch_unrelated(u8)
  | merge(u8)
  | drop_index
  | reload

type Steps = List<Step> where it.size <= 10

test "after any steps, it's as if each member had been added against the reference" (steps: Steps) {
  var reference = copy "gattacagattacacatgcc".bytes, sequences = List<List<u8>>()
  var collection = Collection.new(reference), names = List<Text?>()
  for step in steps {
    match step {
      :add_near(seed) => sequences.push(near(seed, reference))
      :add_unrelated(seed) => sequences.push(unrelated(seed))
      :switch_near(seed) => reference = near(seed, reference)
      :switch_unrelated(seed) => reference = unrelated(seed)
      :merge(_) | :drop_index | :reload => {}
    }

    match step {
      :add_near(seed) | :add_unrelated(seed) => {
        (id, name) = (sequences.size - 1, odd_names[seed % odd_names.size])
        if names.find(name) is some(holder) {
          expect collection.add_named(name, sequences[id]) fails :name_in_use(holder)
          expect collection.add(sequences[id]) == id
          names.push(none)
        } else {
          expect collection.add_named(name, sequences[id]) == id
          names.push(name)
        }
      }
      :switch_near(_) | :switch_unrelated(_) => collection.switch_reference(reference)
      :merge(seed) => {
        batch = random_batch(seed, reference)
        if batch.names.filter_map(name => names.find(try name)).first() is some(holder) {
          expect collection.merge(batch.collection) fails :name_in_use(holder)
        } else {
          expect collection.merge(batch.collection) == sequences.size
          sequences.extend(batch.sequences)
          names.extend(batch.names)
        }
      }
      :drop_index => collection.drop_index()
      :reload => collection = reloaded(collection)
    }

    expect collection.reference() == reference and collection.count() == sequences.size
    for id, sequence in sequences { expect_member(collection, id, reference, sequence) }
    for id, name in names { expect collection.name(id) == name }
    for name in odd_names { expect collection.id_of(name) == names.find(name) }
    expect_saved(collection, reference, sequences, names)
  }

  expect_copiers(collection, reference, sequences)
}
