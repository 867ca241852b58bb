// Checks, by timing them, that adding reuses the search index and that finding a name doesn't scan.
import random
import variants { Collection }
import /bench/common { check, random_sequence, time_200_calls, time_of }

// Only the first addition pays for the index, so it takes longer than 200 later ones together.
fn check_index_is_reused(reference: [u8]) {
  var collection = Collection.new(reference)
  first = time_of(() => { collection.add(reference[..100]) })
  later = time_200_calls(() => { collection.add(reference[..100]) })
  check(later < first, "adding doesn't build the index again")
}

// Scanning 100,000 names would take thousands of times as long as scanning one.
fn check_names_are_not_scanned() {
  var few = Collection.new(""), many = Collection.new("")
  few.add_named("s50000", "")
  for id in 0..100_000 { many.add_named("s{id}", "") }
  among_few = time_200_calls(() => check(few.id_of("s{50_000}") == 0, "a name is found"))
  among_many = time_200_calls(() => check(many.id_of("s{50_000}") == 50_000, "a name is found"))
  check(among_many < among_few * 100, "finding a name doesn't scan the members")
}

fn main() {
  var rng = random.new(-1)
  check_index_is_reused(random_sequence(edit rng, 100_000, "ACGT"))
  check_names_are_not_scanned()
}
