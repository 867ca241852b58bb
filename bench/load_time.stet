// Checks that loading a collection takes at most twice as long as making it afresh.
// That bound is only for an optimized native build.
import random
import variants { Collection }
import ./common { check, random_sequence, time_of }

fn made_afresh(reference: [u8], sequence: [u8], count: Int) -> Collection {
  var collection = Collection.new(reference)
  for id in 0..count { collection.add_named("s{id}", sequence) }
  collection
}

fn check_loads(bytes: [u8], count: Int) {
  check(Collection.load(bytes).count() == count, "every member is loaded")
}

// Takes the best of several tries at each, in turn, so that a busy machine slows both alike.
fn check_load_time(title: Str, reference: [u8], sequence: [u8], count: Int) {
  var making = 1h, loading = 1h
  for _ in 0..5 {
    var collection = Collection.new("")
    making = min(making, time_of(() => { collection = made_afresh(reference, sequence, count) }))

    bytes = collection.save()
    loading = min(loading, time_of(() => check_loads(bytes, count)))
  }

  Console.print("{count} {title}: {making} to make, and {loading} to load")
  check(loading <= making * 2, "loading takes at most twice as long as making afresh")
}

fn with_gaps(genome: [u8], spacing: Int) -> List<u8> {
  List.filled_by(genome.size, at => if at % spacing == 0 { 'N' } else { genome[at] })
}

fn main() {
  var rng = random.new(0)
  genome = random_sequence(edit rng, 1_000_000, "ACGT")
  check_load_time("near members", genome, with_gaps(genome, 10_000), 500)
  check_load_time("members of many pieces", genome, with_gaps(genome, 40), 5)
  check_load_time("plain members", genome[..1000], rng.bytes(100_000), 200)
  check_load_time("members that share no byte", genome[..1000], genome.lower_ascii(), 100)
  check_load_time("short members", genome[..100], genome[10..60], 200_000)
}
