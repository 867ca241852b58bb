// Prints the room that 2,000 genomes or device dumps take, and how long each job on them takes.
// It checks nothing, since test/full_size.stet checks the same jobs.
import random
import variants { Collection }
import ./common { all_bytes, changes, device_dump, print_time, random_sequence, variant }

const reference_size = 1_000_000
const member_count = 2000

fn time_reading(collection: Collection, edit rng: random.Rng) {
  var bytes_read = 0, copiers = 0
  print_time("  read a million slices of 100 bytes", () => {
    for _ in 0..1_000_000 {
      start = rng.below(reference_size / 2)
      bytes_read += collection.slice(rng.below(member_count), start, start + 100).size
    }
  })

  print_time("  ask who copies 100 ranges", () => {
    for _ in 0..100 {
      start = rng.below(reference_size - 1000)
      copiers += collection.members_copying(start, start + 1000).size
    }
  })

  // Using the answers keeps the optimizer from leaving out the calls.
  Console.print("  those gave {bytes_read} bytes and {copiers} ids")
}

fn time_jobs(title: Str, original: [u8], alphabet: [u8]) {
  Console.print("{member_count} {title} of {reference_size} bytes, with {changes} changes each")
  var collection = Collection.new(original), rng = random.new(0), bytes = List<u8>()
  print_time("  make and add them", () => {
    for id in 0..member_count {
      collection.add_named("s{id}", variant(original, id, alphabet))
    }
  })

  with_index = collection.total_size()
  collection.drop_index()
  Console.print("  room: {collection.total_size()} bytes, or {with_index} with the index")

  print_time("  save", () => { bytes = collection.save() })
  print_time("  load {bytes.size} bytes", () => { _ = Collection.load(bytes) })
  time_reading(collection, edit rng)

  (near, unrelated) = (variant(original, 0, alphabet), rng.bytes(reference_size))
  print_time("  switch reference", () => collection.switch_reference(near))
  print_time("  add an unrelated sequence", () => { collection.add(unrelated) })
}

fn main() {
  var rng = random.new(-1)
  time_jobs("genomes", random_sequence(edit rng, reference_size, "ACGT"), "ACGTN")
  time_jobs("device dumps", device_dump(edit rng, reference_size), all_bytes)
}
