// Merges 2,000 genomes into 2,000 others, and checks what that gives and how long it takes.
// The bound on its time is only for an optimized native build.
import random
import variants { Collection }
import ./common { best_time, check, random_sequence, time_of, variant }

const batch_size = 2000
const alphabet = "ACGTN"

fn loaded_genomes(reference: [u8], genome: [u8], first_id: Int) -> Collection {
  var collection = Collection.new(reference)
  for id in first_id..first_id + batch_size {
    collection.add_named("s{id}", variant(genome, id, alphabet))
  }

  Collection.load(collection.save())
}

// Each try changes a fresh copy, and the copying isn't timed.
fn time_change<E>(collection: Collection, change: fn(edit Collection) fails E) -> Duration fails E {
  best_time(tries: 5, () => {
    var fresh = copy collection
    time_of(() => change(edit fresh))
  })
}

fn add_one_by_one(edit mine: Collection, batch: Collection) {
  for id in 0..batch.count() {
    mine.add_named(batch.name(id) else panic("each genome has a name"), batch.read(id))
  }
}

fn checked_merge(take mine: Collection, batch: Collection, genome: [u8]) -> Collection {
  check(mine.merge(batch) == batch_size, "a merge returns the number of members that I had")
  for id in 0..2 * batch_size {
    check(mine.id_of("s{id}") == id, "each name finds the id of its number")
    check(mine.read(id) == variant(genome, id, alphabet), "each member reads back")
  }

  mine
}

fn main() {
  var rng = random.new(-1)
  genome = random_sequence(edit rng, 1_000_000, "ACGT")
  mine = loaded_genomes(genome, genome, first_id: 0)
  batch = loaded_genomes(genome, genome, first_id: batch_size)
  merged = checked_merge(mine, batch, genome)
  total = mine.total_size() + batch.total_size() - genome.size
  check(merged.total_size() == total, "a merge adds just the members, and builds no index")

  foreign = loaded_genomes(variant(genome, 0, alphabet), genome, first_id: batch_size)
  bytes = checked_merge(mine, foreign, genome).save()
  check(bytes == merged.save(), "the batch's reference makes no difference to what's saved")

  merging = time_change(mine, fresh => { fresh.merge(batch) })
  adding = time_change(mine, fresh => add_one_by_one(edit fresh, batch))
  Console.print("merge: {merging}")
  Console.print("read and add one by one: {adding}")
  Console.print(
    "merge from another reference: {time_change(mine, fresh => { fresh.merge(foreign) })}"
  )
  check(merging * 10 < adding, "merging takes under a tenth of the time of reading and adding")
}
