// Gives switches and merges of 2,000 genomes a limit, with too little memory to go far over it.
import random
import tasks
import variants { Collection, SizeProblem }
import ./common { check, print_time, random_sequence, variant }

const member_count = 2000
const limit = 20_000_000

// Without their limit, these two calls would each take 2 GB.
fn check_refusals(edit genomes: Collection) {
  before = genomes.save()
  lower_case = genomes.reference().lower_ascii()
  var empty = Collection.new(""), refusals = 0
  print_time("refuse a switch and a merge", () => {
    genomes.switch_reference_within(lower_case, limit) catch _ { refusals += 1 }
    _ = empty.merge_within(genomes, limit) catch SizeProblem(_) { refusals += 1 }
  })

  check(refusals == 2, "a switch and a merge that are over the limit are refused")
  check(genomes.save() == before, "a refused switch changes nothing")
  check(empty.save() == Collection.new("").save(), "a refused merge changes nothing")
}

fn main() {
  var rng = random.new(-1)
  genome = random_sequence(edit rng, 1_000_000, "ACGT")
  tasks.isolated(limits: tasks.Limits { memory: 100_000_000 }, () => {
    var genomes = Collection.new(genome)
    for id in 0..member_count { genomes.add(variant(genome, id, "ACGT")) }
    check_refusals(edit genomes)

    print_time("switch within the limit", () => {
      genomes.switch_reference_within(genomes.read(0), limit)
    })

    check(genomes.reference() == variant(genome, 0, "ACGT"), "a switch within the limit is made")
    for id in 0..member_count {
      check(genomes.read(id) == variant(genome, id, "ACGT"), "each member reads back")
    }
  })
}
