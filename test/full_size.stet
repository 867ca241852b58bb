// Stores 2,000 genomes, and then 2,000 device dumps, of 1 MB each. It checks what they read back
// as, how they're divided and how much room they take, before and after a save and a switch. It
// also checks that a slice is far quicker to read than its member. bench/times.stet prints times.
import random
import variants { Collection }
import /bench/common { all_bytes, check, device_dump, random_sequence, time_200_calls, variant }

const reference_size = 1_000_000
const member_count = 2000
const slice_size = 100

// Checks a member's pieces by searching the reference itself, with no index.
fn check_pieces(collection: Collection, id: Int, sequence: [u8]) {
  reference = collection.reference()
  var rest = sequence
  for piece in collection.pieces(id) else panic("a near member is stored plainly") {
    bytes = match piece {
      :copied(stretch) => reference[stretch.start..stretch.end]
      :literals(run) => run[..]
    }

    check(not bytes.is_empty() and rest.starts_with(bytes), "the pieces spell out the member")
    if piece is :copied(stretch) {
      check(reference.find_bytes(bytes) == stretch.start, "a stretch is the earliest match")
      is_longest = bytes.size == rest.size or not reference.contains(rest[..bytes.size + 1])
      check(is_longest, "a stretch is the longest match")
    } else {
      check(bytes.all(byte => not reference.has(byte)), "the reference has no literal")
    }

    rest = rest[bytes.size..]
  }

  check(rest.is_empty(), "the pieces spell out all of the member")
}

fn check_members(collection: Collection, original: [u8], alphabet: [u8]) {
  var rng = random.new(0)
  for id in 0..member_count {
    expected = variant(original, id, alphabet)
    start = rng.below(expected.size - slice_size)
    end = start + slice_size
    check(collection.read(id) == expected, "a member reads back")
    check(collection.slice(id, start, end) == expected[start..end], "a slice reads back")
    check(collection.stored_size(id) < expected.size / 100, "a member takes under 1% of its length")
    if id % 500 == 1 { check_pieces(collection, id, expected) }
  }
}

// Unpacking the member, or all of it up to the slice, would take about as long as reading it whole.
fn check_direct_access(collection: Collection, id: Int, times_faster: Int) {
  end = collection.length(id)
  whole = time_200_calls(() => check(collection.read(id).size == end, "a member has its length"))
  parts = time_200_calls(() => {
    slice = collection.slice(id, end - slice_size, end)
    check(slice.last() == collection.at(id, end - 1), "a slice and a position agree")
  })

  check(parts * times_faster < whole, "a slice or a position is read without unpacking the rest")
}

// With this many pieces, even stepping over the ones before a slice would take too long.
fn check_many_pieces(genome: [u8]) {
  var collection = Collection.new(genome), sequence = copy genome
  for position in 0..sequence.size by 40 { sequence[position] = 'N' }
  id = collection.add(sequence)
  check(collection.pieces(id)?.size == 50_000, "each N is a piece, and so is what follows it")
  check(collection.read(id) == sequence, "a member of many pieces reads back")
  check_direct_access(collection, id, times_faster: 100)
}

fn check_saved(collection: Collection, original: [u8], alphabet: [u8]) {
  bytes = collection.save()
  loaded = Collection.load(bytes)

  var bound = original.size + 64
  for id in 0..member_count {
    name = "s{id}"
    bound += collection.stored_size(id) + name.size + 32
    check(loaded.id_of(name) == id and loaded.name(id) == name, "a name outlasts a save")
    check(loaded.pieces(id) == collection.pieces(id), "a member loads as the same pieces")
  }

  check(bytes.size <= bound, "the saved bytes are within their bound")
  check(loaded.total_size() == collection.total_size(), "a loaded collection has no index")
  check(loaded.save() == bytes, "a loaded collection saves as the same bytes")
  check_members(loaded, original, alphabet)
}

// README.md says that the index is a little over four times the size of such a reference.
fn check_dropping_index(edit collection: Collection) {
  with_index = collection.total_size()
  collection.drop_index()
  index_size = with_index - collection.total_size()
  check(4 * reference_size < index_size <= 4 * reference_size * 16 / 15, "the index's size")
}

fn check_random_ranges(collection: Collection, edit rng: random.Rng) {
  for _ in 0..1_000_000 {
    start = rng.below(reference_size / 2)
    slice = collection.slice(rng.below(member_count), start, start + slice_size)
    check(slice.size == slice_size, "a slice has the size that was asked for")
  }

  for _ in 0..100 {
    start = rng.below(reference_size - 1000)
    copiers = collection.members_copying(start, start + 1000)
    check(copiers.is_sorted(), "copiers are listed in order")
  }
}

fn check_adding_unrelated(edit collection: Collection, unrelated: [u8]) {
  collection.add(unrelated)
  check(collection.is_plain(member_count), "an unrelated sequence is stored plainly")
  check(collection.read(member_count) == unrelated, "a plain member reads back")
  check_direct_access(collection, member_count, times_faster: 10)
}

fn check_variants_of(original: [u8], alphabet: [u8]) {
  var collection = Collection.new(original), rng = random.new(0)
  for id in 0..member_count {
    collection.add_named("s{id}", variant(original, id, alphabet))
  }

  check_dropping_index(edit collection)
  check_members(collection, original, alphabet)
  check_saved(collection, original, alphabet)
  check_direct_access(collection, 1, times_faster: 10)
  check_random_ranges(collection, edit rng)

  collection.switch_reference(variant(original, 0, alphabet))
  check_members(collection, original, alphabet)
  check_adding_unrelated(edit collection, rng.bytes(reference_size))
}

fn main() {
  var rng = random.new(-1)
  genome = random_sequence(edit rng, reference_size, "ACGT")
  check_many_pieces(genome)
  check_variants_of(genome, "ACGTN")
  check_variants_of(device_dump(edit rng, reference_size), all_bytes)
}
