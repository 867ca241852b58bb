// Inputs that several modules' tests share.

import random
import ./division { Piece, Stretch }
import ./index { Index }

pub fn copied(start: Size, end: Size) -> Piece { :copied(Stretch { start, end }) }
pub fn literals(run: Str) -> Piece { :literals(copy run.bytes) }

pub fn index_of(reference: [u8]) -> Index { Index.new(Frozen.of(copy reference)) }

// This doesn't call bench/common.stet's generator, since a thorough run would damage its alphabet.
pub fn random_genome(seed: Int, size: Size) -> List<u8> {
  var rng = random.new(seed)
  List.filled_by(size, _ => "ACGT".bytes[rng.below(4)])
}

// Every word of at most max_size letters from the alphabet.
pub fn all_words(alphabet: [u8], max_size: Size) -> List<List<u8>> {
  var words: List<List<u8>> = [[]], next = 0
  while words[next].size < max_size {
    for letter in alphabet { words.push(words[next] + [letter]) }
    next += 1
  }

  words
}

// Runs of one byte, repeats of what came before and fresh bytes, as a device dump has.
pub fn repetitive(edit rng: random.Rng, size: Size, alphabet: [u8]) -> List<u8> {
  var bytes = List<u8>()
  while bytes.size < size {
    count = rng.between(1, 60)
    match rng.below(3) {
      0 => bytes.grow_by(count, alphabet[rng.below(alphabet.size)])
      1 => bytes.append(copy bytes[rng.below(bytes.size + 1)..].first_items(count))
      else => for _ in 0..count { bytes.push(alphabet[rng.below(alphabet.size)]) }
    }
  }

  bytes.truncate(size)
  bytes
}

// Replaces, inserts or deletes a few bytes at each of some places.
pub fn mutated(edit rng: random.Rng, original: [u8], changes: Size, alphabet: [u8]) -> List<u8> {
  var bytes = copy original
  for _ in 0..changes {
    start = rng.between(0, bytes.size)
    end = min(start + rng.below(4), bytes.size)
    inserted = List.filled_by(rng.below(4), _ => alphabet[rng.below(alphabet.size)])
    bytes.replace_range(start, end, inserted)
  }

  bytes
}
