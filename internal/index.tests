import random
import ./samples { all_words, index_of, repetitive }

// The plain version, which tries every start.
fn best_start_by_scan(reference: [u8], text: [u8]) -> Size? {
  var best: Size? = none, longest = 0
  for start in 0..reference.size {
    size = reference[start..].common_prefix(text).size
    if size > longest { (best, longest) = (start, size) }
  }

  best
}

fn best_start_in(reference: Str, text: Str) -> Size? { index_of(reference).best_start(text) }

test best_start_in {
  "ab abc abcd", "abcde" => 7
  "abz aba abm", "abn"   => 0  // The earliest isn't always the one that sorts first or nearest.
  "aaaa", "aa"           => 0
  "xab", "abc"           => 1
  "abc", "z"             => none
  "abc", ""              => none
  "", "a"                => none
}

test "it agrees with a scan on every pair of short words" {
  texts = all_words("abc", 4)
  for reference in all_words("ab", 7) + all_words("abc", 4) {
    index = index_of(reference)
    for text in texts {
      expect index.best_start(text) == best_start_by_scan(reference, text)
    }
  }
}

test "it agrees with a scan on any bytes" (reference: List<u8>, text: List<u8>) {
  expect index_of(reference).best_start(text) == best_start_by_scan(reference, text)
}

test "it agrees with a scan where hundreds of matches tie" (seed: u32) {
  var rng = random.new(seed)
  alphabet = [u8(0), 'a', 'c', 255]
  reference = repetitive(edit rng, 1500, alphabet)
  index = index_of(reference)
  for _ in 0..30 {
    copied = reference[rng.below(reference.size)..].first_items(rng.below(1 << rng.below(8)))
    text = concat([copied, repetitive(edit rng, rng.below(3), alphabet)])
    expect index.best_start(text) == best_start_by_scan(reference, text)
  }
}
