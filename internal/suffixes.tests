import random
import ./samples { all_words, repetitive }

fn expect_sorted(text: [u8]) {
  expected = List.filled_by(text.size, start => start).sorted_by(start => text[start..])
  order = sorted(text)
  expect List.filled_by(order.size(), rank => Int(order.at(rank))) == expected

  // No test can hold a text of 4 GiB, so the sort that it would get is run directly.
  expect sort<u8, Int>(text, 256) == expected
}

test "the suffixes of any bytes are sorted" (text: List<u8>) { expect_sorted(text) }

test "the suffixes of every short word are sorted" {
  for word in all_words("ab", 10) + all_words([0, 1, 255], 6) { expect_sorted(word) }
}

test "the suffixes of a repetitive text are sorted" (seed: u32) {
  var rng = random.new(seed)
  expect_sorted(repetitive(edit rng, 1000, "acgt"))
}

test "a Fibonacci word, whose valleys tie at every level, is sorted" {
  var shorter = copy "b".bytes, word = copy "a".bytes
  while word.size < 2000 { (shorter, word) = (word, word + shorter) }
  expect_sorted(word)
}
