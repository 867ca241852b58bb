import random
import ./model
import ./samples { all_words, index_of, mutated, repetitive }

fn divided(reference: [u8], sequence: [u8]) -> Division {
  divide(index_of(reference), sequence, Size.largest()) else panic("there's no budget")
}

fn described(reference: Str, sequence: Str) -> Text {
  words = divided(reference, sequence).pieces().map(piece => match piece {
    :copied(stretch) => "{stretch.start}..{stretch.end}"
    :literals(run) => run.utf8_lossy()
  })

  words.join(" ")
}

test described {
  "abcdef", "abcdef"   => "0..6"
  "abcdef", "defabc"   => "3..6 0..3"
  "abcdef", "abXYef"   => "0..2 XY 4..6"
  "abcdef", "abfdef"   => "0..2 5..6 3..6"  // One item is a copy too, if the reference has it.
  "ab.abc.abc", "abcb" => "3..6 1..2"
  "aa", "aaaaa"        => "0..2 0..2 0..1"
  "ab", "abXXab"       => "0..2 XX 0..2"  // A copy never runs on into the literals.
  "", "abc"            => "abc"
  "abc", ""            => ""
}

fn expect_as_model(reference: [u8], sequence: [u8]) {
  division = divided(reference, sequence)
  pieces = model.greedy_pieces(reference, sequence)
  expect division.pieces() == pieces
  expect division.stored_size() == model.divided_size(reference, pieces)
}

test "every pair of short words is divided as the model says" {
  sequences = all_words("abc", 4)
  for reference in all_words("ab", 5) {
    for sequence in sequences { expect_as_model(reference, sequence) }
  }
}

test "any bytes are divided as the model says" (reference: List<u8>, sequence: List<u8>) {
  expect_as_model(reference, sequence)
}

test "a variant of a repetitive reference is divided as the model says" (seed: u32) {
  var rng = random.new(seed)
  reference = repetitive(edit rng, rng.below(600), "acgt")
  expect_as_model(reference, mutated(edit rng, reference, rng.below(20), "acgtnn"))
}

test "a division may use all of its budget, and no more" {
  index = index_of("abcdef")
  expect divide(index, "abXYef", 8) is not none
  expect divide(index, "abXYef", 7) is none
}

test "every position and every slice reads back" {
  reference = "abcdefgh"
  sequence = each("", "X", "abcdefgh", "XYabcZfghhhXcdeYZ")
  division = divided(reference, sequence)
  expect division.length() == sequence.size
  for start in 0..=sequence.size {
    if start < sequence.size { expect division.at(start) == sequence[start] }
    for end in start..=sequence.size {
      expect division.slice(start, end) == sequence.bytes[start..end]
    }
  }
}

test "any bytes read back" (reference: List<u8>, sequence: List<u8>) {
  expect divided(reference, sequence).slice(0, sequence.size) == sequence
}

// Tries this division, and every way of adding up to this many more short pieces to it.
fn expect_only_greedy_passes(index: Index, division: Division, more: Int) {
  max_depth 4

  sequence = division.slice(0, division.length())
  greedy = model.greedy_pieces(index.reference, sequence)
  expect division.is_greedy(index) == (division.pieces() == greedy)
  if more == 0 { return }

  for start in 0..index.reference.size {
    for end in start + 1..=index.reference.size {
      var longer = copy division
      longer.push_copy(start, end - start)
      expect_only_greedy_passes(index, longer, more - 1)
    }
  }

  for run in ["X", "XY", "a", "Xa", "aX"] {
    var longer = copy division
    longer.push_literals(run)
    expect_only_greedy_passes(index, longer, more - 1)
  }
}

test "of all the divisions into three pieces or fewer, just the model's are greedy" {
  index = index_of(each("", "a", "aaaa", "abab", "abaab"))
  expect_only_greedy_passes(index, Division { reference: index.reference }, 3)
}
