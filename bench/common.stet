// What the full-size checks share.
import random

pub const changes = 100

pub fn random_sequence(edit rng: random.Rng, size: Size, alphabet: [u8]) -> List<u8> {
  List.filled_by(size, _ => alphabet[rng.below(alphabet.size)])
}

// The same id always gives the same member, so the members needn't be kept to be compared.
pub fn variant(original: [u8], id: Int, alphabet: [u8]) -> List<u8> {
  var rng = random.new(id), out = List<u8>(), at = 0
  for place in List.filled_by(changes, _ => rng.below(original.size - 2)).sorted() {
    if place < at { continue }
    out.extend(original[at..place])
    out.append(random_sequence(edit rng, rng.below(3), alphabet))
    at = place + rng.below(3)
  }

  out.extend(original[at..])
  out
}

pub fn check(holds: Bool, rule: Str) {
  if not holds { panic("broken: {rule}") }
}
