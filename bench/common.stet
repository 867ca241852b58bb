// The inputs, checks and timers that the programs in test/ and bench/ share.
import random

pub const changes = 100
pub const all_bytes: List<u8> = List.filled_by(256, byte => u8(byte))

pub fn random_sequence(edit rng: random.Rng, size: Size, alphabet: [u8]) -> List<u8> {
  List.filled_by(size, _ => alphabet[rng.below(alphabet.size)])
}

// Blocks of data, of zeros and of erased flash, so that long matches tie in many places.
pub fn device_dump(edit rng: random.Rng, total: Size) -> List<u8> {
  var dump = List<u8>()
  while dump.size < total {
    size = rng.between(1000, 50_000)
    match rng.below(3) {
      0 => dump.grow_by(size, 0)
      1 => dump.grow_by(size, 0xff)
      else => dump.append(rng.bytes(size))
    }
  }

  dump.truncate(total)
  dump
}

// The same id always gives the same member, so the members needn't be kept to be compared.
pub fn variant(original: [u8], id: Int, alphabet: [u8]) -> List<u8> {
  var rng = random.new(id), out = List<u8>(), at = 0
  for place in List.filled_by(changes, _ => rng.below(original.size - 2)).sorted() {
    if place < at { continue }
    out.extend(original[at..place])
    out.append(random_sequence(edit rng, rng.below(3), alphabet))
    at = place + rng.below(3)
  }

  out.extend(original[at..])
  out
}

pub fn check(holds: Bool, rule: Str) {
  if not holds { panic("broken: {rule}") }
}

pub fn time_of<E>(work: fn() fails E) -> Duration fails E {
  start = Clock.monotonic()
  work()
  Clock.monotonic() - start
}

pub fn print_time<E>(job: Str, work: fn() fails E) fails E {
  Console.print("{job}: {time_of(work)}")
}

// The least time that any of several tries reports, so that a busy machine doesn't matter.
pub fn best_time<E>(tries: Int, timed_try: fn() -> Duration fails E) -> Duration fails E {
  var best = timed_try()
  for _ in 1..tries { best = min(best, timed_try()) }
  best
}

// This is for a call that's too quick to be measured alone.
pub fn time_200_calls<E>(call: fn() fails E) -> Duration fails E {
  best_time(tries: 10, () => time_of(() => {
    for _ in 0..200 { call() }
  }))
}
