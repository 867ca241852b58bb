// Finds where a text best matches the reference, by a binary search of the reference's suffixes.

part proofs/search

import ./minima { Minima }
import ./rules { is_best_start, is_index_size, match_size }
import ./suffixes { is_suffix_order }

// The bytes of a reference, which its index and all that's divided against it share.
pub type Reference = Frozen<List<u8>>

// The order has the starts of the reference's suffixes, as those sort.
pub type Index { pub readonly reference: Reference, order: Minima, has_byte: [Bool; 256] }
  claim is_suffix_order(@reference, @order.numbers().values())
  claim every byte: u8 { @has_byte[byte] == @reference.has(byte) }

pub fn Index.new(reference: Reference) -> Index {
  claim result.reference == reference
  claim never panics except ["deep recursion"]
  claim terminates

  var has_byte = [false; 256]
  for byte in reference { has_byte[byte] = true }

  Index { reference, order: Minima.new(suffixes.sorted(reference)), has_byte }
}

pub fn Index.stored_size(self) -> Int {
  claim is_index_size(@reference, result)

  prove @reference.is_empty() or @order.numbers().values().has(@reference.size - 1)
  @order.stored_size()
}

// Counts the bytes at the beginning of the text that the reference has nowhere.
pub fn Index.count_absent(self, text: [u8]) -> Size {
  claim result <= text.size and every byte in text[..result] { not @reference.has(byte) }
  claim result == text.size or @reference.has(text[result])

  text.find_where(byte => @has_byte[byte]) else text.size
}

// Returns the start of the longest match for the beginning of the text, and the earliest on a tie.
// Returns none if not even one byte matches.
pub fn Index.best_start(self, text: [u8]) -> Size? {
  claim match result {
    some(start) => is_best_start(@reference, start, text)
    none => text.is_empty() or not @reference.has(text[0])
  }

  claim never panics
  claim terminates

  spec order = @order.numbers().values()

  // Find the two ranks that the text sorts between, and how many bytes it shares with each. Every
  // suffix between two ranks shares at least the lesser of those, so they aren't compared again.
  var below = -1, above: Int = @reference.size, shared_below = 0, shared_above = 0
  while above - below > 1 {
    invariant -1 <= below < above <= @reference.size
    invariant shared_below == match_at(@reference, order, below, text)
    invariant shared_above == match_at(@reference, order, above, text)
    invariant below < 0 or sorts_below(@reference, order[below], text)
    invariant above == order.size or not sorts_below(@reference, order[above], text)

    middle = (below + above) / 2
    suffix = @suffix(middle)
    proof between_matches_as_much(@reference, order, text, below, middle, above)
    known = min(shared_below, shared_above)
    shared = known + suffix[known..].common_prefix(text[known..]).size
    prove shared == match_size(@reference, order[middle], text)
    if shared < text.size and (shared == suffix.size or suffix[shared] < text[shared]) {
      (below, shared_below) = (middle, shared)
    } else {
      (above, shared_above) = (middle, shared)
    }
  }

  // No suffix shares more than those two neighbors do, and the ones that tie are next to them.
  longest = text[..max(shared_below, shared_above)]
  proof matches_peak(@reference, order, text, above)
  if longest.is_empty() {
    proof nothing_matches(@reference, order, text, above)
    return none
  }

  first = if shared_below < longest.size {
    above
  } else {
    below - count_leading(below, n => @matches(below - 1 - n, text, longest.size))
  }

  last = if shared_above < longest.size {
    below
  } else {
    after = @reference.size - 1 - above
    above + count_leading(after, n => @matches(above + 1 + n, text, longest.size))
  }

  best = @order.least(first, last + 1)
  proof least_tie_is_best(@reference, order, text, above, first, last, best)
  best
}

// Whether the suffix at a rank begins with at least this many of the text's bytes.
inline fn Index.matches(self, rank: Int, text: [u8], size: Size) -> Bool {
  claim result == (match_at(@reference, @order.numbers().values(), rank, text) >= size)

  @suffix(rank).starts_with(text[..size])
}

inline fn Index.suffix(self, rank: Int) -> [u8] { @reference[@order.numbers().at(rank)..] }

// Counts the numbers in 0..limit that pass, given that those come before all that don't. The count
// is usually 0 or small, so this doubles its stride from the start before it bisects.
inline fn count_leading(limit: Int, passes: fn(Int) -> Bool) -> Int {
  proved require 0 <= limit <= Size.largest()
  claim 0 <= result <= limit
  claim (result == 0 or passes(result - 1)) and (result == limit or not passes(result))

  var low = 0, stride = 1
  while low + stride <= limit and passes(low + stride - 1) {
    invariant 0 <= low <= limit and stride == low + 1 and (low == 0 or passes(low - 1))

    low += stride
    stride *= 2
  }

  var high = min(low + stride - 1, limit)
  while low < high {
    invariant 0 <= low <= high <= limit
    invariant (low == 0 or passes(low - 1)) and (high == limit or not passes(high))

    middle = (low + high) / 2
    if passes(middle) { low = middle + 1 } else { high = middle }
  }

  low
}
