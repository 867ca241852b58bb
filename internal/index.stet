// Finds where a text best matches the reference, by a binary search of the reference's suffixes.

import ./minima { Minima }
import ./suffixes

// The bytes of a reference, which its index and all that's divided against it share.
pub type Reference = Frozen<List<u8>>

// The order has the starts of the reference's suffixes, as those sort.
pub type Index { pub readonly reference: Reference, order: Minima, has_byte: [Bool; 256] }

pub fn Index.new(reference: Reference) -> Index {
  claim result.reference == reference

  var has_byte = [false; 256]
  for byte in reference { has_byte[byte] = true }
  Index { reference, order: Minima.new(suffixes.sorted(reference)), has_byte }
}

pub fn Index.stored_size(self) -> Int { @order.stored_size() }

// Counts the bytes at the beginning of the text that the reference has nowhere.
pub fn Index.count_absent(self, text: [u8]) -> Size {
  claim result <= text.size

  text.find_where(byte => @has_byte[byte]) else text.size
}

// Returns the start of the longest match for the beginning of the text, and the earliest on a tie.
// Returns none if not even one byte matches.
pub fn Index.best_start(self, text: [u8]) -> Size? {
  // Find the two ranks that the text sorts between, and how many bytes it shares with each. Every
  // suffix between two ranks shares at least the lesser of those, so they aren't compared again.
  var below = -1, above: Int = @reference.size, shared_below = 0, shared_above = 0
  while above - below > 1 {
    middle = (below + above) / 2
    suffix = @suffix(middle)
    known = min(shared_below, shared_above)
    shared = known + suffix[known..].common_prefix(text[known..]).size
    if shared < text.size and (shared == suffix.size or suffix[shared] < text[shared]) {
      (below, shared_below) = (middle, shared)
    } else {
      (above, shared_above) = (middle, shared)
    }
  }

  // No suffix shares more than those two neighbors do, and the ones that tie are next to them.
  longest = text[..max(shared_below, shared_above)]
  if longest.is_empty() { return none }

  first = if shared_below < longest.size {
    above
  } else {
    below - count_leading(below, n => @suffix(below - 1 - n).starts_with(longest))
  }

  last = if shared_above < longest.size {
    below
  } else {
    after = @reference.size - 1 - above
    above + count_leading(after, n => @suffix(above + 1 + n).starts_with(longest))
  }

  @order.least(first, last + 1)
}

inline fn Index.suffix(self, rank: Int) -> [u8] { @reference[@order.numbers().at(rank)..] }

// Counts the numbers in 0..limit that pass, given that those come before all that don't. The count
// is usually 0 or small, so this doubles its stride from the start before it bisects.
inline fn count_leading(limit: Int, passes: fn(Int) -> Bool) -> Int {
  var low = 0, stride = 1
  while low + stride <= limit and passes(low + stride - 1) {
    low += stride
    stride *= 2
  }

  var high = min(low + stride - 1, limit)
  while low < high {
    middle = (low + high) / 2
    if passes(middle) { low = middle + 1 } else { high = middle }
  }

  low
}
