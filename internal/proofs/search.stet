// Why a search of the sorted suffixes finds the best match.

part of index

// Whether the suffix at this start sorts before the text.
spec fn sorts_below(reference: [u8], start: Int, text: [u8]) -> Bool {
  require 0 <= start <= reference.size

  size = match_size(reference, start, text)
  size < text.size and (start + size == reference.size or reference[start + size] < text[size])
}

// A suffix on the way to where the text would sort matches at least as much as one further off.
proof fn nearer_matches_more(reference: [u8], low: Int, high: Int, text: [u8]) {
  require 0 <= low < reference.size and 0 <= high < reference.size
  require reference[low..] < reference[high..]
  claim if sorts_below(reference, high, text) {
    sorts_below(reference, low, text)
      and match_size(reference, low, text) <= match_size(reference, high, text)
  }

  claim if not sorts_below(reference, low, text) {
    match_size(reference, high, text) <= match_size(reference, low, text)
  }

  shared = min(match_size(reference, low, text), match_size(reference, high, text))
  less_past(reference[low..], reference[high..], shared)
}

// So the matches get no shorter up to the two ranks that the text sorts between, and no longer
// after.
spec fn peaks_at(reference: [u8], order: [Int], text: [u8], above: Int) -> Bool {
  opaque

  0 <= above <= order.size
    and (every start in order { 0 <= start < reference.size })
    and (every b in 0..above {
      every a in 0..b {
        match_size(reference, order[a], text) <= match_size(reference, order[b], text)
      }
    })
    and every b in above..order.size {
      every a in above..b {
        match_size(reference, order[a], text) >= match_size(reference, order[b], text)
      }
    }
}

proof fn matches_peak(reference: [u8], order: [Int], text: [u8], above: Int) {
  require is_suffix_order(reference, order) and 0 <= above <= order.size
  require above == 0 or sorts_below(reference, order[above - 1], text)
  require above == order.size or not sorts_below(reference, order[above], text)
  claim peaks_at(reference, order, text, above)

  prove every rank in 0..order.size {
    sorts_below(reference, order[rank], text) == (rank < above)
  } by {
    if rank < above - 1 {
      nearer_matches_more(reference, order[rank], order[above - 1], text)
    }

    if rank > above {
      nearer_matches_more(reference, order[above], order[rank], text)
    }
  }

  prove every b in 0..order.size {
    every a in 0..b {
      (if b < above {
        match_size(reference, order[a], text) <= match_size(reference, order[b], text)
      })
        and if a >= above {
          match_size(reference, order[a], text) >= match_size(reference, order[b], text)
        }
    }
  } by {
    nearer_matches_more(reference, order[a], order[b], text)
  }
}

// The match at a rank, or 0 past either end of the order.
spec fn match_at(reference: [u8], order: [Int], rank: Int, text: [u8]) -> Int {
  if order.get(rank) is some(start) and 0 <= start < reference.size {
    match_size(reference, start, text)
  } else {
    0
  }
}

proof fn between_matches_as_much(
  reference: [u8],
  order: [Int],
  text: [u8],
  below: Int,
  middle: Int,
  above: Int,
) {
  require is_suffix_order(reference, order) and -1 <= below < middle < above <= order.size
  claim match_at(reference, order, middle, text)
    >= min(match_at(reference, order, below, text), match_at(reference, order, above, text))

  if below >= 0 {
    nearer_matches_more(reference, order[below], order[middle], text)
  }

  if above < order.size {
    nearer_matches_more(reference, order[middle], order[above], text)
  }
}

// Nothing matches more than the peak, and only the ranks from first to last match as much.
proof fn least_tie_is_best(
  reference: [u8],
  order: [Int],
  text: [u8],
  above: Int,
  first: Int,
  last: Int,
  best: Int,
) {
  spec longest =
    max(match_at(reference, order, above - 1, text), match_at(reference, order, above, text))

  require is_suffix_order(reference, order)
    and peaks_at(reference, order, text, above)
    and longest > 0
  require 0 <= first <= last < order.size and first <= above <= last + 1
  require match_at(reference, order, first - 1, text)
    < longest
    <= match_at(reference, order, first, text)
  require match_at(reference, order, last + 1, text)
    < longest
    <= match_at(reference, order, last, text)
  require every rank in first..last + 1 { best <= order[rank] }
  require any rank in first..last + 1 { best == order[rank] }

  claim is_best_start(reference, best, text)

  prove every start in 0..reference.size {
    match_size(reference, start, text) < longest
      or (match_size(reference, start, text) == longest and best <= start)
  } by {
    prove order.has(start)
  }
}

proof fn nothing_matches(reference: [u8], order: [Int], text: [u8], above: Int) {
  require is_suffix_order(reference, order) and peaks_at(reference, order, text, above)
  require match_at(reference, order, above - 1, text) == 0
    and match_at(reference, order, above, text) == 0
  claim text.is_empty() or not reference.has(text[0])
}
