// The order that `induce` leaves. From valleys in any order, it sorts the suffixes by their symbols
// up to the next valley. From valleys in their true order, it sorts them completely.

part of suffixes

// Whether two suffixes have the same symbols, rising and falling alike, up to and including the
// next valley of each.
spec fn ties(text: [Int], i: Int, j: Int) -> Bool {
  opaque

  decreases text.size - i

  0 <= i < text.size - 1
    and 0 <= j < text.size - 1
    and text[i] == text[j]
    and rises(text, i) == rises(text, j)
    and (are_twin_valleys(text, i + 1, j + 1)
      or (not is_valley(text, i + 1) and not is_valley(text, j + 1) and ties(text, i + 1, j + 1)))
}

spec fn are_twin_valleys(text: [Int], i: Int, j: Int) -> Bool {
  is_valley(text, i) and is_valley(text, j) and text[i] == text[j]
}

// Whether the suffixes are in order apart from ties, and those that tie are next to each other.
spec fn is_grouped(text: [Int], starts: [Int]) -> Bool {
  opaque

  (every b in 0..starts.size {
    every a in 0..b {
      precedes(text, starts[a], starts[b]) or ties(text, starts[a], starts[b])
    }
  })
    and every c in 0..starts.size {
      every b in 0..c {
        every a in 0..b {
          if ties(text, starts[a], starts[c]) {
            ties(text, starts[a], starts[b]) and ties(text, starts[b], starts[c])
          }
        }
      }
    }
}

// Why one suffix has a lower rank than another: by its first symbol, by whether it rises, or by the
// suffix after it. Two valleys after them had only the order that they were given in.
spec fn is_induced_before(text: [Int], ranks: [Int], is_exact: Bool, i: Int, j: Int) -> Bool {
  opaque

  require 0 <= i < text.size and 0 <= j < text.size and ranks.size == text.size + 1

  if text[i] != text[j] { return text[i] < text[j] }
  if rises(text, i) != rises(text, j) { return rises(text, j) }
  if i + 1 == text.size or j + 1 == text.size { return j + 1 < text.size }
  if are_twin_valleys(text, i + 1, j + 1) { return not is_exact or precedes(text, i + 1, j + 1) }
  ranks[i + 1] < ranks[j + 1]
}

spec fn is_induced(text: [Int], ranks: [Int], is_exact: Bool) -> Bool {
  opaque

  ranks.size == text.size + 1 and every i in 0..text.size {
    every j in 0..text.size {
      if ranks[i] < ranks[j] { is_induced_before(text, ranks, is_exact, i, j) }
    }
  }
}

proof fn passes_induce(
  text: [Int],
  seeds: [Int],
  falls: [Int],
  pass: Pass,
  is_exact: Bool,
  i: Int,
  j: Int,
) {
  require are_seeds(text, seeds, is_exact) and are_falls(text, seeds, falls)
  require is_placing_rises(text, falls, 0, pass)
  require every start in 0..text.size { 0 <= pass.slots[start] < text.size }
  require 0 <= i < text.size and 0 <= j < text.size and pass.slots[i] < pass.slots[j]
  claim is_induced_before(text, pass.slots, is_exact, i, j)

  if text[i] == text[j] and rises(text, i) and rises(text, j) {
    prove pass.slots[i + 1] < pass.slots[j + 1]
  }

  if text[i] == text[j] and not rises(text, i) and not rises(text, j) {
    prove falls[i + 1] < falls[j + 1]
  }
}

// This is why a bucket has its falling suffixes first.
proof fn falling_precedes_rising(text: [Int], i: Int, j: Int) {
  require 0 <= i < text.size and not rises(text, i) and rises(text, j) and text[i] == text[j]
  decreases text.size - i
  claim precedes(text, i, j)
}

proof fn lower_rank_precedes(text: [Int], ranks: [Int], is_exact: Bool, i: Int, j: Int) {
  require is_induced(text, ranks, is_exact)
  require 0 <= i < text.size and 0 <= j < text.size and ranks[i] < ranks[j]
  decreases text.size - i
  claim precedes(text, i, j) or (not is_exact and ties(text, i, j))

  if text[i] != text[j] or i + 1 == text.size { return }
  if rises(text, i) != rises(text, j) {
    // Only i can be the one that falls.
    falling_precedes_rising(text, i, j)
  } else if not are_twin_valleys(text, i + 1, j + 1) {
    lower_rank_precedes(text, ranks, is_exact, i + 1, j + 1)
  }
}

proof fn ties_are_adjacent(text: [Int], ranks: [Int], is_exact: Bool, i: Int, j: Int, k: Int) {
  require is_induced(text, ranks, is_exact) and ties(text, i, k)
  require 0 <= j < text.size and ranks[i] < ranks[j] < ranks[k]
  decreases text.size - i
  claim ties(text, i, j) and ties(text, j, k)

  if not are_twin_valleys(text, i + 1, j + 1) {
    ties_are_adjacent(text, ranks, is_exact, i + 1, j + 1, k + 1)
  }
}

proof fn passes_sort(text: [Int], seeds: [Int], falls: [Int], pass: Pass, is_exact: Bool) {
  require are_seeds(text, seeds, is_exact) and are_falls(text, seeds, falls)
  require is_placing_rises(text, falls, 0, pass) and text.size > 0
  claim has_each_start(pass.order, text.size) and is_grouped(text, pass.order)
  claim if is_exact { is_in_order(text, pass.order) }

  all_are_placed(text, falls, pass)
  prove every i in 0..text.size {
    every j in 0..text.size {
      if pass.slots[i] < pass.slots[j] { is_induced_before(text, pass.slots, is_exact, i, j) }
    }
  } by {
    passes_induce(text, seeds, falls, pass, is_exact, i, j)
  }

  ranks_sort(text, pass.order, pass.slots, is_exact)
}

proof fn ranks_sort(text: [Int], order: [Int], ranks: [Int], is_exact: Bool) {
  require is_induced(text, ranks, is_exact) and are_below(order, text.size)
  require every rank, start in order { ranks[start] == rank }
  claim is_grouped(text, order) and if is_exact { is_in_order(text, order) }

  prove every b in 0..order.size {
    every a in 0..b {
      precedes(text, order[a], order[b]) or (not is_exact and ties(text, order[a], order[b]))
    }
  } by {
    lower_rank_precedes(text, ranks, is_exact, order[a], order[b])
  }

  prove every c in 0..order.size {
    every b in 0..c {
      every a in 0..b {
        if ties(text, order[a], order[c]) {
          ties(text, order[a], order[b]) and ties(text, order[b], order[c])
        }
      }
    }
  } by {
    ties_are_adjacent(text, ranks, is_exact, order[a], order[b], order[c])
  }
}
