// Why sorting the valleys' names sorts the valleys.

part of suffixes

// The first valley after a position, or the text's size if there's none.
spec fn next_valley(text: [Int], at: Int) -> Int {
  opaque

  decreases text.size - at
  claim result == text.size or (result > at and is_valley(text, result))
  claim every between in at + 1..result { not is_valley(text, between) }

  if at + 1 >= text.size { return text.size }
  if is_valley(text, at + 1) { at + 1 } else { next_valley(text, at + 1) }
}

// The number of symbols up to and including the next valley, or 0 if there's none.
spec fn span_of(text: [Int], at: Int) -> Int {
  if next_valley(text, at) == text.size { 0 } else { next_valley(text, at) + 1 - at }
}

// The code compares only symbols, which is enough since they settle which suffixes rise.
proof fn ties_by_symbols(text: [Int], i: Int, j: Int) {
  require 0 <= i < text.size and 0 <= j < text.size
  decreases text.size - i
  claim ties(text, i, j)
    == (span_of(text, i) > 0 and text[i..i + span_of(text, i)] == text[j..j + span_of(text, j)])

  if i + 1 == text.size or j + 1 == text.size { return }
  if is_valley(text, i + 1) or is_valley(text, j + 1) { return }

  ties_by_symbols(text, i + 1, j + 1)
}

proof fn ties_chain(text: [Int], i: Int, j: Int, k: Int) {
  require ties(text, i, j) and ties(text, j, k)
  decreases text.size - i
  claim ties(text, i, k)

  if not is_valley(text, i + 1) { ties_chain(text, i + 1, j + 1, k + 1) }
}

proof fn tie_breaks_later(text: [Int], i: Int, j: Int) {
  require ties(text, i, j)
  decreases text.size - i
  claim next_valley(text, i) < text.size and next_valley(text, j) < text.size
  claim precedes(text, i, j) == precedes(text, next_valley(text, i), next_valley(text, j))

  if not is_valley(text, i + 1) { tie_breaks_later(text, i + 1, j + 1) }
}

proof fn valleys_stay_grouped(text: [Int], order: [Int], kept: [Int]) {
  require has_each_start(order, text.size) and is_grouped(text, order)
  require kept == order.filter(start => is_valley(text, start))
  claim has_the_valleys(text, kept) and is_grouped(text, kept)
}

// The first of the grouped valleys have been given these names, of which there are `count`.
spec fn is_naming(text: [Int], grouped: [Int], given: [Int], count: Int) -> Bool {
  opaque

  0 <= count <= given.size <= grouped.size
    and are_below(given, count)
    and (given.is_empty() or given[given.size - 1] == count - 1)
    and every b in 0..given.size {
      every a in 0..b {
        given[a] <= given[b]
          and (given[a] == given[b]) == ties(text, grouped[a], grouped[b])
          and (count < given.size or given[a] < given[b])
      }
    }
}

proof fn name_next(text: [Int], grouped: [Int], given: [Int], count: Int, new_count: Int) {
  require is_grouped(text, grouped)
    and is_naming(text, grouped, given, count)
    and given.size < grouped.size
  require new_count
    == count + Int(given.is_empty() or not ties(text, grouped[given.size - 1], grouped[given.size]))
  claim is_naming(text, grouped, given + [new_count - 1], new_count)

  next = given.size
  prove every a in 0..next {
    (given[a] == new_count - 1) == ties(text, grouped[a], grouped[next])
  } by {
    if a < next - 1 and given[a] == new_count - 1 {
      ties_chain(text, grouped[a], grouped[next - 1], grouped[next])
    }
  }
}

// Whether table[valley / 2] has names that are in the valleys' order, and are equal only for ties.
spec fn are_names(text: [Int], table: [Int], count: Int) -> Bool {
  opaque

  table.size == text.size
    and (every at in 0..text.size {
      if is_valley(text, at) { 0 <= table[at / 2] < count }
    })
    and every i in 0..text.size {
      every j in 0..text.size {
        if is_valley(text, i) and is_valley(text, j) and i != j and table[i / 2] <= table[j / 2] {
          if table[i / 2] == table[j / 2] { ties(text, i, j) } else { precedes(text, i, j) }
        }
      }
    }
}

proof fn all_are_named(text: [Int], grouped: [Int], given: [Int], count: Int, table: [Int]) {
  require has_the_valleys(text, grouped) and is_grouped(text, grouped)
  require is_naming(text, grouped, given, count)
    and given.size == grouped.size
    and table.size == text.size
  require every index, valley in grouped { table[valley / 2] == given[index] }
  claim are_names(text, table, count) and 0 <= count <= grouped.size
  claim count < grouped.size or is_in_order(text, grouped)

  prove every b in 0..grouped.size {
    every a in 0..b {
      if given[a] == given[b] { ties(text, grouped[b], grouped[a]) }
    }
  } by {
    ties_by_symbols(text, grouped[a], grouped[b])
  }
}

// Whether these are the valleys, and their names, in the text's order.
spec fn is_reduction(text: [Int], valleys: [Int], names: [Int]) -> Bool {
  opaque

  has_the_valleys(text, valleys)
    and is_ascending(valleys)
    and names.size == valleys.size
    and every a in 0..names.size {
      every b in 0..names.size {
        if a != b and names[a] == names[b] {
          ties(text, valleys[a], valleys[b])
        } else if names[a] < names[b] {
          precedes(text, valleys[a], valleys[b])
        }
      }
    }
}

proof fn names_reduce(text: [Int], valleys: [Int], table: [Int], count: Int, names: [Int]) {
  require has_the_valleys(text, valleys) and is_ascending(valleys) and are_names(text, table, count)
  require names.size == valleys.size
    and every index, valley in valleys { names[index] == table[valley / 2] }
  claim is_reduction(text, valleys, names) and are_below(names, count)
}

proof fn names_precede(text: [Int], valleys: [Int], names: [Int], a: Int, b: Int) {
  require is_reduction(text, valleys, names) and a < names.size and precedes(names, a, b)
  decreases names.size - a
  claim precedes(text, valleys[a], valleys[b])

  if names[a] == names[b] {
    tie_breaks_later(text, valleys[a], valleys[b])
    names_precede(text, valleys, names, a + 1, b + 1)
  }
}

proof fn names_sort_valleys(
  text: [Int],
  valleys: [Int],
  names: [Int],
  order: [Int],
  in_order: [Int],
) {
  require is_reduction(text, valleys, names)
  require has_each_start(order, names.size) and is_in_order(names, order)
  require in_order.size == order.size
    and every rank, index in order { in_order[rank] == valleys[index] }
  claim has_the_valleys(text, in_order) and is_in_order(text, in_order)

  prove every b in 0..order.size {
    every a in 0..b { precedes(text, in_order[a], in_order[b]) }
  } by {
    names_precede(text, valleys, names, order[a], order[b])
  }
}
