// The words that the sort's proof uses for a text: which suffixes rise, where its valleys are, and
// which ranks each symbol's bucket has. A suffix is named by where it starts.

part of suffixes

// The proofs are about plain numbers, so that one serves for every type of cell.
spec fn ints<C: Cell>(cells: [C]) -> [Int] {
  claim result.size == cells.size and every index, number in result { number == cells[index].int() }

  cells.map(cell => cell.int())
}

spec fn are_below(numbers: [Int], limit: Int) -> Bool {
  every number in numbers { 0 <= number < limit }
}

spec fn rises(text: [Int], at: Int) -> Bool {
  opaque

  decreases text.size - at
  claim if result { 0 <= at < text.size - 1 and text[at] <= text[at + 1] }

  0 <= at < text.size - 1
    and (text[at] < text[at + 1] or (text[at] == text[at + 1] and rises(text, at + 1)))
}

spec fn is_valley(text: [Int], at: Int) -> Bool {
  at > 0 and rises(text, at) and not rises(text, at - 1)
}

// Whether the list has each valley once, in any order, and nothing else.
spec fn has_the_valleys(text: [Int], list: [Int]) -> Bool {
  (every at in list { is_valley(text, at) })
    and (every at in 0..text.size {
      if is_valley(text, at) { list.has(at) }
    })
    and list.all_distinct(at => at)
}

spec fn is_ascending(list: [Int]) -> Bool {
  every j in 0..list.size {
    every i in 0..j { list[i] < list[j] }
  }
}

// The rank that a symbol's bucket starts at.
spec fn edge(text: [Int], symbol: Int) -> Int {
  opaque

  claim 0 <= result <= text.size

  text.count(other => other < symbol)
}

spec fn are_edges(text: [Int], edges: [Int]) -> Bool {
  are_below(text, edges.size - 1) and every symbol, rank in edges { rank == edge(text, symbol) }
}

proof fn bucket_size(text: [Int], symbol: Int) {
  claim edge(text, symbol + 1) == edge(text, symbol) + text.count_of(symbol)
}
