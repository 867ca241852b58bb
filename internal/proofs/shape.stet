// The words that the sort's proof uses for a text: which suffixes rise, where its valleys are, and
// which ranks each symbol's bucket has. A suffix is named by where it starts.

part of suffixes

// The proofs are about plain numbers, so that one serves for every type of cell.
spec fn ints<C: Cell>(cells: [C]) -> [Int] {
  claim result.size == cells.size and every index, number in result { number == cells[index].int() }

  cells.map(cell => cell.int())
}

spec fn are_below(numbers: [Int], limit: Int) -> Bool {
  every number in numbers { 0 <= number < limit }
}

spec fn rises(text: [Int], at: Int) -> Bool {
  opaque

  decreases text.size - at
  claim if result { 0 <= at < text.size - 1 and text[at] <= text[at + 1] }

  0 <= at < text.size - 1
    and (text[at] < text[at + 1] or (text[at] == text[at + 1] and rises(text, at + 1)))
}

spec fn is_valley(text: [Int], at: Int) -> Bool {
  at > 0 and rises(text, at) and not rises(text, at - 1)
}

// Whether the list has each valley once, in any order, and nothing else.
spec fn has_the_valleys(text: [Int], list: [Int]) -> Bool {
  (every at in list { is_valley(text, at) })
    and (every at in 0..text.size {
      if is_valley(text, at) { list.has(at) }
    })
    and list.all_distinct(at => at)
}

spec fn is_ascending(list: [Int]) -> Bool {
  every j in 0..list.size {
    every i in 0..j { list[i] < list[j] }
  }
}

// The rank that a symbol's bucket starts at.
spec fn edge(text: [Int], symbol: Int) -> Int {
  opaque

  claim 0 <= result <= text.size

  text.count(other => other < symbol)
}

spec fn are_edges(text: [Int], edges: [Int]) -> Bool {
  are_below(text, edges.size - 1) and every symbol, rank in edges { rank == edge(text, symbol) }
}

proof fn bucket_size(text: [Int], symbol: Int) {
  claim edge(text, symbol + 1) == edge(text, symbol) + text.count_of(symbol)
}

proof fn edges_ascend(text: [Int], symbol: Int, later: Int) {
  about edge(text, symbol), edge(text, later)
  claim if symbol <= later { edge(text, symbol) <= edge(text, later) }
}

// The first symbol of each suffix that rises, or of each that falls, with -1 for the others.
spec fn symbols_where(text: [Int], rising: Bool) -> [Int] {
  opaque

  claim result.size == text.size
  claim every at, symbol in result {
    symbol == if rises(text, at) == rising { text[at] } else { -1 }
  }

  range_list(0, text.size).map(at => if rises(text, at) == rising { text[at] } else { -1 })
}

// The rank in a symbol's bucket where the falling suffixes end and the rising ones start.
spec fn divider(text: [Int], symbol: Int) -> Int {
  opaque

  require symbol >= 0
  claim result == edge(text, symbol) + symbols_where(text, false).count_of(symbol)
  claim result + symbols_where(text, true).count_of(symbol) == edge(text, symbol + 1)
  claim edge(text, symbol) <= result <= edge(text, symbol + 1)

  proof bucket_size(text, symbol)
  proof counts_add_up(text, symbols_where(text, false), symbols_where(text, true), symbol)

  edge(text, symbol) + symbols_where(text, false).count_of(symbol)
}

proof fn counts_add_up(whole: [Int], part: [Int], rest: [Int], symbol: Int) {
  require whole.size == part.size == rest.size
  require every at in 0..whole.size {
    Int(whole[at] == symbol) == Int(part[at] == symbol) + Int(rest[at] == symbol)
  }

  decreases whole.size
  claim whole.count_of(symbol) == part.count_of(symbol) + rest.count_of(symbol)

  last = whole.size - 1
  if last >= 0 {
    counts_add_up(whole[..last], part[..last], rest[..last], symbol)
  }
}

// Whether one suffix sorts before another. The empty one, at the text's size, sorts first.
spec fn precedes(text: [Int], i: Int, j: Int) -> Bool {
  opaque

  decreases text.size - j
  claim if result { i != j }

  0 <= i
    and 0 <= j < text.size
    and (i >= text.size
      or text[i] < text[j]
      or (text[i] == text[j] and precedes(text, i + 1, j + 1)))
}

spec fn is_in_order(text: [Int], starts: [Int]) -> Bool {
  every b in 0..starts.size {
    every a in 0..b { precedes(text, starts[a], starts[b]) }
  }
}

// For bytes, `precedes` is the usual `<`.
proof fn precedes_is_less(text: [u8], i: Int, j: Int) {
  require i <= text.size and precedes(ints(text), i, j)
  decreases text.size - i
  claim text[i..] < text[j..]

  if i < text.size and text[i] == text[j] { precedes_is_less(text, i + 1, j + 1) }
}

proof fn bytes_are_sorted(text: [u8], order: [Int]) {
  require has_each_start(order, text.size) and is_in_order(ints(text), order)
  claim is_suffix_order(text, order)

  prove every b in 0..order.size {
    every a in 0..b { text[order[a]..] < text[order[b]..] }
  } by {
    precedes_is_less(text, order[a], order[b])
  }
}
