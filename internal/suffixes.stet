// Sorts the suffixes of a text in linear time, by induced sorting (SA-IS: Nong, Zhang and Chan).
//
// A suffix is rising if it sorts before the one that starts just after it, and falling otherwise. A
// valley is where a rising suffix follows a falling one. The order of the valleys settles the order
// of all the suffixes, and finding it is the same problem on a text of at most half the size.
//
// The proof is in the parts below, which read best in that order.

part proofs/shape, proofs/passes, proofs/inducing, proofs/naming

import ./numbers { Numbers }

// Whether the list has the start of each suffix, in the order that the suffixes sort.
pub spec fn is_suffix_order(text: [u8], order: [Int]) -> Bool {
  order.size == text.size
    and (every start in order { 0 <= start < text.size })
    and (every start in 0..text.size { order.has(start) })
    and every b in 0..order.size {
      every a in 0..b { text[order[a]..] < text[order[b]..] }
    }
}

pub fn sorted(text: [u8]) -> Numbers {
  claim is_suffix_order(text, result.values())
  claim never panics except ["deep recursion"]
  claim terminates

  if u32.of(text.size) is none { sorted_in<Int>(text) } else { sorted_in<u32>(text) }
}

// An integer type that holds symbols or positions. The sort is mostly cache misses, so it works in
// u32s whenever the text is short enough.
trait Cell: Plain + Equal {
  from_int(number: Int) -> Self
  int(self) -> Int
  capacity() -> Int  // The largest number that it holds.
}

u8 is Cell {
  fn from_int(number: Int) -> u8 { u8(number) }
  fn int(self) -> Int { self }
  fn capacity() -> Int { u8.max_value() }
}

u32 is Cell {
  fn from_int(number: Int) -> u32 { u32(number) }
  fn int(self) -> Int { self }
  fn capacity() -> Int { u32.max_value() }
}

Int is Cell {
  fn from_int(number: Int) -> Int { number }
  fn int(self) -> Int { self }
  fn capacity() -> Int { Int.max_value() }
}

fn sorted_in<P: Cell>(text: [u8]) -> Numbers {
  proved require text.size <= P.capacity()
  claim is_suffix_order(text, result.values())

  order = sort<u8, P>(text, 256)
  proof bytes_are_sorted(text, ints(order))
  var numbers = Numbers.new()
  for rank, start in order {
    invariant numbers.values() == ints(order)[..rank]

    numbers.push(start.int())
  }

  numbers.shrink_to_fit()
  numbers
}

fn sort<S: Cell, P: Cell>(text: [S], symbol_count: Size) -> List<P> {
  proved require are_below(ints(text), symbol_count) and symbol_count < Size.max_items()
  proved require text.size <= P.capacity()
  claim has_each_start(ints(result), text.size) and is_in_order(ints(text), ints(result))
  claim never panics except ["deep recursion"]
  claim terminates
  decreases text.size

  spec symbols = ints(text)
  var order = List.filled(text.size, P.from_int(0))
  if text.size < 2 { return order }

  buckets = bucket_edges<S, P>(text, symbol_count)
  valleys = find_valleys<S, P>(text)

  // Inducing from the valleys in any order sorts them by their symbols up to the next valley.
  induce(text, buckets, valleys, edit order)
  var has_valley = List.filled(text.size, false)
  for index, valley in valleys {
    invariant every at, is_marked in has_valley { is_marked == ints(valleys)[..index].has(at) }

    has_valley[valley.int()] = true
  }

  prove every at, is_marked in has_valley { is_marked == is_valley(symbols, at) }
  prove every rank, start in order {
    start.int() == ints(order)[rank] and 0 <= start.int() < text.size
  }

  var sorted_valleys = order.filter(start => has_valley[start.int()])
  proof valleys_stay_grouped(symbols, ints(order), ints(sorted_valleys))

  // If two of them tie, their order depends on the valleys that follow.
  name_count = name_valleys(text, valleys, sorted_valleys, edit order)
  if name_count < sorted_valleys.size {
    prove every index, valley in valleys {
      valley.int() == ints(valleys)[index] and 0 <= valley.int() < text.size
    }

    names = valleys.map(valley => order[valley.int() / 2])
    proof names_reduce(symbols, ints(valleys), ints(order), name_count, ints(names))

    // Each level has at most half as many symbols as the one above, so this never goes deep.
    name_order = sort<P, P>(names, name_count)
    prove every rank, index in name_order {
      index.int() == ints(name_order)[rank] and 0 <= index.int() < valleys.size
    }

    sorted_valleys = name_order.map(index => valleys[index.int()])
    proof names_sort_valleys(
      symbols,
      ints(valleys),
      ints(names),
      ints(name_order),
      ints(sorted_valleys),
    )
  }

  induce(text, buckets, sorted_valleys, edit order)
  order
}

// The suffixes that begin with a symbol take the ranks from result[symbol] to result[symbol + 1].
fn bucket_edges<S: Cell, P: Cell>(text: [S], symbol_count: Size) -> List<P> {
  proved require are_below(ints(text), symbol_count)
  proved require text.size <= P.capacity() and symbol_count < Size.max_items()
  claim result.size == symbol_count + 1 and are_edges(ints(text), ints(result))
  claim never panics

  spec symbols = ints(text)
  var edges = List.filled(symbol_count + 1, P.from_int(0))
  for at, symbol in text {
    invariant every other, count in edges { count.int() == symbols[..at].count_of(other - 1) }

    _ = step(edit edges[symbol.int() + 1], 1)
  }

  for symbol in 0..symbol_count {
    invariant every other, count in edges {
      count.int()
        == if other <= symbol { edge(symbols, other) } else { symbols.count_of(other - 1) }
    }

    edges[symbol + 1] = P.from_int(edges[symbol + 1].int() + edges[symbol].int())
  }

  edges
}

fn find_valleys<S: Cell, P: Cell>(text: [S]) -> List<P> {
  proved require 1 <= text.size <= P.capacity() and are_below(ints(text), Size.max_items())
  claim has_the_valleys(ints(text), ints(result)) and is_ascending(ints(result))
  claim result.size <= text.size / 2
  claim never panics

  spec symbols = ints(text)
  var valleys = List<P>(), next_rises = false
  for at in reverse 0..text.size - 1 {
    invariant next_rises == rises(symbols, at)
    invariant every valley in valleys { valley.int() > at and is_valley(symbols, valley.int()) }
    invariant every later in at + 1..text.size {
      if is_valley(symbols, later) { ints(valleys).has(later) }
    }

    invariant every j in 0..valleys.size {
      every i in 0..j { valleys[i].int() > valleys[j].int() }
    }

    invariant 2 * valleys.size + Int(next_rises) < text.size - at

    this_rises = text[at].int() < text[at + 1].int() + Int(next_rises)
    if next_rises and not this_rises { valleys.push(P.from_int(at + 1)) }
    next_rises = this_rises
  }

  valleys.reverse()
  valleys
}

// Puts the valleys at the ends of their buckets, and places every suffix from the one after it. An
// empty slot holds 0, which is safe because the suffix at 0 has none before it to place.
fn induce<S: Cell, P: Cell>(text: [S], buckets: [P], valleys: [P], edit order: [P]) {
  spec symbols = ints(text)
  proved require 0 < text.size <= P.capacity() and order.size == text.size
  proved require are_edges(symbols, ints(buckets)) and has_the_valleys(symbols, ints(valleys))
  claim has_each_start(ints(order), text.size) and is_grouped(symbols, ints(order))
  claim if is_in_order(symbols, ints(valleys)) { is_in_order(symbols, ints(order)) }
  claim never panics

  order.fill(P.from_int(0))
  var tails = copy buckets[1..]
  proof start_seeding(symbols, ints(valleys), ints(order), ints(tails))
  spec var pass = first_pass(symbols, ints(order), ints(tails))
  for index, valley in reverse valleys {
    // Each loop follows a `Pass`, which proofs/passes.stet describes.
    invariant is_seeding(symbols, ints(valleys), index, pass)
    invariant pass.order == ints(order) and pass.cursors == ints(tails)

    proof seed(symbols, ints(valleys), index, pass)
    order[step(edit tails[text[valley.int()].int()], -1)] = valley
    spec pass = pass.placing(symbols, valley.int(), -1)
  }

  // Falling suffixes fill each bucket from its head. The last suffix is the least in its bucket.
  var heads = copy buckets
  spec seeds = pass.slots
  proof start_falls(symbols, ints(valleys), pass, ints(heads))
  spec pass = second_pass(symbols, pass, ints(heads))
  proof place_fall(symbols, seeds, -1, text.size, pass)
  order[step(edit heads[text[text.size - 1].int()], 1) - 1] = P.from_int(text.size - 1)
  spec pass = pass.placing(symbols, text.size - 1, 1)
  for rank in 0..order.size {
    // A suffix is always placed ahead of the scan, so it gets its own turn.
    invariant is_placing_falls(symbols, seeds, rank, pass)
    invariant pass.order == ints(order) and pass.cursors == ints(heads)

    start = order[rank].int()
    proof place_fall(symbols, seeds, rank, start, pass)
    if start == 0 { continue }
    symbol = text[start - 1].int()
    if symbol >= text[start].int() {
      order[step(edit heads[symbol], 1) - 1] = P.from_int(start - 1)
      spec pass = pass.placing(symbols, start - 1, 1)
    }
  }

  // Rising ones fill it from its tail, so a suffix rises if its bucket's tail has come down to it.
  tails.copy_from(buckets[1..])
  spec falls = pass.slots
  proof start_rises(symbols, seeds, pass, ints(tails))
  spec pass = third_pass(symbols, pass, ints(tails))
  for rank in reverse 0..order.size {
    invariant is_placing_rises(symbols, falls, rank, pass)
    invariant pass.order == ints(order) and pass.cursors == ints(tails)

    start = order[rank].int()
    proof place_rise(symbols, falls, rank, start, pass)
    if start == 0 { continue }
    symbol = text[start - 1].int()
    next = text[start].int()
    if symbol < next or (symbol == next and rank >= tails[symbol].int()) {
      order[step(edit tails[symbol], -1)] = P.from_int(start - 1)
      spec pass = pass.placing(symbols, start - 1, -1)
    }
  }

  proof passes_sort(symbols, seeds, falls, pass, is_in_order(symbols, ints(valleys)))
}

// Numbers the valleys in their sorted order, giving two the same name if they have the same symbols
// up to and including the next valley. Valleys are never adjacent, so each one's name goes in
// names[valley / 2]. Returns how many names there are.
fn name_valleys<S: Cell, P: Cell>(text: [S], valleys: [P], in_order: [P], edit names: [P]) -> Size {
  spec numbers = ints(text)
  spec grouped = ints(in_order)
  proved require in_order.size <= text.size <= P.capacity() and names.size == text.size
  proved require has_the_valleys(numbers, ints(valleys)) and is_ascending(ints(valleys))
  proved require has_the_valleys(numbers, grouped) and is_grouped(numbers, grouped)
  claim are_names(numbers, ints(names), result) and result <= in_order.size
  claim result < in_order.size or is_in_order(numbers, grouped)
  claim never panics

  // Each slot first holds its valley's span. The last one's is 0, as it can't tie with another.
  for index, valley in valleys {
    invariant every done in ints(valleys)[..index] {
      names[done / 2].int() == span_of(numbers, done)
    }

    span = if valleys.get(index + 1) is some(next) { next.int() + 1 - valley.int() } else { 0 }
    names[valley.int() / 2] = P.from_int(span)
  }

  var count = 0, previous = text[..0]
  spec var given = grouped[..0]
  for index, valley in in_order {
    invariant given.size == index and is_naming(numbers, grouped, given, count)
    invariant every i, at in grouped {
      names[at / 2].int() == (given.get(i) else span_of(numbers, at))
    }

    invariant if index == 0 {
      previous.is_empty()
    } else {
      ints(previous)
        == numbers[grouped[index - 1]..grouped[index - 1] + span_of(numbers, grouped[index - 1])]
    }

    start = valley.int()
    symbols = text[start..start + names[start / 2].int()]
    prove ints(symbols) == numbers[start..start + span_of(numbers, start)]
    prove (symbols == previous) == (ints(symbols) == ints(previous))
    proof if index > 0 { ties_by_symbols(numbers, grouped[index - 1], start) }
    proof name_next(
      numbers,
      grouped,
      given,
      count,
      count + Int(symbols.is_empty() or symbols != previous),
    )
    if symbols.is_empty() or symbols != previous { count += 1 }
    spec given = given + [count - 1]
    names[start / 2] = P.from_int(count - 1)
    previous = symbols
  }

  proof all_are_named(numbers, grouped, given, count, ints(names))
  count
}

// Adds to a counter, and returns its new value.
inline fn step<P: Cell>(edit counter: P, amount: Int) -> Int {
  moved = counter.int() + amount
  counter = P.from_int(moved)
  moved
}
