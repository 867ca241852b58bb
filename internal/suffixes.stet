// Sorts the suffixes of a text in linear time, by induced sorting (SA-IS: Nong, Zhang and Chan).
//
// A suffix is rising if it sorts before the one that starts just after it, and falling otherwise. A
// valley is where a rising suffix follows a falling one. The order of the valleys settles the order
// of all the suffixes, and finding it is the same problem on a text of at most half the size.

part proofs/shape, proofs/passes, proofs/inducing

import ./numbers { Numbers }

// Returns the start of each suffix, in the order that the suffixes sort.
pub fn sorted(text: [u8]) -> Numbers {
  if u32.of(text.size) is none { return to_numbers(sort<u8, Int>(text, 256)) }

  to_numbers(sort<u8, u32>(text, 256))
}

// An integer type that holds symbols or positions. The sort is mostly cache misses, so it works in
// u32s whenever the text is short enough.
trait Cell: Plain + Equal {
  from_int(number: Int) -> Self
  int(self) -> Int
  capacity() -> Int  // The largest number that it holds.
}

u8 is Cell {
  fn from_int(number: Int) -> u8 { u8(number) }
  fn int(self) -> Int { self }
  fn capacity() -> Int { u8.max_value() }
}

u32 is Cell {
  fn from_int(number: Int) -> u32 { u32(number) }
  fn int(self) -> Int { self }
  fn capacity() -> Int { u32.max_value() }
}

Int is Cell {
  fn from_int(number: Int) -> Int { number }
  fn int(self) -> Int { self }
  fn capacity() -> Int { Int.max_value() }
}

fn to_numbers<P: Cell>(order: [P]) -> Numbers {
  var numbers = Numbers.new()
  for start in order { numbers.push(start.int()) }
  numbers.shrink_to_fit()
  numbers
}

fn sort<S: Cell, P: Cell>(text: [S], symbol_count: Size) -> List<P> {
  proved require are_below(ints(text), symbol_count) and symbol_count < Size.max_items()
  proved require text.size <= P.capacity()

  var order = List.filled(text.size, P.from_int(0))
  if text.size < 2 { return order }

  buckets = bucket_edges<S, P>(text, symbol_count)
  valleys = find_valleys<S, P>(text)

  // Inducing from the valleys in any order sorts them by their symbols up to the next valley.
  induce(text, buckets, valleys, edit order)
  var is_valley = List.filled(text.size, false)
  for valley in valleys { is_valley[valley.int()] = true }
  var sorted_valleys = order.filter(start => is_valley[start.int()])

  // If two of them tie, their order depends on the valleys that follow.
  name_count = name_valleys(text, valleys, sorted_valleys, edit order)
  if name_count < valleys.size {
    names = valleys.map(valley => order[valley.int() / 2])

    // allow(may-not-terminate): each level has at most half as many symbols as the one above.
    sorted_valleys = sort<P, P>(names, name_count).map(index => valleys[index.int()])
  }

  induce(text, buckets, sorted_valleys, edit order)
  order
}

// The suffixes that begin with a symbol take the ranks from result[symbol] to result[symbol + 1].
fn bucket_edges<S: Cell, P: Cell>(text: [S], symbol_count: Size) -> List<P> {
  proved require are_below(ints(text), symbol_count)
  proved require text.size <= P.capacity() and symbol_count < Size.max_items()
  claim result.size == symbol_count + 1 and are_edges(ints(text), ints(result))
  claim never panics

  spec symbols = ints(text)
  var edges = List.filled(symbol_count + 1, P.from_int(0))
  for at, symbol in text {
    invariant every other, count in edges { count.int() == symbols[..at].count_of(other - 1) }

    _ = step(edit edges[symbol.int() + 1], 1)
  }

  for symbol in 0..symbol_count {
    invariant every other, count in edges {
      count.int()
        == if other <= symbol { edge(symbols, other) } else { symbols.count_of(other - 1) }
    }

    proof bucket_size(symbols, symbol)
    edges[symbol + 1] = P.from_int(edges[symbol + 1].int() + edges[symbol].int())
  }

  edges
}

fn find_valleys<S: Cell, P: Cell>(text: [S]) -> List<P> {
  proved require 1 <= text.size <= P.capacity() and are_below(ints(text), Size.max_items())
  claim has_the_valleys(ints(text), ints(result)) and is_ascending(ints(result))
  claim result.size <= text.size / 2
  claim never panics

  spec symbols = ints(text)
  var valleys = List<P>(), next_rises = false
  for at in reverse 0..text.size - 1 {
    invariant next_rises == rises(symbols, at)
    invariant every valley in valleys { valley.int() > at and is_valley(symbols, valley.int()) }
    invariant every later in at + 1..text.size {
      if is_valley(symbols, later) { ints(valleys).has(later) }
    }

    invariant every j in 0..valleys.size {
      every i in 0..j { valleys[i].int() > valleys[j].int() }
    }

    invariant 2 * valleys.size + Int(next_rises) < text.size - at

    this_rises = text[at].int() < text[at + 1].int() + Int(next_rises)
    if next_rises and not this_rises { valleys.push(P.from_int(at + 1)) }
    next_rises = this_rises
  }

  valleys.reverse()
  valleys
}

// Puts the valleys at the ends of their buckets, and places every suffix from the one after it. An
// empty slot holds 0, which is safe because the suffix at 0 has none before it to place.
fn induce<S: Cell, P: Cell>(text: [S], buckets: [P], valleys: [P], edit order: [P]) {
  spec symbols = ints(text)
  proved require 0 < text.size <= P.capacity() and order.size == text.size
  proved require are_edges(symbols, ints(buckets)) and has_the_valleys(symbols, ints(valleys))
  claim has_each_start(ints(order), text.size) and is_grouped(symbols, ints(order))
  claim if is_in_order(symbols, ints(valleys)) { is_in_order(symbols, ints(order)) }
  claim never panics

  order.fill(P.from_int(0))
  var tails = copy buckets[1..]
  proof start_seeding(symbols, ints(valleys), ints(order), ints(tails))
  spec var pass = first_pass(symbols, ints(order), ints(tails))
  for index, valley in reverse valleys {
    invariant is_seeding(symbols, ints(valleys), index, pass)
    invariant pass.order == ints(order) and pass.cursors == ints(tails)

    proof seed(symbols, ints(valleys), index, pass)
    order[step(edit tails[text[valley.int()].int()], -1)] = valley
    spec pass = pass.placing(symbols, valley.int(), -1)
  }

  // Falling suffixes fill each bucket from its head. The last suffix is the least in its bucket.
  var heads = copy buckets
  spec seeds = pass.slots
  proof start_falls(symbols, ints(valleys), pass, ints(heads))
  spec pass = second_pass(symbols, pass, ints(heads))
  proof place_fall(symbols, seeds, -1, text.size, pass)
  order[step(edit heads[text[text.size - 1].int()], 1) - 1] = P.from_int(text.size - 1)
  spec pass = pass.placing(symbols, text.size - 1, 1)
  for rank in 0..order.size {
    invariant is_placing_falls(symbols, seeds, rank, pass)
    invariant pass.order == ints(order) and pass.cursors == ints(heads)

    start = order[rank].int()
    proof place_fall(symbols, seeds, rank, start, pass)
    if start == 0 { continue }
    symbol = text[start - 1].int()
    if symbol >= text[start].int() {
      order[step(edit heads[symbol], 1) - 1] = P.from_int(start - 1)
      spec pass = pass.placing(symbols, start - 1, 1)
    }
  }

  // Rising ones fill it from its tail, so a suffix rises if its bucket's tail has come down to it.
  tails.copy_from(buckets[1..])
  spec falls = pass.slots
  proof start_rises(symbols, seeds, pass, ints(tails))
  spec pass = third_pass(symbols, pass, ints(tails))
  for rank in reverse 0..order.size {
    invariant is_placing_rises(symbols, falls, rank, pass)
    invariant pass.order == ints(order) and pass.cursors == ints(tails)

    start = order[rank].int()
    proof place_rise(symbols, falls, rank, start, pass)
    if start == 0 { continue }
    symbol = text[start - 1].int()
    next = text[start].int()
    if symbol < next or (symbol == next and rank >= tails[symbol].int()) {
      order[step(edit tails[symbol], -1)] = P.from_int(start - 1)
      spec pass = pass.placing(symbols, start - 1, -1)
    }
  }

  proof passes_sort(symbols, seeds, falls, pass, is_in_order(symbols, ints(valleys)))
}

// Numbers the valleys in their sorted order, giving two the same name if they have the same symbols
// up to and including the next valley. Valleys are never adjacent, so each one's name goes in
// names[valley / 2]. Returns how many names there are.
fn name_valleys<S: Cell, P: Cell>(text: [S], valleys: [P], in_order: [P], edit names: [P]) -> Size {
  // Each slot first holds its valley's span. The last one's is 0, as it can't tie with another.
  for index, valley in valleys {
    span = if valleys.get(index + 1) is some(next) { next.int() + 1 - valley.int() } else { 0 }
    names[valley.int() / 2] = P.from_int(span)
  }

  var count = 0, previous = text[..0]
  for valley in in_order {
    start = valley.int()
    symbols = text[start..start + names[start / 2].int()]
    if symbols.is_empty() or symbols != previous { count += 1 }
    names[start / 2] = P.from_int(count - 1)
    previous = symbols
  }

  count
}

// Adds to a counter, and returns its new value.
inline fn step<P: Cell>(edit counter: P, amount: Int) -> Int {
  moved = counter.int() + amount
  counter = P.from_int(moved)
  moved
}
