// What each of the three passes of `induce` keeps true, and what it has done when it ends.

part of suffixes

// A pass, partway through. Each suffix that's been placed has its rank in `slots`. Each that the
// pass may yet place has its first symbol in `waiting`, so counting those shows that there's room.
spec data Pass { order: [Int], cursors: [Int], slots: [Int], waiting: [Int] }

spec fn Pass.fits(self, text: [Int]) -> Bool {
  @order.size == text.size
    and @waiting.size == text.size
    and @slots.size == text.size + 1
    and are_below(text, @cursors.size)
    and are_below(@order, text.size)
    and @slots[text.size] == -1
    and every start in 0..text.size {
      if 0 <= @slots[start] < text.size { @order[@slots[start]] == start }
    }
}

// Whether each slot is empty, or has a suffix that was placed there.
spec fn Pass.has_no_leftovers(self, text: [Int]) -> Bool {
  require @fits(text)

  every rank, start in @order { start == 0 or @slots[start] == rank }
}

// Puts a suffix next to its bucket's cursor, which moves up from the head or down from the tail.
spec fn Pass.placing(self, text: [Int], start: Int, move: Int) -> Pass {
  require @has_room(text, start, move)

  cursor = @cursors[text[start]]
  slot = min(cursor, cursor + move)
  Pass {
    order: @order.with_item_at(slot, start),
    cursors: @cursors.with_item_at(text[start], cursor + move),
    slots: @slots.with_item_at(start, slot),
    waiting: @waiting.with_item_at(start, -1),
  }
}

spec fn Pass.has_room(self, text: [Int], start: Int, move: Int) -> Bool {
  0 <= start < text.size
    and @order.size == text.size
    and @waiting.size == text.size
    and @slots.size > text.size
    and 0 <= text[start] < @cursors.size
    and 0 <= min(@cursors[text[start]], @cursors[text[start]] + move) < text.size
}

// The first pass has placed valleys[from..]. A suffix with no slot has the text's size for one.
spec fn is_seeding(text: [Int], valleys: [Int], from: Int, pass: Pass) -> Bool {
  opaque

  pass.fits(text)
    and pass.has_no_leftovers(text)
    and has_the_valleys(text, valleys)
    and 0 <= from
    and (every symbol, tail in pass.cursors {
      tail == divider(text, symbol) + pass.waiting.count_of(symbol)
        and tail <= edge(text, symbol + 1)
    })
    and (every start, symbol in text {
      if pass.slots[start] == text.size {
        pass.waiting[start] == if rises(text, start) { symbol } else { -1 }
      } else {
        is_valley(text, start)
          and pass.cursors[symbol] <= pass.slots[start] < edge(text, symbol + 1)
      }
    })
    and (every index, valley in valleys { (pass.slots[valley] < text.size) == (index >= from) })
    and every b in from..valleys.size {
      every a in from..b {
        if text[valleys[a]] == text[valleys[b]] { pass.slots[valleys[a]] < pass.slots[valleys[b]] }
      }
    }
}

spec fn first_pass(text: [Int], order: [Int], tails: [Int]) -> Pass {
  slots = range_list(0, text.size + 1).map(start => if start < text.size { text.size } else { -1 })
  Pass { order, cursors: tails, slots, waiting: symbols_where(text, true) }
}

proof fn start_seeding(text: [Int], valleys: [Int], order: [Int], tails: [Int]) {
  require has_the_valleys(text, valleys) and are_below(text, tails.size)
  require order.size == text.size and every start in order { start == 0 }
  require every symbol, tail in tails { tail == edge(text, symbol + 1) }
  claim is_seeding(text, valleys, valleys.size, first_pass(text, order, tails))
}

proof fn seed(text: [Int], valleys: [Int], index: Int, pass: Pass) {
  require 0 <= index < valleys.size and is_seeding(text, valleys, index + 1, pass)
  claim pass.has_room(text, valleys[index], -1)
    and is_seeding(text, valleys, index, pass.placing(text, valleys[index], -1))

  valley = valleys[index]

  // The valley is still waiting, so its bucket has room. The other passes reason in the same way.
  prove pass.waiting[valley] == text[valley]
  slot = pass.cursors[text[valley]] - 1
  prove divider(text, text[valley]) <= slot < edge(text, text[valley] + 1)
  prove every start in 0..text.size { pass.slots[start] != slot }
}

// Whether just the valleys have slots, each among its bucket's rising suffixes. If they were given
// in their true order, they're still in it.
spec fn are_seeds(text: [Int], slots: [Int], is_exact: Bool) -> Bool {
  opaque

  slots.size == text.size + 1
    and are_below(text, Size.max_items())
    and (every start, symbol in text {
      if is_valley(text, start) {
        divider(text, symbol) <= slots[start] < edge(text, symbol + 1)
      } else {
        slots[start] == text.size
      }
    })
    and every i in 0..text.size {
      every j in 0..text.size {
        if is_valley(text, i) and is_valley(text, j) and text[i] == text[j] and i != j {
          slots[i] != slots[j] and if is_exact and slots[i] < slots[j] { precedes(text, i, j) }
        }
      }
    }
}

// The second pass has placed each falling suffix that comes just before one of a lower rank than
// this. The empty suffix counts as having the rank -1.
spec fn is_placing_falls(text: [Int], seeds: [Int], rank: Int, pass: Pass) -> Bool {
  opaque

  pass.fits(text)
    and pass.has_no_leftovers(text)
    and are_seeds(text, seeds, false)
    and (every symbol, head in pass.cursors {
      head + pass.waiting.count_of(symbol) == divider(text, symbol) and head >= edge(text, symbol)
    })
    and (every start, symbol in text {
      if rises(text, start) {
        pass.slots[start] == seeds[start]
      } else if pass.slots[start + 1] < rank {
        edge(text, symbol) <= pass.slots[start] < pass.cursors[symbol]
      } else {
        pass.slots[start] == text.size and pass.waiting[start] == symbol
      }
    })
    and every i in 0..text.size {
      every j in 0..text.size {
        if text[i] == text[j]
            and not rises(text, i)
            and not rises(text, j)
            and pass.slots[i + 1] < min(rank, pass.slots[j + 1]) {
          pass.slots[i] < pass.slots[j]
        }
      }
    }
}

spec fn second_pass(text: [Int], seeded: Pass, heads: [Int]) -> Pass {
  Pass { ..seeded, cursors: heads, waiting: symbols_where(text, false) }
}

proof fn start_falls(text: [Int], valleys: [Int], seeded: Pass, heads: [Int]) {
  require is_seeding(text, valleys, 0, seeded) and are_edges(text, heads)
  require heads.size <= Size.max_items()
  claim are_seeds(text, seeded.slots, is_in_order(text, valleys))
  claim is_placing_falls(text, seeded.slots, -1, second_pass(text, seeded, heads))

  prove every start in 0..text.size {
    if is_valley(text, start) { seeded.slots[start] < text.size }
  }
}

// One step, which places the suffix that comes just before the one at this rank if it falls.
proof fn place_fall(text: [Int], seeds: [Int], rank: Int, start: Int, pass: Pass) {
  require -1 <= rank < text.size and text.size > 0 and is_placing_falls(text, seeds, rank, pass)
  require start == if rank < 0 { text.size } else { pass.order[rank] }
  claim rank < 0 or 0 <= start < text.size
  claim if start > 0 and (rank < 0 or text[start - 1] >= text[start]) {
    pass.has_room(text, start - 1, 1)
      and is_placing_falls(text, seeds, rank + 1, pass.placing(text, start - 1, 1))
  } else {
    is_placing_falls(text, seeds, rank + 1, pass)
  }

  prove every other in 0..=text.size {
    if pass.slots[other] == rank { other == start }
  }

  if start == 0 or (rank >= 0 and text[start - 1] < text[start]) { return }

  symbol = text[start - 1]
  prove pass.slots[start] == rank
  prove not rises(text, start - 1)
  head = pass.cursors[symbol]
  prove edge(text, symbol) <= head < divider(text, symbol)
  prove rank < head
  prove every other in 0..text.size { pass.slots[other] != head }
}

// Whether every falling suffix has a slot, in the order of the suffixes that come just after them.
spec fn are_falls(text: [Int], seeds: [Int], slots: [Int]) -> Bool {
  opaque

  slots.size == text.size + 1
    and slots[text.size] == -1
    and are_seeds(text, seeds, false)
    and (every start, symbol in text {
      if rises(text, start) {
        slots[start] == seeds[start]
      } else {
        edge(text, symbol) <= slots[start] < divider(text, symbol)
      }
    })
    and every i in 0..text.size {
      every j in 0..text.size {
        if text[i] == text[j] and not rises(text, i) and not rises(text, j) and i != j {
          (slots[i] < slots[j]) == (slots[i + 1] < slots[j + 1]) and slots[i + 1] != slots[j + 1]
        }
      }
    }
}

// A falling suffix is followed by another, a valley or the end, so by induction none was missed.
proof fn falls_are_placed(text: [Int], seeds: [Int], pass: Pass, from: Int) {
  require is_placing_falls(text, seeds, text.size, pass) and 0 <= from <= text.size
  decreases text.size - from
  claim every start in from..text.size {
    if not rises(text, start) { pass.slots[start + 1] < text.size }
  }

  if from < text.size { falls_are_placed(text, seeds, pass, from + 1) }
}

// The third pass has placed each rising suffix that comes just before one of this rank or higher.
// Here a suffix with no slot has -1, and a valley's old slot keeps it until that's written over.
spec fn is_placing_rises(text: [Int], falls: [Int], rank: Int, pass: Pass) -> Bool {
  opaque

  pass.fits(text)
    and falls.size == text.size + 1
    and 0 <= rank
    and (every at, start in pass.order {
      start == 0
        or pass.slots[start] == at
        or divider(text, text[start]) <= at < pass.cursors[text[start]]
    })
    and (every symbol, tail in pass.cursors {
      tail == divider(text, symbol) + pass.waiting.count_of(symbol)
        and tail <= edge(text, symbol + 1)
    })
    and (every start, symbol in text {
      if not rises(text, start) {
        pass.slots[start] == falls[start]
          and pass.waiting[start] == -1
          and edge(text, symbol) <= pass.slots[start] < divider(text, symbol)
      } else if pass.slots[start + 1] >= rank {
        pass.cursors[symbol] <= pass.slots[start] < edge(text, symbol + 1)
          and pass.waiting[start] == -1
      } else {
        pass.slots[start] == -1 and pass.waiting[start] == symbol
      }
    })
    and every i in 0..text.size {
      every j in 0..text.size {
        if text[i] == text[j]
            and rises(text, i)
            and rises(text, j)
            and pass.slots[j + 1] >= rank
            and pass.slots[j + 1] > pass.slots[i + 1] {
          pass.slots[i] < pass.slots[j]
        }
      }
    }
}

spec fn third_pass(text: [Int], fallen: Pass, tails: [Int]) -> Pass {
  slots = range_list(0, fallen.slots.size)
    .map(start => if rises(text, start) { -1 } else { fallen.slots[start] })
  Pass { order: fallen.order, cursors: tails, slots, waiting: symbols_where(text, true) }
}

proof fn start_rises(text: [Int], seeds: [Int], fallen: Pass, tails: [Int]) {
  require is_placing_falls(text, seeds, text.size, fallen) and are_below(text, tails.size)
  require every symbol, tail in tails { tail == edge(text, symbol + 1) }
  claim are_falls(text, seeds, fallen.slots)
  claim is_placing_rises(text, fallen.slots, text.size, third_pass(text, fallen, tails))

  falls_are_placed(text, seeds, fallen, 0)
}

// Once the pass is down to a bucket's tail, no suffix in that bucket or a later one is waiting.
proof fn rises_are_placed(
  text: [Int],
  falls: [Int],
  rank: Int,
  pass: Pass,
  symbol: Int,
  from: Int,
) {
  require is_placing_rises(text, falls, rank, pass) and 0 <= from <= text.size
  require 0 <= symbol < pass.cursors.size and rank <= pass.cursors[symbol]
  decreases text.size - from
  claim every start in from..text.size {
    if rises(text, start) and text[start] >= symbol { pass.slots[start + 1] >= rank }
  }

  if from < text.size { rises_are_placed(text, falls, rank, pass, symbol, from + 1) }
}

// So the pass never reads a valley from its old slot.
proof fn slot_is_final(text: [Int], falls: [Int], rank: Int, pass: Pass) {
  require 0 <= rank < text.size and is_placing_rises(text, falls, rank + 1, pass)
  claim pass.order[rank] == 0 or pass.slots[pass.order[rank]] == rank

  symbol = text[pass.order[rank]]
  if rank < pass.cursors[symbol] {
    rises_are_placed(text, falls, rank + 1, pass, symbol, 0)
    prove every waiting in pass.waiting { waiting != symbol }
  }
}

// One step, which places the suffix that comes just before the one at this rank if it rises.
proof fn place_rise(text: [Int], falls: [Int], rank: Int, start: Int, pass: Pass) {
  require 0 <= rank < text.size and is_placing_rises(text, falls, rank + 1, pass)
  require start == pass.order[rank]
  claim 0 <= start < text.size and 0 <= text[start] < pass.cursors.size
  claim if start > 0
      and (text[start - 1] < text[start]
        or (text[start - 1] == text[start] and rank >= pass.cursors[text[start]])) {
    pass.has_room(text, start - 1, -1)
      and is_placing_rises(text, falls, rank, pass.placing(text, start - 1, -1))
  } else {
    is_placing_rises(text, falls, rank, pass)
  }

  slot_is_final(text, falls, rank, pass)
  prove every other in 0..text.size {
    if pass.slots[other] == rank { other == start }
  }

  if start == 0 { return }

  prove rises(text, start) == (rank >= pass.cursors[text[start]])
  if not rises(text, start - 1) { return }

  symbol = text[start - 1]
  prove pass.slots[start - 1] == -1 and pass.waiting[start - 1] == symbol
  slot = pass.cursors[symbol] - 1
  prove divider(text, symbol) <= slot < edge(text, symbol + 1)
  prove slot < rank
  prove every other in 0..text.size { pass.slots[other] != slot }
}

// Whether the list has each suffix of a text of this size once.
spec fn has_each_start(order: [Int], size: Int) -> Bool {
  order.size == size
    and are_below(order, size)
    and order.all_distinct(start => start)
    and every start in 0..size { order.has(start) }
}

// Every suffix has its own slot, and there are only as many slots, so none is left empty.
proof fn all_are_placed(text: [Int], falls: [Int], pass: Pass) {
  require is_placing_rises(text, falls, 0, pass) and text.size > 0
  claim every start in 0..text.size { 0 <= pass.slots[start] < text.size }
  claim every rank, start in pass.order { pass.slots[start] == rank }
  claim has_each_start(pass.order, text.size)

  rises_are_placed(text, falls, 0, pass, 0, 0)
  prove every start in 0..text.size { 0 <= pass.slots[start] < text.size }
  pigeonhole_in_range(pass.slots[..text.size], slot => slot, 0, text.size)
}
