// Finds the least number in any range of a list, in logarithmic time and a fifteenth more room.

import ./numbers { Numbers }
import ./rules { table_size }

const group_size = 16

// The first level is the list. Each later one has the least of each whole group in the one before.
pub type Minima { levels: List<Numbers> } where levels.size > 0
  claim every level in 1..@levels.size {
    sums_up(@levels[level].values(), @levels[level - 1].values())
  }
  claim @levels[@levels.size - 1].size() < group_size

spec fn sums_up(level: [Int], below: [Int]) -> Bool {
  level.size == below.size / group_size and every group, least in level {
    least == least_in(below, group * group_size, (group + 1) * group_size)
  }
}

// The least number in a range, or the largest size if the range is empty.
spec fn least_in(numbers: [Int], start: Int, end: Int) -> Int {
  require 0 <= start and end <= numbers.size
  decreases end - start
  claim result <= Size.largest() and every index in start..end { result <= numbers[index] }
  claim result == Size.largest() or any index in start..end { result == numbers[index] }

  if end <= start { return Size.largest() }
  min(least_in(numbers, start, end - 1), numbers[end - 1])
}

pub fn Minima.new(take numbers: Numbers) -> Minima {
  claim result.numbers().values() == (old numbers).values()
  claim never panics
  claim terminates

  var levels: List<Numbers> = [numbers]
  while levels.last() is some(below) and below.size() >= group_size {
    decreases levels[levels.size - 1].size()

    var level = Numbers.new()
    for group in 0..below.size() / group_size {
      invariant level.size() == group
      invariant every g, least in level.values() {
        least == least_in(below.values(), g * group_size, (g + 1) * group_size)
      }

      level.push(scan(below, group * group_size, (group + 1) * group_size, Size.largest()))
    }

    level.shrink_to_fit()
    levels.push(level)
  }

  Minima { levels }
}

pub fn Minima.numbers(self) -> read Numbers { @levels[0] }

pub fn Minima.least(self, start: Size, end: Size) -> Size {
  require start < end <= @numbers().size()
  claim every index in start..end { result <= @numbers().values()[index] }
  claim any index in start..end { result == @numbers().values()[index] }
  claim never panics

  var low: Int = start, high: Int = end, least = Size.largest()
  for depth, level in @levels {
    invariant depth < @levels.size and 0 <= low < high <= @levels[depth].size()
    invariant least_in(@numbers().values(), start, end)
      == min(least, least_in(@levels[depth].values(), low, high))

    first_group = low.ceil_div(group_size)
    end_group = high / group_size
    if first_group >= end_group { return scan(level, low, high, least) }

    // The whole groups in the middle are left to the next level.
    least = scan(level, low, first_group * group_size, least)
    least = scan(level, end_group * group_size, high, least)
    proof least_of_groups(@levels[depth + 1].values(), level.values(), first_group, end_group)
    (low, high) = (first_group, end_group)
  }

  panic("the last level is shorter than a group")
}

pub fn Minima.stored_size(self) -> Int {
  spec list_size = table_size(@numbers().values())
  claim list_size <= result <= list_size + list_size / 15

  proof levels_shrink(self, @levels.size)
  @levels.sum(level => level.stored_size())
}

fn scan(numbers: Numbers, start: Int, end: Int, least_so_far: Size) -> Size {
  proved require 0 <= start <= end <= numbers.size()
  claim result == min(least_so_far, least_in(numbers.values(), start, end))

  var least = least_so_far
  for index in start..end { least = min(least, numbers.at(index)) }

  least
}

proof fn least_of_groups(level: [Int], below: [Int], start: Int, end: Int) {
  require sums_up(level, below) and 0 <= start <= end <= level.size
  decreases end
  claim least_in(level, start, end) == least_in(below, start * group_size, end * group_size)

  if start < end { least_of_groups(level, below, start, end - 1) }
}

// Each level is at most a sixteenth of the one before, since its numbers are no wider.
proof fn levels_shrink(minima: Minima, count: Int) {
  spec total = minima.levels[..count].sum(level => table_size(level.values()))
  spec list_size = table_size(minima.levels[0].values())

  require 0 < count <= minima.levels.size
  decreases count

  claim list_size <= total
    and 15 * total + table_size(minima.levels[count - 1].values()) <= 16 * list_size

  if count > 1 {
    levels_shrink(minima, count - 1)
    level_shrinks(minima.levels[count - 1].values(), minima.levels[count - 2].values())
  }
}

proof fn level_shrinks(level: [Int], below: [Int]) {
  require sums_up(level, below)
  claim 16 * table_size(level) <= table_size(below)
}
