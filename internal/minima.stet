// Finds the least number in any range of a list, in logarithmic time and a fifteenth more room.

import ./numbers { Numbers }

const group_size = 16

// The first level is the list. Each later one has the least of each whole group in the one before.
pub type Minima { levels: List<Numbers> } where levels.size > 0

pub fn Minima.new(take numbers: Numbers) -> Minima {
  var levels: List<Numbers> = [numbers]
  while levels.last() is some(below) and below.size() >= group_size {
    var level = Numbers.new()
    for group in 0..below.size() / group_size {
      level.push(scan(below, group * group_size, (group + 1) * group_size, Size.largest()))
    }

    level.shrink_to_fit()
    levels.push(level)
  }

  Minima { levels }
}

pub fn Minima.numbers(self) -> read Numbers { @levels[0] }

pub fn Minima.least(self, start: Size, end: Size) -> Size {
  require start < end <= @numbers().size()

  var low: Int = start, high: Int = end, least = Size.largest()
  for level in @levels {
    first_group = low.ceil_div(group_size)
    end_group = high / group_size
    if first_group >= end_group { return scan(level, low, high, least) }

    // The whole groups in the middle are left to the next level.
    least = scan(level, low, first_group * group_size, least)
    least = scan(level, end_group * group_size, high, least)
    (low, high) = (first_group, end_group)
  }

  panic("the last level is shorter than a group")
}

pub fn Minima.stored_size(self) -> Int { @levels.sum(level => level.stored_size()) }

fn scan(numbers: Numbers, start: Int, end: Int, least_so_far: Size) -> Size {
  var least = least_so_far
  for index in start..end { least = min(least, numbers.at(index)) }
  least
}
