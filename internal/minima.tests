import random

fn minima_of(values: [Size]) -> Minima {
  var numbers = Numbers.new()
  for value in values { numbers.push(value) }
  Minima.new(numbers)
}

test "every range has the least number that a scan finds, at sizes around a level's end" {
  var rng = random.new(1)
  values = List.filled_by(each(1, 15, 16, 17, 255, 256, 257, 530), _ => Size(rng.below(70_000)))
  minima = minima_of(values)
  for start in 0..values.size {
    var least = values[start]
    for last in start..values.size {
      least = min(least, values[last])
      expect minima.least(start, last + 1) == least
    }
  }
}

test "ranges that span four levels have the least number that a scan finds" (seed: u32) {
  var rng = random.new(seed)
  values = List.filled_by(10_000, _ => Size(rng.below(1 << 40)))
  minima = minima_of(values)
  for _ in 0..20 {
    start = rng.below(values.size)
    end = rng.between(start + 1, values.size)
    expect minima.least(start, end) == values[start..end].min()
  }
}
