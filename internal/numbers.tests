fn pushed(values: [Size]) -> Numbers {
  var numbers = Numbers.new()
  for value in values { numbers.push(value) }
  numbers
}

test "numbers read back in the order that they were pushed" (values: List<Size>) {
  var numbers = pushed(values)
  numbers.shrink_to_fit()
  expect List.filled_by(numbers.size(), index => numbers.at(index)) == values
}

fn bytes_for(values: [Size]) -> Int { pushed(values).stored_size() }

test bytes_for {
  []                    => 0
  [1, 255]              => 2
  [1, 256]              => 4
  [65_535, 1]           => 4
  [65_536, 1]           => 8
  [1, 0xffff_ffff]      => 8
  [1, 0x1_0000_0000]    => 16
  [1, 256, 65_536, 255] => 16
}
