// A list of sizes that spends no more bytes on each than its largest needs. It keeps the tables of
// short sequences small, without putting a limit on long ones.

must only panic explicitly

import ./layout { width_of }
import ./rules { table_size }

pub type Numbers { cells: Cells }
  // The cells are never wider than they have to be.
  claim match @cells {
    :of8(_) => true
    :of16(cells) => cells.any(cell => cell >= 1 << 8)
    :of32(cells) => cells.any(cell => cell >= 1 << 16)
    :of64(cells) => cells.any(cell => cell >= 1 << 32)
  }

type Cells = of8(List<u8>) | of16(List<u16>) | of32(List<u32>) | of64(List<Size>)

// The numbers as a plain list, whatever their width.
pub spec fn Numbers.values(self) -> [Int] {
  claim result.size == @size()
  claim every index, number in result { number == @at(index) }

  match @cells {
    :of8(cells) => cells.map(cell => Int(cell))
    :of16(cells) => cells.map(cell => Int(cell))
    :of32(cells) => cells.map(cell => Int(cell))
    :of64(cells) => cells.map(cell => Int(cell))
  }
}

pub fn Numbers.new() -> Numbers {
  claim result.size() == 0

  Numbers { cells: :of8([]) }
}

pub fn Numbers.size(self) -> Size {
  match @cells {
    :of8(cells) => cells.size
    :of16(cells) => cells.size
    :of32(cells) => cells.size
    :of64(cells) => cells.size
  }
}

pub inline fn Numbers.at(self, index: Int) -> Size {
  require 0 <= index < @size()

  match @cells {
    :of8(cells) => cells[index]
    :of16(cells) => cells[index]
    :of32(cells) => cells[index]
    :of64(cells) => cells[index]
  }
}

// The bytes that each number takes.
pub fn Numbers.width(self) -> u8 {
  claim result == width_of(@values())

  match @cells {
    :of8(_) => 1
    :of16(_) => 2
    :of32(_) => 4
    :of64(_) => 8
  }
}

// The bytes that the numbers take.
pub fn Numbers.stored_size(self) -> Int {
  claim result == table_size(@values())

  @size() * @width()
}

pub fn Numbers.push(edit self, number: Size) {
  claim @values() == (old self).values() + [number]

  if @cells is :of8(cells) and number >= 1 << 8 { @cells = :of16(cells.map(cell => u16(cell))) }
  if @cells is :of16(cells) and number >= 1 << 16 { @cells = :of32(cells.map(cell => u32(cell))) }
  if @cells is :of32(cells) and number >= 1 << 32 { @cells = :of64(cells.map(cell => Size(cell))) }

  match edit @cells {
    :of8(cells) => cells.push(u8(number))
    :of16(cells) => cells.push(u16(number))
    :of32(cells) => cells.push(u32(number))
    :of64(cells) => cells.push(number)
  }
}

// Frees the room that was set aside for later pushes.
pub fn Numbers.shrink_to_fit(edit self) {
  claim identical(self, old self)

  match edit @cells {
    :of8(cells) => cells.shrink_to_fit()
    :of16(cells) => cells.shrink_to_fit()
    :of32(cells) => cells.shrink_to_fit()
    :of64(cells) => cells.shrink_to_fit()
  }
}
