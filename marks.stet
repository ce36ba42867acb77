// A bit for each row of a class. Only a bit that's set takes memory.
import ./pages { Pages }

internal type Marks { cells: Pages }

internal fn Marks.new() -> Marks {
  claim every row: u32 { not result.has(row) }

  Marks { cells: Pages(0, 0) }
}

internal inline fn Marks.has(self, row: u32) -> Bool { has_bit(@cells.get(row / 32), row % 32) }

internal inline fn Marks.set(edit self, row: u32, is_marked: Bool) {
  claim every other: u32 {
    @has(other) == if other == row { is_marked } else { (old self).has(other) }
  }

  if @has(row) != is_marked {
    @cells.set(row / 32, flipped(@cells.get(row / 32), row % 32))
  }
}

inline fn has_bit(cell: u32, bit: u32) -> Bool { (cell >> bit) & 1 == 1 }

inline fn flipped(cell: u32, bit: u32) -> u32 {
  require bit < 32
  claim every other in 0..32 {
    has_bit(result, u32(other)) == (has_bit(cell, u32(other)) != (other == bit))
  } by bits

  cell ^ (1 << bit)
}
