// Rows of cells that all have one width, in one list. A read or a write can't stray from its row.

// A prefetch covers this many cells, which is at most two cache lines.
internal const fetched_cells = 16

internal type Width = u32 where 2 <= it < 1 << 30

internal type Grid {
  cells: List<u32> = [],
  internal readonly width: Width,
  // How far the last cell that's prefetched is from the first.
  span: u32,
  internal readonly row_count: Size = 0,
}
  claim @cells.size == @row_count * @width

internal fn Grid.new(width: Width) -> Grid {
  claim result.width == width and result.row_count == 0

  Grid { width, span: u32(min(width, fetched_cells) - 1) }
}

// What a cell holds, or 0 if there's no such cell.
internal spec fn Grid.at(self, row: Int, offset: Int) -> u32 {
  opaque
  is_inside = 0 <= row < @row_count and 0 <= offset < @width
  if is_inside { @cells.get(row * @width + offset) else 0 } else { 0 }
}

internal inline fn Grid.position(self, row: u32, offset: u32) -> Int { Int(row) * @width + offset }

// Returns none if there's no such row.
internal inline fn Grid.find(self, row: u32, offset: u32) -> u32? {
  require offset < @width
  claim result == if row < @row_count { some(@at(row, offset)) } else { none }

  @cells.get(@position(row, offset))
}

internal inline fn Grid.get(self, row: u32, offset: u32) -> u32 {
  require offset < @width
  claim row < @row_count and result == @at(row, offset)

  @cells[@position(row, offset)]
}

internal inline fn Grid.set(edit self, row: u32, offset: u32, cell: u32) {
  require offset < @width
  claim row < @row_count
  claim every r: u32, o: u32 {
    @at(r, o) == if r == row and o == offset { cell } else { (old self).at(r, o) }
  }

  @cells[@position(row, offset)] = cell
}

internal inline fn Grid.set_row(edit self, row: u32, cells: [u32]) {
  require cells.size == @width
  claim row < @row_count
  claim every r: u32, o: u32 { r == row or @at(r, o) == (old self).at(r, o) }

  start = @position(row, 0)
  @cells[start..start + @width].copy_from(cells)
}

internal inline fn Grid.push_row(edit self, cells: [u32]) {
  require cells.size == @width
  claim @row_count == old @row_count + 1
  claim every r: u32, o: u32 { r == old @row_count or @at(r, o) == (old self).at(r, o) }

  @cells.extend(cells)
  @row_count += 1
}

internal inline fn Grid.prefetch(self, position: Int) {
  @cells.prefetch(position)
  @cells.prefetch(position +% Int(@span))
}
