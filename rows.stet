// Where objects live. A row never moves, so a reference says where it is, and a read goes straight
// there.
//
// Each class has a table, whose rows hold a header and the game's own columns. Each of a mod's
// columns is a table of its own, with the same row numbers. So a mod can add a column without
// making room in any row, and the column stays where it is while the mod is off.
import ./values { Kind, Object }

// A header is two cells. The generation is odd while there's an object, and even otherwise.
const generation_cell = 0
const layout_cell = 1
internal const header_cells = 2

const last_generation: u32 = 0xffff_ffff

// An int or a text's number takes one cell. This mark says that it didn't fit, and is in
// `Slot.wide`.
const too_wide: u32 = 0x8000_0000

internal table cells_for(kind: Kind) -> u32 {
  :int or :bool or :text => 1
  :float                 => 2
  :object                => 3
}

internal type Width = u32 where 1 <= it < 1 << 30

// Three kinds of table take turns in one list, so that each kind is numbered by itself.
internal inline fn home_table(class: u32) -> Int { Int(class) * 3 }

internal fn mod_table(column: u32) -> Int { Int(column) * 3 + 1 }

// Where a column's values are if they need more than a cell. The table is made by the first of
// them.
internal inline fn Slot.wide(self) -> Slot {
  Slot { column: @column, table: @column * 3 + 2, width: 2, offset: 0 }
}

// Where a column is in every row. `column` is unique in the world.
internal data Slot { column: u32, table: u32, width: Width, offset: u32 }

internal inline fn Slot.cell(self, row: u32) -> Int { Int(row) * @width + @offset }

// Whether the column has a table of its own, where no header comes before it.
internal fn Slot.is_apart(self) -> Bool { @offset == 0 }

// A prefetch covers this many cells of a row, which is at most two cache lines.
const fetched_cells = 16

// Whether the column comes into the cache along with its row's header.
internal fn Slot.is_near(self) -> Bool { not @is_apart() and @offset + 2 <= fetched_cells }

type Table {
  // A mod's table is empty until it's written, and may lack the latest rows. Those are blank.
  cells: List<u32> = [],
  // A row of constants, which each row starts as. It's empty if there's no such table.
  blank: List<u32> = [],
  width: Width = 1,
  // How far the last cell that's prefetched is from the first.
  span: u32 = 0,
  // The class's own table, which says how many rows there may be.
  home: u32 = 0,
  // The rest is for a class's own table.
  row_count: Int = 0,
  vacant: List<u32> = [],
}

internal type Rows { tables: List<Table> = [], internal readonly size: Int = 0 }

internal fn Rows.new() -> Rows { Rows {} }

// Tables

internal fn Rows.add_class(edit self, class: u32, width: Width) {
  @add_table(home_table(class), width, u32(home_table(class)))
}

inline fn Rows.add_table(edit self, table: Int, width: Width, home: u32) {
  if table >= @tables.size { @tables.grow_to(table + 1, Table {}) }
  if @tables[table].blank.is_empty() {
    @tables[table] = Table {
      width,
      span: u32(min(width, fetched_cells) - 1),
      blank: List.filled(width, u32(0)),
      home,
    }
  }
}

// Makes a slot ready for use. If it has a constant first value that a blank row can hold, this
// returns true, and then no row has to be given that value.
internal fn Rows.add_column(edit self, class: u32, slot: Slot, kind: Kind, constant: Int?) -> Bool {
  @add_table(slot.table, slot.width, u32(home_table(class)))
  word = constant else return false
  edit blank = @tables[slot.table].blank
  match kind {
    :int | :bool | :text => blank[slot.offset] = narrow(word) else return false
    :float => store_pair(edit blank, slot.offset, word)
    :object => return word == 0
  }

  true
}

// Objects

internal inline fn Rows.has(self, object: Object) -> Bool {
  home = @tables.get(home_table(object.class)) else return false
  home.cells.get(home.start(object.row) + generation_cell) == object.generation
}

// Returns the cell where an object's row starts, and its layout.
internal inline fn Rows.find(self, object: Object) -> (Int, u32)? {
  home = try @tables.get(home_table(object.class))
  start = home.start(object.row)
  layout = try home.cells.get(start + layout_cell)
  if home.cells[start + generation_cell] == object.generation { (start, layout) } else { none }
}

// The layout is a small number that the caller chooses.
internal inline fn Rows.layout(self, object: Object) -> edit u32 {
  home = home_table(object.class)
  @tables[home].cells[@tables[home].start(object.row) + layout_cell]
}

// Returns none if the row is vacant.
internal inline fn Rows.object_at(self, class: u32, row: u32) -> Object? {
  home = @tables[home_table(class)]
  generation = home.cells[home.start(row) + generation_cell]
  if generation % 2 == 1 { Object { class, row, generation } } else { none }
}

internal fn Rows.is_full(self, class: u32) -> Bool {
  home = @tables[home_table(class)]
  home.vacant.is_empty() and home.row_count >= 1 << 32
}

// Adds an object whose row in the class's table is blank.
internal fn Rows.add(edit self, class: u32) -> Object {
  require not @is_full(class)

  @size += 1
  edit home = @tables[home_table(class)]
  if home.vacant.pop() is some(row) {
    start = home.start(row)
    generation = home.cells[start + generation_cell] + 1
    home.cells[start..start + home.width].copy_from(home.blank)
    home.cells[start + generation_cell] = generation
    return Object { class, row, generation }
  }

  start = home.cells.size
  home.cells.extend(home.blank)
  home.cells[start + generation_cell] = 1
  home.row_count += 1
  Object { class, row: u32(home.row_count - 1), generation: 1 }
}

internal fn Rows.remove(edit self, object: Object) {
  require @has(object)

  @size -= 1
  edit home = @tables[home_table(object.class)]
  at = home.start(object.row) + generation_cell
  if object.generation == last_generation {
    // This row is retired, since counting from the start again would revive old references.
    home.cells[at] = 0
  } else {
    home.cells[at] += 1
    home.vacant.push(object.row)
  }
}

// Makes a row blank again in a column's own table, if it has one.
internal fn Rows.clear(edit self, row: u32, column: u32) {
  edit table = @tables.get(mod_table(column)) else return
  at = table.start(row)
  if at < table.cells.size { table.cells[at..at + table.width].copy_from(table.blank) }
}

// Slots

internal inline fn Rows.prefetch(self, table: u32, cell: Int) {
  Table { cells, span, .. } = @tables[table]
  cells.prefetch(cell)
  cells.prefetch(cell +% Int(span))
}

internal inline fn Rows.prefetch_row(self, object: Object) {
  home = @tables.get(home_table(object.class)) else return
  home.cells.prefetch(home.start(object.row))
  home.cells.prefetch(home.start(object.row) + home.span)
}

// Reads an int, a bool or a text's number.
internal inline fn Rows.word(self, row: u32, slot: Slot) -> Int {
  @narrow_word(row, slot) else @pair(row, slot.wide())
}

// Returns none if the word is in `slot.wide()`.
internal inline fn Rows.narrow_word(self, row: u32, slot: Slot) -> Int? {
  table = @tables[slot.table]
  cell = table.cells.get(slot.cell(row)) else table.blank[0]
  if cell == too_wide { none } else { Int(i32.wrap(cell)) }
}

internal inline fn Rows.set_word(edit self, row: u32, slot: Slot, word: Int) {
  if narrow(word) is some(cell)
      and edit @tables[slot.table].cells.get(slot.cell(row)) is some(place) {
    place = cell
  } else {
    @make_room_for_word(row, slot, word)
  }
}

fn Rows.make_room_for_word(edit self, row: u32, slot: Slot, word: Int) {
  cell = narrow(word) else {
    wide = slot.wide()
    @add_table(wide.table, wide.width, @tables[slot.table].home)
    @set_pair(row, wide, word)
    too_wide
  }

  @writable(row, slot, 1)[0] = cell
}

// Reads a float's bits.
internal inline fn Rows.pair(self, row: u32, slot: Slot) -> Int {
  cells = @tables[slot.table].readable(slot.cell(row), 2)
  Int.wrap(u64(cells[0]) | (u64(cells[1]) << 32))
}

internal inline fn Rows.set_pair(edit self, row: u32, slot: Slot, word: Int) {
  store_pair(edit @writable(row, slot, 2), 0, word)
}

internal inline fn Rows.reference(self, row: u32, slot: Slot) -> Object? {
  cells = @tables[slot.table].readable(slot.cell(row), 3)
  if cells[2] % 2 == 1 {
    Object { class: cells[0], row: cells[1], generation: cells[2] }
  } else {
    none
  }
}

internal inline fn Rows.set_reference(edit self, row: u32, slot: Slot, value: Object?) {
  edit cells = @writable(row, slot, 3)
  if value is some(object) {
    (cells[0], cells[1], cells[2]) = (object.class, object.row, object.generation)
  } else {
    cells[2] = 0
  }
}

inline fn Table.start(self, row: u32) -> Int { Int(row) * @width }

inline fn Table.readable(self, at: Int, count: Int) -> [u32] {
  if at + count <= @cells.size { @cells[at..at + count] } else { @blank[..count] }
}

inline fn Rows.writable(edit self, row: u32, slot: Slot, count: Int) -> edit [u32] {
  at = slot.cell(row)
  if at + count > @tables[slot.table].cells.size { @grow(slot.table) }
  @tables[slot.table].cells[at..at + count]
}

// Gives a column's table a row for each of its class's, and a few to spare. Rows are written in any
// order, so growing to fit each one would leave the table up to twice as large as it need be.
fn Rows.grow(edit self, id: u32) {
  rows = @tables[@tables[id].home].row_count
  edit table = @tables[id]
  start = table.cells.size
  size = max(rows + rows / 64, start / table.width * 5 / 4) * table.width
  table.cells.reserve_exact(size - start)
  table.cells.grow_to(size, table.blank[0])
  for offset in 1..table.width {
    for at in start + offset..size by table.width { table.cells[at] = table.blank[offset] }
  }
}

inline fn narrow(word: Int) -> u32? {
  if -0x7fff_ffff <= word <= 0x7fff_ffff { u32.wrap(word) } else { none }
}

inline fn store_pair(edit cells: [u32], at: Int, word: Int) {
  cells[at] = u32.wrap(word)
  cells[at + 1] = u32.wrap(word >> 32)
}
