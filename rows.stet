// Where objects live. A row never moves, so a reference says where it is, and a read goes straight
// there.
//
// Each class has a table, whose rows hold a header and the game's own columns. Each of a mod's
// columns is kept apart, in pages, under the same row numbers. So a mod can add a column without
// making room in any row, and the column stays where it is while the mod is off.
import ./grid { Grid, Width, fetched_cells }
import ./marks { Marks }
import ./pages { Pages, page_cells }
import ./trail { Spot }
import ./values { Kind, Object }

// A header is two cells. The generation is odd while there's an object, and even otherwise.
const generation_cell = 0
const layout_cell = 1
internal const header_cells = 2

const last_generation: u32 = 0xffff_ffff

// An int or a text's number takes one cell. This mark says that it didn't fit, and is in
// `Slot.wide`.
const too_wide: u32 = 0x8000_0000

type CellCount = u32 where 1 <= it <= 3

internal table cells_for(kind: Kind) -> CellCount {
  :int or :bool or :text => 1
  :float                 => 2
  :object                => 3
}

// Where one of a class's columns is in every row. A column that's kept apart has an offset of 0.
internal data Slot { column: u32, offset: u32, kind: Kind }
  where offset == 0 or header_cells <= offset < 1 << 30

internal inline fn Slot.is_apart(self) -> Bool { @offset == 0 }

// Where a column's words are if they need more than a cell.
internal inline fn Slot.wide(self) -> Slot { Slot { column: @column, offset: 0, kind: :float } }

// Whether two slots of a class share a cell.
internal spec fn Slot.overlaps(self, other: Slot) -> Bool {
  @column == other.column
    or (@offset != 0
      and other.offset != 0
      and @offset < other.offset + cells_for(other.kind)
      and other.offset < @offset + cells_for(@kind))
}

// Whether the column comes into the cache along with its row's header.
internal fn Slot.is_near(self) -> Bool { not @is_apart() and @offset + 2 <= fetched_cells }

// A column has one Pages for each size of value, which is one, two or three cells. An int uses two
// of them, since it moves to `Slot.wide` if it outgrows its cell, even one in the grid. With three
// for every column, `pages_of` needs no lookup, and one that's never written has no pages.
const pages_per_column = 3

inline fn pages_of(slot: Slot, count: CellCount) -> Size {
  Int(slot.column) * pages_per_column + count - 1
}

type Table {
  grid: Grid,
  // A row of constants, which each row starts as.
  blank: List<u32>,
  // The values that aren't in the grid, by `pages_of`.
  apart: List<Pages> = [],
  // For each column, the rows where it `is_original`. Only a retype's are ever marked.
  originals: List<Marks> = [],
  vacant: List<u32> = [],
}
  // A vacant row has no object and isn't retired, and none is listed twice.
  claim every row in @vacant {
    row < @grid.row_count
      and @grid.at(row, generation_cell) % 2 == 0
      and @grid.at(row, generation_cell) != 0
  }
  claim every j in 0..@vacant.size {
    every i in 0..j { @vacant[i] != @vacant[j] }
  }

internal type Rows { tables: List<Table> = [], internal readonly size: Int = 0 }

// Every reference starts out unborn, is alive while its object is there, and then stays removed.
internal spec type Standing = unborn | alive | removed

internal spec fn Rows.standing(self, object: Object) -> Standing {
  opaque
  table = @tables.get(object.class) else return :unborn
  if object.row >= table.grid.row_count { return :unborn }
  generation = table.grid.at(object.row, generation_cell)
  if generation == object.generation {
    :alive
  } else if generation == 0 or generation > object.generation {
    :removed
  } else {
    :unborn
  }
}

internal spec fn Rows.keeps_references(self, before: Rows) -> Bool {
  every object: Object { @standing(object) == before.standing(object) }
}

// What a slot holds. A float's word is its bits, and a text's is its number.
internal spec type Stored = word(Int) | reference(u32, u32, u32) | nobody

internal spec fn Rows.stored(self, object: Object, slot: Slot) -> Stored {
  opaque
  table = @tables.get(object.class) else return :nobody
  row = object.row
  match slot.kind {
    :int | :bool | :text => {
      cell = table.cell(row, slot, 1, 0)
      :word(if cell == too_wide { table.pair(row, slot.wide()) } else { Int(i32.wrap(cell)) })
    }
    :float => :word(table.pair(row, slot))
    :object => if table.cell(row, slot, 3, 2) % 2 == 0 {
      :nobody
    } else {
      :reference(
        table.cell(row, slot, 3, 0),
        table.cell(row, slot, 3, 1),
        table.cell(row, slot, 3, 2),
      )
    }
  }
}

internal spec fn stored_reference(value: Object?) -> Stored {
  if value is some(object) {
    :reference(object.class, object.row, object.generation)
  } else {
    :nobody
  }
}

spec fn Table.cell(self, row: u32, slot: Slot, count: CellCount, part: u32) -> u32 {
  if slot.offset != 0 { return @grid.at(row, slot.offset + part) }
  pages = @apart.get(slot.column * pages_per_column + count - 1) else return 0
  pages.get(row * count + part)
}

spec fn Table.pair(self, row: u32, slot: Slot) -> Int {
  join(@cell(row, slot, 2, 0), @cell(row, slot, 2, 1))
}

internal spec fn Rows.layout_of(self, object: Object) -> u32 {
  opaque
  table = @tables.get(object.class) else return 0
  table.grid.at(object.row, layout_cell)
}

internal spec fn Rows.is_marked(self, object: Object, column: u32) -> Bool {
  opaque
  @tables.get(object.class) is some(table)
    and table.originals.get(column) is some(marks)
    and marks.has(object.row)
}

// Whether `add_column` has been called for a slot. Until then, no object has its column.
internal spec fn Rows.has_column(self, class: u32, slot: Slot) -> Bool {
  opaque
  @tables.get(class) is some(table) and (slot.column + 1) * pages_per_column <= table.apart.size
}

// Every object but this one has the layout, the marks and the values that it had.
internal spec fn Rows.keeps_others(self, before: Rows, object: Object?) -> Bool {
  (every class: u32, slot: Slot {
    if before.has_column(class, slot) { @has_column(class, slot) }
  })
    and (every other: Object {
      shares_row(other, object)
        or before.standing(other) != :alive
        or @layout_of(other) == before.layout_of(other)
    })
    and (every other: Object, column: u32 {
      shares_row(other, object)
        or before.standing(other) != :alive
        or @is_marked(other, column) == before.is_marked(other, column)
    })
    and every other: Object, slot: Slot {
      shares_row(other, object)
        or before.standing(other) != :alive
        or not before.has_column(other.class, slot)
        or @stored(other, slot) == before.stored(other, slot)
    }
}

spec fn shares_row(a: Object, b: Object?) -> Bool {
  b is some(other) and a.class == other.class and a.row == other.row
}

// The same references are alive, with the same layouts, and no column has been added.
internal spec fn Rows.keeps_shape(self, before: Rows) -> Bool {
  @keeps_references(before)
    and (every object: Object { @layout_of(object) == before.layout_of(object) })
    and every class: u32, slot: Slot { @has_column(class, slot) == before.has_column(class, slot) }
}

// Nothing has changed but one slot of one object.
internal spec fn Rows.keeps_all_but(self, before: Rows, object: Object, slot: Slot) -> Bool {
  @keeps_shape(before)
    and (every other: Object, column: u32 {
      @is_marked(other, column) == before.is_marked(other, column)
    })
    and every other: Object, its: Slot {
      (shares_row(other, object) and its.overlaps(slot))
        or @stored(other, its) == before.stored(other, its)
    }
}

internal fn Rows.new() -> Rows {
  claim every object: Object { result.standing(object) == :unborn }

  Rows {}
}

// Tables

internal fn Rows.add_class(edit self, width: Width) {
  claim @keeps_references(old self) and @keeps_others(old self, none)

  @tables.push(Table { grid: Grid(width), blank: List.filled(width, u32(0)) })
}

// Makes a class's next column ready for use. If it has a constant first value that a blank row can
// hold, this returns true, and then no row has to be given that value.
internal fn Rows.add_column(edit self, class: u32, slot: Slot, constant: Int?) -> Bool {
  claim @keeps_references(old self) and @keeps_others(old self, none)

  edit table = @tables[class]
  blank = constant.map(word => blank_cells(slot.kind, word)) else none
  (even, odd) = blank else (0, 0)
  table.originals.push(Marks())
  if slot.is_apart() {
    table.apart.append([Pages(even, even), Pages(even, odd), Pages(0, 0)])
  } else {
    table.apart.append([Pages(0, 0), Pages(0, 0), Pages(0, 0)])
    table.blank[slot.offset] = even
    if slot.kind == :float { table.blank[slot.offset + 1] = odd }
  }

  blank is not none
}

// A column gets its slot when it's declared, but isn't added until `Converter.prepare`. A save or a
// reset may come in between, and then the column has no data.
fn Rows.is_added(self, class: u32, slot: Slot) -> Bool {
  claim result == @has_column(class, slot)

  pages_of(slot, pages_per_column) < @tables[class].apart.size
}

fn blank_cells(kind: Kind, word: Int) -> (u32, u32)? {
  match kind {
    :int | :bool | :text => (try narrow(word), 0)
    :float => split(word)
    :object => if word == 0 { (0, 0) } else { none }
  }
}

// Objects

internal inline fn Rows.has(self, object: Object) -> Bool {
  claim result == (@standing(object) == :alive)

  table = @tables.get(object.class) else return false
  table.grid.find(object.row, generation_cell) == object.generation
}

// Returns the spot where an object's row starts, and its layout.
internal inline fn Rows.find(self, object: Object) -> (Spot, u32)? {
  claim (result is not none) == (@standing(object) == :alive)
  claim if result is some((_, layout)) { layout == @layout_of(object) }

  grid = (try @tables.get(object.class)).grid
  layout = try grid.find(object.row, layout_cell)
  if grid.get(object.row, generation_cell) != object.generation { return none }
  (Spot.at(object.class, 0, grid.position(object.row, 0)), layout)
}

// The layout is a small number that the caller chooses.
internal inline fn Rows.layout(self, object: Object) -> u32 {
  claim result == @layout_of(object)

  @tables[object.class].grid.get(object.row, layout_cell)
}

internal inline fn Rows.set_layout(edit self, object: Object, layout: u32) {
  claim @keeps_references(old self) and @keeps_others(old self, object)
  claim @layout_of(object) == layout

  @tables[object.class].grid.set(object.row, layout_cell, layout)
}

// Returns none if the row is vacant.
internal inline fn Rows.object_at(self, class: u32, row: u32) -> Object? {
  claim if result is some(object) { @standing(object) == :alive }

  generation = @tables[class].grid.get(row, generation_cell)
  if generation % 2 == 1 { Object { class, row, generation } } else { none }
}

// This counts the vacant rows too.
internal fn Rows.row_count(self, class: u32) -> Size { @tables[class].grid.row_count }

// In the order of their rows.
internal fn Rows.objects(self, class: u32) -> List<Object> {
  claim every object: Object {
    result.has(object) == (@standing(object) == :alive and object.class == class)
  }

  claim every at in 1..result.size { result[at - 1].row < result[at].row }

  var objects = List<Object>()
  for row in 0..@row_count(class) {
    invariant every object: Object {
      objects.has(object)
        == (@standing(object) == :alive and object.class == class and object.row < row)
    }

    if @object_at(class, u32(row)) is some(object) { objects.push(object) }
  }

  objects
}

internal fn Rows.is_full(self, class: u32) -> Bool {
  claim if result {
    @tables.get(class) is some(full) and full.grid.row_count > 0xffff_ffff
  }

  table = @tables[class]
  table.vacant.is_empty() and table.grid.row_count >= 1 << 32
}

// Adds an object whose row in the class's table is blank.
internal fn Rows.add(edit self, class: u32) -> Object {
  require not @is_full(class)
  claim result.class == class and @keeps_others(old self, none)
  claim (old self).standing(result) == :unborn and @standing(result) == :alive
  claim every other: Object {
    other == result or @standing(other) == (old self).standing(other)
  }

  @size += 1
  edit table = @tables[class]
  if table.vacant.pop() is some(row) {
    generation = table.grid.get(row, generation_cell) + 1
    table.grid.set_row(row, table.blank)
    table.grid.set(row, generation_cell, generation)
    return Object { class, row, generation }
  }

  row = u32(table.grid.row_count)
  table.grid.push_row(table.blank)
  table.grid.set(row, generation_cell, 1)
  Object { class, row, generation: 1 }
}

internal fn Rows.remove(edit self, object: Object) {
  require @has(object)
  claim @standing(object) == :removed and @keeps_others(old self, object)
  claim every other: Object {
    other == object or @standing(other) == (old self).standing(other)
  }

  @size -= 1
  edit table = @tables[object.class]
  if object.generation == last_generation {
    // This row is retired, since counting from the start again would revive old references.
    table.grid.set(object.row, generation_cell, 0)
  } else {
    table.grid.set(object.row, generation_cell, object.generation + 1)
    table.vacant.push(object.row)
  }
}

// Makes an object's word or pair blank again, if its column is kept apart.
internal fn Rows.clear(edit self, object: Object, slot: Slot) {
  claim @keeps_all_but(old self, object, slot)

  count = cells_for(slot.kind)
  edit pages = @tables[object.class].apart[pages_of(slot, count)]
  for part in 0..count { pages.clear(Int(object.row) * count + part) }
}

// Makes one of a mod's columns blank in every row, and frees its memory.
internal fn Rows.clear_column(edit self, class: u32, slot: Slot) {
  require slot.is_apart()
  claim @keeps_shape(old self)
  claim every object: Object, other: Slot {
    (object.class == class and other.column == slot.column)
      or @stored(object, other) == (old self).stored(object, other)
  }

  if not @is_added(class, slot) { return }
  edit table = @tables[class]
  table.originals[slot.column] = Marks()
  for count in 1..=pages_per_column { table.apart[pages_of(slot, u32(count))].clear_all() }
}

// Saving and loading

// The generation of a row's object, or else of the last one that it had.
internal fn Rows.latest_generation(self, class: u32, row: u32) -> u32 {
  generation = @tables[class].grid.get(row, generation_cell)
  if generation == 0 { last_generation } else { (generation - 1) | 1 }
}

// The rows that have no object. Emptying them in this order gives later spawns the same references.
internal fn Rows.emptied(self, class: u32) -> List<u32> {
  Table { grid, vacant, .. } = @tables[class]
  var retired = List<u32>()
  for row in 0..grid.row_count {
    if grid.get(u32(row), generation_cell) == 0 { retired.push(u32(row)) }
  }

  retired + vacant
}

// Adds a blank row, with an object of this generation.
internal fn Rows.add_row(edit self, class: u32, generation: u32) {
  require generation % 2 == 1

  @size += 1
  edit table = @tables[class]
  row = u32(table.grid.row_count)
  table.grid.push_row(table.blank)
  table.grid.set(row, generation_cell, generation)
}

// The pages of a column that may not be blank. One that's in the table counts as having them all.
internal fn Rows.written_pages(self, class: u32, slot: Slot) -> List<u32> {
  if not @is_added(class, slot) { return [] }
  count = cells_for(slot.kind)
  if not slot.is_apart() {
    return List.filled_by((@row_count(class) * count).ceil_div(page_cells), page => u32(page))
  }

  @tables[class].apart[pages_of(slot, count)].written()
}

// Retypes

// Of a retype's column and its parent, one holds the original, and the other was converted from it.
// This says whether that's the retype's column.
internal inline fn Rows.is_original(self, object: Object, retype: Slot) -> Bool {
  claim result == @is_marked(object, retype.column)

  @tables[object.class].originals[retype.column].has(object.row)
}

internal inline fn Rows.set_original(edit self, object: Object, retype: Slot, is_original: Bool) {
  claim @is_marked(object, retype.column) == is_original
  claim @keeps_references(old self) and @keeps_others(old self, object)

  @tables[object.class].originals[retype.column].set(object.row, is_original)
}

// Prefetching

// Where a slot is. That's in a table, or if the slot is apart, in a column's pages.
internal inline fn Rows.spot(self, object: Object, slot: Slot) -> Spot {
  if slot.is_apart() {
    count = cells_for(slot.kind)
    Spot.at(object.class, pages_of(slot, count), Int(object.row) * count)
  } else {
    Spot.at(object.class, 0, @tables[object.class].grid.position(object.row, slot.offset))
  }
}

internal inline fn Rows.prefetch_in_table(self, spot: Spot) {
  @tables[spot.class].grid.prefetch(spot.cell)
}

internal inline fn Rows.prefetch_in_pages(self, spot: Spot) {
  table = @tables.get(spot.class) else return
  if table.apart.get(spot.pages) is some(pages) { pages.prefetch(spot.cell) }
}

internal inline fn Rows.prefetch_slot(self, object: Object, slot: Slot) {
  spot = @spot(object, slot)
  if slot.is_apart() { @prefetch_in_pages(spot) } else { @prefetch_in_table(spot) }
}

internal inline fn Rows.prefetch_row(self, object: Object) {
  table = @tables.get(object.class) else return
  table.grid.prefetch(table.grid.position(object.row, 0))
}

// Slots

// Reads an int, a bool or a text's number.
internal inline fn Rows.word(self, object: Object, slot: Slot) -> Int {
  claim if cells_for(slot.kind) == 1 { @stored(object, slot) == :word(result) }

  @narrow_word(object, slot) else @pair(object, slot.wide())
}

// Returns none if the word is in `slot.wide()`.
internal inline fn Rows.narrow_word(self, object: Object, slot: Slot) -> Int? {
  claim if cells_for(slot.kind) == 1 {
    @stored(object, slot)
      == if result is some(word) { :word(word) } else { @stored(object, slot.wide()) }
  }

  cell = @tables[object.class].get(object.row, slot, 1, 0)
  if cell == too_wide { none } else { Int(i32.wrap(cell)) }
}

internal inline fn Rows.set_word(edit self, object: Object, slot: Slot, word: Int) {
  proved require cells_for(slot.kind) == 1
  claim @stored(object, slot) == :word(word) and @keeps_all_but(old self, object, slot)

  cell = narrow(word) else {
    @set_wide_word(object, slot, word)
    too_wide
  }

  @tables[object.class].set(object.row, slot, 1, 0, cell)
}

fn Rows.set_wide_word(edit self, object: Object, slot: Slot, word: Int) {
  claim @stored(object, slot.wide()) == :word(word) and @keeps_all_but(old self, object, slot)

  @set_pair(object, slot.wide(), word)
}

// Reads a float's bits.
internal inline fn Rows.pair(self, object: Object, slot: Slot) -> Int {
  claim if slot.kind == :float { @stored(object, slot) == :word(result) }

  table = @tables[object.class]
  (low, high) = if slot.is_apart() {
    table.apart[pages_of(slot, 2)].pair(object.row)
  } else {
    (table.grid.get(object.row, slot.offset), table.grid.get(object.row, slot.offset + 1))
  }

  join(low, high)
}

internal inline fn Rows.set_pair(edit self, object: Object, slot: Slot, word: Int) {
  proved require slot.kind == :float
  claim @stored(object, slot) == :word(word) and @keeps_all_but(old self, object, slot)

  edit table = @tables[object.class]
  (low, high) = split(word)
  if slot.is_apart() {
    table.apart[pages_of(slot, 2)].set_pair(object.row, low, high)
  } else {
    table.grid.set(object.row, slot.offset, low)
    table.grid.set(object.row, slot.offset + 1, high)
  }
}

internal inline fn Rows.reference(self, object: Object, slot: Slot) -> Object? {
  claim if slot.kind == :object { @stored(object, slot) == stored_reference(result) }

  table = @tables[object.class]
  generation = table.get(object.row, slot, 3, 2)
  if generation % 2 == 0 { return none }
  class = table.get(object.row, slot, 3, 0)
  Object { class, row: table.get(object.row, slot, 3, 1), generation }
}

internal inline fn Rows.set_reference(edit self, object: Object, slot: Slot, value: Object?) {
  proved require slot.kind == :object
  claim @stored(object, slot) == stored_reference(value) and @keeps_all_but(old self, object, slot)

  if value is some(other) {
    @set_part(object, slot, 0, other.class)
    @set_part(object, slot, 1, other.row)
  }

  @set_part(object, slot, 2, value?.generation else 0)
}

inline fn Rows.set_part(edit self, object: Object, slot: Slot, part: u32, cell: u32) {
  proved require slot.kind == :object and part < 3
  claim @keeps_all_but(old self, object, slot)
  claim object.class < @tables.size and every other in 0..3 {
    @tables[object.class].cell(object.row, slot, 3, u32(other))
      == if other == part {
        cell
      } else {
        (old self).tables[object.class].cell(object.row, slot, 3, u32(other))
      }
  }

  @tables[object.class].set(object.row, slot, 3, part, cell)
}

// Reads one part of a value that has `count` cells.
inline fn Table.get(self, row: u32, slot: Slot, count: CellCount, part: u32) -> u32 {
  if slot.is_apart() {
    @apart[pages_of(slot, count)].get(Int(row) * count + part)
  } else {
    @grid.get(row, slot.offset + part)
  }
}

inline fn Table.set(edit self, row: u32, slot: Slot, count: CellCount, part: u32, cell: u32) {
  if slot.is_apart() {
    @apart[pages_of(slot, count)].set(Int(row) * count + part, cell)
  } else {
    @grid.set(row, slot.offset + part, cell)
  }
}

inline fn join(low: u32, high: u32) -> Int { Int.wrap(u64(low) | (u64(high) << 32)) }

inline fn split(word: Int) -> (u32, u32) {
  claim join(result.0, result.1) == word

  (u32.wrap(word), u32.wrap(word >> 32))
}

inline fn narrow(word: Int) -> u32? {
  claim if result is some(cell) { cell != too_wide and Int(i32.wrap(cell)) == word }

  if -0x7fff_ffff <= word <= 0x7fff_ffff { u32.wrap(word) } else { none }
}
