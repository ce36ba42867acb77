// What a save keeps of one class's objects: every row as it is, hidden columns and all. A mod's
// column only has the pages that have been written, as in memory.
//
// A page has words for each of its rows, even a vacant one. So a load only makes room for as many
// cells as the save has bytes for.
import ./pages { page_cells }
import ./refusals { BadSave }
import ./rows { Rows, Slot, cells_for }
import ./saved_texts { SavedTexts, TextLoader, TextSaver }
import ./texts { Texts }
import ./values { Kind, Object }

internal data SavedRows {
  // For each row, the generation of its latest object.
  generations: List<u32>,
  // See `Rows.emptied`.
  emptied: List<u32>,
  // For each object that's there, its layout's position among those in use.
  layouts: List<u32>,
  // For each column, its pages in order.
  columns: List<List<SavedPage>>,
  texts: SavedTexts,
}

// A float's word is its bits, and a text's is its code. A reference has three, which are 0 for
// none. `originals` has a bit for each row, up to the last that `is_original`.
internal data SavedPage { number: u32, words: List<Int>, originals: List<u8> }

fn words_for(kind: Kind) -> Size {
  if kind == :object { 3 } else { 1 }
}

// The rows whose last cell is in this page, as a start and an end.
fn rows_in(page: u32, kind: Kind, row_count: Size) -> (Int, Int) {
  start = Int(page) * page_cells
  (start / cells_for(kind), min((start + page_cells) / cells_for(kind), row_count))
}

// What a class's rows refer to. `constants` are the numbers of its routines' texts.
internal data ClassParts { class: u32, slots: [Slot], layouts: [u32], constants: [Int] }

// Saving

internal fn SavedRows.new(parts: ClassParts, rows: Rows, texts: Texts) -> SavedRows {
  class = parts.class
  var saver = TextSaver(parts.constants), positions = Map<u32, u32>()
  for at, layout in parts.layouts { positions[layout] = u32(at) }
  columns = parts.slots.map(slot => rows.written_pages(class, slot).map(number => {
    save_page(class, slot, number, rows, id => saver.code_of(id, texts))
  }))

  SavedRows {
    generations: List.filled_by(
      rows.row_count(class),
      row => rows.latest_generation(class, u32(row)),
    ),
    emptied: rows.emptied(class),
    layouts: rows.objects(class).map(object => positions[rows.layout(object)]),
    columns,
    texts: saver.saved,
  }
}

fn save_page(
  class: u32,
  slot: Slot,
  number: u32,
  rows: Rows,
  code_of: fn(Int) -> Int,
) -> SavedPage {
  (start, end) = rows_in(number, slot.kind, rows.row_count(class))
  var words = List.filled((end - start) * words_for(slot.kind), 0), originals = List<u8>()
  for at in 0..end - start {
    object = rows.object_at(class, u32(start + at)) else continue
    match slot.kind {
      :int | :bool => words[at] = rows.word(object, slot)
      :float => words[at] = rows.pair(object, slot)
      :text => words[at] = code_of(rows.word(object, slot))
      :object => if rows.reference(object, slot) is some(other) {
        words[3 * at] = other.class
        words[3 * at + 1] = other.row
        words[3 * at + 2] = other.generation
      }
    }

    if rows.is_original(object, slot) {
      originals.grow_to(at / 8 + 1, 0)
      originals[at / 8] |= 1 << (at % 8)
    }
  }

  SavedPage { number, words, originals }
}

// Loading

// Fills a class that has all its columns, and no rows yet.
internal fn SavedRows.restore(self, parts: ClassParts, edit rows: Rows, edit texts: Texts)
    fails BadSave {
  if not @fits(parts) { fail :damaged }

  class = parts.class
  for generation in @generations { rows.add_row(class, generation) }
  for row in @emptied { rows.remove(rows.object_at(class, row) else fail :damaged) }
  for at, object in rows.objects(class) { rows.set_layout(object, parts.layouts[@layouts[at]]) }

  loader = TextLoader(@texts, parts.constants, edit texts)
  for slot in parts.slots {
    for page in @columns[slot.column] {
      page.restore(class, slot, edit rows, code => loader.hold(code, edit texts))
    }
  }

  loader.finish(edit texts)
}

fn SavedRows.fits(self, parts: ClassParts) -> Bool {
  row_count = @generations.size
  row_count <= 1 << 32
    and @generations.all(generation => generation % 2 == 1)
    and @emptied.size + @layouts.size == row_count
    and @emptied.all(row => row < row_count)
    and @layouts.all(layout => layout < parts.layouts.size)
    and @columns.size == parts.slots.size
    and parts.slots.all(slot => pages_fit(@columns[slot.column], slot, row_count))
}

// The pages are whole, and in order. One of the game's columns has them all.
fn pages_fit(pages: [SavedPage], slot: Slot, row_count: Size) -> Bool {
  var next = 0, covered = 0
  for page in pages {
    (start, end) = rows_in(page.number, slot.kind, row_count)
    if not next <= start < end { return false }
    if page.words.size != (end - start) * words_for(slot.kind) { return false }
    next = end
    covered += end - start
  }

  slot.is_apart() or covered == row_count
}

fn SavedPage.restore(
  self,
  class: u32,
  slot: Slot,
  edit rows: Rows,
  hold: fn(Int) -> Int? fails BadSave,
) fails BadSave {
  (start, end) = rows_in(@number, slot.kind, rows.row_count(class))
  for at in 0..end - start {
    object = rows.object_at(class, u32(start + at)) else continue
    match slot.kind {
      :bool if @words[at] is not 0 | 1 => fail :damaged
      :int | :bool => rows.set_word(object, slot, @words[at])
      :float => rows.set_pair(object, slot, @words[at])
      :text => if hold(@words[at]) is some(id) { rows.set_word(object, slot, id) }
      :object => rows.set_reference(object, slot, reference_in(@words[3 * at..]))
    }

    if @originals.get(at / 8) is some(bits) and (bits >> (at % 8)) & 1 == 1 {
      rows.set_original(object, slot, true)
    }
  }
}

// It needn't lead to an object, since every use of a reference checks that.
fn reference_in(words: [Int]) -> Object? fails BadSave {
  generation = cell_of(words[2])
  if generation % 2 == 0 { return none }
  Object { class: cell_of(words[0]), row: cell_of(words[1]), generation }
}

fn cell_of(word: Int) -> u32 fails BadSave { u32.of(word) else fail :damaged }
