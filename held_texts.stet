// What a reset does to the texts that rows hold. It lets go of the forgotten columns' texts, whose
// memory then only serves others of the same size, and compacts the rest to free that.
//
// Compacting gives the counted texts new numbers. Only rows hold those between calls, so only rows
// change.
import ./layouts { Layouts }
import ./pages { page_cells }
import ./rows { Rows, Slot }
import ./texts { Texts, is_counted }
import ./values { Object }

// The rows keep the numbers, so the caller has to clear the column next.
internal fn release_texts(class: u32, slot: Slot, edit rows: Rows, edit texts: Texts) {
  proved require slot.kind == :text
  claim only_replaced(rows, old rows, class, slot)

  replace_texts(class, slot, edit rows, id => {
    texts.release(id)
    none
  })
}

internal fn compact_texts(layouts: Layouts, edit rows: Rows, edit texts: Texts) {
  claim only_moved_texts(rows, old rows, layouts)

  slots = text_slots(layouts)
  cell_count = slots.sum(((class, slot)) => {
    written_rows(class, slot, rows).sum(((start, end)) => end - start)
  })

  if not texts.is_worth_compacting(cell_count) { return }
  moves = texts.compact()
  for (class, slot) in slots {
    replace_texts(class, slot, edit rows, id => moves.new_number(id))
  }
}

// Each with its class.
fn text_slots(layouts: Layouts) -> List<(u32, Slot)> {
  claim every (class, slot) in result { slot.kind == :text and layouts.has_slot(class, slot) }

  var slots = List<(u32, Slot)>()
  for class, state in layouts.classes {
    for slot in state.slots.all {
      if slot.kind == :text { slots.push((u32(class), slot)) }
    }
  }

  slots
}

// Replaces the number of each counted text in a column, unless its replacement is none.
fn replace_texts(class: u32, slot: Slot, edit rows: Rows, replacement: fn(Int) -> Int?) {
  proved require slot.kind == :text
  claim only_replaced(rows, old rows, class, slot)

  for (start, end) in written_rows(class, slot, rows) {
    invariant only_replaced(rows, old rows, class, slot)

    for row in start..end {
      object = rows.object_at(class, u32(row)) else continue
      id = rows.word(object, slot)
      if is_counted(id) and replacement(id) is some(new) { rows.set_word(object, slot, new) }
    }
  }
}

// The rows where a column of texts may not be blank, each as a start and an end.
fn written_rows(class: u32, slot: Slot, rows: Rows) -> List<(Int, Int)> {
  rows.written_pages(class, slot).map(page => {
    start = Int(page) * page_cells
    (start, min(start + page_cells, rows.row_count(class)))
  })
}

// What's left as it was

spec fn holds_counted(rows: Rows, object: Object, slot: Slot) -> Bool {
  slot.kind == :text and rows.stored(object, slot) is :word(id) and is_counted(id)
}

spec fn only_replaced(rows: Rows, before: Rows, class: u32, slot: Slot) -> Bool {
  rows.keeps_shape(before) and every object: Object, other: Slot {
    before.standing(object) != :alive
      or rows.stored(object, other) == before.stored(object, other)
      or (object.class == class and other.overlaps(slot) and holds_counted(before, object, slot))
  }
}

// Whether a slot may be one that holds the number of a counted text, which compacting changes.
internal spec fn may_move(layouts: Layouts, rows: Rows, object: Object, slot: Slot) -> Bool {
  not layouts.has_slot(object.class, slot) or holds_counted(rows, object, slot)
}

spec fn only_moved_texts(rows: Rows, before: Rows, layouts: Layouts) -> Bool {
  rows.keeps_shape(before) and every object: Object, slot: Slot {
    before.standing(object) != :alive
      or rows.stored(object, slot) == before.stored(object, slot)
      or may_move(layouts, before, object, slot)
  }
}
