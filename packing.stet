// Frees the memory of released texts, which otherwise only serves others of the same size. That
// gives the counted texts new numbers. Only rows hold those between calls, so only rows change.
part of outlive

fn World.pack_texts(edit self) {
  claim @only_moved_texts(old self)

  slots = @text_slots()
  cell_count = slots.sum(((class, slot)) => {
    written_rows(class, slot, @rows).sum(((start, end)) => end - start)
  })

  if not @texts.is_worth_packing(cell_count) { return }
  moves = @texts.pack()
  for (class, slot) in slots { renumber_texts(class, slot, moves, edit @rows) }
}

// Each with its class.
fn World.text_slots(self) -> List<(u32, Slot)> {
  claim every (class, slot) in result { slot.kind == :text and @layouts.has_slot(class, slot) }

  var slots = List<(u32, Slot)>()
  for class, state in @layouts.classes {
    for slot in state.slots.all {
      if slot.kind == :text { slots.push((u32(class), slot)) }
    }
  }

  slots
}

spec fn World.only_moved_texts(self, before: World) -> Bool {
  @keeps_objects(before) and every object: Object, slot: Slot {
    if not before.may_move(object, slot) { @keeps_value(before, object, slot) }
  }
}

// Whether a slot may be one that holds the number of a counted text, which packing changes.
spec fn World.may_move(self, object: Object, slot: Slot) -> Bool {
  not @layouts.has_slot(object.class, slot) or holds_counted(@rows, object, slot)
}

fn renumber_texts(class: u32, slot: Slot, moves: Moves, edit rows: Rows) {
  proved require slot.kind == :text
  claim only_renumbered(rows, old rows, class, slot)

  for (start, end) in written_rows(class, slot, rows) {
    invariant only_renumbered(rows, old rows, class, slot)

    for row in start..end {
      object = rows.object_at(class, u32(row)) else continue
      id = rows.word(object, slot)
      if is_counted(id) { rows.set_word(object, slot, moves.new_number(id)) }
    }
  }
}

spec fn only_renumbered(rows: Rows, before: Rows, class: u32, slot: Slot) -> Bool {
  rows.keeps_references(before)
    and (every object: Object { rows.layout_of(object) == before.layout_of(object) })
    and (every its: u32, other: Slot {
      rows.has_column(its, other) == before.has_column(its, other)
    })
    and every object: Object, other: Slot {
      before.standing(object) != :alive
        or rows.stored(object, other) == before.stored(object, other)
        or (object.class == class and other.overlaps(slot) and holds_counted(before, object, slot))
    }
}

spec fn holds_counted(rows: Rows, object: Object, slot: Slot) -> Bool {
  slot.kind == :text and rows.stored(object, slot) is :word(id) and is_counted(id)
}
