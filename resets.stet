// Resetting a mod. Its columns keep their places, but no row holds them any more.
part of outlive

import ./forgetting { urgent_steps }
import ./held_texts { compact_texts, may_move, release_texts }

// Forgets the data of a mod that's off, and of the mods that need it. This can't be undone. A
// retype that another mod shares is kept for as long as that mod has data.
pub fn World.reset(edit self, mod: Str) fails Refusal {
  claim succeeds == ((old @installed).has(mod) and not (old @mods_on).has(mod))
  claim if fails { identical(self, old self) }
  claim identical(@installed, old @installed) and identical(@mods_on, old @mods_on)
  claim if succeeds {
    every name, other in @installed {
      @mods_used.has(name)
        == ((old @mods_used).has(name) and name != mod and not other.needed.has(mod))
    }
  }

  // Neither the game nor a mod that isn't reset loses a value, though a text may get a new number.
  claim every object: Object, slot: Slot {
    if (old self).is_data_of(@mods_used, object, slot)
        and not may_move(old @layouts, old @rows, object, slot) {
      @keeps_value(old self, object, slot)
    }
  }

  if not @installed.has(mod) { fail :not_installed(mod) }
  if @is_on(mod) { fail :still_on(mod) }

  var used = copy @mods_used
  for name, other in @installed {
    if name == mod or other.needed.has(mod) { _ = used.swap_remove(name) }
  }

  for class in 0..@schemas.size {
    // Until the texts are compacted, even their numbers stay the same.
    invariant @keeps_objects(old self) and @keeps_data_of(used, old self)

    kept = @schemas[class].columns_of(used)
    if kept != @schemas[class].columns_of(@mods_used) { @forget(u32(class), kept) }
  }

  @mods_used = used
  compact_texts(@layouts, edit @rows, edit @texts)
}

// The same objects are there, and those that were up to date still are.
spec fn World.keeps_objects(self, before: World) -> Bool {
  @keeps_references(before)
    and @layouts.keeps_slots(before.layouts)
    and (every object: Object {
      if before.is_up_to_date(object) { @is_up_to_date(object) }
    })
    and every class: u32, slot: Slot {
      if before.rows.has_column(class, slot) { @rows.has_column(class, slot) }
    }
}

// This leaves out an object that was outdated, since it may have been converted.
spec fn World.keeps_value(self, before: World, object: Object, slot: Slot) -> Bool {
  if before.is_up_to_date(object) and before.rows.has_column(object.class, slot) {
    @rows.stored(object, slot) == before.rows.stored(object, slot)
  }
}

spec fn World.is_data_of(self, used: Set<Text>, object: Object, slot: Slot) -> Bool {
  @schemas.get(object.class) is some(schema) and schema.has_column(used, slot.column)
}

spec fn World.keeps_data_of(self, used: Set<Text>, before: World) -> Bool {
  every object: Object, slot: Slot {
    if before.is_data_of(used, object, slot) { @keeps_value(before, object, slot) }
  }
}

// Forgets all of a class's columns but those that are kept.
fn World.forget(edit self, class: u32, kept: [Bool]) {
  claim @only_forgot(old self, class, kept)

  @settle(class, kept)
  @layouts.forget(class, @schemas[class].columns, kept)
  for slot in @layouts.classes[class].slots.all {
    if kept[slot.column] { continue }
    if slot.kind == :text { release_texts(class, slot, edit @rows, edit @texts) }
    @rows.clear_column(class, slot)
  }
}

spec fn World.only_forgot(self, before: World, class: u32, kept: [Bool]) -> Bool {
  @keeps_objects(before) and every object: Object, slot: Slot {
    if object.class != class or kept.get(slot.column) == true { @keeps_value(before, object, slot) }
  }
}

// Takes the steps that need what's about to be forgotten. Every outdated object goes on waiting, so
// that it doesn't take time and room for other mods' fields.
fn World.settle(edit self, class: u32, kept: [Bool]) {
  claim @only_forgot(old self, class, kept)

  urgent = urgent_steps(@layouts, class, @schemas[class].columns, kept)
  if urgent.is_empty() { return }
  for row in 0..@rows.row_count(class) {
    invariant @only_forgot(old self, class, kept)

    object = @rows.object_at(class, u32(row)) else continue
    if @is_outdated(object) and urgent.get(@rows.layout(object)) is some(steps) {
      @converter.run(steps, object, edit @rows, edit @texts)
    }
  }
}
