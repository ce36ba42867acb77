// Saving and loading. A save has what the game and its mods declared, and a load makes those calls
// again. So whatever the bytes say gets the checks that any class, mod or switch does.
//
// Columns are saved by their positions, so a change to how they're numbered needs a new format.
part of outlive

import bytes { Bytes }
import ./listings { Constant }
import ./saved_layouts { SavedLayouts }
import ./saved_rows { ClassParts, SavedRows }
import ./seal { is_sealed, seal, unseal }

data SavedWorld { classes: List<SavedClass>, mods: List<SavedMod> }

SavedWorld is Bytes

data SavedClass {
  name: Text,
  starts: List<(Text, Constant)>,
  layouts: SavedLayouts,
  rows: SavedRows,
}

data SavedMod {
  name: Text,
  needed: List<Text>,
  changes: Map<Text, List<mods.Change>>,
  is_on: Bool,
  // A save from before resets doesn't say, so any of its mods may have data.
  is_used: Bool = true,
}

// Returns bytes that `World.load` makes the same world from, hidden fields and all.
pub fn World.save(self) -> List<u8> {
  claim is_sealed(result)

  seal(bytes.encode(@saved()))
}

fn World.saved(self) -> SavedWorld {
  SavedWorld {
    classes: List.filled_by(@schemas.size, class => @saved_class(u32(class))),
    mods: @installed.map((name, installed) => {
      Mod { needed, changes, .. } = installed.mod
      SavedMod { name, needed, changes, is_on: @is_on(name), is_used: @mods_used.has(name) }
    }),
  }
}

fn World.saved_class(self, class: u32) -> SavedClass {
  parts = ClassParts {
    class,
    slots: @layouts.classes[class].slots.all,
    layouts: @layouts.in_use(class),
    constants: @converter.constants_of(class, @schemas[class].columns),
  }

  SavedClass {
    name: @schemas[class].name,
    starts: @schemas[class].starts,
    layouts: SavedLayouts(@layouts, class),
    rows: SavedRows(parts, @rows, @texts),
  }
}

// A Class, a Field or an Object that was in the save works in the loaded world too. A later run of
// the game can find them by their names and ids.
pub fn World.load(save: [u8]) -> World fails BadSave {
  claim if succeeds { is_sealed(save) and result.has_every_need() }

  saved = bytes.try_decode<SavedWorld>(unseal(save)) else fail :damaged

  // Installing a mod again counts toward no limit, but takes time.
  if Set.of(saved.mods.map(mod => mod.name)).size < saved.mods.size { fail :damaged }

  var world = World()
  world.declare(saved) catch refusal {
    fail if refusal is :past_limit(_) { BadSave.past_limit } else { BadSave.damaged }
  }

  if world.lacks_a_need(world.mods_on) { fail :damaged }

  // Otherwise a reset might forget a column that's live, or that another is worked out from.
  if world.lacks_a_need(world.mods_used) or not world.mods_used.has_all(world.mods_on) {
    fail :damaged
  }

  for class, its in saved.classes { world.restore_objects(u32(class), its) }
  world
}

fn World.lacks_a_need(self, names: Set<Text>) -> Bool {
  @installed.any((name, mod) => names.has(name) and not names.has_all(mod.needed))
}

spec fn World.has_every_need(self) -> Bool {
  every name in @mods_on {
    @installed.get(name) is some(installed)
      and every need in installed.needed { @mods_on.has(need) }
  }
}

fn World.declare(edit self, saved: SavedWorld) fails Refusal {
  claim if succeeds { @last.key == 0 }

  for class in saved.classes {
    _ = @define(class.name, class.starts.map(((name, start)) => (name[..], start.value())))
  }

  var mods_on = Set<Text>()
  for mod in saved.mods {
    @install(Mod.of(mod.name, mod.needed, mod.changes))
    if mod.is_on { mods_on.add(mod.name) }
    if mod.is_used { @mods_used.add(mod.name) }
  }

  // They come on together, since a later mod may rename a field whose name two others share.
  @switch(mods_on, List.filled_by(@schemas.size, at => @class_at(u32(at)) else panic("it's there")))
}

fn World.restore_objects(edit self, class: u32, saved: SavedClass) fails BadSave {
  // No object has been touched yet.
  proved require @last.key == 0

  columns = @schemas[class].columns
  layouts = saved.layouts.restore(edit @layouts, class, columns)
  slots = @layouts.classes[class].slots.all
  @converter.prepare(class, columns, slots, edit @rows, edit @texts)
  parts = ClassParts { class, slots, layouts, constants: @converter.constants_of(class, columns) }
  saved.rows.restore(parts, edit @rows, edit @texts)
  for layout in saved.rows.layouts {
    @layouts.count_rows(layouts[layout], 1)
    @trail.fit(@rows.size)
    @page_trail.fit(@rows.size)
  }
}
