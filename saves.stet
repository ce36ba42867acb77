// Saving and loading. A save has what the game and its mods declared, and a load makes those calls
// again. So whatever the bytes say gets the checks that any class, mod or switch does.
part of outlive

import bytes { Bytes }
import ./listings { Constant }
import ./seal { seal, unseal }

data SavedWorld { classes: List<SavedClass>, mods: List<SavedMod> }

SavedWorld is Bytes

data SavedClass { name: Text, starts: List<(Text, Constant)> }

data SavedMod { name: Text, needed: List<Text>, changes: Map<Text, List<mods.Change>>, is_on: Bool }

// Returns bytes that `World.load` makes the same world from, hidden fields and all.
pub fn World.save(self) -> List<u8> { seal(bytes.encode(@saved())) }

fn World.saved(self) -> SavedWorld {
  SavedWorld {
    classes: @schemas.map(schema => SavedClass { name: schema.name, starts: schema.starts }),
    mods: @installed.map((name, installed) => {
      Mod { needed, changes, .. } = installed.mod
      SavedMod { name, needed, changes, is_on: @is_on(name) }
    }),
  }
}

// Look classes and fields up again by their names afterward, and objects by their ids.
pub fn World.load(save: [u8]) -> World fails BadSave {
  saved = bytes.try_decode<SavedWorld>(unseal(save)) else fail :damaged
  var world = World()
  world.declare(saved) catch _ { fail :damaged }
  world
}

fn World.declare(edit self, saved: SavedWorld) fails Refusal {
  for class in saved.classes {
    _ = @define(class.name, class.starts.map(((name, start)) => (name[..], start.value())))
  }

  var mods_on = Set<Text>()
  for mod in saved.mods {
    @install(Mod.of(mod.name, mod.needed, mod.changes))
    if mod.is_on { mods_on.add(mod.name) }
  }

  for name in mods_on {
    for need in @installed[name].needed {
      if not mods_on.has(need) { fail :needs(need) }
    }
  }

  // They come on together, since a later mod may rename a field whose name two others share.
  @switch(mods_on, List.filled_by(@schemas.size, index => Class { index: u32(index) }))
}
