// A small world that the tests share.
import outlive { Clash, Conflict, FieldName, Mod, Object, Refusal, Routine, World }

// Returns a world with no objects, whose classes are Creature and Item.
pub fn village() -> World {
  var world = World()
  _ = world.define("Creature", [
    ("name", :text("Peasant")),
    ("level", :int(1)),
    ("health", :int(10)),
    ("speed", :float(1.5)),
    ("is_hostile", :bool(false)),
    ("friend", :object(none)),
  ])

  _ = world.define("Item", [("weight", :int(1))])
  world
}

// Gives an empty world a plainer Creature, and spawns one.
pub fn one_creature(edit world: World) -> Object {
  world.spawn(world.define("Creature", [("name", :text("ab")), ("hp", :int(20))]))
}

// Gives each creature ten mana for each level, and a school.
pub fn magic() -> Mod {
  var mod = Mod("magic")
  mod.add("Creature", "mana", Routine([:field("level"), :push(:int(10)), :multiply], :int(0)))
  mod.add("Creature", "school", Routine.constant(:text("none")))
  mod
}

pub fn renaming(name: Str, field: Str, new_name: Str) -> Mod {
  var mod = Mod(name)
  mod.rename("Creature", field, new_name)
  mod
}

pub fn needing(take mod: Mod, other: Str) -> Mod {
  mod.needs(other)
  mod
}

pub fn conflict(field: Str, first: Str, second: Str, clash: Clash) -> Refusal {
  :conflict(Conflict { name: FieldName { class: "Creature", field }, first, second, clash })
}
