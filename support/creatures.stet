// The Creature and the mods that tests and scripts share.
import outlive { Class, Mod, Routine, World }

pub fn define_creature(edit world: World, hp: Int = 20) -> Class {
  world.define("Creature", [
    ("name", :text("ab")),
    ("level", :int(3)),
    ("hp", :int(hp)),
    ("pet", :object(none)),
  ])
}

pub fn to_int() -> Routine { Routine([:input, :to_int], :int(0)) }

pub fn to_float() -> Routine { Routine([:input, :to_float], :float(0.0)) }

pub fn to_text() -> Routine { Routine([:input, :to_text], :text("")) }

// Gives each creature this much mana for each level.
pub fn magic(factor: Int = 10) -> Mod {
  var mod = Mod("magic")
  mod.add("Creature", "mana", Routine([:field("level"), :push(:int(factor)), :multiply], :int(0)))
  mod
}

pub fn coins(name: Str = "coins") -> Mod {
  var mod = Mod(name)
  mod.add("Creature", "gold", Routine.constant(:int(500)))
  mod
}

// Makes `hp` a float, and calls it `health`.
pub fn wounds(name: Str = "wounds") -> Mod {
  var mod = making_float(Mod(name), "hp")
  mod.rename("Creature", "hp", "health")
  mod
}

// Retypes an int field. The way back loses the fraction.
pub fn making_float(take mod: Mod, field: Str) -> Mod {
  mod.retype("Creature", field, to_float(), to_int())
  mod
}

pub fn renaming(name: Str, field: Str, new_name: Str) -> Mod {
  var mod = Mod(name)
  mod.rename("Creature", field, new_name)
  mod
}

pub fn needing(take mod: Mod, other: Str) -> Mod {
  mod.needs(other)
  mod
}
