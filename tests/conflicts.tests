// Which mods can change one field together.
import outlive { Mod, Routine, World }
import /support/shortcuts { apply, look }
import ./village { conflict, needing, one_creature, renaming }

fn to_float(take mod: Mod) -> Mod {
  forward = Routine([:input, :to_float], :float(0.0))
  mod.retype("Creature", "hp", forward, Routine([:input, :to_int], :int(0)))
  mod
}

fn to_text(take mod: Mod) -> Mod {
  forward = Routine([:input, :to_text], :text(""))
  mod.retype("Creature", "hp", forward, Routine([:input, :to_float], :float(0.0)))
  mod
}

test "a mod can't repeat another's retype and go further, whichever comes on first" {
  var world = World()
  ann = one_creature(edit world)
  world.install(to_float(Mod("a")))
  world.install(to_text(to_float(Mod("b"))))
  (first, second) = each(("a", "b"), ("b", "a"))
  world.switch_on(first)
  expect world.switch_on(second) fails (conflict("hp", "a", "b", :retypes))
  expect look(edit world, ann, "hp") == if first == "a" { :float(20.0) } else { :text("20") }
}

test "to retype a field again, it isn't enough to need one of the mods that retyped it" {
  var world = World()
  ann = one_creature(edit world)
  for name in ["a", "b"] { apply(edit world, to_float(Mod(name))) }
  world.install(needing(to_text(Mod("c")), "b"))
  expect world.switch_on("c") fails (conflict("hp", "a", "c", :retypes))
  world.switch_off("a")
  world.switch_on("c")
  expect look(edit world, ann, "hp") == :text("20")
  expect world.switch_on("a") fails (conflict("hp", "a", "c", :retypes))
}

test "a mod can retype a field again if it needs them all, even through another mod" {
  var world = World()
  ann = one_creature(edit world)
  for name in ["a", "b"] { apply(edit world, to_float(Mod(name))) }
  apply(edit world, needing(needing(Mod("d"), "a"), "b"))
  apply(edit world, needing(to_text(Mod("e")), "d"))
  expect look(edit world, ann, "hp") == :text("20")
}

test "the same goes for renaming a field again, and a retype beside that is fine" {
  var world = World()
  ann = one_creature(edit world)
  for name in ["p", "q"] { apply(edit world, renaming(name, "hp", "health")) }
  world.install(needing(renaming("r", "health", "life"), "q"))
  expect world.switch_on("r") fails (conflict("health", "p", "r", :renames))
  world.switch_off("p")
  world.switch_on("r")
  apply(edit world, to_float(Mod("a")))
  expect look(edit world, ann, "life") == :float(20.0)
}
