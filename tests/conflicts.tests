// Which mods can change one field together.
import outlive { Mod, World }
import /support/creatures { making_float, needing, renaming, to_float, to_text }
import /support/shortcuts { apply, look }
import ./village { conflict, one_creature }

// Retypes `hp` again, once it's a float.
fn making_text(take mod: Mod) -> Mod {
  mod.retype("Creature", "hp", to_text(), to_float())
  mod
}

test "a mod can't repeat another's retype and go further, whichever comes on first" {
  var world = World()
  ann = one_creature(edit world)
  world.install(making_float(Mod("a"), "hp"))
  world.install(making_text(making_float(Mod("b"), "hp")))
  (first, second) = each(("a", "b"), ("b", "a"))
  world.switch_on(first)
  expect world.switch_on(second) fails (conflict("hp", "a", "b", :retypes))
  expect look(edit world, ann, "hp") == if first == "a" { :float(20.0) } else { :text("20") }
}

test "to retype a field again, it isn't enough to need one of the mods that retyped it" {
  var world = World()
  ann = one_creature(edit world)
  for name in ["a", "b"] { apply(edit world, making_float(Mod(name), "hp")) }
  world.install(needing(making_text(Mod("c")), "b"))
  expect world.switch_on("c") fails (conflict("hp", "a", "c", :retypes))
  world.switch_off("a")
  world.switch_on("c")
  expect look(edit world, ann, "hp") == :text("20")
  expect world.switch_on("a") fails (conflict("hp", "a", "c", :retypes))
}

test "a mod can retype a field again if it needs them all, even through another mod" {
  var world = World()
  ann = one_creature(edit world)
  for name in ["a", "b"] { apply(edit world, making_float(Mod(name), "hp")) }
  apply(edit world, needing(needing(Mod("d"), "a"), "b"))
  apply(edit world, needing(making_text(Mod("e")), "d"))
  expect look(edit world, ann, "hp") == :text("20")
}

test "the same goes for renaming a field again, and a retype beside that is fine" {
  var world = World()
  ann = one_creature(edit world)
  for name in ["p", "q"] { apply(edit world, renaming(name, "hp", "health")) }
  world.install(needing(renaming("r", "health", "life"), "q"))
  expect world.switch_on("r") fails (conflict("health", "p", "r", :renames))
  world.switch_off("p")
  world.switch_on("r")
  apply(edit world, making_float(Mod("a"), "hp"))
  expect look(edit world, ann, "life") == :float(20.0)
}
