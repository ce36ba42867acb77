import outlive { Mod, Refusal, Routine, Value, World }
import /support/creatures { needing }
import /support/shortcuts { apply, look, spawn, write }
import ./village { schooled_magic, village }

test "installing the very same mod again does nothing, whether it's on or off" {
  var world = village()
  ann = spawn(edit world, "Creature")
  apply(edit world, schooled_magic())
  write(edit world, ann, "mana", :int(33))
  world.install(schooled_magic())
  expect world.is_on("magic") and world.mod_names() == ["magic"] and world.outdated_count() == 0
  expect look(edit world, ann, "mana") == :int(33)

  world.switch_off("magic")
  world.install(schooled_magic())
  expect not world.is_on("magic")
}

// Each field is a class, a name and a constant.
fn extras(needs: [Str], fields: [(Str, Str, Value)]) -> Mod {
  var mod = Mod("extras")
  for other in needs { mod.needs(other) }
  for (class, name, value) in fields { mod.add(class, name, Routine.constant(value)) }
  mod
}

fn world_with(mod: Mod) -> World {
  var world = village()
  world.install(Mod("a"))
  world.install(needing(Mod("b"), "a"))
  world.install(mod)
  world
}

const luck: (Str, Str, Value) = ("Creature", "luck", :float(0.0))
const fame: (Str, Str, Value) = ("Creature", "fame", :text("none"))
const price: (Str, Str, Value) = ("Item", "price", :float(0.0 / 0.0))

test "the same mod may give its needs and its classes in another order, and may hold a NaN" {
  var world = world_with(extras(["a", "b"], [luck, fame, price]))
  expect world.install(extras(["b", "a", "b"], [price, luck, fame])) succeeds
}

test "a mod that differs in any other way is refused" {
  var world = world_with(extras(["b"], [luck, fame]))
  for other in [
    extras([], [luck, fame]),
    extras(["a", "b"], [luck, fame]),
    extras(["b"], [fame, luck]),
    extras(["b"], [luck]),
    extras(["b"], [luck, fame, price]),
    extras(["b"], [("Creature", "luck", :float(-0.0)), fame]),
    extras(["b"], [luck, ("Creature", "fame", :text("some"))]),
  ] {
    expect world.install(other) fails Refusal.mod_exists("extras")
  }
}
