import outlive { Mod, World }
import /support/shortcuts { apply, spawn }
import ./village { schooled_magic, village }

test "an id finds its object until that's removed, and never the one that takes its place" {
  var world = village()
  ann = spawn(edit world, "Creature")
  sword = spawn(edit world, "Item")
  apply(edit world, schooled_magic())
  expect world.find(ann.id()) == ann and world.find(sword.id()) == sword

  expect world.remove(ann)
  bo = spawn(edit world, "Creature")
  expect bo.id() != ann.id()
  expect world.find(ann.id()) is none and world.find(bo.id()) == bo
}

test "no other text finds an object" {
  var world = village()
  expect spawn(edit world, "Creature").id() == "0.0.1"
  misspelled = ["00.0.1", "+0.0.1", "-0.0.1", "0.0.01", " 0.0.1", "0.0.1\n", "0.0.1.", "0.0.1.1"]
  for text in misspelled { expect world.find(text) is none }
  for text in ["", "..", "0.0", "é", "0.0.0", "0.0.3", "0.1.1", "9.0.1", "0.4294967296.1"] {
    expect world.find(text) is none
  }
}

test "classes and mods are listed in the order that they came" {
  expect World().class_names() == [] and World().mod_names() == []

  var world = village()
  for name in ["c", "a", "b"] { apply(edit world, Mod(name)) }
  world.switch_off("c")
  _ = world.define("Door", [])
  expect world.class_names() == ["Creature", "Item", "Door"]
  expect world.mod_names() == ["c", "a", "b"]
}

test "a class's objects are each listed once, and aren't converted" {
  var world = village()
  creature = try world.class("Creature")
  expect world.objects(creature) == []

  creatures = List.filled_by(3, _ => world.spawn(creature))
  _ = spawn(edit world, "Item")
  expect world.remove(creatures[1])
  apply(edit world, schooled_magic())
  expect world.objects(creature) == [creatures[0], creatures[2]]
  expect world.outdated_count() == 2
}
