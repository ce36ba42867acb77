import outlive { Routine, World }
import /support/creatures { coins, define_creature, renaming }
import /support/shortcuts { apply, look, spawn }
import ./village { schooled_magic, village }

test "a switch converts nothing, and a touch converts one object" {
  var world = village()
  creatures = List.filled_by(10, _ => spawn(edit world, "Creature"))
  _ = spawn(edit world, "Item")
  apply(edit world, schooled_magic())
  expect world.outdated_count() == 10
  expect look(edit world, creatures[4], "level") == :int(1)
  expect world.outdated_count() == 9
}

test "a rename, or a switch that changes nothing, leaves every object up to date" {
  var world = village()
  apply(edit world, schooled_magic())
  _ = spawn(edit world, "Creature")
  apply(edit world, renaming("vigor", "health", "vigor"))
  world.switch_on("magic")
  expect world.outdated_count() == 0
}

test "a game can convert a few objects at a time, or all that are left" {
  var world = village()
  creatures = List.filled_by(10, _ => spawn(edit world, "Creature"))
  apply(edit world, schooled_magic())
  expect world.catch_up(0) == 0 and world.catch_up(3) == 3 and world.outdated_count() == 7
  expect world.catch_up() == 7 and world.outdated_count() == 0
  for creature in creatures { expect look(edit world, creature, "mana") == :int(10) }
}

test "catching up crosses classes, skips a removed object, and goes on after a load" {
  var world = World(), mod = coins()
  creature = define_creature(edit world)
  item = world.define("Item", [("weight", :int(1))])
  objects = [creature, creature, creature, item, item].map(class => world.spawn(class))
  mod.add("Item", "gold", Routine.constant(:int(500)))
  apply(edit world, mod)
  expect world.remove(objects[1])
  expect world.catch_up(-1) == 0 and world.outdated_count() == 4
  expect world.catch_up(3) == 3

  world = World.load(world.save())
  expect world.outdated_count() == 1
  expect world.catch_up(3) == 1
  expect world.catch_up(3) == 0
}
