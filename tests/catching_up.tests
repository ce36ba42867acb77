import /support/creatures { renaming }
import /support/shortcuts { apply, look, spawn }
import ./village { schooled_magic, village }

test "a switch converts nothing, and a touch converts one object" {
  var world = village()
  creatures = List.filled_by(10, _ => spawn(edit world, "Creature"))
  _ = spawn(edit world, "Item")
  apply(edit world, schooled_magic())
  expect world.outdated_count() == 10
  expect look(edit world, creatures[4], "level") == :int(1)
  expect world.outdated_count() == 9
}

test "a rename, or a switch that changes nothing, leaves every object up to date" {
  var world = village()
  apply(edit world, schooled_magic())
  _ = spawn(edit world, "Creature")
  apply(edit world, renaming("vigor", "health", "vigor"))
  world.switch_on("magic")
  expect world.outdated_count() == 0
}

test "a game can convert a few objects at a time, or all that are left" {
  var world = village()
  creatures = List.filled_by(10, _ => spawn(edit world, "Creature"))
  apply(edit world, schooled_magic())
  expect world.catch_up(0) == 0 and world.catch_up(3) == 3 and world.outdated_count() == 7
  expect world.catch_up() == 7 and world.outdated_count() == 0
  for creature in creatures { expect look(edit world, creature, "mana") == :int(10) }
}
