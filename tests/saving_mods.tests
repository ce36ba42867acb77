// What a save keeps of a world's classes and mods.
import outlive { Mod, Op, Refusal, Routine, World }
import sim
import /support/creatures { needing, renaming }
import /support/shortcuts { apply, look, spawn }
import ./village { conflict, schooled_magic, village }

test "an empty world can be saved" {
  loaded = World.load(World().save())
  expect loaded.class_names() == [] and loaded.mod_names() == [] and loaded.size() == 0
}

test "a loaded world has the same classes and mods, with the same ones on" {
  var world = village()
  world.install(renaming("ranks", "level", "rank"))
  apply(edit world, schooled_magic())
  _ = world.define("Door", [])
  apply(edit world, needing(renaming("spirits", "mana", "spirit"), "magic"))

  var loaded = World.load(world.save())
  expect loaded.class_names() == ["Creature", "Item", "Door"]
  expect loaded.mod_names() == ["ranks", "magic", "spirits"]
  expect loaded.mod_names().map(name => loaded.is_on(name)) == [false, true, true]
  expect loaded.switch_off("magic") fails Refusal.needed_by("spirits")
  expect loaded.install(schooled_magic()) succeeds
  ann = spawn(edit loaded, "Creature")
  expect look(edit loaded, ann, "name") == :text("Peasant")
  expect look(edit loaded, ann, "spirit") == :int(10)
}

test "mods stay on even if they couldn't come on in the order that they were installed" {
  var world = village(), potions = Mod("potions")
  potions.add("Creature", "mana", Routine.constant(:int(1)))
  apply(edit world, schooled_magic())
  world.install(potions)
  apply(edit world, needing(renaming("spirits", "mana", "spirit"), "magic"))
  world.switch_on("potions")

  var loaded = World.load(world.save())
  expect loaded.mod_names().all(name => loaded.is_on(name))
  expect loaded.switch_off("spirits") fails (conflict("mana", "magic", "potions", :same_name))
}

// Saves a world with a routine that compares a long text with itself this many times.
fn save_with_comparisons(count: Size) -> List<u8> {
  var world = village(), mod = Mod("sagas")
  push = Op.push(:text("a".repeat(100_000)))
  comparison: List<Op> = [push, push, :equal, :skip_unless(0)]
  mod.add("Item", "saga", Routine(List.filled(count, comparison).flatten() + [push], :text("")))
  world.install(mod)
  world.save()
}

test "neither a save nor a load copies a long constant for each time that it's pushed" {
  saves = [save_with_comparisons(1), save_with_comparisons(50)]
  expect saves[1].size < 105_000
  bytes = saves.map(save => sim.bytes_allocated(() => { _ = World.load(save) }))
  expect bytes[1] - bytes[0] < 200_000
}
