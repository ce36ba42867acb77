import outlive { FieldName, Refusal, Routine, World }
import /support/creatures { define_creature, renaming }
import /support/shortcuts { apply, class_named, creature_field, look, spawn, write }
import ./village { conflict, schooled_magic, village }

test "a renamed field keeps its value, and scripts that had looked it up carry on" {
  var world = village()
  ann = spawn(edit world, "Creature")
  health = creature_field(world, "health")
  world.set_int(ann, health, 7)
  apply(edit world, renaming("vigor", "health", "vigor"))
  expect look(edit world, ann, "vigor") == :int(7) and look(edit world, ann, "health") is none

  world.set_int(ann, health, 3)
  world.switch_off("vigor")
  expect look(edit world, ann, "health") == :int(3) and look(edit world, ann, "vigor") is none
}

test "a mod can swap two names, or give an old name to a new field" {
  var world = village(), mod = renaming("shuffle", "health", "spare")
  ann = spawn(edit world, "Creature")
  mod.rename("Creature", "level", "health")
  mod.rename("Creature", "spare", "level")
  mod.rename("Creature", "name", "job")
  mod.add("Creature", "name", Routine([:push(:text("A ")), :field("job"), :join], :text("")))
  apply(edit world, mod)
  expect look(edit world, ann, "level") == :int(10) and look(edit world, ann, "health") == :int(1)
  expect look(edit world, ann, "name") == :text("A Peasant")
  expect world.field_names(class_named(world, "Creature"))
    == ["job", "health", "level", "speed", "is_hostile", "friend", "name"]
}

test "a routine reads a field by the name that its own mod knows" {
  var world = village()
  ann = spawn(edit world, "Creature")
  write(edit world, ann, "level", :int(3))
  apply(edit world, renaming("ranks", "level", "rank"))
  apply(edit world, schooled_magic())
  expect look(edit world, ann, "mana") == :int(30)
}

test "two mods can't give one field different names, whichever comes on first" {
  var world = village()
  world.install(renaming("vigor", "health", "vigor"))
  world.install(renaming("life", "health", "life"))
  (first, second) = each(("vigor", "life"), ("life", "vigor"))
  world.switch_on(first)
  expect world.switch_on(second) fails (conflict("health", "vigor", "life", :renames))
}

test "two mods can give one field the same name, which lasts until both are off" {
  var world = village(), roundabout = renaming("b", "health", "spare")
  ann = spawn(edit world, "Creature")
  roundabout.rename("Creature", "spare", "vigor")
  apply(edit world, renaming("a", "health", "vigor"))
  apply(edit world, roundabout)
  world.switch_off("a")
  expect look(edit world, ann, "vigor") == :int(10)
  world.switch_off("b")
  expect look(edit world, ann, "vigor") is none
}

test "a rename can't take the name of another mod's field" {
  var world = village()
  apply(edit world, schooled_magic())
  world.install(renaming("odd", "speed", "mana"))
  expect world.switch_on("odd") fails (conflict("mana", "odd", "magic", :same_name))
}

test "a rename needs a field, and a free name" {
  var world = village()
  expect world.install(renaming("a", "luck", "fate")) fails Refusal.no_such_field(FieldName {
    class: "Creature",
    field: "luck",
  })

  expect world.install(renaming("a", "health", "level")) fails Refusal.name_taken(FieldName {
    class: "Creature",
    field: "level",
  })
}

test "a mod that renames a field and renames it back hasn't renamed it" {
  var world = World(), detour = renaming("detour", "hp", "spare")
  hero = world.spawn(define_creature(edit world))
  detour.rename("Creature", "spare", "hp")
  for mod in [detour, renaming("lives", "hp", "life")] { world.install(mod) }
  for mod in world.mod_names() { world.switch_on(mod) }
  expect world.outdated_count() == 0 and look(edit world, hero, "life") == :int(20)
}
