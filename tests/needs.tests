import outlive { FieldName, Mod, Refusal, Routine, World }
import /support/creatures { define_creature, needing, renaming }
import /support/shortcuts { apply, look, spawn }
import ./village { conflict, schooled_magic, village }

test "a mod sees the fields of the mods that it needs, and of theirs, but no others" {
  var world = village(), archmage = needing(Mod("archmage"), "souls")
  ann = spawn(edit world, "Creature")
  apply(edit world, schooled_magic())
  expect world.install(renaming("souls", "mana", "soul")) fails Refusal.no_such_field(FieldName {
    class: "Creature",
    field: "mana",
  })

  apply(edit world, needing(renaming("souls", "mana", "soul"), "magic"))
  archmage.add(
    "Creature",
    "title",
    Routine([:field("school"), :field("soul"), :to_text, :join], :text("")),
  )
  apply(edit world, archmage)
  expect look(edit world, ann, "title") == :text("none10")
}

test "a mod is only on while those that it needs are" {
  var world = village()
  souls = needing(renaming("souls", "mana", "soul"), "magic")
  expect world.install(souls) fails Refusal.not_installed("magic")
  world.install(schooled_magic())
  world.install(souls)
  expect world.switch_on("souls") fails Refusal.needs("magic")
  world.switch_on("magic")
  world.switch_on("souls")
  expect world.switch_off("magic") fails Refusal.needed_by("souls")
  world.switch_off("souls")
  world.switch_off("magic")
}

test "a mod can change a field again if it needs the mod that changed it first" {
  var world = village()
  ann = spawn(edit world, "Creature")
  apply(edit world, renaming("vigor", "health", "vigor"))
  apply(edit world, needing(renaming("life", "vigor", "life"), "vigor"))
  expect look(edit world, ann, "life") == :int(10)
  world.install(needing(renaming("blood", "vigor", "blood"), "vigor"))
  expect world.switch_on("blood") fails (conflict("vigor", "life", "blood", :renames))
}

test "a mod can't be switched off if that would give two fields one name" {
  var world = village(), rival = Mod("rival")
  rival.add("Creature", "mana", Routine.constant(:int(0)))
  apply(edit world, schooled_magic())
  apply(edit world, needing(renaming("souls", "mana", "soul"), "magic"))
  apply(edit world, rival)
  expect world.switch_off("souls") fails (conflict("mana", "magic", "rival", :same_name))
  expect world.is_on("souls")
}

test "a mod can't need two mods that conflict over a class that it changes" {
  var world = village()
  world.install(renaming("vigor", "health", "vigor"))
  world.install(renaming("life", "health", "life"))
  expect world.install(needing(needing(schooled_magic(), "vigor"), "life")) fails (conflict(
    "health",
    "vigor",
    "life",
    :renames,
  ))
}

test "it can if it changes nothing there, though it can never be on" {
  var world = World()
  _ = world.spawn(define_creature(edit world))
  world.install(renaming("lives", "hp", "life"))
  world.install(renaming("vigor", "hp", "vigor"))
  world.install(needing(needing(Mod("bundle"), "lives"), "vigor"))
  world.switch_on("lives")
  (unmet, clash) = (Refusal.needs("vigor"), conflict("hp", "lives", "vigor", :renames))
  expect world.switch_on("bundle") fails (unmet)
  expect world.switch_on("vigor") fails (clash)
  expect "{unmet}" == "the mod vigor has to be switched on first"
  expect "{clash}" == "Creature.hp: the mods lives and vigor give it different names"

  loaded = World.load(world.save())
  expect loaded.mod_names() == ["lives", "vigor", "bundle"]
  expect loaded.mod_names().filter(mod => loaded.is_on(mod)) == ["lives"]
}
