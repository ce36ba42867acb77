// A hero and a wolf, who are each other's pets, go through saves and loads.
import outlive { BadSave, Mod, Refusal, Routine, World }
import /support/creatures { magic, needing, renaming, wounds }
import /support/shortcuts { apply, listed, look, spawn, write }
import ./village { Sitting, after_a_fight, conflict }

test "a save keeps the data of mods that are off" {
  var sitting = after_a_fight()
  sitting.reload()
  expect sitting.world.class_names() == ["Creature"]
  expect sitting.world.mod_names() == ["magic", "wounds"]
  expect not sitting.world.is_on("magic") and not sitting.world.is_on("wounds")
  expect sitting.both("hp") == (:int(12), :int(20))
  expect sitting.both("pet") == (:object(sitting.wolf), :object(sitting.hero))

  for mod in ["magic", "wounds"] { sitting.world.switch_on(mod) }
  expect sitting.both("health") == (:float(12.75), :float(20.0))
  expect sitting.both("mana") == (:int(33), :int(30))
}

test "a write before a save wins over a hidden value, unless it's set back after the load" {
  var sitting = after_a_fight()
  write(edit sitting.world, sitting.hero, "hp", :int(7))
  sitting.reload()
  (is_set_back, health) = each((false, 7.0), (true, 12.75))
  if is_set_back { write(edit sitting.world, sitting.hero, "hp", :int(12)) }
  sitting.world.switch_on("wounds")
  expect look(edit sitting.world, sitting.hero, "health") == :float(health)
}

test "an object that waits through two saves has still met the mod that came and went" {
  var sitting = Sitting()
  write(edit sitting.world, sitting.hero, "level", :int(5))
  sitting.world.switch_on("magic")
  loaded = World.load(sitting.world.save())
  for world in [sitting.world, loaded] {
    expect listed(world, "Creature").size == 2 and world.outdated_count() == 2
  }

  sitting.reload()
  sitting.world.switch_off("magic")
  cub = spawn(edit sitting.world, "Creature")
  sitting.reload()
  expect sitting.world.find(cub.id()) == cub
  for object in listed(sitting.world, "Creature") {
    write(edit sitting.world, object, "level", :int(9))
  }

  sitting.world.switch_on("magic")
  expect sitting.both("mana") == (:int(50), :int(30))
  expect look(edit sitting.world, cub, "mana") == :int(90)
}

test "after a load, a constant leads to the same object, and a removed one stays dead" {
  Sitting { world: start, hero, wolf } = Sitting()
  var world = copy start, leash = Mod("leash")
  leash.add("Creature", "owner", Routine.constant(:object(hero)))
  world.install(leash)
  expect world.remove(wolf)

  world = World.load(world.save())
  for _ in 0..3 { _ = spawn(edit world, "Creature") }
  ids = listed(world, "Creature").map(object => object.id())
  expect ids.size == 4 and Set.of(ids).size == 4 and not ids.has(wolf.id())
  expect world.find(wolf.id()) is none and world.find("") is none
  expect look(edit world, try world.find(hero.id()), "pet") is some(:object(some(pet)))
    and pet.id() == wolf.id()
    and not world.has(pet)

  world.switch_on("leash")
  for object in listed(world, "Creature") {
    expect look(edit world, object, "owner") == :object(hero)
  }
}

test "a loaded world takes its mods again, and new ones, by the usual rules" {
  var sitting = Sitting(), regen = needing(Mod("regen"), "wounds")
  sitting.world.switch_on("wounds")
  sitting.reload()
  sitting.world.install(wounds())
  expect sitting.world.is_on("wounds") and sitting.world.mod_names() == ["magic", "wounds"]
  expect sitting.world.install(magic(11)) fails Refusal.mod_exists("magic")
  sitting.world.install(renaming("lives", "hp", "life"))
  expect sitting.world.switch_on("lives") fails (conflict("hp", "wounds", "lives", :renames))

  regen.add("Creature", "rest", Routine([:field("health")], :float(0.0)))
  apply(edit sitting.world, regen)
  sitting.reload()
  expect look(edit sitting.world, sitting.hero, "rest") == :float(20.0)
  expect sitting.world.switch_off("wounds") fails Refusal.needed_by("regen")
  sitting.world.switch_off("regen")
  expect sitting.world.switch_off("wounds") succeeds
}

fn is_refused(save: [u8]) -> Bool {
  _ = World.load(save) catch _ { return true }
  false
}

test "a save that's cut short, added to or changed is refused, and so is a shopping list" {
  var save = after_a_fight().world.save()
  expect not is_refused(save) and is_refused(save + [0])
  for at in 0..save.size {
    expect is_refused(save[..at])
    for bit in 0..8 {
      save[at] ^= 1 << bit
      expect is_refused(save)
      save[at] ^= 1 << bit
    }
  }

  expect World.load("This is a shopping list, and not a saved world.") fails BadSave.not_a_save
}
