// The hero and the wolf start their mods afresh.
import outlive { Mod, Op, Refusal, Routine, World }
import /support/creatures { coins, define_creature, needing, wounds }
import /support/shortcuts { apply, look, write }
import ./village { Sitting, after_a_fight, conflict }

fn switch_on(edit sitting: Sitting, mods: [Str]) {
  for mod in mods { sitting.world.switch_on(mod) }
}

// The hero has data in both mods, which are off. It may still be waiting to be converted.
fn at_the_menu() -> Sitting {
  var sitting = after_a_fight()
  if each(true, false) { expect sitting.both("hp") == (:int(12), :int(20)) }
  sitting
}

test "an added field starts from the fields as they are when its mod is next on" {
  var sitting = at_the_menu()
  sitting.world.reset("magic")
  write(edit sitting.world, sitting.hero, "level", :int(5))
  switch_on(edit sitting, ["magic", "wounds"])
  expect sitting.both("mana") == (:int(50), :int(30))
  expect sitting.both("health") == (:float(12.75), :float(20.0))
}

test "a retyped field is converted afresh, and its mod stays installed and off" {
  var sitting = at_the_menu()
  for _ in 0..2 { sitting.world.reset("wounds") }
  expect sitting.world.mod_names() == ["magic", "wounds"]
  expect not sitting.world.is_on("magic") and not sitting.world.is_on("wounds")
  expect sitting.both("hp") == (:int(12), :int(20))
  switch_on(edit sitting, ["magic", "wounds"])
  expect sitting.both("health") == (:float(12.0), :float(20.0))
  expect sitting.both("mana") == (:int(33), :int(30))
}

test "a mod that's on or isn't installed can't be reset" {
  var sitting = at_the_menu()
  sitting.world.switch_on("magic")
  before = sitting.world.save()
  (on, missing) = (Refusal.still_on("magic"), Refusal.not_installed("dragons"))
  expect sitting.world.reset("magic") fails (on)
  expect sitting.world.reset("dragons") fails (missing)
  expect sitting.world.reset("") fails Refusal.not_installed("")
  expect "{on}" == "the mod magic has to be switched off first"
  expect "{missing}" == "the mod dragons isn't installed"
  expect sitting.world.save() == before and sitting.both("mana") == (:int(33), :int(30))
}

fn copying(name: Str, need: Str, source: Str, field: Str) -> Mod {
  var mod = needing(Mod(name), need)
  mod.add("Creature", field, Routine([:field(source)], :int(0)))
  mod
}

test "the mods that need a mod are reset with it, and those that it needs aren't" {
  var sitting = at_the_menu()
  sitting.world.install(copying("spells", "magic", "mana", "cost"))
  sitting.world.install(copying("scrolls", "spells", "cost", "price"))
  mods = ["magic", "spells", "scrolls"]
  switch_on(edit sitting, mods)
  for field in ["cost", "price"] { write(edit sitting.world, sitting.hero, field, :int(7)) }
  for mod in reverse mods { sitting.world.switch_off(mod) }
  if each(true, false) { expect sitting.both("hp") == (:int(12), :int(20)) }

  (mod, mana) = each(("spells", 33), ("magic", 30))
  sitting.world.reset(mod)
  switch_on(edit sitting, mods)
  for field in ["mana", "cost", "price"] { expect sitting.both(field) == (:int(mana), :int(30)) }
}

test "a reset lasts through a save" {
  var sitting = at_the_menu()
  for mod in ["magic", "wounds"] { sitting.world.reset(mod) }
  sitting.reload()
  switch_on(edit sitting, ["magic", "wounds"])
  expect sitting.both("health") == (:float(12.0), :float(20.0))
  expect sitting.both("mana") == (:int(30), :int(30))
}

test "a mod can be reset before any object has been given its fields" {
  var sitting = Sitting()
  if each(true, false) {
    sitting.world.switch_on("magic")
    sitting.world.switch_off("magic")
  }

  sitting.world.reset("magic")
  write(edit sitting.world, sitting.hero, "level", :int(5))
  sitting.world.switch_on("magic")
  expect sitting.both("mana") == (:int(50), :int(30))
}

test "a shared retype is kept for the other mod, until that's reset too" {
  var sitting = at_the_menu()
  apply(edit sitting.world, wounds("scars"))
  if each(true, false) { sitting.world.switch_off("scars") }
  sitting.reload()
  sitting.world.reset("wounds")
  sitting.world.switch_on("scars")
  expect look(edit sitting.world, sitting.hero, "health") == :float(12.75)

  sitting.world.switch_off("scars")
  sitting.reload()
  sitting.world.reset("scars")
  sitting.world.switch_on(each("wounds", "scars"))
  expect look(edit sitting.world, sitting.hero, "health") == :float(12.0)
}

test "a shared retype isn't kept for a mod that has never been on" {
  var sitting = at_the_menu()
  sitting.world.install(wounds("scars"))
  if each(true, false) { sitting.reload() }
  sitting.world.reset("wounds")
  sitting.world.switch_on("wounds")
  expect look(edit sitting.world, sitting.hero, "health") == :float(12.0)
}

test "a hidden value that the mod's routine was due to read has still moved on" {
  var sitting = Sitting(), armor = Mod("armor"), tens = Mod("tens")
  ten = Op.push(:int(10))
  tenth = Routine([:input, ten, :divide], :int(0))
  tens.retype("Creature", "level", tenth, Routine([:input, ten, :multiply], :int(0)))
  apply(edit sitting.world, tens)
  write(edit sitting.world, sitting.hero, "level", :int(5))
  armor.add("Creature", "armor", Routine([:field("level")], :int(0)))
  apply(edit sitting.world, armor)
  if each(true, false) { _ = sitting.world.catch_up() }
  sitting.world.switch_off("armor")
  sitting.world.reset("armor")

  write(edit sitting.world, sitting.hero, "level", :int(0))
  sitting.world.switch_off("tens")
  expect sitting.both("level") == (:int(0), :int(3))
}

test "two mods that add a field alike each have their own, and a reset forgets only one" {
  var world = World()
  hero = world.spawn(define_creature(edit world))
  for name in ["coins", "purse"] { world.install(coins(name)) }
  world.switch_on("coins")
  write(edit world, hero, "gold", :int(7))
  refusal = conflict("gold", "coins", "purse", :same_name)
  expect world.switch_on("purse") fails (refusal)
  expect "{refusal}" == "Creature.gold: the mods coins and purse each have a field of that name"

  world.switch_off("coins")
  world.switch_on("purse")
  expect look(edit world, hero, "gold") == :int(500)
  world.switch_off("purse")
  world.reset("purse")
  world.switch_on("coins")
  expect look(edit world, hero, "gold") == :int(7)
}
