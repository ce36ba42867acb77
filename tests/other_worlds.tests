// Scripts hold on to classes and fields while the player goes back to an earlier save.
import outlive { AccessError, ForeignClass, Mod, Object, World }
import /support/creatures { coins, define_creature, magic, needing, wounds }
import /support/shortcuts { apply, creature_field, listed, look }

test "a field from after a save is refused once that's loaded, even if another takes its place" {
  var world = World()
  id = world.spawn(define_creature(edit world)).id()
  save = world.save()
  apply(edit world, magic())
  mana = creature_field(world, "mana")

  world = World.load(save)
  hero = try world.find(id)
  expect world.int(hero, mana) fails AccessError.foreign_field
  expect world.set_int(hero, mana, 0) fails AccessError.foreign_field

  apply(edit world, coins())
  for _ in 0..2 {
    expect world.int(hero, mana) fails AccessError.foreign_field
    expect world.set_int(hero, mana, 0) fails AccessError.foreign_field
    expect look(edit world, hero, "gold") == :int(500)
  }
}

test "so is a class, which has no fields and no objects" {
  var world = World()
  _ = define_creature(edit world)
  save = world.save()
  item = world.define("Item", [("weight", :int(1))])

  world = World.load(save)
  expect world.spawn(item) fails ForeignClass {}
  door = world.define("Door", [("open", :bool(false))])
  expect world.spawn(item) fails ForeignClass {}
  expect world.size() == 0

  _ = world.spawn(door)
  expect world.objects(item) == [] and world.field_names(item) == []
  expect world.field(item, "open") is none
}

expect "{AccessError.foreign_field}" == "the field was looked up in another world"
expect "{ForeignClass {}}" == "the class was defined in another world"

test "what was in the save still works, and so does what's declared again in the same way" {
  var world = World()
  creature = define_creature(edit world)
  (save, level) = (world.save(), creature_field(world, "level"))
  apply(edit world, magic())
  mana = creature_field(world, "mana")

  world = World.load(save)
  hero = world.spawn(creature)
  world.set_int(hero, level, 5)
  if each(true, false) {
    apply(edit world, magic())
    expect world.int(hero, mana) == 50
  } else {
    apply(edit world, magic(factor: 11))
    expect world.int(hero, mana) fails AccessError.foreign_field
  }
}

test "a mod isn't the same if one that it needs is different" {
  worlds = [Mod("base"), needing(Mod("base"), "wounds")].map(base => {
    var world = World()
    _ = world.spawn(define_creature(edit world))
    for mod in [wounds(), base, needing(magic(), "base")] { apply(edit world, mod) }
    world
  })

  var world = copy worlds[0]
  mana = creature_field(worlds[1], "mana")
  expect world.int(try world.find("0.0.1"), mana) fails AccessError.foreign_field
}

// Returns a world that has been saved and loaded, with a hero and these mods.
fn loaded_with(mods: [Mod], on: [Str], hp: Int = 20) -> World {
  var world = World()
  _ = world.spawn(define_creature(edit world, hp))
  for mod in mods { world.install(mod) }
  for mod in on { world.switch_on(mod) }
  World.load(world.save())
}

test "a world that was made separately takes a field only if it declared the same, in order" {
  var home = World()
  _ = home.spawn(define_creature(edit home))
  apply(edit home, magic())
  home.install(coins())
  (mana, level) = (creature_field(home, "mana"), creature_field(home, "level"))

  var reordered = loaded_with([coins(), magic()], ["magic"])
  expect reordered.int(hero_of(reordered), mana) fails AccessError.foreign_field
  expect reordered.int(hero_of(reordered), level) == 3

  var fewer = loaded_with([magic()], [])
  expect fewer.int(hero_of(fewer), mana) fails AccessError.field_is_off
  fewer.switch_on("magic")
  expect fewer.int(hero_of(fewer), mana) == 30

  var tougher = loaded_with([], [], hp: 21)
  expect tougher.int(hero_of(tougher), level) fails AccessError.foreign_field
}

fn hero_of(world: World) -> Object { listed(world, "Creature")[0] }
