// Scripts hold on to classes and fields while the player goes back to an earlier save.
import outlive { Mod, Routine, World }
import ./saving { define_creature, magic }
import ./village { apply, creature_field, look }

test "a field from after a save is refused once that's loaded, even if another takes its place" {
  var world = World(), coins = Mod("coins")
  id = world.spawn(define_creature(edit world)).id()
  save = world.save()
  apply(edit world, magic())
  mana = creature_field(world, "mana")

  world = World.load(save)
  hero = try world.find(id)
  expect world.int(hero, mana) fails _
  expect world.set_int(hero, mana, 0) fails _

  coins.add("Creature", "gold", Routine.constant(:int(500)))
  apply(edit world, coins)
  for _ in 0..2 {
    expect world.int(hero, mana) fails _
    expect world.set_int(hero, mana, 0) fails _
    expect look(edit world, hero, "gold") == :int(500)
  }
}

test "so is a class, which has no fields and no objects" {
  var world = World()
  _ = define_creature(edit world)
  save = world.save()
  item = world.define("Item", [("weight", :int(1))])

  world = World.load(save)
  expect world.spawn(item) fails _
  door = world.define("Door", [("open", :bool(false))])
  expect world.spawn(item) fails _
  expect world.size() == 0

  _ = world.spawn(door)
  expect world.objects(item) == [] and world.field_names(item) == []
  expect world.field(item, "open") is none
}
