// The small worlds that the tests share.
import outlive { Clash, Conflict, FieldName, Mod, Object, Refusal, Routine, Value, World }
import /support/creatures { define_creature, magic, wounds }
import /support/shortcuts { look, write }

// Returns a world with no objects, whose classes are Creature and Item.
pub fn village() -> World {
  var world = World()
  _ = world.define("Creature", [
    ("name", :text("Peasant")),
    ("level", :int(1)),
    ("health", :int(10)),
    ("speed", :float(1.5)),
    ("is_hostile", :bool(false)),
    ("friend", :object(none)),
  ])

  _ = world.define("Item", [("weight", :int(1))])
  world
}

// Gives an empty world a plainer Creature, and spawns one.
pub fn one_creature(edit world: World) -> Object {
  world.spawn(world.define("Creature", [("name", :text("ab")), ("hp", :int(20))]))
}

// `magic` with a school too, so that it has both a constant and a field that's worked out.
pub fn schooled_magic() -> Mod {
  var mod = magic()
  mod.add("Creature", "school", Routine.constant(:text("none")))
  mod
}

pub fn conflict(field: Str, first: Str, second: Str, clash: Clash) -> Refusal {
  :conflict(Conflict { name: FieldName { class: "Creature", field }, first, second, clash })
}

// A hero and a wolf, who are each other's pets, with `magic` and `wounds` installed.
pub data Sitting { world: World, hero: Object, wolf: Object }

pub fn Sitting.new() -> Sitting {
  var world = World()
  creature = define_creature(edit world)
  hero = world.spawn(creature)
  wolf = world.spawn(creature)
  write(edit world, hero, "pet", :object(wolf))
  write(edit world, wolf, "pet", :object(hero))
  world.install(magic())
  world.install(wounds())
  Sitting { world, hero, wolf }
}

pub fn Sitting.reload(edit self) {
  @world = World.load(@world.save())
  @hero = @world.find(@hero.id()) else panic("the hero is lost")
  @wolf = @world.find(@wolf.id()) else panic("the wolf is lost")
}

// Returns the hero's field and the wolf's.
pub fn Sitting.both(edit self, name: Str) -> (Value?, Value?) {
  (look(edit @world, @hero, name), look(edit @world, @wolf, name))
}

// The hero has data in both mods, which are off.
pub fn after_a_fight() -> Sitting {
  var sitting = Sitting()
  for mod in ["magic", "wounds"] { sitting.world.switch_on(mod) }
  write(edit sitting.world, sitting.hero, "health", :float(12.75))
  write(edit sitting.world, sitting.hero, "mana", :int(33))
  for mod in ["magic", "wounds"] { sitting.world.switch_off(mod) }
  sitting
}
