// Two sittings, with a file between them. Run it as `sittings first`, and then `sittings second`.
import io
import outlive { Field, Mod, Routine, World }

fn main() -> u8 {
  match Env.args() {
    ["first"] => first_sitting()
    ["second"] => second_sitting()
    else => {
      Log.line("usage: sittings first|second")
      return 2
    }
  }

  0
}

fn first_sitting() {
  var world = World()
  creature = world.define("Creature", [
    ("name", :text("ab")),
    ("level", :int(3)),
    ("hp", :int(20)),
    ("pet", :object(none)),
  ])

  hero = world.spawn(creature)
  wolf = world.spawn(creature)
  world.set_object(hero, field(world, "pet"), wolf)
  world.set_object(wolf, field(world, "pet"), hero)
  apply_mod_folder(edit world)
  world.set_float(hero, field(world, "health"), 12.75)
  world.set_int(hero, field(world, "mana"), 33)
  for name in world.mod_names() { world.switch_off(name) }

  io.save("world.save", world.save())
  io.save("hero.id", hero.id())
}

fn second_sitting() {
  var world = World.load(io.read("world.save"))
  hero = world.find(io.read_text("hero.id")) else panic("the hero was saved")
  wolf = world.object(hero, field(world, "pet")) else panic("so was the wolf")
  is_loyal = world.object(wolf, field(world, "pet")) == hero
  Console.print("hp={world.int(hero, field(world, "hp"))} is_loyal={is_loyal}")

  apply_mod_folder(edit world)
  (health, mana) = (field(world, "health"), field(world, "mana"))
  for object in [hero, wolf] {
    Console.print("health={world.float(object, health)} mana={world.int(object, mana)}")
  }
}

// Installing a mod that came with the save does nothing.
fn apply_mod_folder(edit world: World) {
  var magic = Mod("magic"), wounds = Mod("wounds")
  magic.add("Creature", "mana", Routine([:field("level"), :push(:int(10)), :multiply], :int(0)))
  to_float = Routine([:input, :to_float], :float(0.0))
  wounds.retype("Creature", "hp", to_float, Routine([:input, :to_int], :int(0)))
  wounds.rename("Creature", "hp", "health")
  for mod in [magic, wounds] {
    world.install(mod)
    world.switch_on(mod.name)
  }
}

fn field(world: World, name: Str) -> Field {
  creature = world.class("Creature") else panic("the first sitting defines it")
  world.field(creature, name) else panic("there's no field named {name}")
}
