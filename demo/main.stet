// A player tries some mods halfway through a game.
import outlive { Mod, Object, Routine, Value, World }

// Gives each creature ten mana for each level.
fn magic() -> Mod {
  var mod = Mod("magic")
  mod.add("Creature", "mana", Routine([:field("level"), :push(:int(10)), :multiply], :int(0)))
  mod
}

// Makes hit points a float, so that a graze can take part of one, and calls them health.
fn wounds() -> Mod {
  var mod = Mod("wounds")
  to_float = Routine([:input, :to_float], otherwise: :float(0.0))
  to_int = Routine([:input, :round, :to_int], otherwise: :int(0))
  mod.retype("Creature", "hp", to_float, to_int)
  mod.rename("Creature", "hp", "health")
  mod
}

// Makes hit points a yes or a no. It can't be on together with wounds.
fn one_hit() -> Mod {
  var mod = Mod("one-hit")
  is_alive = Routine([:push(:int(0)), :input, :less], otherwise: :bool(false))
  mod.retype("Creature", "hp", is_alive, Routine([:input, :to_int], otherwise: :int(0)))
  mod
}

fn main() {
  var world = World()
  creature = world.define("Creature", [
    ("name", :text("Peasant")),
    ("level", :int(1)),
    ("hp", :int(20)),
    ("pet", :object(none)),
  ])

  for _ in 0..998 { _ = world.spawn(creature) }
  hero = world.spawn(creature)
  wolf = world.spawn(creature)
  set(edit world, wolf, "name", :text("Fang"))
  set(edit world, hero, "name", :text("Ysolde"))
  set(edit world, hero, "level", :int(7))
  set(edit world, hero, "pet", :object(wolf))
  show(edit world, "No mods", hero)

  for mod in [magic(), wounds(), one_hit()] { world.install(mod) }
  world.switch_on("magic")
  world.switch_on("wounds")
  show(edit world, "Magic and wounds", hero)
  Console.print("  {world.outdated_count()} of {world.size()} objects haven't been converted yet")

  set(edit world, hero, "health", :float(12.75))
  set(edit world, hero, "mana", :int(33))
  show(edit world, "After a fight", hero)
  world.switch_on("one-hit") catch refusal { Console.print("  Refused: {refusal}") }

  world.switch_off("magic")
  world.switch_off("wounds")
  show(edit world, "Both off", hero)

  world.switch_on("magic")
  world.switch_on("wounds")
  show(edit world, "Both on again", hero)
}

// These two look a field up each time. A script that runs often should keep the Field instead.
fn get(edit world: World, object: Object, name: Str) -> Value? {
  world.get(object, try world.field(try world.class_of(object), name))
}

fn set(edit world: World, object: Object, name: Str, value: Value) {
  class = world.class_of(object) else panic("the demo removes nothing")
  world.set(object, world.field(class, name) else panic("there's no field named {name}"), value)
}

fn show(edit world: World, title: Str, object: Object) {
  class = world.class_of(object) else panic("the demo removes nothing")
  fields = world.field_names(class).map(name => "{name}={describe(edit world, object, name)}")
  Console.print("{title.pad_end(18)}{fields.join(" ")}")
}

fn describe(edit world: World, object: Object, name: Str) -> Text {
  match get(edit world, object, name) else panic("there's no field named {name}") {
    :int(number) => "{number}"
    :float(number) => number.to_fixed(2)
    :bool(truth) => "{truth}"
    :text(text) => text
    :object(some(other)) => if get(edit world, other, "name") is some(:text(text)) {
      text
    } else {
      "?"
    }
    :object(none) => "none"
  }
}
