// Plays mods on a world of a million objects, checks every one, and prints how long each part took.
import outlive { Field, Mod, Object, Routine, World }
import random
import /support/creatures { to_float, to_int }
import /support/scripts { check, report, time_of }
import /support/shortcuts { field_named }

const count = 1_000_000

fn main() {
  check_first_read()
  var world = World()
  creature = world.define("Creature", [
    ("name", :text("Peasant")),
    ("level", :int(1)),
    ("health", :int(10)),
    ("gold", :int(0)),
    ("x", :float(0.0)),
    ("y", :float(0.0)),
    ("is_hostile", :bool(false)),
    ("friend", :object(none)),
  ])

  var objects = List<Object>()
  time_each("spawn", () => { objects = List.filled_by(count, _ => world.spawn(creature)) })
  level = field_named(world, creature, "level")
  friend = field_named(world, creature, "friend")
  for at, object in objects {
    world.set_int(object, level, at)
    world.set_object(object, friend, objects[(at + 1) % count])
  }

  var shuffled = copy objects, rng = random.new(1)
  rng.shuffle(edit shuffled)
  time_each("read, in order", () => read_levels(edit world, objects, level))
  time_each("read, at random", () => read_levels(edit world, shuffled, level))
  time_plain_list()

  time_all("install a mod and switch it on", () => {
    world.install(overhaul())
    world.switch_on("overhaul")
  })

  check(world.outdated_count() == count, "a switch converted something")
  time_each("first touch, in order", () => read_levels(edit world, objects, level))
  time_each("read again, in order", () => read_levels(edit world, objects, level))
  vigor = field_named(world, creature, "vigor")
  for at, object in objects { world.set_float(object, vigor, F64(at) + 0.25) }

  time_all("switch it off", () => world.switch_off("overhaul"))
  time_each("first touch, at random", () => read_levels(edit world, shuffled, level))
  health = field_named(world, creature, "health")
  for at, object in objects {
    check(world.int(object, health) == at, "health wasn't converted")
  }

  // A few objects are touched between switches, and so are left behind in a thousand layouts.
  time_all("switch it 1,001 times", () => {
    for round in 0..=1000 {
      if round % 2 == 0 { world.switch_on("overhaul") } else { world.switch_off("overhaul") }
      if round < 1000 { _ = world.int(shuffled[round], level) }
    }
  })

  time_each("catch up", () => check(world.catch_up() == count, "an object was left outdated"))
  mana = field_named(world, creature, "mana")
  for at, object in objects {
    check(world.float(object, vigor) == F64(at) + 0.25, "vigor wasn't restored")
    check(world.int(object, mana) == at * 10, "mana wasn't restored")
    check(world.object(object, friend) == objects[(at + 1) % count], "a reference changed")
  }

  time_each("remove, at random", () => {
    for object in shuffled { check(world.remove(object), "an object was lost") }
  })
}

// The switch and the read that follows it may not take much longer in a large world. When the read
// paid for the whole class, it took hundreds of times as long.
fn check_first_read() {
  small = time_first_read(1000)
  large = time_first_read(count)
  report("switch and read, of 1,000", "{small}")
  report("switch and read, of a million", "{large}")
  check(large < small * 25, "the first read after a switch is slow in a large world")
}

// Returns the best of seven mods, since the machine may be busy. Each adds 20 floats.
fn time_first_read(size: Int) -> Duration {
  var world = World()
  class = world.define("Creature", [("level", :int(1))])
  objects = List.filled_by(size, _ => world.spawn(class))
  level = field_named(world, class, "level")
  times = List.filled_by(7, round => {
    var mod = Mod("{round}")
    from_level = Routine([:field("level"), :to_float], :float(0.0))
    for at in 0..20 { mod.add("Creature", "{round}.{at}", from_level) }
    world.install(mod)
    time_of(() => {
      world.switch_on(mod.name)
      check(world.int(objects[size - 1], level) == 1, "a level changed")
    })
  })

  times.min() else panic("there were seven")
}

fn overhaul() -> Mod {
  var mod = Mod("overhaul")
  mod.add("Creature", "mana", Routine([:field("level"), :push(:int(10)), :multiply], :int(0)))
  mod.add("Creature", "school", Routine.constant(:text("none")))
  mod.retype("Creature", "health", to_float(), to_int())
  mod.rename("Creature", "health", "vigor")
  mod
}

fn read_levels(edit world: World, objects: [Object], level: Field) {
  var total = 0
  for object in objects { total += world.int(object, level) }
  check(total == count * (count - 1) / 2, "a level changed")
}

// For comparison: records of the same size in a List, with no mods and no way to remove one.
fn time_plain_list() {
  records = List.filled_by(count, at => [at; 8])
  var order = List.filled_by(count, at => at), rng = random.new(1)
  for title in ["a plain list, in order", "a plain list, at random"] {
    time_each(title, () => {
      check(order.sum(at => records[at][1]) == count * (count - 1) / 2, "the list is wrong")
    })

    rng.shuffle(edit order)
  }
}

fn time_all<E>(title: Str, work: fn() fails E) fails E { report(title, "{time_of(work)}") }

fn time_each<E>(title: Str, work: fn() fails E) fails E {
  nanoseconds = time_of(work).float_seconds() * 1e9 / F64(count)
  report(title, "{nanoseconds.to_fixed(1)} ns an object")
}
