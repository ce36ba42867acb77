// Saves and loads worlds of a million objects, checks every one, and prints what that took.
import outlive { Object, Value, World }
import /support/creatures { define_creature, magic, wounds }
import /support/scripts { check, check_time }
import /support/shortcuts { class_named, field_named }

const count = 1_000_000

fn main() {
  check_waiting_creatures()
  check_eight_fields("fields of every kind", (at, field, objects) => match field {
    0 => :text("Peasant {at}")
    1 | 2 => :int(at * field)
    3 => :int(at << 32)
    4 | 5 => :float(F64(at) / F64(field))
    6 => :bool(at % 3 == 0)
    else => :object(objects[at * 7919 % count])
  })

  check_eight_fields("eight texts of their own", (at, field, _) => :text("text {field} of {at}"))
}

fn check_waiting_creatures() {
  var world = World()
  var creature = define_creature(edit world)
  (hero, wolf) = (world.spawn(creature), world.spawn(creature))
  world.set_object(hero, field_named(world, creature, "pet"), wolf)
  world.set_object(wolf, field_named(world, creature, "pet"), hero)
  for mod in [magic(), wounds()] { world.install(mod) }
  level = field_named(world, creature, "level")
  for at in 0..count - 2 { world.set_int(world.spawn(creature), level, at % 100) }
  for mod in world.mod_names() { world.switch_on(mod) }

  check(reload(edit world, "four fields, waiting") < 100_000_000, "the save is too large")
  check(world.size() == count and world.outdated_count() == count, "an object isn't waiting")
  creature = class_named(world, "Creature")
  mana = field_named(world, creature, "mana")
  total = world.objects(creature).sum(object => world.int(object, mana))
  check(total == 494_998_090, "the mana is wrong")
}

// `value_of` takes an object's position, a field's, and all the objects.
fn check_eight_fields(title: Str, value_of: fn(Int, Int, [Object]) -> Value) {
  var world = World()
  names = List.filled_by(8, field => "{field}")
  nobody = [world.spawn(world.define("Nobody", []))]
  var class =
    world.define("Thing", List.filled_by(8, at => (names[at][..], value_of(0, at, nobody))))
  objects = List.filled_by(count, _ => world.spawn(class))
  for number, name in names {
    field = field_named(world, class, name)
    for at, object in objects { world.set(object, field, value_of(at, number, objects)) }
  }

  _ = reload(edit world, title)
  class = class_named(world, "Thing")
  check(world.objects(class) == objects, "the objects have changed")
  for number, name in names {
    field = field_named(world, class, name)
    for at, object in objects {
      check(world.get(object, field) == value_of(at, number, objects), "a value has changed")
    }
  }
}

// Returns the save's size. Each call should take a second at most.
fn reload(edit world: World, title: Str) -> Size {
  var save = List<u8>()
  check_time("saving {title}", 10s, () => { save = world.save() })
  check_time("loading {title}, {save.size / 1_000_000} MB", 10s, () => { world = World.load(save) })
  save.size
}
