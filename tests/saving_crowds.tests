// Saves of many objects. These count bytes, and test/large_saves.stet measures the time.
import outlive { Mod, Object, Routine, Value, World }
import sim
import /support/creatures { making_float }
import /support/shortcuts { apply, creature_field, look, spawn, write }
import ./model { is_exactly }
import ./village { village }

// Returns the bytes that the load took.
fn reload(edit world: World) -> Int {
  save = world.save()
  sim.bytes_allocated(() => { world = World.load(save) })
}

test "ten thousand books share one long text in a save and after it, and odd values are exact" {
  set_time_limit(120s)
  var world = World()
  letters = Value.text("a".repeat(1_000_000))
  lowest = Value.int(Int.min_value())
  class = world.define("Book", [("body", letters), ("pages", lowest), ("weight", :float(-0.0))])
  books = List.filled_by(10_000, _ => world.spawn(class))
  odd: List<(Value, Value)> = [
    (:text(""), :float(0.0 / 0.0)),
    (:text("é\n\0"), :float(F64.infinity())),
  ]
  for at, (body, weight) in odd {
    write(edit world, books[at], "body", body)
    write(edit world, books[at], "weight", weight)
  }

  expect world.save().size < 1_500_000
  expect reload(edit world) < 20_000_000
  for at, book in books {
    (body, weight) = odd.get(at) else (letters, :float(-0.0))
    expect look(edit world, book, "body") == body and look(edit world, book, "pages") == lowest
    expect is_exactly(try look(edit world, book, "weight"), weight)
  }
}

fn crowd(edit world: World) -> List<Object> {
  List.filled_by(10_000, _ => spawn(edit world, "Creature"))
}

test "a text that routines have passed on to other fields is in a save once" {
  var world = village(), mod = Mod("aliases")
  ann = crowd(edit world)[0]
  write(edit world, ann, "name", :text("Ann of the Marshes"))
  for alias in ["a", "b"] {
    mod.add("Creature", alias, Routine([:field("name")], :text("")))
  }

  apply(edit world, mod)
  _ = world.catch_up()
  for _ in 0..2 {
    save = world.save()
    for text in ["Peasant", "Ann of the Marshes"] { expect save.find_all_bytes(text).size == 1 }
    world = World.load(save)
  }

  write(edit world, ann, "name", :text("Ann"))
  expect look(edit world, ann, "b") == :text("Ann of the Marshes")
}

test "a mod's constants take no room for each object, in a save or after it" {
  var world = village(), mod = Mod("skills")
  last = crowd(edit world)[9999]
  (size, memory) = (world.save().size, reload(edit world))
  for skill in 0..100 {
    mod.add("Creature", "{skill}", Routine.constant(:int(skill)))
  }

  apply(edit world, mod)
  _ = world.catch_up()
  write(edit world, last, "7", :int(-1))
  expect world.save().size - size < 10_000
  expect reload(edit world) - memory < 1_000_000
  expect look(edit world, last, "7") == :int(-1) and look(edit world, last, "8") == :int(8)
}

test "values and marks are kept on every page" {
  var world = village(), mod = making_float(Mod("halves"), "level")
  creatures = crowd(edit world)
  mod.add("Creature", "rival", Routine.constant(:object(none)))
  apply(edit world, mod)

  // A reference in row 682 starts in one page, and ends in the next.
  stride = each(1, 682, 4099)
  for at in 0..creatures.size by stride {
    write(edit world, creatures[at], "level", :float(F64(at) + 0.5))
    write(edit world, creatures[at], "rival", :object(creatures[9999 - at]))
  }

  world.switch_off("halves")
  _ = world.catch_up()
  _ = reload(edit world)
  world.switch_on("halves")
  (level, rival) = (creature_field(world, "level"), creature_field(world, "rival"))
  for at, object in creatures {
    expect world.float(object, level) == if at % stride == 0 { F64(at) + 0.5 } else { 1.0 }
    expect world.object(object, rival) == if at % stride == 0 { creatures[9999 - at] } else { none }
  }
}
