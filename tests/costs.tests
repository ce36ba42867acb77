// What a mod costs mustn't grow with the world, either at the switch or in the calls that follow.
// These count bytes, which repeat exactly. test/million.stet checks the time.
import outlive { Mod, Op, Routine }
import random
import sim
import /support/creatures { making_float, needing }
import /support/shortcuts { apply, creature_field, look, spawn, try_toggle }
import ./village { schooled_magic, village }

// Has a column of every kind that's worked out, a constant and a retype.
fn overhaul() -> Mod {
  var mod = making_float(Mod("overhaul"), "health")
  mod.add("Creature", "luck", Routine.constant(:int(3)))
  mod.add("Creature", "fame", Routine([:field("level"), :push(:int(1 << 40)), :add], :int(0)))
  mod.add("Creature", "reach", Routine([:field("level"), :to_float], :float(0.0)))
  mod.add("Creature", "rank", Routine([:field("level"), :to_text], :text("")))
  mod.add("Creature", "is_calm", Routine([:field("is_hostile"), :invert], :bool(false)))
  mod.add("Creature", "master", Routine([:field("friend")], :object(none)))
  mod
}

// The bytes that each of a few calls takes, on the last of this many objects.
fn bytes_for_each_call(size: Int) -> List<Int> {
  var world = village()
  last = List.filled_by(size, _ => spawn(edit world, "Creature"))[size - 1]
  level = creature_field(world, "level")
  [
    sim.bytes_allocated(() => world.install(overhaul())),
    sim.bytes_allocated(() => world.switch_on("overhaul")),
    sim.bytes_allocated(() => { _ = world.int(last, level) }),
    sim.bytes_allocated(() => world.set_int(last, creature_field(world, "luck"), 4)),
    sim.bytes_allocated(() => world.set_int(last, level, 1 << 40)),
    sim.bytes_allocated(() => { _ = world.catch_up(1) }),
    sim.bytes_allocated(() => world.switch_off("overhaul")),
    sim.bytes_allocated(() => { _ = world.int(last, level) }),
  ]
}

test "a mod, and the first reads and writes after it, take about as much memory in any world" {
  size = 200_000

  // In this one too, the first object and the last are in different pages.
  small = bytes_for_each_call(3000)
  for call, bytes in bytes_for_each_call(size) {
    // Only the lists of pages grow. One column for the whole class would take 4 bytes an object.
    expect bytes - small[call] < size / 4
  }
}

test "a routine that pushes many texts and then joins them takes memory in proportion" {
  var world = village(), mod = Mod("chants")
  ann = spawn(edit world, "Creature")
  code = List.filled(5000, Op.field("name")) + List.filled(4999, Op.join)
  mod.add("Creature", "chant", Routine(code, :text("")))
  apply(edit world, mod)
  expect sim.bytes_allocated(() => { _ = world.catch_up() }) < 500 * code.size
  expect look(edit world, ann, "chant") == :text("Peasant".repeat(5000))
}

test "a reset leaves objects waiting if they had yet to be given the mod's fields" {
  var world = village()
  for _ in 0..10 { _ = spawn(edit world, "Creature") }
  apply(edit world, schooled_magic())
  apply(edit world, overhaul())
  world.switch_off("overhaul")
  world.reset("overhaul")
  expect world.outdated_count() == 10
}

test "a reset that has to convert a field back doesn't work out the fields that it forgets" {
  var world = village(), sagas = needing(Mod("sagas"), "overhaul")
  apply(edit world, overhaul())
  for _ in 0..1000 { _ = spawn(edit world, "Creature") }
  saga = Op.push(:text("a".repeat(60_000)))
  sagas.add("Creature", "saga", Routine([:field("name"), saga, :join], :text("")))
  apply(edit world, sagas)
  for mod in ["sagas", "overhaul"] { world.switch_off(mod) }
  expect sim.bytes_allocated(() => world.reset("overhaul")) < 1_000_000
  expect world.outdated_count() == 1000
}

// The bytes that it takes to reset a mod, after it and others have been switched at random. If
// there are reads in between, they leave many of the 200 objects in layouts of their own.
fn bytes_to_reset(mod: Mod, is_needed: Bool, seed: u64, reads: Size) -> Int {
  var world = village(), switches = random.new(seed), picks = random.new(~seed)
  world.install(mod)
  for name in 0..12 {
    var other = Mod("{name}")
    if is_needed { other.needs(mod.name) }
    first = Routine([if name % 2 == 0 { :push(:int(0)) } else { :field("level") }], :int(0))
    for field in 0..40 { other.add("Creature", "{name}.{field}", first) }
    world.install(other)
  }

  creatures = List.filled_by(200, _ => spawn(edit world, "Creature"))
  names = world.mod_names()
  world.switch_on(mod.name)
  for _ in 0..40 {
    name = names[switches.below(names.size)]
    _ = try_toggle(edit world, name)
    for _ in 0..reads { _ = look(edit world, creatures[picks.below(200)], "level") }
  }

  for name in reverse names { world.switch_off(name) }
  sim.bytes_allocated(() => world.reset(mod.name))
}

test "no kind of reset goes over all of a class's fields afresh for each layout" {
  set_time_limit(120s)
  (mod, is_needed, seed) = (each(schooled_magic(), overhaul()), each(false, true), u64(each(1..=3)))

  // Anything that's made for each of the 500 columns takes a byte at least.
  expect bytes_to_reset(mod, is_needed, seed, 5) - bytes_to_reset(mod, is_needed, seed, 0)
    < 200 * 500
}
