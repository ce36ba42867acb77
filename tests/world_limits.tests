// How much a world can declare. test/heavy_saves.stet times the loading of worlds at these limits.
import outlive { Mod, Routine, Value, World }
import /support/creatures { needing, renaming }
import ./village { one_creature }

fn adding(name: Str, fields: [Text]) -> Mod {
  var mod = Mod(name)
  for field in fields { mod.add("Creature", field, Routine.constant(:int(0))) }
  mod
}

fn retyping(name: Str, times: Int = 1) -> Mod {
  var mod = Mod(name)
  same = Routine([:input], :int(0))
  for _ in 0..times { mod.retype("Creature", "hp", same, same) }
  mod
}

fn numbers(count: Size) -> List<Text> { List.filled_by(count, at => "{at}") }

fn define(edit world: World, name: Str, fields: [Text]) {
  _ = world.define(name, fields.map(field => (field[..], Value.int(0))))
}

// Its one class has two fields.
fn small_world() -> World {
  var world = World()
  _ = one_creature(edit world)
  world
}

// Returns the sentence of a call's refusal, which has to leave the world as it was.
fn refusal<E: Shown>(take world: World, call: fn(edit World) fails E) -> Text? {
  before = world.save()
  call(edit world) catch e {
    expect world.save() == before
    return "{e}"
  }

  none
}

fn refusal_of(world: World, mod: Mod) -> Text? { refusal(world, (edit its) => its.install(mod)) }

test "a world can have 1,024 mods, and can still be given those again" {
  var world = small_world()
  for name in numbers(1024) { world.install(Mod(name)) }
  if each(false, true) { world = World.load(world.save()) }
  expect refusal_of(world, Mod("more")) == "a world can have at most 1,024 mods"
  expect refusal_of(world, Mod("7")) is none
}

test "the fields of every class and mod add up to 8,192 at most" {
  var world = small_world()
  define(edit world, "Ledger", numbers(8000))
  world.install(adding("skills", numbers(190)))
  sentence = "a world can have at most 8,192 fields"
  expect refusal_of(world, adding("more", ["luck"])) == sentence
  expect refusal(world, (edit its) => define(edit its, "Door", ["key"])) == sentence
  expect refusal_of(world, retyping("wounds")) is none
}

test "renames and retypes add up to 2,048 at most" {
  var world = small_world()
  world.install(retyping("wounds", 2047))
  world.install(renaming("lives", "hp", "life"))
  for mod in [retyping("more"), renaming("more", "name", "title")] {
    expect refusal_of(world, mod) == "a world can have at most 2,048 renames and retypes"
  }
}

test "the needs that mods declare add up to 20,000 at most" {
  var world = small_world()
  for at, name in numbers(201) {
    var mod = Mod(name)
    for other in numbers(if at < 200 { at } else { 100 }) { mod.needs(other) }
    world.install(mod)
  }

  expect refusal_of(world, needing(Mod("more"), "0"))
    == "a world can have at most 20,000 needs among its mods"
}

test "one field can be changed by 256 mods" {
  var world = small_world()
  for name in numbers(256) { world.install(retyping(name)) }
  for mod in [retyping("more"), renaming("more", "hp", "life")] {
    expect refusal_of(world, mod) == "a field can have at most 256 mods that change it"
  }

  expect refusal_of(world, renaming("more", "name", "title")) is none
}

test "the name of a class, a field or a mod can have 128 bytes" {
  world = small_world()
  is_long = each(false, true)
  name = "é".repeat(64) + if is_long { "!" } else { "" }
  sentence: Text? = if is_long { "a name can have at most 128 bytes" } else { none }
  expect refusal(world, (edit its) => define(edit its, name, [])) == sentence
  expect refusal(world, (edit its) => define(edit its, "Door", [name])) == sentence
  for mod in [Mod(name), adding("a", [name]), renaming("a", "hp", name)] {
    expect refusal_of(world, mod) == sentence
  }
}

test "a class or a mod that's refused counts for nothing" {
  var world = small_world()
  expect define(edit world, "Ledger", numbers(8000) + ["0"]) fails :name_taken(_)
  expect world.install(adding("skills", numbers(8000) + ["hp"])) fails :name_taken(_)
  expect world.install(adding("skills", numbers(8191))) fails :past_limit(:fields)
  expect world.install(adding("skills", numbers(8190))) succeeds
}
