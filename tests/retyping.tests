import outlive { AccessError, BadRoutine, FieldName, Mod, Op, Refusal, Routine }
import /support/creatures { renaming, to_float, to_int, to_text }
import /support/shortcuts { apply, creature_field, look, spawn, write }
import ./village { conflict, schooled_magic, village }

fn retyping(name: Str, field: Str, forward: Routine, back: Routine) -> Mod {
  var mod = Mod(name)
  mod.retype("Creature", field, forward, back)
  mod
}

test "a retyped field comes back exactly, though the way back loses its fraction" {
  var world = village()
  ann = spawn(edit world, "Creature")
  apply(edit world, retyping("wounds", "health", to_float(), to_int()))
  expect look(edit world, ann, "health") == :float(10.0)
  write(edit world, ann, "health", :float(6.75))
  world.switch_off("wounds")
  if each(false, true) { expect look(edit world, ann, "health") == :int(6) }
  world.switch_on("wounds")
  expect look(edit world, ann, "health") == :float(6.75)
}

test "trying a mod that loses detail, and removing it, leaves the game's value as it was" {
  var world = village()
  ann = spawn(edit world, "Creature")
  apply(edit world, retyping("grid", "speed", to_int(), to_float()))
  if each(false, true) { expect look(edit world, ann, "speed") == :int(1) }
  world.switch_off("grid")
  expect look(edit world, ann, "speed") == :float(1.5)
}

test "a write while the mod is off isn't undone when it comes back" {
  var world = village()
  ann = spawn(edit world, "Creature")
  apply(edit world, retyping("wounds", "health", to_float(), to_int()))
  write(edit world, ann, "health", :float(6.75))
  world.switch_off("wounds")
  write(edit world, ann, "health", :int(2))
  world.switch_on("wounds")
  expect look(edit world, ann, "health") == :float(2.0)
}

// Both of these round down, so 1 °C is 33 °F, and 33 °F is 0 °C.
fn to_fahrenheit() -> Routine {
  scaled: List<Op> = [:input, :push(:int(9)), :multiply, :push(:int(5)), :divide]
  Routine(scaled + [:push(:int(32)), :add], :int(0))
}

fn to_celsius() -> Routine {
  shifted: List<Op> = [:input, :push(:int(32)), :subtract]
  Routine(shifted + [:push(:int(5)), :multiply, :push(:int(9)), :divide], :int(0))
}

test "a write while the mod is off is converted, even if the mod's old value leads back to it" {
  var world = village()
  ann = spawn(edit world, "Creature")
  apply(edit world, retyping("imperial", "level", to_fahrenheit(), to_celsius()))
  world.switch_off("imperial")
  expect look(edit world, ann, "level") == :int(1)
  write(edit world, ann, "level", :int(0))
  world.switch_on("imperial")
  expect look(edit world, ann, "level") == :int(32)
}

test "a write while the mod is on is converted, even if the game's old value leads to it" {
  var world = village()
  ann = spawn(edit world, "Creature")
  apply(edit world, retyping("metric", "level", to_celsius(), to_fahrenheit()))
  for (celsius, fahrenheit) in [(1, 33), (0, 32)] {
    write(edit world, ann, "level", :int(celsius))
    world.switch_off("metric")
    expect look(edit world, ann, "level") == :int(fahrenheit)
    world.switch_on("metric")
  }
}

test "a creature that's killed while a mod is off stays dead, though the way back gives 0 too" {
  var world = village()
  ann = spawn(edit world, "Creature")
  label = Routine([:input, :to_text, :push(:text(" hp")), :join], :text(""))
  apply(edit world, retyping("labels", "health", label, to_int()))
  world.switch_off("labels")
  write(edit world, ann, "health", :int(0))
  world.switch_on("labels")
  expect look(edit world, ann, "health") == :text("0 hp")
}

test "a value that a routine has no answer for isn't lost" {
  var world = village()
  ann = spawn(edit world, "Creature")
  apply(edit world, retyping("numbers", "name", to_int(), to_text()))
  expect look(edit world, ann, "name") == :int(0)
  world.switch_off("numbers")
  expect look(edit world, ann, "name") == :text("Peasant")
}

test "a script that knew the old kind is stopped, and works again once the mod is off" {
  var world = village()
  ann = spawn(edit world, "Creature")
  health = creature_field(world, "health")
  apply(edit world, retyping("wounds", "health", to_float(), to_int()))
  expect world.set_int(ann, health, 1) fails AccessError.field_is_off
  world.set_float(ann, creature_field(world, "health"), 4.5)
  world.switch_off("wounds")
  expect world.int(ann, health) == 4
}

test "another mod's routine reads a retyped field's latest value, in the kind that it knows" {
  var world = village()
  ann = spawn(edit world, "Creature")
  apply(edit world, retyping("progress", "level", to_float(), to_int()))
  write(edit world, ann, "level", :float(3.5))
  apply(edit world, schooled_magic())
  expect look(edit world, ann, "mana") == :int(30) and look(edit world, ann, "level") == :float(3.5)
}

test "a hidden value moves on with its field only when another mod's routine reads it" {
  var world = village(), sprint = Mod("sprint")
  ann = spawn(edit world, "Creature")
  apply(edit world, retyping("grid", "speed", to_int(), to_float()))
  write(edit world, ann, "speed", :int(3))
  (op, speed) = each((Op.field("speed"), 1.0), (Op.push(:float(9.0)), 1.5))
  sprint.add("Creature", "top_speed", Routine([op], :float(0.0)))
  apply(edit world, sprint)
  write(edit world, ann, "speed", :int(1))
  world.switch_off("grid")
  expect look(edit world, ann, "speed") == :float(speed)
}

test "two different retypes of one field are refused, but a rename beside one isn't" {
  var world = village()
  ann = spawn(edit world, "Creature")
  apply(edit world, retyping("wounds", "health", to_float(), to_int()))
  apply(edit world, renaming("vigor", "health", "vigor"))
  halves = Routine([:input, :to_float, :push(:float(2.0)), :multiply], :float(0.0))
  world.install(retyping("rival", "health", each(to_text(), halves), to_int()))
  expect world.switch_on("rival") fails (conflict("health", "wounds", "rival", :retypes))
  expect look(edit world, ann, "vigor") == :float(10.0)
}

test "the very same retype by two mods is made once" {
  var world = village()
  ann = spawn(edit world, "Creature")
  tenfold = Routine([:input, :push(:int(10)), :multiply], :int(0))
  tenth = Routine([:input, :push(:int(10)), :divide], :int(0))
  for name in ["a", "b"] { apply(edit world, retyping(name, "health", tenfold, tenth)) }
  world.switch_off("a")
  expect look(edit world, ann, "health") == :int(100)
}

test "retypes that differ in any one detail aren't the same" {
  var world = village()
  code: List<Op> = [:input, :to_text, :push(:text("%")), :join]
  apply(edit world, retyping("a", "health", Routine(code, :text("")), to_int()))
  (forward, back) = each(
    (Routine(code, :text("?")), to_int()),
    (Routine([:input, :to_text, :push(:text("!")), :join], :text("")), to_int()),
    (Routine(code, :text("")), Routine([:input, :to_int], :int(1))),
  )

  world.install(retyping("b", "health", forward, back))
  expect world.switch_on("b") fails (conflict("health", "a", "b", :retypes))
}

test "a retype has to lead back to the old kind, and can't read other fields" {
  var world = village()
  name = FieldName { class: "Creature", field: "health" }
  expect world.install(retyping("a", "health", to_float(), to_text())) fails Refusal.bad_routine(
    BadRoutine { name, role: :back, at: 2, flaw: :wrong_way_back }
  )

  expect world.install(
    retyping("a", "health", Routine([:field("level")], :int(0)), to_int())
  ) fails Refusal.bad_routine(BadRoutine { name, role: :forward, at: 0, flaw: :no_such_field })
}

test "a refusal tells the modder where the mistake is" {
  var world = village(), messages = List<Text>()
  for field in ["luck", "is_hostile"] {
    world.install(retyping("a", field, to_float(), to_int())) catch e { messages.push("{e}") }
  }

  expect messages[0] == "the mod can't see a field named Creature.luck"
  expect messages[1].starts_with("Creature.is_hostile: the forward routine is wrong at op 1: ")
}

test "a retyped reference comes back exactly" {
  var world = village()
  ann = spawn(edit world, "Creature")
  bo = spawn(edit world, "Creature")
  write(edit world, ann, "friend", :object(bo))
  is_alone = Routine([:input, :push(:object(none)), :equal], :bool(false))
  apply(edit world, retyping("loners", "friend", is_alone, Routine.constant(:object(ann))))
  expect look(edit world, ann, "friend") == :bool(false)
  world.switch_off("loners")
  expect look(edit world, ann, "friend") == :object(bo)

  // The way back always leads to Ann, but Bo's friendship with her is a script's doing.
  write(edit world, bo, "friend", :object(ann))
  world.switch_on("loners")
  expect look(edit world, bo, "friend") == :bool(false)

  // This time it's the way back's, so the mod's value returns.
  write(edit world, bo, "friend", :bool(true))
  world.switch_off("loners")
  expect look(edit world, bo, "friend") == :object(ann)
  world.switch_on("loners")
  expect look(edit world, bo, "friend") == :bool(true)
}
