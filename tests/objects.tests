import outlive { AccessError, FieldName, Mod, Refusal, Value, World }
import /support/creatures { to_int, to_text }
import /support/shortcuts { apply, creature_field, field_named, look, spawn, write }
import ./village { schooled_magic, village }

test "a new object has its class's values, and each object has its own" {
  var world = village()
  ann = spawn(edit world, "Creature")
  bo = spawn(edit world, "Creature")
  write(edit world, ann, "name", :text("Ann"))
  write(edit world, ann, "health", :int(-3))
  expect look(edit world, ann, "name") == :text("Ann")
  expect look(edit world, ann, "health") == :int(-3)
  expect look(edit world, bo, "name") == :text("Peasant")
  expect look(edit world, bo, "health") == :int(10)
  expect world.size() == 2 and world.class_of(ann) == world.class("Creature")
}

test "each kind has its own way to read and write" {
  var world = village()
  ann = spawn(edit world, "Creature")
  world.set_text(ann, creature_field(world, "name"), "Ann")
  world.set_int(ann, creature_field(world, "level"), 4)
  world.set_float(ann, creature_field(world, "speed"), -0.25)
  world.set_bool(ann, creature_field(world, "is_hostile"), true)
  world.set_object(ann, creature_field(world, "friend"), ann)
  expect world.text(ann, creature_field(world, "name")) == "Ann"
  expect world.int(ann, creature_field(world, "level")) == 4
  expect world.float(ann, creature_field(world, "speed")) == -0.25
  expect world.bool(ann, creature_field(world, "is_hostile"))
  expect world.object(ann, creature_field(world, "friend")) == ann
}

test "a field can't be used as another kind, or on another class" {
  var world = village()
  ann = spawn(edit world, "Creature")
  name = creature_field(world, "name")
  expect world.int(ann, name) fails AccessError.wrong_kind
  expect world.set(ann, name, :int(1)) fails AccessError.wrong_kind
  expect world.get(spawn(edit world, "Item"), name) fails AccessError.wrong_class
  expect world.text(ann, name) == "Peasant"
}

test "a reference to a removed object doesn't lead to the one that takes its place" {
  var world = village()
  ann = spawn(edit world, "Creature")
  expect world.remove(ann)
  bo = spawn(edit world, "Creature")
  expect bo != ann and not world.has(ann) and world.class_of(ann) is none
  expect world.get(ann, creature_field(world, "name")) fails AccessError.gone
  expect not world.remove(ann)
  expect world.has(bo)
}

test "a name can't be used twice" {
  var world = village()
  expect world.define("Item", []) fails Refusal.class_exists("Item")
  expect world.define("Door", [("key", :int(0)), ("key", :int(1))]) fails Refusal.name_taken(
    FieldName { class: "Door", field: "key" }
  )

  expect world.class("Door") is none
}

test "a value comes out of its field as it went in" (start: Value, value: Value) {
  var world = World()
  box = world.spawn(world.define("Box", [("start", start), ("value", value)]))
  write(edit world, box, "value", value)
  for (name, before) in [("start", start), ("value", value)] {
    match (before, look(edit world, box, name)) {
      (:float(number), some(:float(after))) => expect after.bits() == number.bits()
      (_, after) => expect after == before
    }
  }
}

test "the object that was just used is still checked after a removal or a switch" {
  var world = village()
  ann = spawn(edit world, "Creature")
  apply(edit world, schooled_magic())
  mana = creature_field(world, "mana")
  level = creature_field(world, "level")
  expect world.int(ann, mana) == 10 and world.int(ann, level) == 1
  expect world.float(ann, level) fails AccessError.wrong_kind
  world.switch_off("magic")
  expect world.int(ann, mana) fails AccessError.field_is_off
  expect world.outdated_count() == 1
  expect world.int(ann, level) == 1
  expect world.remove(ann)
  expect world.int(ann, level) fails AccessError.gone
  expect world.int(ann, mana) fails AccessError.gone
  expect world.float(ann, mana) fails AccessError.wrong_kind
}

test "a class can have any number of fields" {
  var world = World(), mod = Mod("halves")
  names = List.filled_by(200, at => "{at}")
  class = world.define("Ledger", names.map(name => (name[..], Value.int(0))))
  ledger = world.spawn(class)
  for at, name in names { write(edit world, ledger, name, :int(at)) }
  retyped = each("2", "62", "63", "64", "199")
  before = field_named(world, class, retyped)
  mod.retype("Ledger", retyped, to_text(), to_int())
  apply(edit world, mod)
  for at, name in names {
    expected: Value = if name == retyped { :text(name) } else { :int(at) }
    expect look(edit world, ledger, name) == expected
  }

  expect world.int(ledger, before) fails AccessError.field_is_off
}
