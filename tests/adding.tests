import outlive { AccessError, BadRoutine, Conflict, FieldName, Mod, Op, Refusal, Routine, World }
import /support/shortcuts { apply, creature_field, field_named, look, spawn, write }
import ./village { schooled_magic, village }

test "an added field starts from the object's own fields, as they were when the mod came on" {
  var world = village()
  ann = spawn(edit world, "Creature")
  write(edit world, ann, "level", :int(4))
  apply(edit world, schooled_magic())
  write(edit world, ann, "level", :int(5))
  expect look(edit world, ann, "mana") == :int(40)
  expect look(edit world, spawn(edit world, "Creature"), "mana") == :int(10)
}

test "a mod's fields are hidden while it's off, and come back as they were" {
  var world = village()
  ann = spawn(edit world, "Creature")
  apply(edit world, schooled_magic())
  write(edit world, ann, "school", :text("fire"))
  mana = creature_field(world, "mana")

  world.switch_off("magic")
  expect not world.is_on("magic") and look(edit world, ann, "mana") is none
  expect world.int(ann, mana) fails AccessError.field_is_off
  write(edit world, ann, "level", :int(9))
  expect world.int(ann, mana) fails AccessError.field_is_off

  world.switch_on("magic")
  expect world.int(ann, mana) == 10 and look(edit world, ann, "school") == :text("fire")
}

test "an object meets a mod even if nothing touches it, but not if it was made afterward" {
  var world = village()
  ann = spawn(edit world, "Creature")
  apply(edit world, schooled_magic())
  world.switch_off("magic")
  bo = spawn(edit world, "Creature")
  for each_one in [ann, bo] { write(edit world, each_one, "level", :int(7)) }
  world.switch_on("magic")
  expect look(edit world, ann, "mana") == :int(10) and look(edit world, bo, "mana") == :int(70)
}

test "references lead to the same objects, whichever of them is converted first" {
  var world = village()
  ann = spawn(edit world, "Creature")
  bo = spawn(edit world, "Creature")
  write(edit world, ann, "friend", :object(bo))
  write(edit world, bo, "friend", :object(ann))
  var pets = Mod("pets")
  pets.add("Creature", "master", Routine([:field("friend")], :object(none)))
  apply(edit world, pets)

  (first, second) = each((ann, bo), (bo, ann))
  expect look(edit world, first, "master") == :object(second)
  expect look(edit world, second, "friend") == :object(first)
}

test "two mods that add one name can take turns, and each keeps its own data" {
  var world = village()
  ann = spawn(edit world, "Creature")
  apply(edit world, schooled_magic())
  var rival = Mod("rival")
  rival.add("Item", "charge", Routine.constant(:int(0)))
  rival.add("Creature", "mana", Routine.constant(:float(0.5)))
  world.install(rival)

  name = FieldName { class: "Creature", field: "mana" }
  expect world.switch_on("rival") fails Refusal.conflict(Conflict {
    name,
    first: "magic",
    second: "rival",
    clash: :same_name,
  })

  expect not world.is_on("rival") and look(edit world, spawn(edit world, "Item"), "charge") is none

  world.switch_off("magic")
  world.switch_on("rival")
  expect look(edit world, ann, "mana") == :float(0.5)
  world.switch_off("rival")
  world.switch_on("magic")
  expect look(edit world, ann, "mana") == :int(10)
}

test "a mod with a mistake isn't installed, and can be once that's mended" {
  var world = village()
  var ghost = schooled_magic()
  var twice = schooled_magic()
  var unsound = schooled_magic()
  ghost.add("Ghost", "chill", Routine.constant(:int(1)))
  expect world.install(ghost) fails Refusal.no_such_class("Ghost")

  twice.add("Item", "weight", Routine.constant(:int(1)))
  expect world.install(twice) fails Refusal.name_taken(FieldName { class: "Item", field: "weight" })

  unsound.add("Item", "price", Routine([:field("weight"), :add], :int(0)))
  name = FieldName { class: "Item", field: "price" }
  expect world.install(unsound) fails Refusal.bad_routine(BadRoutine {
    name,
    role: :first,
    at: 1,
    flaw: :too_few_operands,
  })

  expect world.install(Mod("")) fails Refusal.unnamed_mod
  expect world.switch_on("magic") fails Refusal.not_installed("magic")
  expect world.switch_off("magic") fails Refusal.not_installed("magic")
  apply(edit world, schooled_magic())
  expect world.install(Mod("magic")) fails Refusal.mod_exists("magic")
}

test "a class with no fields can gain one, and lose it again" {
  var world = village(), names = Mod("names")
  rock = world.spawn(world.define("Rock", []))
  names.add("Rock", "name", Routine.constant(:text("Boulder")))
  apply(edit world, names)
  expect look(edit world, rock, "name") == :text("Boulder")
  world.switch_off("names")
  expect world.catch_up() == 1 and look(edit world, rock, "name") is none
  expect world.remove(rock)
}

test "objects don't share a text that was made from different references" {
  var world = village(), gossip = Mod("gossip")
  [ann, bo] = List.filled_by(2, _ => spawn(edit world, "Creature")) else panic("there are two")
  write(edit world, ann, "friend", :object(bo))
  write(edit world, bo, "friend", :object(ann))
  likes_ann = Routine([:field("friend"), :push(:object(ann)), :equal, :to_text], :text(""))
  gossip.add("Creature", "likes_ann", likes_ann)
  apply(edit world, gossip)
  expect look(edit world, ann, "likes_ann") == :text("false")
  expect look(edit world, bo, "likes_ann") == :text("true")
}

test "min and max choose an operand, the left one beside a NaN, but a sum has to be finite" {
  var world = World(), mod = Mod("sums")
  (one, nan, inf) = (1.0, 0.0 / 0.0, F64.infinity())
  class = world.define("Orb", [("one", :float(one)), ("nan", :float(nan)), ("inf", :float(inf))])
  orb = world.spawn(class)
  cases: List<(Str, Str, Op, F64)> = [
    ("nan", "one", :min, nan),
    ("one", "nan", :min, one),
    ("one", "nan", :max, one),
    ("one", "inf", :max, inf),
    ("one", "inf", :add, -1.0),
  ]
  for at, (left, right, op, _) in cases {
    mod.add("Orb", "{at}", Routine([:field(left), :field(right), op], :float(-1.0)))
  }

  apply(edit world, mod)
  for at, (_, _, _, expected) in cases {
    expect world.float(orb, field_named(world, class, "{at}")).bits() == expected.bits()
  }
}
