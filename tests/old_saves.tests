// Players keep their saves, so a file here is never written again. saved/ only covers the saved
// types, and wouldn't notice a change to how columns, constants or pages are numbered.
import outlive { Value, World }
import /support/shortcuts { listed, look, spawn }

// Of four Creatures, the last was removed. wounds and scars share a retype of hp, and titles needs
// wounds. Those two came on and went off. The first Creature was touched after each switch, the
// second while they were on, and the third never.
const format_1: [u8] = embed "golden/format-1.save"

test "a save of each format still loads" {
  var world = World.load(each(format_1, format_2))
  expect world.mod_names() == ["wounds", "scars", "titles"] and world.outdated_count() == 2
  for mod in world.mod_names() { world.switch_on(mod) }

  home = Value.object(try world.find("0.0.1"))
  ann: List<Value> = [
    :text("Ann"),
    :float(12.75),
    :bool(true),
    home,
    :text("foe"),
    :text("Sir Ann"),
  ]
  peasant: List<Value> = [
    :text("Peasant"),
    :float(20.0),
    :bool(false),
    home,
    :text("friend"),
    :text("Sir Peasant"),
  ]
  names = ["name", "health", "is_hostile", "home", "side", "title"]
  expect listed(world, "Creature")
      .map(object => names.filter_map(name => look(edit world, object, name)))
    == [ann, peasant, peasant]
  expect spawn(edit world, "Creature").id() == "1.3.3"
}

test "its mods can be reset, and each counts as having data" {
  var world = World.load(format_1)
  ann = try world.find("1.0.1")
  world.reset("wounds")
  (is_scars_reset, health) = each((false, 12.75), (true, 12.0))
  if is_scars_reset { world.reset("scars") }
  world.switch_on("wounds")
  expect look(edit world, ann, "hp") == :float(health)
}

// The version that brought resets added to its saves, but kept the first format's number. wounds
// and scars share a retype of hp, and only wounds has been on. The hero's 12.75 has yet to go back.
const format_1_with_resets: [u8] = embed "golden/format-1-with-resets.save"

// Every version refuses a number that it doesn't know as that, before it looks any further.
fn format_of(save: [u8]) -> u32? { save.le32(8) }

test "a save from the first version with resets loads, and is saved again in a new format" {
  var world = World.load(format_1_with_resets)
  hero = try world.find("0.0.1")
  if each(true, false) { expect look(edit world, hero, "hp") == :int(12) }
  world.reset("wounds")
  world.switch_on("wounds")
  expect look(edit world, hero, "hp") == :float(12.0)
  expect world.save().starts_with(format_1[..8]) and format_of(world.save()) != 1
}

// This has the same world as `format_1`.
const format_2: [u8] = embed "golden/format-2.save"

// If this fails after a change to what's saved, give the format a new number, and add a file here.
test "a save only has a format's number if it's just what the first version of that format wrote" {
  first_of_each = [format_1, format_2]
  current = first_of_each.first_where(save => format_of(save) == format_of(World().save()))
  expect current is some(save) and World.load(save).save() == save
}
