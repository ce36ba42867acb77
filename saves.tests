// Saves that have a good seal around a body that no world wrote.
import random { Rng }
import sim
import /support/creatures { needing, renaming }
import /support/shortcuts { apply, listed, look, spawn, write }
import ./listings { Line, Listing }
import ./tests/random_play { play }
import ./tests/village { schooled_magic, village }

fn load_forged(saved: SavedWorld) -> World { World.load(seal(bytes.encode(saved))) }

// Of three Creatures, the second has been removed. Only the first two mods are on.
fn saved_village() -> SavedWorld {
  var world = village()
  apply(edit world, schooled_magic())
  apply(edit world, needing(renaming("spirits", "mana", "spirit"), "magic"))
  world.install(needing(renaming("auras", "mana", "aura"), "magic"))
  creatures = List.filled_by(3, _ => spawn(edit world, "Creature"))
  expect world.remove(creatures[1])
  world.saved()
}

fn flagging(code: [Line]) -> SavedMod {
  listing = Listing { code, otherwise: 0, constants: [:bool(true)], names: [] }
  var changes = Map<Text, List<mods.Change>>()
  changes["Item"] = [:add("flag", listing)]
  SavedMod { name: "flags", needed: [], changes, is_on: false }
}

test "a save with a bad or overlong routine is refused" {
  var saved = saved_village()
  longest = [Line.push(0)] + List.filled(9999, Line.apply(:invert))
  saved.mods.push(flagging(longest))
  saved.classes[1].layouts.last_live.push(0)
  saved.classes[1].rows.columns.push([])
  expect load_forged(saved).mod_names().size == 4

  bad: List<List<Line>> = [longest + [:apply(:invert)], [:push(0), :skip(-2)], [:apply(:add)], []]
  for code in bad {
    saved.mods[3] = flagging(code)
    expect load_forged(saved) fails BadSave.damaged
  }
}

test "a save whose mods conflict or lack their needs is refused" {
  var saved = saved_village()
  match each(0..4) {
    0 => saved.mods[2].is_on = true
    1 => saved.mods[0].is_on = false
    2 => saved.mods[0].needed = ["spirits"]
    else => saved.mods[1].needed.push("nothing")
  }

  expect load_forged(saved) fails BadSave.damaged
}

test "a save is refused if a mod that's on, or that a used one needs, is said to be unused" {
  var saved = saved_village()
  if each(true, false) {
    saved.mods[1].is_used = false
  } else {
    saved.mods.push(SavedMod { name: "halos", needed: ["auras"], changes: Map(), is_on: false })
  }

  expect load_forged(saved) fails BadSave.damaged
}

test "a save that's past a limit is refused" {
  var saved = saved_village()
  for at in 0..1021 {
    saved.mods.push(SavedMod { name: "{at}", needed: [], changes: Map(), is_on: false })
  }

  expect load_forged(saved).mod_names().size == 1024
  if each(true, false) {
    saved.mods.push(SavedMod { ..saved.mods[3], name: "more" })
  } else {
    saved.classes[1].name = "a".repeat(129)
  }

  expect load_forged(saved) fails BadSave.past_limit
}

test "a save can't get around the limits by repeating a mod" {
  var saved = saved_village()
  saved.mods.push(saved.mods[0])
  expect load_forged(saved) fails BadSave.damaged
}

test "a save whose rows don't fit their class is refused" {
  var saved = saved_village()
  edit rows = saved.classes[0].rows
  match each(0..12) {
    0 => rows.generations[0] = 2
    1 => rows.emptied = [3]
    2 => (rows.emptied, rows.layouts) = ([1, 1], [0])
    3 => rows.layouts = [0]
    4 => rows.layouts[0] = 1
    5 => _ = rows.columns.pop()
    6 => rows.columns[1] = []
    7 => _ = rows.columns[1][0].words.pop()
    8 => rows.columns[4][0].words[0] = 2
    9 => rows.columns[5][0].words[2] = -1
    10 => rows.columns[6][0].number = 0xffff_ffff
    else => rows.columns[6] = rows.columns[6] + rows.columns[6]
  }

  expect load_forged(saved) fails BadSave.damaged
}

test "a text that a save leaves out can still be read" {
  var world = World(), mod = Mod("labels")
  sign = world.spawn(world.define("Sign", [("miles", :int(3))]))
  mod.add("Sign", "label", Routine([:field("miles"), :to_text], :text("?")))
  apply(edit world, mod)
  _ = world.catch_up()
  var saved = world.saved()
  saved.classes[0].rows.columns[1] = []
  world = load_forged(saved)
  expect look(edit world, sign, "label") == :text("")
}

test "a row that has had its last object stays retired through a save" {
  var saved = saved_village()
  saved.classes[0].rows.generations[0] = 0xffff_ffff
  var world = load_forged(saved)
  expect world.remove(try world.find("0.0.4294967295"))
  world = World.load(world.save())
  expect List.filled_by(2, _ => spawn(edit world, "Creature").id()) == ["0.1.3", "0.3.1"]
}

// The bytes that it takes to load a body, or to refuse it.
fn bytes_to_load(body: [u8]) -> Int {
  save = seal(body)
  sim.bytes_allocated(() => {
    _ = World.load(save) catch _ {}
  })
}

test "claiming a huge count anywhere takes no memory" {
  body = bytes.encode(saved_village())

  // Each starts some kind of list, and says that its count is in the next four bytes.
  starts: List<List<u8>> = [[91], [123], [155], [187], [219], [235, 27], [239, 27]]
  for at in 0..body.size {
    for start in starts {
      expect bytes_to_load(body[..at] + start + [0, 0, 0, 64] + body[at + 1..]) < 1_000_000
    }
  }
}

test "nor does claiming many rows of a wide class, without their values" {
  var world = World()
  names = List.filled_by(1000, at => "{at}")
  _ = world.spawn(world.define("Ledger", names.map(name => (name[..], Value.int(0)))))
  var saved = world.saved()
  edit rows = saved.classes[0].rows
  (rows.generations, rows.layouts) = (List.filled(100_000, u32(1)), List.filled(100_000, u32(0)))
  for edit pages in rows.columns { pages.clear() }
  expect bytes_to_load(bytes.encode(saved)) < 20_000_000
}

// Made-up forgeries

// Changes a byte or a few, mostly by a little, since that often leaves a body that can be read.
fn tamper(edit body: List<u8>, edit rng: Rng) {
  for _ in 0..rng.between(1, 3) {
    change = if rng.chance(0.8) { rng.between(-3, 3) } else { rng.below(256) }
    body[rng.below(body.size)] +%= u8.wrap(change)
  }
}

// Changes what a class's rows are said to hold, and what's said to have happened since.
fn SavedClass.tamper(edit self, edit rng: Rng) {
  if @rows.layouts.is_empty() { return }
  column = Size(rng.below(@rows.columns.size))
  version = rng.below(@layouts.version + 1)
  position = rng.below(@layouts.in_use.size)
  edit layout = @layouts.in_use[position]
  match rng.below(7) {
    0 => layout.version = version
    1 => layout.newest[rng.below(layout.newest.size)] = column
    2 => {
      layout.columns = (layout.columns + [column]).sorted()
      if rng.chance(0.5) { layout.newest.push(column) }
    }
    3 => {
      layout.columns.retain(other => other != column)
      layout.newest.retain(other => other != column)
    }
    4 => @layouts.last_live[column] = version
    5 => @rows.layouts[rng.below(@rows.layouts.size)] = u32(position)
    else => @rows.columns[column].clear()
  }
}

// Uses every field with many choices of mods, resets some, reloads, and removes every object.
fn exercise(take world: World, edit rng: Rng) {
  has_resets = rng.chance(0.5)
  for _ in 0..6 {
    for class in world.class_names() {
      for object in listed(world, class) + [spawn(edit world, class)] {
        if rng.chance(0.5) { rewrite_fields(edit world, object) }
      }
    }

    for mod in world.mod_names() {
      {
        if rng.chance(0.5) { world.switch_on(mod) } else { world.switch_off(mod) }
      } catch _ {}
    }

    for mod in world.mod_names() {
      if has_resets and not world.is_on(mod) and rng.chance(0.3) { world.reset(mod) }
    }
  }

  world = World.load(world.save())
  waiting = world.outdated_count()
  expect world.catch_up() == waiting
  for class in world.class_names() {
    for object in listed(world, class) { expect world.remove(object) }
  }

  expect world.size() == 0
}

fn rewrite_fields(edit world: World, object: Object) {
  for name in world.field_names(world.class_of(object) else panic("it was just listed")) {
    value = look(edit world, object, name) else panic("the field was just listed")
    write(edit world, object, name, value)
    if value is :object(some(other)) { _ = look(edit world, other, name) }
  }
}

test "a forged save is refused, or loads as a world that goes on working" (seed: u64) {
  set_time_limit(120s)
  var rng = random.new(seed)
  saved = play(seed).late.saved()
  for _ in 0..20 {
    var body = bytes.encode(saved), forged = copy saved
    tamper(edit body, edit rng)
    for _ in 0..rng.between(1, 4) { forged.classes[rng.between(1, 2)].tamper(edit rng) }
    if rng.chance(0.2) {
      forged.mods[rng.below(forged.mods.size)].is_used = rng.chance(0.5)
    }

    for save in [seal(body), seal(bytes.encode(forged))] {
      world = World.load(save) catch :damaged { continue }
      exercise(world, edit rng)
    }
  }
}
