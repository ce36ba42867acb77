// These look inside a World. The tests of what its users see are in tests/.
import random
import /support/creatures { to_int, to_text }
import /support/shortcuts { field_named }
import ./columns { Column }
import ./memo { max_entries }
import ./tests/random_play { play, play_in_crowd }
import ./tests/tangles { tangled_world }
import ./texts { is_counted }

test "a text is freed when it's overwritten, and when its object is removed" {
  var world = World()
  sign = world.define("Sign", [("words", :text("Keep out"))])
  words = field_named(world, sign, "words")
  gate = world.spawn(sign)
  for count in 0..5 { world.set_text(gate, words, "{count} days without a dragon") }
  expect world.texts.size == 1
  expect world.remove(gate)
  expect world.texts.size == 0
}

// A world with one Sign, and a mod, not yet on, that retypes its field and adds one.
fn world_with_sign() -> (World, Object) {
  var world = World(), mod = Mod("labels")
  sign = world.define("Sign", [("miles", :int(3))])
  mod.retype("Sign", "miles", to_text(), to_int())
  mod.add("Sign", "label", Routine([:field("miles"), :push(:text(" miles")), :join], :text("")))
  world.install(mod)
  object = world.spawn(sign)
  (world, object)
}

test "layouts don't pile up as a mod is switched off and on" {
  (start, _) = world_with_sign()
  var world = copy start
  for _ in 0..50 {
    world.switch_on("labels")
    _ = world.catch_up()
    world.switch_off("labels")
    _ = world.catch_up()
  }

  expect world.layouts.all.size <= 3
}

test "no text outlives the objects that held it, whatever mods came and went" (seed: u64) {
  played = play(seed, reload_chance: each(0.0, 0.03), reset_chance: each(0.0, 0.2))
  var world = copy played.late
  for object in played.objects { expect world.remove(object) }
  expect world.texts.size == 0
}

test "once every mod has been reset, no page, layout or text is left for any" (seed: u64) {
  played = play(seed)
  var world = copy played.late
  world.switch(Set(), world.classes.values())
  for mod in world.mod_names() { world.reset(mod) }

  var held = Set<Int>()
  for class, state in world.layouts.classes {
    for slot in state.slots.all {
      if slot.is_apart() {
        expect [slot, slot.wide()].all(its => world.rows.written_pages(u32(class), its) == [])
        expect state.layouts.all(id => not world.layouts.all[id].columns.has(slot.column))
      } else if slot.kind == :text {
        held.extend(world.rows.objects(u32(class)).map(object => world.rows.word(object, slot)))
      }
    }
  }

  expect world.texts.size == held.count(id => is_counted(id))
}

// Each class gets a text field named for the mod, which starts by sharing the game's text.
fn noting(name: Str, classes: [Str]) -> Mod {
  var mod = Mod(name)
  for class in classes { mod.add(class, name, Routine([:field("name")], :text(""))) }
  mod
}

test "a reset frees texts of any size from among others, which stay as they were" (seed: u64) {
  set_time_limit(120s)
  var world = World(), rng = random.new(seed)
  classes = ["Sign", "Book"]
  for name in classes {
    class = world.define(name, [("name", :text("ab")), ("age", :int(1))])
    for _ in 0..30 { _ = world.spawn(class) }
  }

  for round in 0..3 {
    (mod, other, size) = ("reset {round}", "kept {round}", rng.below(100))
    for name in [mod, other] {
      world.install(noting(name, classes))
      world.switch_on(name)
    }

    for object in world.all_objects() {
      class = try world.class_of(object)
      for name in ["name", mod, other] {
        if name != mod and rng.chance(0.8) { continue }
        world.set_text(object, try world.field(class, name), "{rng.below(1000)}".pad_end(size))
      }
    }

    expect world.remove(world.all_objects()[rng.below(world.size())])
    var untouched = copy world
    for name in [mod, other] { world.switch_off(name) }
    world.reset(mod)

    // A loaded world has only the texts that are held. A little may be left over, in
    // proportion to those and to the cells that refer to them.
    needed = try bytes.memory_size(World.load(world.save()).texts)
    cells = 60 * (round + 2)
    expect (try bytes.memory_size(world.texts)) - needed <= (needed + 4 * cells) / 2

    world.switch_on(other)
    for object in world.all_objects() {
      class = try world.class_of(object)
      for name in world.field_names(class) {
        field = try world.field(class, name)
        expect world.get(object, field) == untouched.get(object, field)
      }
    }
  }

  for object in world.all_objects() { expect world.remove(object) }
  expect world.texts.size == 0
}

// A made-up world, and each of the mods that could be reset there.
fn at_the_menu(seed: u64) -> (World, List<Text>) {
  world = if each(true, false) {
    tangled_world(seed *% 16 +% u64(each(0..16)))
  } else {
    play(seed, reset_chance: 0.03).late
  }

  (world, world.mod_names().filter(mod => not world.is_on(mod)))
}

fn World.all_objects(self) -> List<Object> { @classes.values().flat_map(class => @objects(class)) }

fn World.held(self, object: Object) -> [Size] { @layouts.all[@rows.layout(object)].columns }

test "a reset gives no object a column that it didn't have, nor makes room for one" (seed: u64) {
  set_time_limit(120s)
  (before, mods) = at_the_menu(seed)
  for mod in mods {
    var world = copy before, held = Set<(u32, Size)>()
    world.reset(mod)
    for object in world.all_objects() {
      expect world.held(object).all(column => before.held(object).has(column))
      held.extend(world.held(object).map(column => (object.class, column)))
    }

    expect world.outdated_count() == before.outdated_count()
    for _, Class { index, .. } in world.classes {
      for slot in world.layouts.classes[index].slots.all {
        expect held.has((index, slot.column))
          or world.rows.written_pages(index, slot).size
            <= before.rows.written_pages(index, slot).size
      }
    }
  }
}

// What an object keeps in a column, even a hidden one, and whether that's the original.
fn World.peek(self, object: Object, column: Size) -> (Value, Bool) {
  slot = @layouts.classes[object.class].slots.all[column]
  value: Value = match slot.kind {
    :int | :bool => :int(@rows.word(object, slot))
    :float => :int(@rows.pair(object, slot))
    :text => :text(@texts.get(@rows.word(object, slot)))
    :object => :object(@rows.reference(object, slot))
  }

  (value, @rows.is_original(object, slot))
}

test "an object that waits through a reset ends up as if it had been converted first" (seed: u64) {
  set_time_limit(120s)
  (before, mods) = at_the_menu(seed)
  for first in 0..mods.size {
    var waiting = copy before, at_once = copy before
    _ = at_once.catch_up()
    for mod in mods[first..] {
      waiting.reset(mod)
      at_once.reset(mod)
      var late = World.load(waiting.save())
      _ = late.catch_up()
      for object in late.all_objects() { expect_alike(late, at_once, object) }
    }
  }
}

fn expect_alike(late: World, at_once: World, object: Object) {
  expect late.held(object).all(column => at_once.held(object).has(column))
  for column in at_once.held(object) {
    (value, is_original) = at_once.peek(object, column)
    if late.held(object).has(column) {
      expect late.peek(object, column) == (value, is_original)
    } else {
      // Such a value is converted afresh before anything reads it.
      expect at_once.schemas[object.class].columns[column].origin is :retype(_) and not is_original
    }
  }
}

test "retypes give the model's fields in a world whose trail predicts each frame" {
  set_time_limit(120s)
  played = play_in_crowd(u64(each(1..=8)))
  expect played.model.changes(played.model.on).any(change => change is :retype(_))
  expect not played.late.trail.is_lost() and not played.late.page_trail.is_lost()
}

test "a large world gives the model's fields through saves and loads" {
  set_time_limit(120s)
  expect play_in_crowd(u64(each(1..=3)), reloads: true).late.size() == 401
}

// plan_laws.stet takes these for granted, as `is_forest`, `is_sound` and `follows`.
test "columns and layouts are as the laws about plans suppose" (seed: u64) {
  var world = copy play(seed, reset_chance: each(0.0, 0.2)).late
  for class in 0..world.schemas.size {
    columns = copy world.schemas[class].columns
    for at, column in columns {
      expect column.sources().all(source => source < at)
      expect column.root
        == if column.origin is :retype(retype) { columns[retype.parent].root } else { at }
    }

    for id in copy world.layouts.classes[class].layouts {
      expect_sound(world.layouts.all[id], columns)
      if not world.layouts.is_outdated(id) and id != world.layouts.classes[class].blank { continue }

      world.plan_route(id)
      from = world.layouts.all[id]
      target = world.layouts.all[(from.route else panic("it was just planned")).target]
      expect_sound(target, columns)
      last_live = world.layouts.classes[class].last_live
      expect world.fields[class].values().all(column => target.newest.has(column))
      expect from.columns.all(column => target.columns.has(column))
      expect target.newest.all(
        column => from.newest.has(column) or last_live[column] >= from.version
      )
    }
  }
}

fn expect_sound(layout: Layout, columns: [Column]) {
  roots = layout.columns.filter(column => columns[column].root == column)
  expect layout.newest.map(column => columns[column].root).sorted() == roots
  expect layout.newest.all(column => layout.columns.has(column))
  for column in layout.columns {
    if columns[column].origin is :retype(retype) { expect layout.columns.has(retype.parent) }
  }
}

test "objects share a routine's text, until its memo is full" {
  var world = World(), mod = Mod("labels")
  sign = world.define("Sign", [("miles", :int(3))])
  miles = field_named(world, sign, "miles")
  signs = List.filled_by(max_entries + 20, _ => world.spawn(sign))
  for at, object in signs { world.set_int(object, miles, max(at, 10)) }
  mod.add("Sign", "label", Routine([:field("miles"), :to_text], :text("")))
  world.install(mod)
  world.switch_on("labels")
  label = field_named(world, sign, "label")
  for at, object in signs { expect world.text(object, label) == "{max(at, 10)}" }
  expect world.texts.size == 10
}
