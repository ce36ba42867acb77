// Resets mods among a million Creatures, and checks what that costs.
import outlive { Field, Mod, Object, Routine, World }
import random
import unix { Process }
import /support/creatures { define_creature, magic, making_float, wounds }
import /support/scripts { check, check_time, report }
import /support/shortcuts { apply, class_named, creature_field, field_named, listed }

const count = 1_000_000

fn main() {
  // This goes by the program's peak memory, so it has to come first.
  check_texts()
  check_magic_and_wounds()
  check_waiting_mods_that_are_off()
  check_waiting_mods_that_read_hp()
  check_many_switches()
}

fn check_texts() {
  var world = World()
  creature = define_creature(edit world)
  objects = List.filled_by(count, _ => world.spawn(creature))
  name = creature_field(world, "name")
  peaks = [56, 52, 48, 44].map(size => {
    (mod, text) = ("{size}", "a".repeat(size))
    world.install(adding_five(mod, Routine.constant(:text(""))))
    world.switch_on(mod)
    fields = added_fields(world)
    for object in objects {
      for added in fields { world.set_text(object, added, text) }
    }

    world.set_text(objects[0], name, "Ann")
    world.switch_off(mod)
    reset(edit world, mod, "texts of {size} bytes")
    :ok(_, _, peak) = Process.resource_usage() else panic("the peak memory is unknown")
    peak / 1_000_000
  })

  report("peak memory after each, in MB", "{peaks}")
  check(peaks[3] * 3 <= peaks[0] * 4, "the texts' memory wasn't freed")
  check(objects[..2].map(object => world.text(object, name)) == ["Ann", "ab"], "a name is wrong")
}

fn check_magic_and_wounds() {
  var world = World()
  creature = define_creature(edit world)
  (hero, _) = (world.spawn(creature), world.spawn(creature))
  for mod in [magic(), wounds()] { world.install(mod) }
  for mod in world.mod_names() { world.switch_on(mod) }
  (health, mana) = (field_named(world, creature, "health"), field_named(world, creature, "mana"))
  world.set_float(hero, health, 12.75)
  world.set_int(hero, mana, 33)
  for mod in world.mod_names() { world.switch_off(mod) }
  hp = field_named(world, creature, "hp")
  for _ in 0..count - 2 { _ = world.spawn(creature) }
  (creatures, size) = (world.objects(creature), world.save().size)

  world.switch_on("magic")
  for object in creatures { world.set_int(object, mana, 1_000_000) }
  world.switch_off("magic")
  check(creatures.sum(object => world.int(object, hp)) == 19_999_992, "the hp is wrong")
  reset(edit world, "magic", "nothing to convert back")
  check_save_size(world, size)
  world.switch_on("magic")
  check(creatures.sum(object => world.int(object, mana)) == 30_000_000, "the mana is wrong")

  // This time every object has a value that has yet to be converted back.
  with_mana = world.save().size
  world.switch_on("wounds")
  for object in creatures { world.set_float(object, health, 7.5) }
  world.switch_off("wounds")
  reset(edit world, "wounds", "every value to convert back")
  check_save_size(world, with_mana)
  world.switch_on("wounds")
  check(creatures.all(object => world.float(object, health) == 7.0), "the health is wrong")
}

// `size` is that of a save without the data of the mod that was reset.
fn check_save_size(world: World, size: Size) {
  check((world.save().size - size).abs() < size / 100, "the data still takes room")
}

fn check_waiting_mods_that_are_off() {
  var world = after_resetting_wounds("level", false)
  hero = listed(world, "Creature")[0]
  world.set_int(hero, creature_field(world, "level"), 5)
  world.switch_on("0")
  check(world.int(hero, creature_field(world, "hp")) == 12, "the hp is wrong")
  check(added_ints(edit world, hero) == List.filled(5, 30), "a first value is wrong")
  world.switch_on("wounds")
  check(world.float(hero, creature_field(world, "hp")) == 12.0, "the hp wasn't forgotten")
}

fn check_waiting_mods_that_read_hp() {
  var world = after_resetting_wounds("hp", true)
  [hero, second, ..] = listed(world, "Creature") else panic("there are a million")
  world.set_int(hero, creature_field(world, "hp"), 5)
  check(added_ints(edit world, hero) == List.filled(200, 120), "a first value is wrong")
  check(added_ints(edit world, second) == List.filled(200, 200), "a first value is wrong")
}

// Every Creature is waiting for 200 first values, which are each ten times the `source` field.
fn after_resetting_wounds(source: Str, leaves_mods_on: Bool) -> World {
  var world = World()
  creature = define_creature(edit world)
  apply(edit world, making_float(Mod("wounds"), "hp"))
  for _ in 0..count { _ = world.spawn(creature) }
  world.set_float(listed(world, "Creature")[0], creature_field(world, "hp"), 12.75)

  tenfold = Routine([:field(source), :push(:int(10)), :multiply], :int(0))
  for mod in 0..40 {
    world.install(adding_five("{mod}", tenfold))
    world.switch_on("{mod}")
    if not leaves_mods_on { world.switch_off("{mod}") }
  }

  world.switch_off("wounds")
  size = world.save().size
  reset(edit world, "wounds", "40 mods waiting for {source}")
  save = world.save()
  check(save.size <= size, "the save has grown")
  World.load(save)
}

fn check_many_switches() {
  var world = World(), objects = List<Object>(), rng = random.new(1)
  creature = define_creature(edit world)
  level = creature_field(world, "level")
  for mod in 0..400 {
    world.install(adding_five("{mod}", Routine.constant(:int(0))))
  }

  for switch in 0..800 {
    for _ in 0..1250 { objects.push(world.spawn(creature)) }
    if switch < 400 { world.switch_on("{switch}") } else { world.switch_off("{switch - 400}") }
    for _ in 0..1000 { _ = world.int(objects[rng.below(objects.size)], level) }
  }

  reset(edit world, "0", "after 800 switches")
  _ = world.catch_up()
  reset(edit world, "1", "after catching up")
  check(objects.sum(object => world.int(object, level)) == 3 * count, "the levels are wrong")
}

// It should take about a second at most.
fn reset(edit world: World, mod: Str, title: Str) { check_time(title, 2s, () => world.reset(mod)) }

fn adding_five(name: Str, first: Routine) -> Mod {
  var mod = Mod(name)
  for at in 0..5 { mod.add("Creature", "{name}.{at}", first) }
  mod
}

// The fields that the mods which are on have added to the game's four.
fn added_fields(world: World) -> List<Field> {
  world.field_names(class_named(world, "Creature"))[4..].map(name => creature_field(world, name))
}

fn added_ints(edit world: World, object: Object) -> List<Int> {
  added_fields(world).map(added => world.int(object, added))
}
