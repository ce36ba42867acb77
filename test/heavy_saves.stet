// Builds worlds at the limits, which are slow to load for their size, and prints what loading each
// took. README.md describes one that's slower still, under "Loading".
import outlive { Limit, Mod, Routine, World }
import /support/creatures { define_creature }
import /support/scripts { check, check_time }
import /support/shortcuts { class_named, field_named }

fn main() {
  check_roomy_worlds()
  check_oversized_worlds()
  _ = reloaded(with_many_classes(), "many needs and classes")
  _ = reloaded(at_every_limit(true), "every limit, with renames")
  _ = reloaded(at_every_limit(false), "every limit, with retypes")
}

// The limits have to leave room for these two.
fn check_roomy_worlds() {
  var world = with_hero()
  for at in 0..1000 { world.install(adding(Mod(named(at, 64)), 5 * at, 5, 64)) }
  world = reloaded(world, "1,000 mods of five fields")
  creature = class_named(world, "Creature")
  check(world.field_names(creature).size == 5004, "a field is missing")

  world = with_hero()
  for at in 0..200 { world.install(retyping(chained(at, 1), "hp")) }
  world = reloaded(world, "200 retypes in a chain")
  hp = field_named(world, creature, "hp")
  check(world.int(world.objects(creature)[0], hp) == 20, "the hp is wrong")
}

fn check_oversized_worlds() {
  check_refused(
    "1,000 retypes in a chain",
    1000,
    :mods_of_field,
    at => retyping(chained(at, 1), "hp"),
  )
  check_refused("4,000 mods in a chain", 4000, :mods, at => chained(at, 1))
  check_refused(
    "a name of 50,000 bytes",
    1,
    :name,
    at => adding(Mod(named(at, 50_000)), 0, 1000, 1),
  )
}

fn check_refused(title: Str, count: Int, limit: Limit, mod_at: fn(Int) -> Mod) {
  var world = with_hero()
  for at in 0..count {
    world.install(mod_at(at)) catch refusal {
      check(refusal == :past_limit(limit), "the refusal is wrong")
      check(reloaded(world, "{title}, cut at {at}").mod_names().size == at, "the mod is listed")
      return
    }
  }

  panic("no mod was refused")
}

fn with_many_classes() -> World {
  var world = World(), last = chained(Limit.mods.most - 1, Limit.name.most)
  for at in 0..Limit.mods.most - 1 { world.install(chained(at, Limit.name.most)) }
  for class in 0..Limit.fields.most {
    _ = world.define("{class}", [])
    last.add("{class}", "a", Routine.constant(:int(0)))
  }

  world.install(last)
  world
}

// Each mod needs all those before it, so installing it goes over all that they've declared. The
// first adds most of the fields, the next ones change the same few, and the rest add one each.
fn at_every_limit(is_renaming: Bool) -> World {
  (mod_count, long, depth) = (Limit.mods.most, Limit.name.most, Limit.mods_of_field.most)
  width = Limit.changes.most / depth
  var world = with_hero(), field_count = Limit.fields.most - 4 - (mod_count - depth)
  world.install(adding(adding(chained(0, long), 0, width, long), width, field_count - width, 16))
  for at in 1..mod_count {
    var mod = chained(at, long)
    if at >= depth {
      mod = adding(mod, field_count, 1, 16)
      field_count += 1
    } else if is_renaming {
      for name in at * width..(at + 1) * width {
        mod.rename("Creature", named(name - width, long), named(name, long))
      }
    } else {
      for field in 0..width { mod = retyping(mod, named(field, long)) }
    }

    world.install(mod)
  }

  world
}

// Switches every mod on first. A load should take about 5 s at most.
fn reloaded(take world: World, title: Str) -> World {
  for mod in world.mod_names() { world.switch_on(mod) }
  save = world.save()
  var loaded = World()
  check_time("loading {title}, {save.size / 1000} KB", 10s, () => { loaded = World.load(save) })
  loaded
}

fn with_hero() -> World {
  var world = World()
  _ = world.spawn(define_creature(edit world))
  world
}

fn named(number: Int, size: Size) -> Text { "{number}".pad_start(size, '_') }

// Returns a mod that needs the one before.
fn chained(at: Int, name_size: Size) -> Mod {
  var mod = Mod(named(at, name_size))
  if at > 0 { mod.needs(named(at - 1, name_size)) }
  mod
}

fn adding(take mod: Mod, first: Int, count: Int, name_size: Size) -> Mod {
  for at in first..first + count {
    mod.add("Creature", named(at, name_size), Routine.constant(:int(0)))
  }

  mod
}

fn retyping(take mod: Mod, field: Str) -> Mod {
  same = Routine([:input], :int(0))
  mod.retype("Creature", field, same, same)
  mod
}
