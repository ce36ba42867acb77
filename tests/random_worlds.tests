// Worlds go their own ways after a load or a copy, and each is given every other's classes and
// fields. They draw on the same few names, so only a field's value tells whose it is.
import outlive { Class, Field, Mod, Routine, Value, World }
import random { Rng }
import /support/shortcuts { class_named, listed, look, toggle }

const class_names = ["Item", "Door"]

// What a script looked up, and what it found there.
data KeptClass { class: Class, name: Text }
data KeptField { field: Field, class: Text, name: Text, value: Value }

// Owner 0 is the game, and the others are mods.
fn first_value(edit rng: Rng, owner: Int) -> Value {
  if rng.chance(0.8) { :int(owner) } else { :text("{owner}") }
}

fn some_mod(edit rng: Rng) -> Mod {
  owner = rng.between(1, 3)
  var mod = Mod("{owner}")
  if rng.chance(0.2) { mod.needs("{rng.between(1, 3)}") }
  for _ in 0..rng.between(1, 2) {
    (class, field) = (class_names[rng.below(2)], "{rng.below(4)}")
    if rng.chance(0.7) {
      mod.add(class, field, Routine.constant(first_value(edit rng, owner)))
    } else {
      signed = Routine([:input, :push(:int(10.pow(owner))), :add], :int(0))
      mod.retype(class, field, signed, Routine([:input], :int(0)))
    }
  }

  mod
}

fn declare_something(edit world: World, edit rng: Rng) {
  if rng.chance(0.3) {
    var names = ["0", "1"]
    rng.shuffle(edit names)
    fields = names[..rng.between(0, 2)].map(name => (name, first_value(edit rng, 0)))
    _ = world.spawn(world.define(class_names[rng.below(2)], fields))
  } else {
    mod = some_mod(edit rng)
    if not world.mod_names().has(mod.name) { world.install(mod) }
    toggle(edit world, mod.name)
  }
}

fn family_of_worlds(edit rng: Rng) -> List<World> {
  var worlds: List<World> = [World()]
  for _ in 0..10 {
    parent = worlds[rng.below(worlds.size)]
    var world = if rng.chance(0.5) { World.load(parent.save()) } else { copy parent }

    // Many of these are refused, which changes nothing.
    for _ in 0..6 {
      declare_something(edit world, edit rng) catch _ {}
    }

    worlds.push(world)
  }

  worlds
}

fn try_class(take world: World, kept: KeptClass) {
  before = world.save()
  object = world.spawn(kept.class) catch _ {
    expect world.class(kept.name) != kept.class and world.save() == before
    expect world.objects(kept.class) == [] and world.field_names(kept.class) == []
    for name in 0..4 { expect world.field(kept.class, "{name}") is none }
    return
  }

  expect world.class(kept.name) == kept.class and listed(world, kept.name).has(object)
}

fn try_field(take world: World, class: Str, kept: KeptField, is_warm: Bool) {
  own = class_named(world, class)
  object = listed(world, class)[0]

  // A field that has just been used takes a quicker way.
  if is_warm {
    for name in world.field_names(own) { _ = look(edit world, object, name) }
  }

  before = world.save()
  value = world.get(object, kept.field) catch _ {
    expect world.set(object, kept.field, kept.value) fails _
    expect world.field(own, kept.name) != kept.field and world.save() == before
    return
  }

  expect class == kept.class and value == kept.value and world.field(own, kept.name) == kept.field
}

test "another world's class or field is refused, or means the same thing" (seed: u64) {
  set_time_limit(120s)
  var rng = random.new(seed), classes = List<KeptClass>(), fields = List<KeptField>()
  worlds = family_of_worlds(edit rng)
  for original in worlds {
    var world = copy original
    for class in world.class_names() {
      own = try world.class(class)
      classes.push_unique(KeptClass { class: own, name: class })
      for name in world.field_names(own) {
        field = try world.field(own, name)
        value = world.get(listed(world, class)[0], field)
        fields.push_unique(KeptField { field, class, name, value })
      }
    }
  }

  for world in worlds {
    for kept in classes { try_class(world, kept) }
    for class in world.class_names() {
      for kept in fields { try_field(world, class, kept, rng.chance(0.5)) }
    }
  }
}
