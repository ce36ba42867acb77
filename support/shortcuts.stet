// Short ways for tests and scripts to use a world, which go by names.
import outlive { Class, Field, Mod, Object, Value, World }
import random { Rng }

pub type Missing = class(Text) | field(Text) | object

pub fn class_named(world: World, name: Str) -> Class {
  world.class(name) else fail Missing.class(name)
}

pub fn field_named(world: World, class: Class, name: Str) -> Field {
  world.field(class, name) else fail Missing.field(name)
}

pub fn creature_field(world: World, name: Str) -> Field {
  field_named(world, class_named(world, "Creature"), name)
}

pub fn spawn(edit world: World, class: Str) -> Object { world.spawn(class_named(world, class)) }

pub fn listed(world: World, class: Str) -> List<Object> { world.objects(class_named(world, class)) }

// Returns none if the object has no field of that name.
pub fn look(edit world: World, object: Object, name: Str) -> Value? {
  world.get(object, try world.field(try world.class_of(object), name))
}

pub fn write(edit world: World, object: Object, name: Str, value: Value) {
  class = world.class_of(object) else fail Missing.object
  world.set(object, field_named(world, class, name), value)
}

pub fn apply(edit world: World, mod: Mod) {
  world.install(mod)
  world.switch_on(mod.name)
}

pub fn toggle(edit world: World, mod: Str) {
  if world.is_on(mod) { world.switch_off(mod) } else { world.switch_on(mod) }
}

// Returns false if the switch is refused.
pub fn try_toggle(edit world: World, mod: Str) -> Bool {
  toggle(edit world, mod) catch _ { return false }
  true
}

pub fn pick<T: Copy + Owned>(edit rng: Rng, items: [T]) -> T { items[rng.below(items.size)] }
