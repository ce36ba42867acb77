// Made-up worlds whose mods all crowd around one field. They share retypes, stack them, and read
// the field behind them, far more often than those of random_play.tests do.
import outlive { Mod, Op, Routine, World }
import random { Rng }
import /support/shortcuts { try_toggle, write }

// Both ways lose something, so a hidden value shows whether it has been brought in line.
fn halving(input: Op) -> Routine { Routine([input, :push(:int(2)), :divide], :int(0)) }

fn some_mod(edit rng: Rng, number: Int) -> Mod {
  var mod = Mod("{number}"), fields: List<Text> = ["hp"]
  if number > 0 and rng.chance(0.5) {
    other = rng.below(number)
    mod.needs("{other}")
    fields.push("{other}")
  }

  adds_at = rng.below(3)
  for at in 0..3 {
    field = fields[rng.below(fields.size)]
    if at == adds_at {
      mod.add(
        "Creature",
        mod.name,
        halving(if rng.chance(0.5) { :field(field) } else { :push(:int(8)) }),
      )
      fields.push(mod.name)
    } else if rng.chance(0.5) {
      mod.retype("Creature", field, halving(:input), halving(:input))
    }
  }

  mod
}

// Its objects have been left behind at many moments, each just after a write.
pub fn tangled_world(seed: u64) -> World {
  var world = World(), rng = random.new(seed)
  creature = world.define("Creature", [("hp", :int(1000))])
  objects = List.filled_by(12, _ => world.spawn(creature))
  mod_count = rng.between(3, 5)
  for number in 0..mod_count { world.install(some_mod(edit rng, number)) }
  for _ in 0..30 {
    mod = "{rng.below(mod_count)}"
    if not try_toggle(edit world, mod) { continue }
    object = objects[rng.below(objects.size)]
    for name in world.field_names(creature) {
      write(edit world, object, name, :int(rng.below(1000)))
    }
  }

  world
}
