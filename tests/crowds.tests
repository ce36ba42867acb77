// A large world predicts what scripts will need, which mustn't change what they get.
import outlive { AccessError }
import random
import /support/shortcuts { apply, creature_field, spawn }
import ./village { schooled_magic, village }

test "scripts that follow references through a crowd get the right objects, frame after frame" {
  var world = village(), rng = random.new(1)
  crowd = List.filled_by(66_000, _ => spawn(edit world, "Creature"))
  level = creature_field(world, "level")
  friend = creature_field(world, "friend")
  active = List.filled_by(600, _ => rng.below(crowd.size - 1))
  for at in active {
    world.set_object(crowd[at], friend, crowd[at + 1])
    for near in at..=at + 1 { world.set_int(crowd[near], level, near) }
  }

  gone = crowd[active[0] + 1]
  expect world.remove(gone)
  apply(edit world, schooled_magic())
  mana = creature_field(world, "mana")
  for frame in 0..6 {
    if frame == 3 {
      world.switch_off("magic")
      world.switch_on("magic")
    }

    for at in active.filter(at => crowd[at] != gone) {
      expect world.int(crowd[at], mana) == at * 10
      other = world.object(crowd[at], friend) else panic("each has a friend")
      if other == gone {
        expect world.int(other, mana) fails AccessError.gone
      } else {
        expect world.int(other, mana) == (at + 1) * 10
      }
    }
  }
}
