import system { FakeLog, FakeStdout }

test "Ysolde gets her health and mana back" {
  var stdout = FakeStdout.new()
  code = with Console = edit stdout, Log = FakeLog.new() { main() }
  expect code == 0
  expect stdout.out.utf8_lossy().lines() == [
    "No mods           name=Ysolde level=7 hp=20 pet=Fang",
    "Magic and wounds  name=Ysolde level=7 health=20.00 pet=Fang mana=70",
    "  998 of 1000 objects haven't been converted yet",
    "After a fight     name=Ysolde level=7 health=12.75 pet=Fang mana=33",
    "  Refused: Creature.hp: the mods wounds and one-hit convert it differently",
    "Both off          name=Ysolde level=7 hp=13 pet=Fang",
    "Both on again     name=Ysolde level=7 health=12.75 pet=Fang mana=33",
  ]
}
