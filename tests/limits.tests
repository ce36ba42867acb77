// What a mod that nobody has vetted can cost.
import outlive { Mod, Op, Routine, Value, World }
import sim
import /support/shortcuts { apply, look, write }
import ./village { one_creature }

const doubling: List<Op> = [:input, :input, :join]

// Retypes the name this many times over.
fn respelling(forward: [Op], times: Int = 1) -> Mod {
  var mod = Mod("spelling")
  for _ in 0..times {
    mod.retype("Creature", "name", Routine(forward, :text("?")), Routine([:input], :text("?")))
  }

  mod
}

test "a name that's doubled past 65,536 bytes gives `otherwise`, and comes back" {
  var world = World()
  ann = one_creature(edit world)
  (doublings, piece, count) = each((15, "ab", 32_768), (16, "?", 1), (28, "?", 4096))
  apply(edit world, respelling(doubling, doublings))
  expect look(edit world, ann, "name") == :text(piece.repeat(count))
  world.switch_off("spelling")
  expect look(edit world, ann, "name") == :text("ab")
}

test "a join's limit counts bytes, and a text that was too long comes back whole" {
  var world = World()
  ann = one_creature(edit world)
  (written, piece, count) = each((16_384, "é", 32_768), (16_385, "?", 1))
  write(edit world, ann, "name", :text("é".repeat(written)))
  apply(edit world, respelling(doubling))
  expect look(edit world, ann, "name") == :text(piece.repeat(count))
  world.switch_off("spelling")
  expect look(edit world, ann, "name") == :text("é".repeat(written))
}

test "a text that was too long doesn't come back over a later write" {
  var world = World()
  ann = one_creature(edit world)
  write(edit world, ann, "name", :text("a".repeat(40_000)))
  apply(edit world, respelling(doubling))
  write(edit world, ann, "name", :text("Ann"))
  world.switch_off("spelling")
  expect look(edit world, ann, "name") == :text("Ann")
}

test "a text of any length can be written, passed on and compared" {
  var world = World(), mod = respelling([:input])
  ann = one_creature(edit world)
  long = Value.text("a".repeat(1_000_000))
  write(edit world, ann, "name", long)
  expect look(edit world, ann, "name") == long

  mod.add("Creature", "is_long", Routine([:field("name"), :push(long), :equal], :bool(false)))
  apply(edit world, mod)
  expect look(edit world, ann, "name") == long
  expect look(edit world, ann, "is_long") == :bool(true)
}

test "a starting value, a constant and an `otherwise` can be any length" {
  var world = World(), mod = Mod("notes")
  long = Value.text("a".repeat(1_000_000))
  book = world.spawn(world.define("Book", [("words", long)]))
  mod.add("Book", "notes", Routine.constant(long))
  mod.add("Book", "both", Routine([:field("words"), :field("notes"), :join], long))
  apply(edit world, mod)
  for name in ["words", "notes", "both"] { expect look(edit world, book, name) == long }
}

test "a text that's too long can't be joined to anything, and isn't copied to find that out" {
  var world = World()
  ann = one_creature(edit world)
  write(edit world, ann, "name", :text("a".repeat(1_000_000)))
  with_nothing: List<Op> = [:input, :push(:text("")), :join]
  with_itself = List.filled(5000, Op.input) + List.filled(4999, Op.join)
  for forward in [with_nothing, with_itself] {
    var modded = copy world
    apply(edit modded, respelling(forward))
    bytes = sim.bytes_allocated(() => { expect look(edit modded, ann, "name") == :text("?") })
    expect bytes < 5_000_000
  }
}

test "the longest routine can't fill its stack with copies of a text that's short enough to join" {
  var world = World()
  ann = one_creature(edit world)
  write(edit world, ann, "name", :text("a".repeat(65_535)))
  one_more: List<Op> = [:input, :push(:text("a")), :join]
  apply(edit world, respelling(List.filled(2500, one_more).flatten() + List.filled(2499, Op.join)))
  bytes = sim.bytes_allocated(() => { expect look(edit world, ann, "name") == :text("?") })
  expect bytes < 5_000_000
}

// The bytes that it takes to install and run a routine that compares two long constants.
fn bytes_for_comparisons(count: Size) -> Int {
  var world = World()
  ann = one_creature(edit world)
  pushes = ["a", "b"].map(letter => Op.push(:text(letter.repeat(100_000))))
  mod = respelling(List.filled(count, pushes + [:equal, :skip_unless(0)]).flatten() + pushes[1..])
  sim.bytes_allocated(() => {
    apply(edit world, mod)
    expect look(edit world, ann, "name") == :text("b".repeat(100_000))
  })
}

test "a world doesn't copy a long constant for each time that a routine pushes it" {
  expect bytes_for_comparisons(50) - bytes_for_comparisons(1) < 100_000
}

// Returns a routine of this many ops, which inverts a bool again and again.
fn inverting(first: Op, ops: Size) -> Routine {
  Routine([first] + List.filled(ops - 1, Op.invert), :bool(true))
}

fn flagging(ops: Size) -> Mod {
  var mod = Mod("flags")
  mod.add("Creature", "flag", inverting(:push(:bool(true)), ops))
  mod
}

// Returns the refusal's sentence, if there's one.
fn try_install(edit world: World, mod: Mod) -> Text? {
  world.install(mod) catch refusal { return "{refusal}" }
  none
}

test "a routine can have 10,000 ops, and no more" {
  var world = World()
  ann = one_creature(edit world)
  expect try_install(edit world, flagging(10_001))
    == "Creature.flag: the first routine is wrong at op 10000: a routine can have 10,000 ops at most"
  apply(edit world, flagging(10_000))
  expect look(edit world, ann, "flag") == :bool(false)
}

test "each of a retype's routines has that limit too" {
  var world = World(), fitting = flagging(1), too_long = flagging(1)
  _ = one_creature(edit world)
  (role, forward, back) = each(("forward", 10_001, 10_000), ("back", 10_000, 10_001))
  too_long.retype("Creature", "flag", inverting(:input, forward), inverting(:input, back))
  expect try_install(edit world, too_long) is some(sentence)
    and sentence.starts_with("Creature.flag: the {role} routine ")
    and sentence.contains("10,000 ops")

  fitting.retype("Creature", "flag", inverting(:input, 10_000), inverting(:input, 10_000))
  expect try_install(edit world, fitting) is none
}
