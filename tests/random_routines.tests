// Compares made-up routines, run by a world on many objects, with the plain machine.
import outlive { Kind, Mod, Op, Routine, Value, World }
import random { Rng }
import sim
import /support/shortcuts { apply, look, pick, write }
import ./plain_machine { run_plainly }

const kinds: List<Kind> = [:int, :float, :bool, :text]

fn some_value(edit rng: Rng, kind: Kind) -> Value {
  match kind {
    :int => :int(pick(edit rng, [0, 1, -1, 12, -7, 1 << 32, (1 << 32) + 1, Int.min_value()]))
    :float => :float(pick(edit rng, [0.0, -0.0, 2.5, -0.1, 1e19, 1e300, F64.infinity()]))
    :bool => :bool(rng.chance(0.5))
    else =>
      :text(pick<Text>(edit rng, ["", "7", "-12", "+3", "2.5", "1e3", " 4", "é", "orc".repeat(19)]))
  }
}

// Returns code that pushes one value of a kind. The input and the field "b" are of the kind
// `source`.
fn expression(edit rng: Rng, kind: Kind, source: Kind, depth: Int) -> List<Op> {
  if depth == 0 or rng.chance(0.15) {
    if kind == source and rng.chance(0.7) { return [pick<Op>(edit rng, [:input, :field("b")])] }
    return [:push(some_value(edit rng, kind))]
  }

  if rng.chance(0.25) {
    yes = expression(edit rng, kind, source, depth - 1)
    no = expression(edit rng, kind, source, depth - 1)
    choice = expression(edit rng, :bool, source, depth - 1)
    return choice + [:skip_unless(yes.size + 1)] + yes + [:skip(no.size)] + no
  }

  arithmetic: List<Op> = [:add, :subtract, :multiply, :divide, :min, :max]
  ways: List<(Op, Kind, Int)> = match kind {
    :int => [
      (pick(edit rng, arithmetic + [:remainder]), :int, 2),
      (:to_int, pick(edit rng, kinds[1..]), 1),
    ]
    :float => [
      (pick(edit rng, arithmetic), :float, 2),
      (:round, :float, 1),
      (:to_float, :int, 1),
      (:to_float, :text, 1),
    ]
    :bool => [
      (:less, pick(edit rng, kinds[..2]), 2),
      (:equal, pick(edit rng, kinds), 2),
      (:invert, :bool, 1),
    ]
    else => [(:join, :text, 2), (:join, :text, 2), (:to_text, pick(edit rng, kinds[..3]), 1)]
  }

  (op, operand, count) = pick(edit rng, ways)
  List.filled_by(count, _ => expression(edit rng, operand, source, depth - 1)).flatten() + [op]
}

test "a routine gives each object what the plain machine does" (seed: u64) {
  var rng = random.new(seed), world = World(), mod = Mod("mod")
  source = pick(edit rng, kinds)
  start = some_value(edit rng, source)
  class = world.define("Thing", [("a", start), ("b", start)])
  routines = List.filled_by(6, _ => {
    kind = pick(edit rng, kinds + [:text])
    Routine(expression(edit rng, kind, source, 4), some_value(edit rng, kind))
  })

  for at, routine in routines {
    code = routine.code.map(op => if op is :input { Op.field("a") } else { op })
    mod.add("Thing", "{at}", Routine(code, routine.otherwise))
  }

  // Some objects keep the class's values, and many have the same ones as another.
  things = List.filled_by(20, _ => {
    object = world.spawn(class)
    values = ["a", "b"].map(name => {
      if rng.chance(0.3) { return start }
      value = some_value(edit rng, source)
      write(edit world, object, name, value)
      value
    })

    (object, values)
  })

  apply(edit world, mod)
  for (object, values) in things {
    for at, routine in routines {
      match (look(edit world, object, "{at}"), run_plainly(routine, values[0], values[1])) {
        (some(:float(number)), :float(expected)) => expect number.bits() == expected.bits()
        (value, expected) => expect value == expected
      }
    }
  }
}

// Returns code for a text, which has an answer whatever the field "b" holds.
fn piece(edit rng: Rng) -> List<Op> {
  number: List<Op> = [:push(:int(rng.below(1000))), :to_text]
  match rng.below(4) {
    0 => [:field("b")]
    1 => number
    2 => [Op.field("b")] + number + [:join]
    // This makes a text on the way that isn't part of its result.
    else => number + [:field("b"), :equal, :skip_unless(0), :field("b")]
  }
}

// Returns code that joins this many pieces. A join is put off with the chance `delay`, so they nest
// anywhere from all to the left to all to the right.
fn joins(edit rng: Rng, pieces: Int, delay: F64) -> List<Op> {
  var code = List<Op>(), waiting = 0
  for _ in 0..pieces {
    code.append(piece(edit rng))
    waiting += 1
    while waiting > 1 and not rng.chance(delay) {
      code.push(:join)
      waiting -= 1
    }
  }

  code + List.filled(waiting - 1, Op.join)
}

test "however joins nest, they take memory in proportion to the texts that are read" (seed: u64) {
  var rng = random.new(seed), world = World(), mod = Mod("mod")
  text = "0123456789".repeat(20)
  class = world.define("Thing", [("b", :text(text))])
  routine = Routine(joins(edit rng, 200, pick(edit rng, [0.0, 0.3, 0.6, 1.0])), :text(""))
  mod.add("Thing", "joined", routine)
  apply(edit world, mod)

  // The first object pays for linking.
  first = world.spawn(class)
  expect look(edit world, first, "joined") == run_plainly(routine, :text(text), :text(text))
  bytes_read = routine.code.count(op => op is :field(_)) * text.size
  expect sim.bytes_allocated(() => { _ = world.spawn(class) }) < 10 * bytes_read
}

test "however joins nest, they make up to 65,536 bytes, and the old text comes back" (seed: u64) {
  var rng = random.new(seed), world = World(), mod = Mod("mod")
  pieces = rng.between(1, 8)
  text = Value.text("aé".repeat(20_000 / pieces))
  code = joins(edit rng, pieces, 0.5).map(op => if op is :field(_) { Op.input } else { op })

  // One more piece brings the whole to within a byte of the limit.
  :text(most) = run_plainly(Routine(code, :text("")), text, text) else panic("it joins texts")
  excess = each(-1, 0, 1)
  rest: List<Op> = [:push(:text("z".repeat(65_536 + excess - most.size)))]
  forward = Routine(pick(edit rng, [code + rest, rest + code]) + [:join], :text("?"))
  mod.retype("Thing", "b", forward, Routine([:input], :text("")))

  thing = world.spawn(world.define("Thing", [("b", text)]))
  if rng.chance(0.5) { write(edit world, thing, "b", text) }
  apply(edit world, mod)
  expect look(edit world, thing, "b") == run_plainly(forward, text, text)
  expect (look(edit world, thing, "b") == :text("?")) == (excess > 0)
  world.switch_off("mod")
  expect look(edit world, thing, "b") == text
}

// Returns code that joins the field "b" to something this many times, though its result is short.
// Each of those texts waits on the stack with the chance `delay`.
fn uses_of_b(edit rng: Rng, count: Int, delay: F64) -> List<Op> {
  // Each of these turns a long text and a short one into a short one.
  endings: List<List<Op>> = [
    [:equal, :to_int, :to_text],
    [:join, :field("b"), :equal, :to_int, :to_text],
    [:field("b"), :join, :equal, :to_int, :to_text],
    [:join, :to_float, :push(:float(5.0)), :less, :to_int, :to_text],
  ]

  var code: List<Op> = [:push(:text("0"))]
  for _ in 0..count {
    number: List<Op> = [:push(:int(rng.below(2))), :to_text]
    fraction = number + [:push(:text(".")), :field("b"), :join]
    long = pick(edit rng, [[Op.field("b")] + number, fraction]) + [:join]
    code = if rng.chance(delay) {
      long + code + pick(edit rng, endings)
    } else {
      code + long + number + pick(edit rng, endings) + [:join]
    }
  }

  code
}

// The bytes that it takes to give an object a field from each routine, if its "b" is this text.
fn bytes_to_convert(routines: [Routine], text: Str) -> Int {
  var world = World(), mod = Mod("mod")
  thing = world.spawn(world.define("Thing", [("b", :text(text))]))
  for at, routine in routines { mod.add("Thing", "{at}", routine) }
  apply(edit world, mod)
  bytes = sim.bytes_allocated(() => { _ = world.catch_up() })
  for at, routine in routines {
    expected = run_plainly(routine, :text(text), :text(text))
    expect look(edit world, thing, "{at}") == expected and expected != routine.otherwise
  }

  bytes
}

test "however a mod uses a long text, a conversion takes memory for only a few copies" (seed: u64) {
  var rng = random.new(seed)
  count = pick(edit rng, [1, 6, 60])
  delay = pick(edit rng, [0.0, 0.5, 1.0])
  routines = List.filled_by(count, _ => Routine(uses_of_b(edit rng, 60 / count, delay), :text("?")))

  // Linking takes the same whatever the text is.
  long = "0".repeat(60_000)
  expect bytes_to_convert(routines, long) - bytes_to_convert(routines, "0") < 7 * long.size
}
