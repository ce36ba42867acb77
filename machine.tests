import ./listings { Listing }
import ./routines { Op, Readable, Routine, compile }
import ./values { Value }

fn Machine.pack(edit self, value: Value, edit texts: Texts) -> Int {
  match value {
    :int(number) => number
    :float(number) => pack_float(number)
    :bool(truth) => Int(truth)
    :text(text) => texts.add(text)
    :object(object) => @hold(object)
  }
}

fn Machine.unpack(edit self, word: Int, kind: Kind, texts: Texts) -> Value {
  match kind {
    :int => :int(word)
    :float => :float(unpack_float(word))
    :bool => :bool(word != 0)
    :text => :text(@temporaries.read(word, texts, edit @buffer, text => text.utf8_lossy()))
    :object => :object(@object(word))
  }
}

// Runs a routine on an object whose "level" is 7. Returns none if the routine is refused.
fn evaluate(code: [Op], input: Value, otherwise: Value) -> Value? {
  program = compile(Listing(Routine(code, otherwise)), input.kind(), _ => Readable {
    column: 5,
    kind: :int,
  }) catch _ {
    return none
  }

  var texts = Texts(), machine = Machine()
  var routine = machine.link(program, edit texts)
  routine.set_input(0, machine.pack(input, edit texts))
  if not program.loads.is_empty() { routine.set_input(1, 7) }
  result = machine.run(edit routine, texts)
  value = machine.unpack(result, program.kind, texts)
  machine.clear()
  expect texts.size == Int(input is :text(_))
  value
}

// In these, an op that has no answer gives -99.
fn ints(left: Int, op: Op, right: Int) -> Value? {
  evaluate([:input, :push(:int(right)), op], :int(left), :int(-99))
}

fn floats(left: F64, op: Op, right: F64) -> Value? {
  evaluate([:input, :push(:float(right)), op], :float(left), :float(-99.0))
}

fn holds(left: Value, op: Op, right: Value) -> Bool {
  evaluate([:input, :push(right), op], left, :bool(false)) == :bool(true)
}

test ints {
  7, :add, 2                      => :int(9)
  7, :subtract, 2                 => :int(5)
  7, :multiply, 2                 => :int(14)
  -7, :divide, 2                  => :int(-3)
  -7, :remainder, 2               => :int(-1)
  7, :min, 2                      => :int(2)
  2, :max, 7                      => :int(7)
  7, :divide, 0                   => :int(-99)
  7, :remainder, 0                => :int(-99)
  Int.max_value(), :add, 1        => :int(-99)
  Int.min_value(), :subtract, 1   => :int(-99)
  Int.max_value(), :multiply, 2   => :int(-99)
  Int.min_value(), :divide, -1    => :int(-99)
  Int.min_value(), :remainder, -1 => :int(0)
}

test "float arithmetic has an answer only if that is finite" {
  expect floats(7.5, :add, 2.0) == :float(9.5)
  expect floats(7.5, :subtract, 2.0) == :float(5.5)
  expect floats(7.5, :multiply, 2.0) == :float(15.0)
  expect floats(7.5, :divide, 2.0) == :float(3.75)
  expect floats(-1.5, :min, -2.0) == :float(-2.0)
  expect floats(-2.0, :max, -1.5) == :float(-1.5)
  expect floats(7.5, :divide, 0.0) == :float(-99.0)
  expect floats(0.0, :divide, 0.0) == :float(-99.0)
  expect floats(1e300, :multiply, 1e300) == :float(-99.0)
}

test holds {
  :int(-2), :less, :int(1)             => true
  :int(1), :less, :int(1)              => false
  :float(-2.0), :less, :float(-1.0)    => true
  :float(1.0), :less, :float(1.0)      => false
  :int(1), :equal, :int(1)             => true
  :bool(true), :equal, :bool(false)    => false
  :float(0.0), :equal, :float(-0.0)    => true
  :text("orc"), :equal, :text("orc")   => true
  :text("orc"), :equal, :text("elf")   => false
  :object(none), :equal, :object(none) => true
}

test "values are converted between kinds" {
  expect evaluate([:input, :to_int], :float(-2.9), :int(-99)) == :int(-2)
  expect evaluate([:input, :round, :to_int], :float(-2.5), :int(-99)) == :int(-3)
  expect evaluate([:input, :to_int], :float(1e19), :int(-99)) == :int(-99)
  expect evaluate([:input, :invert, :to_int], :bool(false), :int(-99)) == :int(1)
  expect evaluate([:input, :to_int], :text("-12"), :int(-99)) == :int(-12)
  expect evaluate([:input, :to_int], :text("many"), :int(-99)) == :int(-99)
  expect evaluate([:input, :to_float], :int(3), :float(0.0)) == :float(3.0)
  expect evaluate([:input, :to_float], :text("2.5"), :float(0.0)) == :float(2.5)
  expect evaluate([:input, :to_text], :float(2.5), :text("")) == :text("2.5")
  expect evaluate([:input, :to_text], :bool(true), :text("")) == :text("true")
  expect evaluate([:input, :field("level"), :to_text, :join], :text("L"), :text("")) == :text("L7")
  expect evaluate([:input, :to_int, :to_text], :text("x"), :text("unknown")) == :text("unknown")
}

test "only the branch that's taken runs" {
  code: List<Op> = [
    :input,
    :push(:int(0)),
    :equal,
    :skip_unless(2),
    :push(:int(0)),
    :skip(3),
    :push(:int(100)),
    :input,
    :divide,
  ]

  expect evaluate(code, :int(0), :int(-99)) == :int(0)
  expect evaluate(code, :int(4), :int(-99)) == :int(25)
}

// Few lists of ops are sound, so this keeps just the ops that leave the code so far sound.
test "code that was accepted runs to its end on any input" (ops: List<Op>, input: Value) {
  results: List<Value> = [:int(0), :float(0.0), :bool(false), :text(""), :object(none)]
  var code: List<Op> = [:input]
  for op in ops {
    tails: List<List<Op>> = [[op], [:input, op], [:push(:int(-1)), op], [op, :add], [op, :equal]]
    tail = tails.first_where(tail => {
      results.any(otherwise => evaluate(code + tail, input, otherwise) is not none)
    })

    if tail is some(more) { code.extend(more) }
  }

  expect results.count(otherwise => evaluate(code, input, otherwise) is not none) == 1
}
