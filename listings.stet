// A routine as a mod keeps it. Each constant is there once, however often the code pushes it. So a
// listing is small enough to keep and to save, and `==` tells whether two are the very same.
import ./routines { Op, Routine }
import ./values { Object, Value, pack_float, unpack_float }

// A Value as plain data. A float is its bits.
internal type Constant = int(Int) | float(Int) | bool(Bool) | text(Text) | object(Address?)

// If Object itself had a format, any game could make references up.
internal data Address { class: u32, row: u32, generation: u32 } where generation % 2 == 1

// An Op as plain data. The sizes are positions in a listing's `constants` and `names`.
internal type Line =
  | push(Size)
  | input
  | field(Size)
  | apply(Operator)
  | skip(Int)
  | skip_unless(Int)

internal table Operator | operands: Size {
  add                   | 2
  subtract              | 2
  multiply              | 2
  divide                | 2
  min                   | 2
  max                   | 2
  less                  | 2
  remainder             | 2
  equal                 | 2
  join                  | 2
  invert                | 1
  round                 | 1
  to_int                | 1
  to_float              | 1
  to_text               | 1
}

internal data Listing {
  code: List<Line>,
  otherwise: Size,
  constants: List<Constant>,
  names: List<Text>,
} where otherwise < constants.size and code.all(line => line.fits(constants.size, names.size))

fn Line.fits(self, constant_count: Size, name_count: Size) -> Bool {
  match self {
    :push(constant) => constant < constant_count
    :field(name) => name < name_count
    :input | :apply(_) | :skip(_) | :skip_unless(_) => true
  }
}

internal fn Listing.new(routine: Routine) -> Listing {
  claim result.code.size == routine.code.size

  var constants = Map<Constant, Size>(), names = Map<Text, Size>()
  code = routine.code.map(op => line_of(op, edit constants, edit names))
  otherwise = constants.get_or_insert(Constant(routine.otherwise), constants.size)
  Listing { code, otherwise, constants: constants.keys(), names: names.keys() }
}

fn line_of(op: Op, edit constants: Map<Constant, Size>, edit names: Map<Text, Size>) -> Line {
  match op {
    :push(value) => :push(constants.get_or_insert(Constant(value), constants.size))
    :input => :input
    :field(name) => :field(names.get_or_insert(name, names.size))
    :add => :apply(:add)
    :subtract => :apply(:subtract)
    :multiply => :apply(:multiply)
    :divide => :apply(:divide)
    :min => :apply(:min)
    :max => :apply(:max)
    :less => :apply(:less)
    :remainder => :apply(:remainder)
    :equal => :apply(:equal)
    :join => :apply(:join)
    :invert => :apply(:invert)
    :round => :apply(:round)
    :to_int => :apply(:to_int)
    :to_float => :apply(:to_float)
    :to_text => :apply(:to_text)
    :skip(count) => :skip(count)
    :skip_unless(count) => :skip_unless(count)
  }
}

internal fn Constant.new(value: Value) -> Constant {
  match value {
    :int(number) => :int(number)
    :float(number) => :float(pack_float(number))
    :bool(truth) => :bool(truth)
    :text(text) => :text(text)
    :object(some(Object { class, row, generation })) => :object(Address { class, row, generation })
    :object(none) => :object(none)
  }
}

internal fn Constant.value(self) -> Value {
  match self {
    :int(number) => :int(number)
    :float(bits) => :float(unpack_float(bits))
    :bool(truth) => :bool(truth)
    :text(text) => :text(text)
    :object(some(Address { class, row, generation })) => :object(Object { class, row, generation })
    :object(none) => :object(none)
  }
}
