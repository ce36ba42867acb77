// A routine as a mod keeps it. Each text is there once, however often the code uses it, and a float
// is its bits. So a listing is small enough to keep, and `==` tells whether two are the very same.
import ./routines { Op, Routine }
import ./values { Kind, Object, Value, pack_float }

// A text, like a field's name in a Line, is a position in `Listing.texts`.
internal type Constant = int(Int) | float(Int) | bool(Bool) | text(Size) | object(Object?)

internal type Line = push(Constant) | field(Size) | other(Op)

internal data Listing { code: List<Line>, otherwise: Constant, texts: List<Text> }
  where otherwise.fits(texts) and code.all(line => line.fits(texts))

fn Constant.fits(self, texts: [Text]) -> Bool {
  if self is :text(at) { at < texts.size } else { true }
}

fn Line.fits(self, texts: [Text]) -> Bool {
  match self {
    :push(constant) => constant.fits(texts)
    :field(name) => name < texts.size
    :other(op) => op is not :push(_) | :field(_)
  }
}

internal fn Constant.kind(self) -> Kind {
  match self {
    :int(_) => :int
    :float(_) => :float
    :bool(_) => :bool
    :text(_) => :text
    :object(_) => :object
  }
}

internal fn Listing.new(routine: Routine) -> Listing {
  claim result.code.size == routine.code.size

  var texts = Map<Text, Size>()
  code = routine.code.map(op => match op {
    :push(value) => Line.push(constant_of(value, edit texts))
    :field(name) => Line.field(position_of(name, edit texts))
    else => Line.other(op)
  })

  otherwise = constant_of(routine.otherwise, edit texts)
  Listing { code, otherwise, texts: texts.keys() }
}

fn constant_of(value: Value, edit texts: Map<Text, Size>) -> Constant {
  match value {
    :int(number) => :int(number)
    :float(number) => :float(pack_float(number))
    :bool(truth) => :bool(truth)
    :text(text) => :text(position_of(text, edit texts))
    :object(object) => :object(object)
  }
}

fn position_of(text: Str, edit texts: Map<Text, Size>) -> Size {
  next = texts.size
  texts.get_or_insert(text, next)
}
