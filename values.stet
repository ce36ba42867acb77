// The values that a field can hold, and how each one fits in a 64-bit slot.
import ./texts { Texts }

pub type Kind = int | float | bool | text | object

pub type Value = int(Int) | float(F64) | bool(Bool) | text(Text) | object(Object?)

// Refers to one object for as long as it exists, and to nothing afterward. Use it only with the
// world that it came from. The generation is odd, so it matches no vacant place, and a slot of 0
// can mean "no object".
pub type Object { internal index: u32, internal generation: u32 } where generation % 2 == 1

pub Object is Equal

pub fn Value.kind(self) -> Kind {
  match self {
    :int(_) => :int
    :float(_) => :float
    :bool(_) => :bool
    :text(_) => :text
    :object(_) => :object
  }
}

// Returns the slot for a value. If that's a text, the caller has to release it.
internal fn pack(value: Value, edit texts: Texts) -> Int {
  match value {
    :int(number) => number
    :float(number) => pack_float(number)
    :bool(truth) => Int(truth)
    :text(text) => texts.add(text)
    :object(object) => pack_object(object)
  }
}

internal fn unpack(word: Int, kind: Kind, texts: Texts) -> Value {
  match kind {
    :int => :int(word)
    :float => :float(unpack_float(word))
    :bool => :bool(word != 0)
    :text => :text(texts.get(word))
    :object => :object(unpack_object(word))
  }
}

internal fn pack_float(number: F64) -> Int { Int.wrap(number.bits()) }

internal fn unpack_float(word: Int) -> F64 { F64.from_bits(u64.wrap(word)) }

internal fn pack_object(object: Object?) -> Int {
  Object { index, generation } = object else return 0
  Int.wrap((u64(generation) << 32) | u64(index))
}

internal fn unpack_object(word: Int) -> Object? {
  generation = u32(u64.wrap(word) >> 32)
  if generation == 0 { none } else { Object { index: u32.wrap(word), generation } }
}
