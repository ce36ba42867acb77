// The values that a field can hold.

pub type Kind = int | float | bool | text | object

pub type Value = int(Int) | float(F64) | bool(Bool) | text(Text) | object(Object?)

// Refers to one object for as long as it exists, and to nothing afterward. Use it only with the
// world that it came from. The generation is odd, so it matches no vacant row.
pub type Object { internal class: u32, internal row: u32, internal generation: u32 }
  where generation % 2 == 1

pub Object is Equal

// With the class, this tells objects apart. It's never 0.
internal inline fn Object.key(self) -> u64 { u64(@row) | (u64(@generation) << 32) }

pub fn Value.kind(self) -> Kind {
  match self {
    :int(_) => :int
    :float(_) => :float
    :bool(_) => :bool
    :text(_) => :text
    :object(_) => :object
  }
}

internal fn pack_float(number: F64) -> Int { Int.wrap(number.bits()) }

internal fn unpack_float(word: Int) -> F64 { F64.from_bits(u64.wrap(word)) }
