// The values that a field can hold.

pub type Kind = int | float | bool | text | object

pub type Value = int(Int) | float(F64) | bool(Bool) | text(Text) | object(Object?)

// Refers to one object for as long as it exists, and to nothing afterward. It works in the world
// that it came from, and in those loaded from that world's later saves. Any other world may take it
// for one of its own. The generation is odd, so it matches no vacant row.
pub type Object { internal class: u32, internal row: u32, internal generation: u32 }
  where generation % 2 == 1

pub Object is Equal

// With the class, this tells objects apart. It's never 0.
internal inline fn Object.key(self) -> u64 { u64(@row) | (u64(@generation) << 32) }

// A short text for a game to store beside a save, which `World.find` turns back into the reference.
// It never changes, and no other object of the world ever gets it.
pub fn Object.id(self) -> Text { "{@class}.{@row}.{@generation}" }

// Returns the reference that has this id, whether or not its object is there.
internal fn parse_id(id: Str) -> Object? {
  claim if result is some(object) { object.id() == id }

  (class, rest) = id.cut('.')
  (row, last) = (try rest).cut('.')
  generation = try parse_u32(try last)
  if generation % 2 == 0 { return none }
  object = Object { class: try parse_u32(class), row: try parse_u32(row), generation }

  // A number has other spellings, such as 01.
  if object.id() == id { object } else { none }
}

// So no two objects have one id.
internal proof fn id_reads_back(object: Object) { claim parse_id(object.id()) == object }

fn parse_u32(digits: Str) -> u32? { u32.of(try digits.to_int()) }

pub fn Value.kind(self) -> Kind {
  match self {
    :int(_) => :int
    :float(_) => :float
    :bool(_) => :bool
    :text(_) => :text
    :object(_) => :object
  }
}

internal fn pack_float(number: F64) -> Int { Int.wrap(number.bits()) }

internal fn unpack_float(word: Int) -> F64 { F64.from_bits(u64.wrap(word)) }
