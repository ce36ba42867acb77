// Laws about several calls. Each makes the real calls, and is only here to be proved.
import ./outlive { Field, Object, Value, World }
import ./values { id_reads_back }

// A value reads back as it was written, even if its object was outdated.
pub fn int_reads_back(edit world: World, object: Object, field: Field, value: Int) -> Bool {
  claim if succeeds { result }

  world.set_int(object, field, value)
  world.int(object, field) == value
}

pub fn float_reads_back(edit world: World, object: Object, field: Field, value: F64) -> Bool {
  claim if succeeds and not value.is_nan() { result }

  world.set_float(object, field, value)
  world.float(object, field).bits() == value.bits()
}

pub fn bool_reads_back(edit world: World, object: Object, field: Field, value: Bool) -> Bool {
  claim if succeeds { result }

  world.set_bool(object, field, value)
  world.bool(object, field) == value
}

pub fn reference_reads_back(
  edit world: World,
  object: Object,
  field: Field,
  value: Object?,
) -> Bool {
  claim if succeeds { result }

  world.set_object(object, field, value)
  world.object(object, field) == value
}

// The same goes for `set` and `get`.
pub fn value_reads_back(edit world: World, object: Object, field: Field, value: Value) -> Bool {
  claim if succeeds
      and value is not :text(_)
      and not (value is :float(number) and number.is_nan()) {
    result
  }

  world.set(object, field, value)
  world.get(object, field) == value
}

// An id finds its own object if that's there, and otherwise nothing.
pub fn id_finds_its_object(world: World, object: Object) -> Bool {
  claim result

  proof id_reads_back(object)
  world.find(object.id()) == if world.has(object) { some(object) } else { none }
}
