// An object runtime that lets mods add, rename and retype fields.

pub module

import ./layouts { Layouts }
import ./plans { Converter }
import ./refusals
import ./rows { Place, Rows }
import ./schema { Schema }
import ./texts { Texts }
import ./values { pack, pack_float, pack_object, unpack, unpack_float, unpack_object }

pub type Kind = values.Kind
pub type Object = values.Object
pub type Value = values.Value

pub type AccessError = refusals.AccessError
pub type FieldName = refusals.FieldName
pub type Full = refusals.Full
pub type Refusal = refusals.Refusal

// Like an Object, a Class or a Field is only for use with the world that it came from.
pub type Class { index: u32 }

pub Class is Equal

// Look a field up once, and use it for any number of objects.
pub type Field { class: u32, column: u32, pub readonly kind: Kind }

pub Field is Equal

pub type World {
  schemas: List<Schema> = [],
  class_names: Map<Text, Class> = Map(),
  layouts: Layouts = Layouts(),
  rows: Rows = Rows(),
  texts: Texts = Texts(),
  converter: Converter = Converter(),
}

pub fn World.new() -> World { World {} }

// Classes

// Declares one of the game's classes. Each field's value is what a new object starts with.
pub fn World.define(edit self, name: Str, fields: [(Str, Value)]) -> Class fails Refusal {
  if @class_names.has(name) { fail Refusal.class_exists(name) }
  schema = Schema(name, fields)
  class = Class { index: u32(@schemas.size) }
  @layouts.add_class(schema.fields.values())
  @schemas.push(schema)
  @class_names[name] = class
  class
}

pub fn World.class(self, name: Str) -> Class? { @class_names.get(name) }

// Finds a field by the name that it has now.
pub fn World.field(self, class: Class, name: Str) -> Field? {
  schema = @schemas[class.index]
  column = try schema.fields.get(name)
  Field { class: class.index, column: u32(column), kind: schema.columns[column].kind }
}

pub fn World.field_names(self, class: Class) -> List<Text> { @schemas[class.index].fields.keys() }

// Objects

pub fn World.size(self) -> Int { @rows.size }

pub fn World.has(self, object: Object) -> Bool { @rows.find(object) is not none }

pub fn World.class_of(self, object: Object) -> Class? {
  place = try @rows.find(object)
  Class { index: u32(@layouts.all[@rows.format(place).layout].class) }
}

pub fn World.spawn(edit self, class: Class) -> Object fails Full {
  if @rows.is_full() { fail Full {} }
  route = @layouts.spawn_route(class.index, @schemas[class.index].columns, edit @texts)
  @converter.run(route.plan, edit @texts)
  @rows.add(route.target, @converter.row)
}

// Removes an object for good. Returns false if it had already been removed.
pub fn World.remove(edit self, object: Object) -> Bool {
  place = @rows.find(object) else return false
  layout = @layouts.all[@rows.format(place).layout]
  columns = @schemas[layout.class].columns
  for slot, word in @rows.slots(place) {
    if columns[layout.columns[slot]].kind == :text { @texts.release(word) }
  }

  @rows.remove(object)
  true
}

// Fields

pub fn World.get(edit self, object: Object, field: Field) -> Value fails AccessError {
  word = @slot(object, field, field.kind)
  unpack(word, field.kind, @texts)
}

pub fn World.set(edit self, object: Object, field: Field, value: Value) fails AccessError {
  previous = @slot(object, field, value.kind())
  if field.kind == :text { @texts.release(previous) }
  word = pack(value, edit @texts)
  @slot(object, field, field.kind) = word
}

// These do the same for a field whose kind the script knows, and are quicker.

pub inline fn World.int(edit self, object: Object, field: Field) -> Int fails AccessError {
  @slot(object, field, :int)
}

pub inline fn World.set_int(edit self, object: Object, field: Field, value: Int) fails AccessError {
  @slot(object, field, :int) = value
}

pub inline fn World.float(edit self, object: Object, field: Field) -> F64 fails AccessError {
  unpack_float(@slot(object, field, :float))
}

pub inline fn World.set_float(edit self, object: Object, field: Field, value: F64)
    fails AccessError {
  @slot(object, field, :float) = pack_float(value)
}

pub inline fn World.bool(edit self, object: Object, field: Field) -> Bool fails AccessError {
  @slot(object, field, :bool) != 0
}

pub inline fn World.set_bool(edit self, object: Object, field: Field, value: Bool)
    fails AccessError {
  @slot(object, field, :bool) = Int(value)
}

// The object that this returns may have been removed since, which `has` tells.
pub inline fn World.object(edit self, object: Object, field: Field) -> Object? fails AccessError {
  unpack_object(@slot(object, field, :object))
}

pub inline fn World.set_object(edit self, object: Object, field: Field, value: Object?)
    fails AccessError {
  @slot(object, field, :object) = pack_object(value)
}

pub fn World.text(edit self, object: Object, field: Field) -> Text fails AccessError {
  id = @slot(object, field, :text)
  @texts.get(id)
}

pub fn World.set_text(edit self, object: Object, field: Field, value: Str) fails AccessError {
  @set(object, field, :text(value))
}

// Every read and write goes through here.
inline fn World.slot(edit self, object: Object, field: Field, kind: Kind) -> edit Int
    fails AccessError {
  if field.kind != kind { fail AccessError.wrong_kind }
  access = @layouts.access(field.class, field.column)
  place = @rows.find(object) else fail AccessError.gone
  if @rows.format(place).version != access.version { fail AccessError.wrong_class }
  @rows.slot(place, access.slot)
}
