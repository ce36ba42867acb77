// An object runtime that lets mods add, rename and retype fields. Switching a mod touches no
// object. Each is converted when a script next reads or writes it, and keeps the data of mods that
// are off.

pub module

import ./layouts { Layouts }
import ./mods
import ./plans { Converter }
import ./refusals
import ./routines
import ./rows { Place, Rows }
import ./schema { Fields, Schema, game }
import ./texts { Texts }
import ./values { pack, pack_float, pack_object, unpack, unpack_float, unpack_object }

pub type Kind = values.Kind
pub type Object = values.Object
pub type Value = values.Value

pub type Mod = mods.Mod
pub type Op = routines.Op
pub type Routine = routines.Routine

pub type AccessError = refusals.AccessError
pub type BadRoutine = refusals.BadRoutine
pub type Clash = refusals.Clash
pub type Conflict = refusals.Conflict
pub type FieldName = refusals.FieldName
pub type Flaw = routines.Flaw
pub type Full = refusals.Full
pub type Refusal = refusals.Refusal
pub type Role = refusals.Role

// Like an Object, a Class or a Field is only for use with the world that it came from.
pub type Class { index: u32 }

pub Class is Equal

// Look a field up once, and use it for any number of objects. It keeps working through a rename,
// but not while its mod is off or another mod has retyped it.
pub type Field { class: u32, column: u32, pub readonly kind: Kind }

pub Field is Equal

type Installed {
  // This includes what those mods need in turn.
  needed: Set<Text>,
  // The classes that the mod changes.
  classes: List<Class>,
}

pub type World {
  schemas: List<Schema> = [],
  // Each class's fields, with the mods that are on now.
  fields: List<Fields> = [],
  class_names: Map<Text, Class> = Map(),
  installed: Map<Text, Installed> = Map(),
  mods_on: Set<Text> = Set(),
  layouts: Layouts = Layouts(),
  rows: Rows = Rows(),
  texts: Texts = Texts(),
  converter: Converter = Converter(),
}

pub fn World.new() -> World { World {} }

// Classes

// Declares one of the game's classes. Each field's value is what a new object starts with.
pub fn World.define(edit self, name: Str, fields: [(Str, Value)]) -> Class fails Refusal {
  claim if fails { identical(self, old self) }

  if @class_names.has(name) { fail Refusal.class_exists(name) }
  schema = Schema(name, fields)
  columns = schema.fields(Set())
  class = Class { index: u32(@schemas.size) }
  @layouts.add_class(columns.values())
  @schemas.push(schema)
  @fields.push(columns)
  @class_names[name] = class
  class
}

pub fn World.class(self, name: Str) -> Class? { @class_names.get(name) }

// Finds a field by the name that it has now.
pub fn World.field(self, class: Class, name: Str) -> Field? {
  column = try @fields[class.index].get(name)
  kind = @schemas[class.index].columns[column].kind
  Field { class: class.index, column: u32(column), kind }
}

pub fn World.field_names(self, class: Class) -> List<Text> { @fields[class.index].keys() }

// Mods

// Checks a mod's changes and routines, and keeps it, switched off.
pub fn World.install(edit self, mod: Mod) fails Refusal {
  claim if fails { identical(self, old self) }
  claim @has_objects_of(old self) and identical(@mods_on, old @mods_on)

  if mod.name == game { fail :unnamed_mod }
  if @installed.has(mod.name) { fail :mod_exists(mod.name) }
  var needed = Set.of(mod.needed)
  for name in mod.needed {
    needed.add_all((@installed.get(name) else fail :not_installed(name)).needed)
  }

  drafts = mod.changes.map((name, changes) => {
    class = @class(name) else fail Refusal.no_such_class(name)
    (class, @schemas[class.index].draft(mod.name, needed, changes))
  })

  @installed[mod.name] = Installed { needed, classes: drafts.map(((class, _)) => class) }
  for (class, draft) in take drafts { @schemas[class.index].accept(draft) }
}

pub fn World.is_on(self, mod: Str) -> Bool { @mods_on.has(mod) }

// Applies a mod, unless it conflicts with one that's on. Each object is converted when one of its
// fields is next read or written.
pub fn World.switch_on(edit self, mod: Str) fails Refusal {
  claim if fails { identical(self, old self) } else { @is_on(mod) }
  claim @has_objects_of(old self)

  installed = @installed.get(mod) else fail :not_installed(mod)
  for name in installed.needed {
    if not @mods_on.has(name) { fail :needs(name) }
  }

  var mods_on = copy @mods_on
  mods_on.add(mod)
  @switch(mods_on, installed.classes)
}

// Takes a mod's changes back. Objects keep its data for when it's on again.
pub fn World.switch_off(edit self, mod: Str) fails Refusal {
  claim if fails { identical(self, old self) } else { not @is_on(mod) }
  claim @has_objects_of(old self)

  installed = @installed.get(mod) else fail :not_installed(mod)
  for name, other in @installed {
    if other.needed.has(mod) and @mods_on.has(name) { fail :needed_by(name) }
  }

  var mods_on = copy @mods_on
  _ = mods_on.swap_remove(mod)
  @switch(mods_on, installed.classes)
}

fn World.switch(edit self, take mods_on: Set<Text>, classes: [Class]) fails Refusal {
  // Every class is checked before any is changed.
  changed = classes.map(class => (class, @schemas[class.index].fields(mods_on)))
  for (class, fields) in take changed {
    @layouts.set_live(class.index, fields.values(), @rows)
    @fields[class.index] = fields
  }

  @mods_on = mods_on
}

// No object has been added, removed, moved or changed.
spec fn World.has_objects_of(self, other: World) -> Bool {
  identical(@rows, other.rows) and identical(@texts, other.texts)
}

// The number of objects that are waiting to be converted.
pub fn World.outdated_count(self) -> Int { @layouts.outdated().sum(layout => @rows.count(layout)) }

// Converts up to `limit` outdated objects now, as on a loading screen or in a frame's spare time,
// and returns how many that was. Nothing requires it, and it changes no field.
pub fn World.catch_up(edit self, limit: Int = Int.max_value()) -> Int {
  var count = 0
  for layout in @layouts.outdated() {
    while count < limit and @rows.last_of(layout) is some(object) {
      _ = @convert(object, @rows.find(object) else panic("a row belongs to an object"))
      count += 1
    }
  }

  count
}

// Objects

pub fn World.size(self) -> Int { @rows.size }

pub fn World.has(self, object: Object) -> Bool { @rows.find(object) is not none }

pub fn World.class_of(self, object: Object) -> Class? {
  place = try @rows.find(object)
  Class { index: u32(@layouts.all[@rows.format(place).layout].class) }
}

pub fn World.spawn(edit self, class: Class) -> Object fails Full {
  if @rows.is_full() { fail Full {} }
  route = @layouts.route(@layouts.blank(class.index), @schemas[class.index].columns, edit @texts)
  @converter.run(route.plan, [], edit @texts)
  @rows.add(route.target, @converter.row)
}

// Removes an object for good. Returns false if it had already been removed.
pub fn World.remove(edit self, object: Object) -> Bool {
  claim result == (old self).has(object) and not @has(object)
  claim every other: Object { other == object or @has(other) == (old self).has(other) }

  place = @rows.find(object) else return false
  layout = @layouts.all[@rows.format(place).layout]
  columns = @schemas[layout.class].columns
  for slot, word in @rows.slots(place) {
    if columns[layout.columns[slot]].kind == :text { @texts.release(word) }
  }

  @rows.remove(object)
  true
}

// Fields

pub fn World.get(edit self, object: Object, field: Field) -> Value fails AccessError {
  word = @slot(object, field, field.kind)
  unpack(word, field.kind, @texts)
}

pub fn World.set(edit self, object: Object, field: Field, value: Value) fails AccessError {
  previous = @slot(object, field, value.kind())
  if field.kind == :text { @texts.release(previous) }
  word = pack(value, edit @texts)
  @slot(object, field, field.kind) = word
}

// These do the same for a field whose kind the script knows, and are quicker.

pub inline fn World.int(edit self, object: Object, field: Field) -> Int fails AccessError {
  @slot(object, field, :int)
}

pub inline fn World.set_int(edit self, object: Object, field: Field, value: Int) fails AccessError {
  @slot(object, field, :int) = value
}

pub inline fn World.float(edit self, object: Object, field: Field) -> F64 fails AccessError {
  unpack_float(@slot(object, field, :float))
}

pub inline fn World.set_float(edit self, object: Object, field: Field, value: F64)
    fails AccessError {
  @slot(object, field, :float) = pack_float(value)
}

pub inline fn World.bool(edit self, object: Object, field: Field) -> Bool fails AccessError {
  @slot(object, field, :bool) != 0
}

pub inline fn World.set_bool(edit self, object: Object, field: Field, value: Bool)
    fails AccessError {
  @slot(object, field, :bool) = Int(value)
}

// The object that this returns may have been removed since, which `has` tells.
pub inline fn World.object(edit self, object: Object, field: Field) -> Object? fails AccessError {
  unpack_object(@slot(object, field, :object))
}

pub inline fn World.set_object(edit self, object: Object, field: Field, value: Object?)
    fails AccessError {
  @slot(object, field, :object) = pack_object(value)
}

pub fn World.text(edit self, object: Object, field: Field) -> Text fails AccessError {
  id = @slot(object, field, :text)
  @texts.get(id)
}

pub fn World.set_text(edit self, object: Object, field: Field, value: Str) fails AccessError {
  @set(object, field, :text(value))
}

// Every read and write goes through here.
inline fn World.slot(edit self, object: Object, field: Field, kind: Kind) -> edit Int
    fails AccessError {
  if field.kind != kind { fail AccessError.wrong_kind }
  access = @layouts.access(field.class, field.column)
  var place = @rows.find(object) else fail AccessError.gone
  if @rows.format(place).version != access.version { place = @touch(object, place, field) }
  @rows.slot(place, access.slot)
}

// The slow path of an access: either the call is wrong, or the object is outdated.
fn World.touch(edit self, object: Object, place: Place, field: Field) -> Place fails AccessError {
  if @layouts.all[@rows.format(place).layout].class != field.class { fail :wrong_class }
  if @layouts.access(field.class, field.column).is_off() { fail :field_is_off }
  @convert(object, place)
}

// Brings an outdated object up to date, and returns its new place.
fn World.convert(edit self, object: Object, place: Place) -> Place {
  claim every other: Object { @has(other) == (old self).has(other) }

  layout = @rows.format(place).layout
  route = @layouts.route(layout, @schemas[@layouts.all[layout].class].columns, edit @texts)
  @converter.run(route.plan, @rows.slots(place), edit @texts)
  @rows.move(object, route.target, @converter.row)
}
