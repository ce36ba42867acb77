// An object runtime that lets mods add, rename and retype fields. Switching a mod touches no
// object. Each is converted when a script next reads or writes it, and keeps the data of mods that
// are off.

pub module

part access, resets, saves

import ./converter { Converter }
import ./layouts { Layout, Layouts }
import ./limits { Totals }
import ./mods
import ./readiness { Readiness, bit_of }
import ./refusals
import ./routines
import ./rows { Rows, Slot, Standing, Stored, stored_reference }
import ./schema { Draft, Fields, Schema, game }
import ./scout { Scout }
import ./stamps { Stamp, Stamps, stamp_of_mod }
import ./texts { Texts }
import ./trail { Spot, Trail }
import ./values { pack_float, parse_id, unpack_float }

pub type Kind = values.Kind
pub type Object = values.Object
pub type Value = values.Value

pub type Mod = mods.Mod
pub type Op = routines.Op
pub type Routine = routines.Routine

pub type AccessError = refusals.AccessError
pub type BadRoutine = refusals.BadRoutine
pub type BadSave = refusals.BadSave
pub type Clash = refusals.Clash
pub type Conflict = refusals.Conflict
pub type FieldName = refusals.FieldName
pub type Flaw = routines.Flaw
pub type ForeignClass = refusals.ForeignClass
pub type Full = refusals.Full
pub type Limit = limits.Limit
pub type Refusal = refusals.Refusal
pub type Role = refusals.Role

// Another world, such as a loaded one, refuses a Class or a Field unless it has declared it in just
// the same way.
pub type Class { index: u32, stamp: Stamp }

pub Class is Equal

// Look a field up once, and use it for any number of objects. It keeps working through a rename,
// but not while its mod is off or another mod has retyped it.
//
// `key` and `bit` are for the quick checks in access.stet.
pub type Field { key: Int, bit: u64, slot: Slot, stamp: Stamp, pub readonly kind: Kind }
  claim @key % 8 == Int(@kind) and @kind == @slot.kind

pub Field is Equal

type Installed {
  mod: Mod,
  // The mods that it needs, and what those need in turn.
  needed: Frozen<Set<Text>>,
  // The classes that the mod changes.
  classes: List<Class>,
  stamp: Stamp,
}

pub type World {
  schemas: List<Schema> = [],
  // Each class's fields, with the mods that are on now.
  fields: List<Fields> = [],
  classes: Map<Text, Class> = Map(),
  installed: Map<Text, Installed> = Map(),
  mods_on: Set<Text> = Set(),
  // The mods that have been on since they were installed or last reset. No others have any data.
  mods_used: Set<Text> = Set(),
  totals: Totals = Totals {},
  stamps: Stamps = Stamps(),
  layouts: Layouts = Layouts(),
  rows: Rows = Rows(),
  texts: Texts = Texts(),
  converter: Converter = Converter(),
  last: Last = Last {},
  scout: Scout = Scout(),
  trail: Trail = Trail(),
  // Spots in pages have a trail of their own, so that a prefetch needn't ask which sort it has.
  page_trail: Trail = Trail(),
}
  // Mods that conflict are never on together.
  claim every schema in @schemas { not schema.has_conflict(@mods_on) }
  claim every name in @mods_on { @installed.has(name) }
  // A switch only checks the classes that its mod lists, so the list has to be complete.
  claim every at, schema in @schemas {
    every mod: Text {
      if mod != game and schema.is_changed_by(mod) {
        @installed.get(mod) is some(installed)
          and any class in installed.classes { class.index == at }
      }
    }
  }
  claim not @installed.has(game)
  claim @installed.size == @totals.mods and @totals.mods <= 1024
  // Converting, reading, writing and switching neither end a reference nor revive one.
  claim every pub method except [spawn, remove] { @keeps_references(old self) }
  claim every pub method { @layouts.keeps_slots(old @layouts) }
  // A read or a write doesn't look the last object up again, so it has to be there, and be up to
  // date if any field is ready.
  claim every object: Object {
    if @last.class == object.class and @last.key == object.key() {
      @rows.standing(object) == :alive
        and (@last.ready.bits == 0 or @layouts.is_current(@rows.layout_of(object)))
    }
  }

// Whether a reference has yet to be handed out, leads to an object, or did once.
spec fn World.standing(self, object: Object) -> Standing { @rows.standing(object) }

spec fn World.keeps_references(self, before: World) -> Bool { @rows.keeps_references(before.rows) }

pub fn World.new() -> World {
  claim every object: Object { result.standing(object) == :unborn }

  World {}
}

// Classes

// Declares one of the game's classes. Each field's value is what a new object starts with.
pub fn World.define(edit self, name: Str, fields: [(Str, Value)]) -> Class fails Refusal {
  claim if fails { identical(self, old self) }

  if @classes.has(name) { fail Refusal.class_exists(name) }
  totals = @totals.with_class(name, fields.map(((field, _)) => field))
  schema = Schema(name, fields)
  columns = schema.fields(Set())
  @stamps.add_class(schema)
  class = @class_at(u32(@schemas.size)) else panic("it was just stamped")
  @layouts.add_class(schema.columns)
  @rows.add_class(@layouts.classes[class.index].slots.width)
  @converter.add_class()
  @scout.note_new_version(class.index)
  @schemas.push(schema)
  @fields.push(columns)
  @classes[name] = class
  @totals = totals
  class
}

pub fn World.class(self, name: Str) -> Class? { @classes.get(name) }

inline fn World.class_at(self, index: u32) -> Class? {
  Class { index, stamp: try @stamps.of_class(index) }
}

inline fn World.knows_class(self, class: Class) -> Bool {
  @stamps.of_class(class.index) == class.stamp
}

inline fn World.knows_field(self, class: u32, field: Field) -> Bool {
  @stamps.of_column(class, field.slot.column) is some(stamp) and stamp == field.stamp
}

// In the order that they were defined.
pub fn World.class_names(self) -> List<Text> { @classes.keys() }

// Finds a field by the name that it has now.
pub fn World.field(self, class: Class, name: Str) -> Field? {
  claim if result is some(field) {
    @knows_class(class) and @knows_field(class.index, field) and @has_field(class.index, field)
  }

  if not @knows_class(class) { return none }
  column = try @fields[class.index].get(name)
  slot = @layouts.classes[class.index].slots.all[column]
  stamp = @stamps.of_column(class.index, column) else panic("every column has a stamp")
  Field {
    key: field_key(class.index, slot.kind),
    bit: bit_of(column),
    slot,
    stamp,
    kind: slot.kind,
  }
}

pub fn World.field_names(self, class: Class) -> List<Text> {
  if @knows_class(class) { @fields[class.index].keys() } else { [] }
}

// Mods

// Checks a mod's changes and routines, and keeps it, switched off. If the very same mod is there
// already, this does nothing.
pub fn World.install(edit self, mod: Mod) fails Refusal {
  claim if fails { identical(self, old self) }
  claim if (old @installed).get(mod.name) is some(known) {
    succeeds == known.mod.is_same_as(mod) and identical(self, old self)
  }

  claim @has_objects_of(old self) and identical(@mods_on, old @mods_on)

  if mod.name == game { fail :unnamed_mod }
  if @installed.get(mod.name) is some(known) {
    if known.mod.is_same_as(mod) { return }
    fail :mod_exists(mod.name)
  }

  totals = @totals.with_mod(mod)
  needed = Frozen.of(@all_needs(mod))
  var drafts = List<(Class, Draft)>()
  for name, changes in mod.changes {
    invariant every (_, draft) in drafts { draft.mod == mod.name }

    class = @class(name) else fail :no_such_class(name)
    drafts.push((class, @schemas[class.index].draft(mod.name, needed, changes)))
  }

  stamp = stamp_of_mod(mod, need => @installed[need].stamp)
  classes = drafts.map(((class, _)) => class)
  @totals = totals
  @installed[mod.name] = Installed { mod, needed, classes, stamp }
  for (class, draft) in take drafts {
    invariant every schema in @schemas { not schema.has_conflict(@mods_on) }

    @schemas[class.index].accept(draft)
    @layouts.add_columns(class.index, @schemas[class.index].columns)
    @stamps.add_mod(class.index, stamp, @schemas[class.index].columns.size)
  }
}

fn World.all_needs(self, mod: Mod) -> Set<Text> fails Refusal {
  var needed = Set.of(mod.needed)
  for name in mod.needed {
    needed.add_all((@installed.get(name) else fail :not_installed(name)).needed)
  }

  needed
}

// In the order that they were installed.
pub fn World.mod_names(self) -> List<Text> { @installed.keys() }

pub fn World.is_on(self, mod: Str) -> Bool { @mods_on.has(mod) }

// Applies a mod, unless it conflicts with one that's on. Each object is converted when one of its
// fields is next read or written.
pub fn World.switch_on(edit self, mod: Str) fails Refusal {
  claim succeeds == (old self).can_switch(mod, true)
  claim if fails {
    identical(self, old self)
  } else {
    identical(@mods_on, switched(old @mods_on, mod, true))
  }

  claim @has_objects_of(old self)

  installed = @installed.get(mod) else fail :not_installed(mod)
  for name in installed.needed {
    if not @mods_on.has(name) { fail :needs(name) }
  }

  @switch(switched(@mods_on, mod, true), installed.classes)
  @mods_used.add(mod)
}

// Takes a mod's changes back. Objects keep its data for when it's on again.
pub fn World.switch_off(edit self, mod: Str) fails Refusal {
  claim succeeds == (old self).can_switch(mod, false)
  claim if fails {
    identical(self, old self)
  } else {
    identical(@mods_on, switched(old @mods_on, mod, false))
  }

  claim @has_objects_of(old self)

  installed = @installed.get(mod) else fail :not_installed(mod)
  for name, other in @installed {
    if other.needed.has(mod) and @mods_on.has(name) { fail :needed_by(name) }
  }

  @switch(switched(@mods_on, mod, false), installed.classes)
}

fn switched(take mods: Set<Text>, mod: Str, is_on: Bool) -> Set<Text> {
  claim every name: Text {
    result.has(name) == if name == mod { is_on } else { (old mods).has(name) }
  }

  if is_on { mods.add(mod) } else { _ = mods.swap_remove(mod) }
  mods
}

// The mod is installed, every mod would have what it needs, and no class would have a conflict.
spec fn World.can_switch(self, mod: Str, is_on: Bool) -> Bool {
  installed = @installed.get(mod) else return false
  has_needs = if is_on {
    every name in installed.needed { @mods_on.has(name) }
  } else {
    every name, other in @installed { not (other.needed.has(mod) and @mods_on.has(name)) }
  }

  has_needs and every schema in @schemas { not schema.has_conflict(switched(@mods_on, mod, is_on)) }
}

fn World.switch(edit self, take mods_on: Set<Text>, classes: [Class]) fails Refusal {
  proved require every name in mods_on { @installed.has(name) }
  proved require every at, schema in @schemas {
    (any class in classes { class.index == at }) or not schema.has_conflict(mods_on)
  }

  claim fails == any schema in old @schemas { schema.has_conflict(old mods_on) }
  claim if fails { identical(self, old self) } else { identical(@mods_on, old mods_on) }
  claim @has_objects_of(old self) and @layouts.keeps_slots(old @layouts)
  claim if succeeds { @last.key == 0 }

  // Every class is checked before any is changed.
  changed = classes.map(class => (class, @schemas[class.index].fields(mods_on)))
  for (class, fields) in take changed {
    if @layouts.set_live(class.index, fields.values()) { @scout.note_new_version(class.index) }
    @fields[class.index] = fields
  }

  @mods_on = mods_on
  @last = Last {}
}

// No object has been added, removed, moved or changed.
spec fn World.has_objects_of(self, other: World) -> Bool {
  identical(@rows, other.rows) and identical(@texts, other.texts)
}

// The number of objects that are waiting to be converted.
pub fn World.outdated_count(self) -> Int {
  var count = 0
  for class in 0..@schemas.size { count += @layouts.outdated_rows(class) }
  count
}

// Converts up to `limit` outdated objects now, as on a loading screen or in a frame's spare time,
// and returns how many that was. Nothing requires it, and it changes no field.
pub fn World.catch_up(edit self, limit: Int = Int.max_value()) -> Int {
  var count = 0
  for class in 0..@schemas.size {
    if count >= limit { break }
    goal = count + min(limit - count, @layouts.outdated_rows(class))
    var row = @layouts.classes[class].caught_up_to
    while count < goal {
      if @rows.object_at(u32(class), u32(row)) is some(object) and @is_outdated(object) {
        @convert(object)
        count += 1
      }

      row += 1
    }

    @layouts.set_caught_up_to(class, row)
  }

  count
}

// Objects

pub fn World.size(self) -> Int { @rows.size }

pub inline fn World.has(self, object: Object) -> Bool {
  claim result == (@standing(object) == :alive)

  @rows.has(object)
}

pub inline fn World.class_of(self, object: Object) -> Class? {
  if @rows.has(object) { @class_at(object.class) } else { none }
}

// Finds an object by its `Object.id`. Returns none for a removed object's id, or any other text.
pub fn World.find(self, id: Str) -> Object? {
  claim if result is some(object) { @has(object) and object.id() == id }

  object = try parse_id(id)
  if @has(object) { object } else { none }
}

// Lists a class's objects without converting any, in an order that a save keeps.
pub fn World.objects(self, class: Class) -> List<Object> {
  claim every object: Object {
    result.has(object)
      == (@knows_class(class) and @standing(object) == :alive and object.class == class.index)
  }

  claim every at in 1..result.size { result[at - 1].row < result[at].row }

  if @knows_class(class) { @rows.objects(class.index) } else { [] }
}

pub fn World.spawn(edit self, class: Class) -> Object fails ForeignClass | Full {
  claim fails == (not (old self).knows_class(class) or (old @rows).is_full(class.index))
  claim if fails { identical(self, old self) }
  claim @rows.keeps_others(old @rows, none)
  claim if succeeds {
    (old self).standing(result) == :unborn and @has(result) and @class_of(result) == class
  }

  claim if succeeds {
    every other: Object {
      other == result or @standing(other) == (old self).standing(other)
    }
  }

  if not @knows_class(class) { fail ForeignClass {} }
  if @rows.is_full(class.index) { fail Full {} }

  // Planning comes first, since it fills in the blank row.
  blank = @layouts.classes[class.index].blank
  if @layouts.all[blank].route is none { @plan_route(blank) }
  object = @rows.add(class.index)
  @follow_route(object, blank)
  @trail.fit(@rows.size)
  @page_trail.fit(@rows.size)

  // Its fields are likely to be set next, and are in the cache already.
  @last = Last {
    class: object.class,
    key: object.key(),
    ready: @layouts.ready(@rows.layout(object)),
  }

  object
}

// Removes an object for good. Returns false if it had already been removed.
pub fn World.remove(edit self, object: Object) -> Bool {
  claim result == (old self).has(object) and not @has(object)
  claim every other: Object { other == object or @has(other) == (old self).has(other) }
  claim @rows.keeps_others(old @rows, object)
  claim if result { @standing(object) == :removed } else { identical(self, old self) }
  claim every other: Object {
    other == object or @standing(other) == (old self).standing(other)
  }

  if not @rows.has(object) { return false }
  @layouts.count_rows(@rows.layout(object), -1)
  @converter.discard(object, edit @rows, edit @texts)
  @last = Last {}
  @rows.remove(object)
  true
}

// Fields

// Whether `field` has ever returned this for the class.
spec fn World.has_field(self, class: u32, field: Field) -> Bool {
  @layouts.has_slot(class, field.slot)
}

// The object is there, and the field is one that its class has now, of this kind.
spec fn World.can_use(self, object: Object, field: Field, kind: Kind) -> Bool {
  @standing(object) == :alive
    and field.key == field_key(object.class, kind)
    and @knows_field(object.class, field)
    and @layouts.classes.get(object.class) is some(state)
    and state.last_live.get(field.slot.column) == state.version
}

// The object is there, and isn't waiting to be converted.
spec fn World.is_up_to_date(self, object: Object) -> Bool {
  @standing(object) == :alive and @layouts.is_current(@rows.layout_of(object))
}

spec fn World.stored(self, object: Object, field: Field) -> Stored {
  @rows.stored(object, field.slot)
}

// Nothing has happened, except that an outdated object may have been converted.
spec fn World.only_converted(self, before: World, object: Object) -> Bool {
  @keeps_references(before)
    and @rows.keeps_others(before.rows, object)
    and @layouts.keeps_current(before.layouts)
    and @layouts.keeps_slots(before.layouts)
    and if before.is_up_to_date(object) { @has_objects_of(before) }
}

spec fn World.holds(self, object: Object, field: Field, value: Stored) -> Bool {
  @is_up_to_date(object) and @stored(object, field) == value
}

// This leaves out a text's bytes, and which NaN a NaN is.
spec fn World.holds_value(self, object: Object, field: Field, value: Value) -> Bool {
  stored = @stored(object, field)
  @is_up_to_date(object) and value.kind() == field.kind and match value {
    :int(number) => stored == :word(number)
    :float(number) => stored is :word(bits)
      and (number.is_nan() or identical(number, unpack_float(bits)))
      and number.is_nan() == unpack_float(bits).is_nan()
    :bool(truth) => truth == (stored != :word(0))
    :text(_) => true
    :object(other) => stored == stored_reference(other)
  }
}

// No other object has changed. Nor has another field of this one, unless it had to be converted.
spec fn World.only_wrote(self, before: World, object: Object, field: Field) -> Bool {
  @rows.keeps_others(before.rows, object) and every other: Field {
    if before.is_up_to_date(object)
        and before.has_field(object.class, field)
        and before.has_field(object.class, other)
        and other.slot != field.slot {
      @stored(object, other) == before.stored(object, other)
    }
  }
}

pub fn World.get(edit self, object: Object, field: Field) -> Value fails AccessError {
  claim if (old self).can_use(object, field, field.kind) { succeeds }
  claim if not (old self).knows_field(object.class, field) { fails }
  claim @only_converted(old self, object)
  claim if succeeds { @holds_value(object, field, result) } else { @has_objects_of(old self) }

  match field.kind {
    :int => :int(@int(object, field))
    :float => :float(@float(object, field))
    :bool => :bool(@bool(object, field))
    :text => :text(@text(object, field))
    :object => :object(@object(object, field))
  }
}

pub fn World.set(edit self, object: Object, field: Field, value: Value) fails AccessError {
  claim if (old self).can_use(object, field, value.kind()) { succeeds }
  claim if not (old self).knows_field(object.class, field) { fails }
  claim @only_wrote(old self, object, field)
  claim if succeeds { @holds_value(object, field, value) } else { @has_objects_of(old self) }

  match value {
    :int(number) => @set_int(object, field, number)
    :float(number) => @set_float(object, field, number)
    :bool(truth) => @set_bool(object, field, truth)
    :text(text) => @set_text(object, field, text)
    :object(other) => @set_object(object, field, other)
  }
}

// These do the same for a field whose kind the script knows, and are quicker.

pub inline fn World.int(edit self, object: Object, field: Field) -> Int fails AccessError {
  claim if (old self).can_use(object, field, :int) { succeeds }
  claim if not (old self).knows_field(object.class, field) { fails }
  claim @only_converted(old self, object)
  claim if succeeds { @holds(object, field, :word(result)) } else { @has_objects_of(old self) }

  @touch(object, field, :int)
  @rows.narrow_word(object, field.slot) else @wide_int(object, field.slot)
}

pub inline fn World.set_int(edit self, object: Object, field: Field, value: Int) fails AccessError {
  claim if (old self).can_use(object, field, :int) { succeeds }
  claim if not (old self).knows_field(object.class, field) { fails }
  claim @only_wrote(old self, object, field)
  claim if succeeds { @holds(object, field, :word(value)) } else { @has_objects_of(old self) }

  @touch(object, field, :int)
  @rows.set_word(object, field.slot, value)
}

pub inline fn World.float(edit self, object: Object, field: Field) -> F64 fails AccessError {
  claim if (old self).can_use(object, field, :float) { succeeds }
  claim if not (old self).knows_field(object.class, field) { fails }
  claim @only_converted(old self, object)
  claim if succeeds {
    @stored(object, field) is :word(bits)
      and @holds(object, field, :word(bits))
      and identical(result, unpack_float(bits))
  } else {
    @has_objects_of(old self)
  }

  @touch(object, field, :float)
  unpack_float(@rows.pair(object, field.slot))
}

pub inline fn World.set_float(edit self, object: Object, field: Field, value: F64)
    fails AccessError {
  claim if (old self).can_use(object, field, :float) { succeeds }
  claim if not (old self).knows_field(object.class, field) { fails }
  claim @only_wrote(old self, object, field)
  claim if succeeds {
    @holds(object, field, :word(pack_float(value)))
  } else {
    @has_objects_of(old self)
  }

  @touch(object, field, :float)
  @rows.set_pair(object, field.slot, pack_float(value))
}

pub inline fn World.bool(edit self, object: Object, field: Field) -> Bool fails AccessError {
  claim if (old self).can_use(object, field, :bool) { succeeds }
  claim if not (old self).knows_field(object.class, field) { fails }
  claim @only_converted(old self, object)
  claim if succeeds {
    @is_up_to_date(object) and result == (@stored(object, field) != :word(0))
  } else {
    @has_objects_of(old self)
  }

  @touch(object, field, :bool)
  @rows.word(object, field.slot) != 0
}

pub inline fn World.set_bool(edit self, object: Object, field: Field, value: Bool)
    fails AccessError {
  claim if (old self).can_use(object, field, :bool) { succeeds }
  claim if not (old self).knows_field(object.class, field) { fails }
  claim @only_wrote(old self, object, field)
  claim if succeeds { @holds(object, field, :word(Int(value))) } else { @has_objects_of(old self) }

  @touch(object, field, :bool)
  @rows.set_word(object, field.slot, Int(value))
}

// The object that this returns may have been removed since, which `has` tells.
pub inline fn World.object(edit self, object: Object, field: Field) -> Object? fails AccessError {
  claim if (old self).can_use(object, field, :object) { succeeds }
  claim if not (old self).knows_field(object.class, field) { fails }
  claim @only_converted(old self, object)
  claim if succeeds {
    @holds(object, field, stored_reference(result))
  } else {
    @has_objects_of(old self)
  }

  @touch(object, field, :object)
  if @trail.is_lost() { @scout.note_reference(object.class, field.slot) }
  @rows.reference(object, field.slot)
}

pub inline fn World.set_object(edit self, object: Object, field: Field, value: Object?)
    fails AccessError {
  claim if (old self).can_use(object, field, :object) { succeeds }
  claim if not (old self).knows_field(object.class, field) { fails }
  claim @only_wrote(old self, object, field)
  claim if succeeds {
    @holds(object, field, stored_reference(value))
  } else {
    @has_objects_of(old self)
  }

  @touch(object, field, :object)
  @rows.set_reference(object, field.slot, value)
}

pub fn World.text(edit self, object: Object, field: Field) -> Text fails AccessError {
  claim if (old self).can_use(object, field, :text) { succeeds }
  claim if not (old self).knows_field(object.class, field) { fails }
  claim @only_converted(old self, object)
  claim if succeeds { @is_up_to_date(object) } else { @has_objects_of(old self) }

  @touch(object, field, :text)
  @texts.get(@rows.word(object, field.slot))
}

pub fn World.set_text(edit self, object: Object, field: Field, value: Str) fails AccessError {
  claim if (old self).can_use(object, field, :text) { succeeds }
  claim if not (old self).knows_field(object.class, field) { fails }
  claim @only_wrote(old self, object, field)
  claim if succeeds { @is_up_to_date(object) } else { @has_objects_of(old self) }

  @touch(object, field, :text)
  @texts.release(@rows.word(object, field.slot))
  @rows.set_word(object, field.slot, @texts.add(value))
}

// Conversion

inline fn World.is_outdated(self, object: Object) -> Bool {
  @layouts.is_outdated(@rows.layout(object))
}

// Brings an outdated object up to date.
fn World.convert(edit self, object: Object) {
  proved require @has(object) and not @is_up_to_date(object)
  claim @only_converted(old self, object) and @is_up_to_date(object)

  layout = @rows.layout(object)
  if @layouts.all[layout].route is none { @plan_route(layout) }
  @layouts.count_rows(layout, -1)
  @scout.note_conversion(object.class)
  @follow_route(object, layout)
}

fn World.plan_route(edit self, layout: u32) {
  claim @keeps_references(old self) and @rows.keeps_others(old @rows, none)
  claim @layouts.keeps_current(old @layouts) and @layouts.keeps_slots(old @layouts)

  class = @layouts.all[layout].class
  columns = @schemas[class].columns
  @converter.prepare(class, columns, @layouts.classes[class].slots.all, edit @rows, edit @texts)
  @layouts.plan_route(layout, columns, step => @converter.can_skip(class, step))
  Layout { route, row_count, .. } = @layouts.all[layout]
  steps = (route else panic("it was just planned")).steps
  @scout.note_plan(class, row_count, () => @converter.far_slots(class, steps))
}

inline fn World.follow_route(edit self, object: Object, from: u32) {
  proved require @has(object)
  claim @keeps_references(old self) and @rows.keeps_others(old @rows, object)
  claim @layouts.keeps_current(old @layouts) and @layouts.keeps_slots(old @layouts)
  claim @is_up_to_date(object)

  route = @layouts.all[from].route else panic("the route has been planned")
  target = route.target
  @converter.run(route.steps, object, edit @rows, edit @texts)
  @rows.set_layout(object, target)
  @layouts.count_rows(target, 1)
}
