// A slow, plain version of the runtime. It converts every object at every switch, one change at a
// time, and has no layouts, plans or bytecode. It uses nothing of the package's but its values.
import outlive { Kind, Object, Value }

// Most of these lose something, and any two may be paired, so a way back is seldom an inverse.
pub table Conversion | from: Kind | to: Kind {
  halve              | :int       | :int
  triple             | :int       | :int
  seven              | :int       | :int
  widen              | :int       | :float
  spell              | :int       | :text
  cut                | :float     | :int
  quarter            | :float     | :float
  print              | :float     | :text
  parse              | :text      | :int
  parse_float        | :text      | :float
  append_one         | :text      | :text
  nine               | :text      | :text
  lengthen           | :text      | :text
  exceeds_three      | :int       | :bool
  count              | :bool      | :int
  invert             | :bool      | :bool
  say                | :bool      | :text
  says_true          | :text      | :bool
  is_nobody          | :object    | :bool
  summon             | :bool      | :object
  same_object        | :object    | :object
  hero               | :object    | :object
  describe           | :object    | :text
  recognize          | :text      | :object
}

fn Conversion.reads_input(self) -> Bool { self is not :seven | :nine | :hero }

// This is too long for objects to share.
pub const saga: Text = "1234567890".repeat(6)

// The hero is the one object that routines name.
fn convert(conversion: Conversion, value: Value, hero: Object) -> Value {
  match (conversion, value) {
    (:halve, :int(n)) => :int(n / 2)
    (:triple, :int(n)) => :int(n.checked_mul(3) else -1)
    (:seven, _) => :int(7)
    (:widen, :int(n)) => :float(F64(n))
    (:spell, :int(n)) => :text("{n}")
    (:cut, :float(x)) => :int(x.to_int() else -1)
    (:quarter, :float(x)) => :float(if x.is_finite() { x / 4.0 } else { -1.0 })
    (:print, :float(x)) => :text("{x}")
    (:parse, :text(s)) => :int(s.to_int() else -1)
    (:parse_float, :text(s)) => :float(s.to_float() else -1.0)
    (:append_one, :text(s)) => :text(s + "1")
    (:nine, _) => :text("9")
    (:lengthen, :text(s)) => :text(s + saga)
    (:exceeds_three, :int(n)) => :bool(n > 3)
    (:count, :bool(truth)) => :int(Int(truth))
    (:invert, :bool(truth)) => :bool(not truth)
    (:say, :bool(truth)) => :text("{truth}")
    (:says_true, :text(s)) => :bool(s == "true")
    (:is_nobody, :object(object)) => :bool(object is none)
    (:summon, :bool(truth)) => :object(if truth { hero } else { none })
    (:same_object, :object(object)) => :object(object)
    (:hero, _) => :object(hero)
    (:describe, :object(object)) => :text(if object == hero { saga } else { "orc" })
    (:recognize, :text(s)) => :object(if s == saga { hero } else { none })
    else => panic("the value is of the wrong kind")
  }
}

// Unlike `==`, this tells 0 from -0, and finds a NaN the same as itself.
pub fn is_exactly(a: Value, b: Value) -> Bool {
  if (a, b) is (:float(x), :float(y)) { x.bits() == y.bits() } else { a == b }
}

// A field, after some retypes. Each is its way forward and its way back.
pub data Form { class: Text, field: Int, retypes: List<(Conversion, Conversion)> = [] }

pub fn Form.then(self, forward: Conversion, back: Conversion) -> Form {
  Form { ..self, retypes: @retypes + [(forward, back)] }
}

fn Form.before(self) -> Form { Form { ..self, retypes: @retypes[..@retypes.size - 1] } }

pub type Start = constant(Value) | derived(Form, Conversion)

// A rename has all the field's names so far, and a retype has the form that it leads to.
pub type Change = add(Form, Text, Start) | rename(Int, List<Text>) | retype(Form)

pub data ModelMod { needs: Set<Int>, changes: List<Change> }

pub data ModelField { form: Form, names: List<Text> }

pub fn ModelField.name(self) -> Str { @names[@names.size - 1] }

pub data ModelObject {
  class: Text,
  values: Map<Form, Value> = Map(),
  // For two forms, what the first held when a value last went between them, either way.
  last_carried: Map<(Form, Form), Value> = Map(),
}

// Mods are known by their positions, and the first is the game.
pub data Model {
  mods: List<ModelMod>,
  on: Set<Int>,
  hero: Object,
  objects: List<ModelObject> = [],
  // The mods that have been switched, and not reset since.
  played: Set<Int> = Set(),
}

pub fn Model.changes(self, on: Set<Int>) -> List<Change> {
  on.keys().sorted().flat_map(mod => @mods[mod].changes)
}

pub fn fields_after(changes: [Change]) -> Map<Int, ModelField> {
  var fields = Map<Int, ModelField>()
  for change in changes {
    match change {
      :add(form, name, _) => fields[form.field] = ModelField { form, names: [name] }
      :rename(id, names) => if edit fields.get(id) is some(field) {
        if names.size > field.names.size { field.names = names }
      }
      :retype(form) => if edit fields.get(form.field) is some(field) {
        if form.retypes.size > field.form.retypes.size { field.form = form }
      }
    }
  }

  fields
}

// What a mod leaves of each field that it retypes or renames itself.
fn ModelMod.last_changes(self) -> List<Change> {
  var last = List<Change>()
  for change in @changes {
    last.retain(earlier => not are_rivals(earlier, change))
    last.push(change)
  }

  last
}

// Whether both rename one field, or both retype it.
pub fn are_rivals(a: Change, b: Change) -> Bool {
  match (a, b) {
    (:rename(x, _), :rename(y, _)) => x == y
    (:retype(x), :retype(y)) => x.field == y.field
    else => false
  }
}

pub fn Model.clash(self, a: Int, b: Int) -> Bool {
  if @mods[a].needs.has(b) or @mods[b].needs.has(a) { return false }
  theirs = @mods[b].last_changes()
  @mods[a].last_changes().any(x => theirs.any(y => are_rivals(x, y) and x != y))
}

pub fn Model.allows(self, on: Set<Int>) -> Bool {
  names = fields_after(@changes(on)).map((_, field) => (field.form.class, copy field.name()))
  on.all(mod => on.has_all(@mods[mod].needs))
    and not on.any(a => on.any(b => a < b and @clash(a, b)))
    and Set.of(names).size == names.size
}

// Returns false if the switch is refused.
pub fn Model.toggle(edit self, mod: Int) -> Bool {
  var on = copy @on
  if on.has(mod) { _ = on.swap_remove(mod) } else { on.add(mod) }
  if not @allows(on) { return false }

  others = @changes(on.intersection(@on))
  changes = @mods[mod].changes.filter(change => not (change is :retype(_) and others.has(change)))
  for edit object in @objects {
    if on.has(mod) {
      object.apply(others, changes, @hero)
    } else {
      for change in reverse changes {
        if change is :retype(form) and form.class == object.class { object.step_back(form, @hero) }
      }
    }
  }

  @on = on
  @played.add(mod)
  true
}

// Returns false if the reset is refused.
pub fn Model.reset(edit self, mod: Int) -> Bool {
  if @on.has(mod) { return false }
  reset = Set.of(@played.keys().filter(other => other == mod or @mods[other].needs.has(mod)))
  @played = @played.difference(reset)
  own = @forms(reset).difference(@forms(@played))
  for edit object in @objects {
    object.values.retain((form, _) => not own.has(form))
    object.last_carried.retain(((from, to), _) => not own.has(from) and not own.has(to))
  }

  true
}

// The forms that these mods add, or retype a field to.
fn Model.forms(self, mods: Set<Int>) -> Set<Form> {
  Set.of(@changes(mods).filter_map(change => {
    if change is :add(form, _, _) | :retype(form) { form } else { none }
  }))
}

pub fn Model.spawn(edit self, class: Str) {
  var object = ModelObject { class }
  object.apply([], @changes(@on), @hero)
  @objects.push(object)
}

fn ModelObject.apply(edit self, earlier: [Change], changes: [Change], hero: Object) {
  for at, change in changes {
    match change {
      :add(added, _, start) => if added.class == @class and not @values.has(added) {
        value = match start {
          :constant(value) => value
          :derived(source, conversion) => {
            fields = fields_after(earlier + changes[..at])
            var form = copy (fields.get(source.field) else panic("no such field")).form
            while conversion.reads_input() and form != source {
              @step_back(form, hero)
              form = form.before()
            }

            convert(conversion, @value(source), hero)
          }
        }

        @values[added] = value
      }
      :rename(_, _) => {}
      :retype(form) => if form.class == @class {
        (forward, _) = form.retypes[form.retypes.size - 1]
        @carry(form.before(), form, forward, hero)
      }
    }
  }
}

fn ModelObject.step_back(edit self, form: Form, hero: Object) {
  (_, back) = form.retypes[form.retypes.size - 1]
  @carry(form, form.before(), back, hero)
}

// The value that a form had before comes back, unless the field has moved on from it.
fn ModelObject.carry(edit self, from: Form, to: Form, conversion: Conversion, hero: Object) {
  value = @value(from)
  if @last_carried.get((from, to)) is some(last) and is_exactly(last, value) { return }
  @values[to] = convert(conversion, value, hero)
  @last_carried[(from, to)] = value
  @last_carried[(to, from)] = @value(to)
}

pub fn ModelObject.value(self, form: Form) -> Value {
  @values.get(form) else panic("the object has never had that form")
}
