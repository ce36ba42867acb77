// A slow, plain version of the runtime. It converts every object at every switch, one change at a
// time, and has no layouts, plans or bytecode. It uses nothing of the package's but its values.
import outlive { Kind, Value }

// Most of these lose something, and any two may be paired, so a way back is seldom an inverse.
pub table Conversion | from: Kind | to: Kind {
  halve              | :int       | :int
  triple             | :int       | :int
  seven              | :int       | :int
  widen              | :int       | :float
  spell              | :int       | :text
  cut                | :float     | :int
  quarter            | :float     | :float
  print              | :float     | :text
  parse              | :text      | :int
  parse_float        | :text      | :float
  append_one         | :text      | :text
  nine               | :text      | :text
}

fn convert(conversion: Conversion, value: Value) -> Value {
  match (conversion, value) {
    (:halve, :int(n)) => :int(n / 2)
    (:triple, :int(n)) => :int(n.checked_mul(3) else -1)
    (:seven, _) => :int(7)
    (:widen, :int(n)) => :float(F64(n))
    (:spell, :int(n)) => :text("{n}")
    (:cut, :float(x)) => :int(x.to_int() else -1)
    (:quarter, :float(x)) => :float(x / 4.0)
    (:print, :float(x)) => :text("{x}")
    (:parse, :text(s)) => :int(s.to_int() else -1)
    (:parse_float, :text(s)) => :float(s.to_float() else -1.0)
    (:append_one, :text(s)) => :text(s + "1")
    (:nine, _) => :text("9")
    else => panic("the value is of the wrong kind")
  }
}

// A field, after some retypes. Each is its way forward and its way back.
pub data Form { field: Int, retypes: List<(Conversion, Conversion)> = [] }

pub fn Form.then(self, forward: Conversion, back: Conversion) -> Form {
  Form { ..self, retypes: @retypes + [(forward, back)] }
}

fn Form.before(self) -> Form { Form { ..self, retypes: @retypes[..@retypes.size - 1] } }

pub type Start = constant(Value) | derived(Form, Conversion)

// A rename has all the field's names so far, and a retype has the form that it leads to.
pub type Change = add(Int, Text, Start) | rename(Int, List<Text>) | retype(Form)

pub data ModelMod { needs: Set<Int>, changes: List<Change> }

pub data ModelField { form: Form, names: List<Text> }

pub fn ModelField.name(self) -> Str { @names[@names.size - 1] }

// Mods are known by their positions, and the first is the game.
pub data Model { mods: List<ModelMod>, on: Set<Int>, objects: List<Map<Form, Value>> = [] }

pub fn Model.changes(self, on: Set<Int>) -> List<Change> {
  on.keys().sorted().flat_map(mod => @mods[mod].changes)
}

pub fn fields_after(changes: [Change]) -> Map<Int, ModelField> {
  var fields = Map<Int, ModelField>()
  for change in changes {
    match change {
      :add(field, name, _) => fields[field] = ModelField { form: Form { field }, names: [name] }
      :rename(id, names) => if edit fields.get(id) is some(field) {
        if names.size > field.names.size { field.names = names }
      }
      :retype(form) => if edit fields.get(form.field) is some(field) {
        if form.retypes.size > field.form.retypes.size { field.form = form }
      }
    }
  }

  fields
}

fn clash(a: Change, b: Change) -> Bool {
  match (a, b) {
    (:rename(x, xs), :rename(y, ys)) =>
      x == y and xs != ys and xs[..xs.size - 1] == ys[..ys.size - 1]
    (:retype(x), :retype(y)) => x != y and x.before() == y.before()
    else => false
  }
}

pub fn Model.allows(self, on: Set<Int>) -> Bool {
  changes = @changes(on)
  names = fields_after(changes).map((_, field) => copy field.name())
  on.all(mod => on.has_all(@mods[mod].needs))
    and not changes.any(a => changes.any(b => clash(a, b)))
    and Set.of(names).size == names.size
}

// Returns false if the switch is refused.
pub fn Model.toggle(edit self, mod: Int) -> Bool {
  var on = copy @on
  if on.has(mod) { _ = on.swap_remove(mod) } else { on.add(mod) }
  if not @allows(on) { return false }

  others = @changes(on.intersection(@on))
  changes = @mods[mod].changes.filter(change => not (change is :retype(_) and others.has(change)))
  for edit object in @objects {
    if on.has(mod) {
      apply(edit object, others, changes)
    } else {
      for change in reverse changes {
        if change is :retype(form) { step_back(edit object, form) }
      }
    }
  }

  @on = on
  true
}

pub fn Model.spawn(edit self) {
  var object = Map<Form, Value>()
  apply(edit object, [], @changes(@on))
  @objects.push(object)
}

fn apply(edit object: Map<Form, Value>, earlier: [Change], changes: [Change]) {
  for at, change in changes {
    match change {
      :add(field, _, start) => if not object.has(Form { field }) {
        value = match start {
          :constant(value) => value
          :derived(source, conversion) => {
            fields = fields_after(earlier + changes[..at])
            var form = copy (fields.get(source.field) else panic("no such field")).form
            while form != source {
              step_back(edit object, form)
              form = form.before()
            }

            convert(conversion, value_of(object, source))
          }
        }

        object[Form { field }] = value
      }
      :rename(_, _) => {}
      :retype(form) => {
        (forward, back) = form.retypes[form.retypes.size - 1]
        carry(edit object, form.before(), form, forward, back)
      }
    }
  }
}

fn step_back(edit object: Map<Form, Value>, form: Form) {
  (forward, back) = form.retypes[form.retypes.size - 1]
  carry(edit object, form, form.before(), back, forward)
}

// The value that a form had before comes back, unless the field has moved on from it.
fn carry(edit object: Map<Form, Value>, from: Form, to: Form, there: Conversion, home: Conversion) {
  value = value_of(object, from)
  if object.get(to) is some(kept) and convert(home, kept) == value { return }
  object[to] = convert(there, value)
}

pub fn value_of(object: Map<Form, Value>, form: Form) -> Value {
  object.get(form) else panic("the object has never had that form")
}
