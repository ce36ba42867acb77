// What the game and its mods have declared about one class, and which fields follow from a choice
// of mods. It knows nothing of objects.
import ./mods { Change }
import ./refusals { BadRoutine, Clash, Conflict, FieldName, Refusal, Role }
import ./routines { Flaw, Program, Readable, Routine, compile }
import ./values { Kind, Value }

// The game's own fields are declared as if by a mod of this name, which is always on.
internal const game = ""

// A column is what one slot of an object holds. It's known by its position in `Schema.columns`, and
// only depends on columns that come before it.
//
// A retype doesn't replace a field's column, but gives it a child. So a field is a tree of columns,
// of which one at most is live. `root` is the field's first column, and stands for the field.
internal data Column { root: Size, kind: Kind, origin: Origin }

internal type Origin = first(Program) | retype(Retype)

internal data Retype { parent: Size, forward: Program, back: Program }

// One of a field's names or columns, and the mod that gave it.
data Entry<T> { value: T, mod: Text }

// All that has happened to a field, as some choice of mods sees it, oldest first. Two mods agree on
// a field if one's history is the start of the other's, so their order never matters.
data History { names: List<Entry<Text>>, columns: List<Entry<Size>> }
  where names.size > 0 and columns.size > 0

fn History.name(self) -> read Entry<Text> { @names[@names.size - 1] }

fn History.column(self) -> read Entry<Size> { @columns[@columns.size - 1] }

fn History.root(self) -> Size { @columns[0].value }

// The fields that one mod changes.
data Patch { mod: Text, fields: List<History> }

// The column of each field that scripts can see, by its name, in the order that they were declared.
internal type Fields = Map<Text, Size>

internal type Schema {
  internal readonly name: Text,
  internal readonly columns: List<Column> = [],
  // In the order that the mods were installed, whether they're on or off.
  patches: List<Patch> = [],
}

// One mod's changes, while they're checked. The schema stays as it is until it accepts them.
internal type Draft {
  mod: Text,
  // The fields as the mod sees them, by name.
  view: Map<Text, History>,
  // The columns that will follow the schema's.
  columns: List<Column> = [],
}

internal fn Schema.new(name: Str, fields: [(Str, Value)]) -> Schema {
  var schema = Schema { name }
  changes = fields.map(((field, value)) => Change.add(field, Routine.constant(value)))
  schema.accept(schema.draft(game, Set(), changes))
  schema
}

// Returns the fields that the class has with these mods on, or fails if two of them conflict.
internal fn Schema.fields(self, mods: Set<Text>) -> Fields {
  Map.of_pairs(@view(mods).map((name, field) => (name, field.column().value)))
}

fn Schema.view(self, mods: Set<Text>) -> Map<Text, History> {
  var merged = Map<Size, History>()
  for patch in @patches {
    if patch.mod != game and not mods.has(patch.mod) { continue }
    for field in patch.fields {
      edit known = merged.get_or_insert(field.root(), field)
      if merge(edit known.names, field.names) is some(at) {
        fail @conflict(known.names[at - 1].value, known.names[at].mod, patch.mod, :renames)
      }

      if merge(edit known.columns, field.columns) is some(at) {
        fail @conflict(known.names[0].value, known.columns[at].mod, patch.mod, :retypes)
      }
    }
  }

  var view = Map<Text, History>()
  for field in merged.values().sorted_by(field => field.root()) {
    name = field.name()
    if view.get(name.value) is some(other) {
      fail @conflict(name.value, other.name().mod, name.mod, :same_name)
    }

    view[name.value] = field
  }

  view
}

// Adds what's new in another history. If the two disagree, returns where, and changes nothing.
fn merge<T: Equal + Copy + Owned>(edit known: List<Entry<T>>, other: [Entry<T>]) -> Size? {
  claim (result is none)
    == every at in 0..min((old known).size, other.size) { (old known)[at].value == other[at].value }

  common = min(known.size, other.size)
  for at in 0..common {
    if known[at].value != other[at].value { return at }
  }

  known.extend(other[common..])
  none
}

internal fn Schema.draft(self, mod: Str, needed: Set<Text>, changes: [Change]) -> Draft {
  var draft = Draft { mod, view: @view(needed) }
  for change in changes {
    match change {
      :add(name, first) => draft.add(self, name, first)
      :rename(name, new_name) => draft.rename(self, name, new_name)
      :retype(name, forward, back) => draft.retype(self, name, forward, back)
    }
  }

  draft
}

// The draft has to come from this schema, as it is now.
internal fn Schema.accept(edit self, take draft: Draft) {
  fields = draft.view.values().filter(field => {
    field.name().mod == draft.mod or field.column().mod == draft.mod
  })

  @patches.push(Patch { mod: draft.mod, fields })
  @columns.append(draft.columns)
}

fn Draft.add(edit self, schema: Schema, name: Str, routine: Routine) {
  if @view.has(name) { fail Refusal.name_taken(schema.field_name(name)) }
  first = schema.compile(name, :first, routine, none, other => {
    column = (try @view.get(other)).column().value
    Readable { column, kind: @kind_of(schema, column) }
  })

  root = @next_column(schema)
  @columns.push(Column { root, kind: first.kind, origin: :first(first) })
  names: List<Entry<Text>> = [Entry { value: name, mod: @mod }]
  @view[name] = History { names, columns: [Entry { value: root, mod: @mod }] }
}

// Only a mod's last name for a field counts, so that it can swap two names by way of a third.
fn Draft.rename(edit self, schema: Schema, name: Str, new_name: Str) {
  field = @view.swap_remove(name) else fail Refusal.no_such_field(schema.field_name(name))
  if @view.has(new_name) { fail Refusal.name_taken(schema.field_name(new_name)) }
  var names = field.names.filter(entry => entry.mod != @mod)
  if names.last()?.value != new_name { names.push(Entry { value: new_name, mod: @mod }) }
  @view[new_name] = History { ..field, names }
}

fn Draft.retype(edit self, schema: Schema, name: Str, there: Routine, home: Routine) {
  var field = @view.swap_remove(name) else fail Refusal.no_such_field(schema.field_name(name))
  parent = field.column().value
  kind = @kind_of(schema, parent)
  forward = schema.compile(name, :forward, there, kind, _ => none)
  back = schema.compile(name, :back, home, forward.kind, _ => none)
  if back.kind != kind {
    fail schema.bad_routine(name, :back, home.code.size, :wrong_way_back)
  }

  // Mods that make the very same retype share its column, which is why they don't conflict.
  origin = Origin.retype(Retype { parent, forward, back })
  column = Column { root: field.root(), kind: forward.kind, origin }
  shared = schema.columns.find(column)
  field.columns.push(Entry { value: shared else @next_column(schema), mod: @mod })
  if shared is none { @columns.push(column) }
  @view[name] = field
}

fn Draft.next_column(self, schema: Schema) -> Size { schema.columns.size + @columns.size }

fn Draft.kind_of(self, schema: Schema, column: Size) -> Kind {
  accepted = schema.columns.size
  if column < accepted { schema.columns[column].kind } else { @columns[column - accepted].kind }
}

fn Schema.compile(
  self,
  field: Str,
  role: Role,
  routine: Routine,
  input: Kind?,
  fields: fn(Str) -> Readable?,
) -> Program {
  compile(routine, input, fields) catch e { fail @bad_routine(field, role, e.at, e.flaw) }
}

fn Schema.bad_routine(self, field: Str, role: Role, at: Size, flaw: Flaw) -> Refusal {
  :bad_routine(BadRoutine { name: @field_name(field), role, at, flaw })
}

fn Schema.field_name(self, field: Str) -> FieldName { FieldName { class: @name, field } }

fn Schema.conflict(self, field: Str, first: Str, second: Str, clash: Clash) -> Refusal {
  :conflict(Conflict { name: @field_name(field), first, second, clash })
}
