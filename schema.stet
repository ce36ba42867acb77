// What the game and its mods have declared about one class, and which fields follow from a choice
// of mods. It knows nothing of objects.
import ./mods { Change }
import ./refusals { BadRoutine, Clash, Conflict, FieldName, Refusal }
import ./routines { Program, Readable, Routine, compile }
import ./values { Kind, Value }

// The game's own fields are declared as if by a mod of this name, which is always on.
internal const game = ""

// A column is what one slot of an object holds. It's known by its position in `Schema.columns`, and
// its routine only reads columns that come before it.
internal data Column { kind: Kind, first: Program }

// One of a field's names, and the mod that gave it.
data Entry<T> { value: T, mod: Text }

// All that has happened to a field, as some choice of mods sees it, oldest first. Two mods agree on
// a field if one's history is the start of the other's, so their order never matters.
data History { column: Size, names: List<Entry<Text>> } where names.size > 0

fn History.name(self) -> read Entry<Text> { @names[@names.size - 1] }

// The fields that one mod changes.
data Patch { mod: Text, fields: List<History> }

// The column of each field that scripts can see, by its name, in the order that they were declared.
internal type Fields = Map<Text, Size>

internal type Schema {
  internal readonly name: Text,
  internal readonly columns: List<Column> = [],
  // In the order that the mods were installed, whether they're on or off.
  patches: List<Patch> = [],
}

// One mod's changes, while they're checked. The schema stays as it is until it accepts them.
internal type Draft {
  mod: Text,
  // The fields as the mod sees them, by name.
  view: Map<Text, History>,
  // The columns that will follow the schema's.
  columns: List<Column> = [],
}

internal fn Schema.new(name: Str, fields: [(Str, Value)]) -> Schema {
  var schema = Schema { name }
  changes = fields.map(((field, value)) => Change.add(field, Routine.constant(value)))
  schema.accept(schema.draft(game, Set(), changes))
  schema
}

// Returns the fields that the class has with these mods on, or fails if two of them conflict.
internal fn Schema.fields(self, mods: Set<Text>) -> Fields {
  Map.of_pairs(@view(mods).map((name, field) => (name, field.column)))
}

fn Schema.view(self, mods: Set<Text>) -> Map<Text, History> {
  var merged = Map<Size, History>()
  for patch in @patches {
    if patch.mod != game and not mods.has(patch.mod) { continue }
    for field in patch.fields {
      edit known = merged.get_or_insert(field.column, field)
      if merge(edit known.names, field.names) is some(at) {
        fail @conflict(known.names[at - 1].value, known.names[at].mod, patch.mod, :renames)
      }
    }
  }

  var view = Map<Text, History>()
  for field in merged.values().sorted_by(field => field.column) {
    name = field.name()
    if view.get(name.value) is some(other) {
      fail @conflict(name.value, other.name().mod, name.mod, :same_name)
    }

    view[name.value] = field
  }

  view
}

// Adds what's new in another history. If the two disagree, returns where, and changes nothing.
fn merge<T: Equal + Copy + Owned>(edit known: List<Entry<T>>, other: [Entry<T>]) -> Size? {
  common = min(known.size, other.size)
  for at in 0..common {
    if known[at].value != other[at].value { return at }
  }

  known.extend(other[common..])
  none
}

internal fn Schema.draft(self, mod: Str, needed: Set<Text>, changes: [Change]) -> Draft {
  var draft = Draft { mod, view: @view(needed) }
  for change in changes {
    match change {
      :add(name, first) => draft.add(self, name, first)
      :rename(name, new_name) => draft.rename(self, name, new_name)
    }
  }

  draft
}

// The draft has to come from this schema, as it is now.
internal fn Schema.accept(edit self, take draft: Draft) {
  fields = draft.view.values().filter(field => field.name().mod == draft.mod)
  @patches.push(Patch { mod: draft.mod, fields })
  @columns.append(draft.columns)
}

fn Draft.add(edit self, schema: Schema, name: Str, routine: Routine) {
  if @view.has(name) { fail Refusal.name_taken(schema.field_name(name)) }
  first = schema.compile(name, routine, other => {
    column = (try @view.get(other)).column
    Readable { column, kind: @kind_of(schema, column) }
  })

  column = @push_column(schema, Column { kind: first.kind, first })
  @view[name] = History { column, names: [Entry { value: name, mod: @mod }] }
}

// Only a mod's last name for a field counts, so that it can swap two names by way of a third.
fn Draft.rename(edit self, schema: Schema, name: Str, new_name: Str) {
  field = @view.swap_remove(name) else fail Refusal.no_such_field(schema.field_name(name))
  if @view.has(new_name) { fail Refusal.name_taken(schema.field_name(new_name)) }
  var names = field.names.filter(entry => entry.mod != @mod)
  if names.last()?.value != new_name { names.push(Entry { value: new_name, mod: @mod }) }
  @view[new_name] = History { ..field, names }
}

fn Draft.push_column(edit self, schema: Schema, take column: Column) -> Size {
  @columns.push(column)
  schema.columns.size + @columns.size - 1
}

fn Draft.kind_of(self, schema: Schema, column: Size) -> Kind {
  accepted = schema.columns.size
  if column < accepted { schema.columns[column].kind } else { @columns[column - accepted].kind }
}

fn Schema.compile(self, field: Str, routine: Routine, fields: fn(Str) -> Readable?) -> Program {
  compile(routine, none, fields) catch flawed {
    fail Refusal.bad_routine(BadRoutine {
      name: @field_name(field),
      at: flawed.at,
      flaw: flawed.flaw,
    })
  }
}

fn Schema.field_name(self, field: Str) -> FieldName { FieldName { class: @name, field } }

fn Schema.conflict(self, field: Str, first: Str, second: Str, clash: Clash) -> Refusal {
  :conflict(Conflict { name: @field_name(field), first, second, clash })
}
