// Checking a mod's changes to one class, against the fields as that mod sees them.
part of schema

import ./columns { Origin, Retype }
import ./limits { Limit }
import ./refusals { BadRoutine, Role }
import ./routines { Flaw, Program, Readable, compile }
import ./values { Kind }

// One mod's changes, while they're checked. The schema stays as it is until it accepts them.
internal type Draft {
  internal readonly mod: Text,
  needed: Frozen<Set<Text>>,
  // The fields as the mod sees them, by name. A finished draft keeps only those that it changes.
  view: Map<Text, Frozen<History>>,
  // The columns that will follow the schema's.
  columns: List<Column> = [],
}

internal fn Schema.draft(self, mod: Str, needed: Frozen<Set<Text>>, changes: [Change]) -> Draft {
  claim if succeeds { result.mod == mod }

  var draft = Draft { mod, needed, view: @view(needed) }
  for change in changes {
    match change {
      :add(name, first) => draft.add(self, name, first)
      :rename(name, new_name) => draft.rename(self, name, new_name)
      :retype(name, forward, back) => draft.retype(self, name, forward, back)
    }
  }

  draft.view.retain((_, field) => field.is_changed_by(mod))
  @refuse_crowding(draft)
  draft
}

// Fails if the draft changes a field that has all the mods it can.
fn Schema.refuse_crowding(self, draft: Draft) {
  var mod_counts = List.filled(draft.next_column(self), 0)
  for patch in @patches {
    if patch.mod != game { mod_counts[patch.field.root()] += 1 }
  }

  for _, field in draft.view { Limit.mods_of_field.check(mod_counts[field.root()] + 1) }
}

// The draft has to come from this schema, as it is now.
internal fn Schema.accept(edit self, take draft: Draft) {
  claim @extends(old self, old draft.mod)
  claim every mods: Set<Text> {
    if old draft.mod != game and not mods.has(old draft.mod) and @has_conflict(mods) {
      (old self).has_conflict(mods)
    }
  }

  for _, field in draft.view {
    var patch = Patch { mod: draft.mod, needed: draft.needed, field }
    patch.rivals = patch.rivals_among(@patches)
    @patches.push(patch)
  }

  @columns.append(draft.columns)
}

fn Draft.add(edit self, schema: Schema, name: Str, routine: Listing) {
  if @view.has(name) { fail Refusal.name_taken(schema.field_name(name)) }
  first = schema.compile(name, :first, routine, none, other => {
    column = (try @view.get(other)).column().given
    Readable { column, kind: @kind_of(schema, column) }
  })

  root = @next_column(schema)
  @columns.push(Column { root, kind: first.kind, origin: :first(first) })
  field = History { names: [entry_of<Text>(name, @mod)], columns: [entry_of(root, @mod)] }
  @view[name] = Frozen.of(field)
}

// Only a mod's last name for a field counts, so that it can swap two names by way of a third.
fn Draft.rename(edit self, schema: Schema, name: Str, new_name: Str) {
  field = @view.swap_remove(name) else fail Refusal.no_such_field(schema.field_name(name))
  if @view.has(new_name) { fail Refusal.name_taken(schema.field_name(new_name)) }
  var names = field.names.filter(entry => entry.mod != @mod)
  if names.last()?.given != new_name { names.push(entry_of<Text>(new_name, @mod)) }
  @view[new_name] = Frozen.of(History { names, columns: field.columns })
}

fn Draft.retype(edit self, schema: Schema, name: Str, there: Listing, home: Listing) {
  seen = @view.swap_remove(name) else fail Refusal.no_such_field(schema.field_name(name))
  var field = seen.into_owned()
  parent = field.column().given
  kind = @kind_of(schema, parent)
  forward = schema.compile(name, :forward, there, kind, _ => none)
  back = schema.compile(name, :back, home, forward.kind, _ => none)
  if back.kind != kind {
    fail schema.bad_routine(name, :back, home.code.size, :wrong_way_back)
  }

  // Mods that make the very same retype share its column, which is why they don't conflict.
  origin = Origin.retype(Retype { parent, forward, back })
  column = Column { root: field.root(), kind: forward.kind, origin }
  shared = schema.columns.find(column)
  field.columns.push(entry_of(shared else @next_column(schema), @mod))
  if shared is none { @columns.push(column) }
  @view[name] = Frozen.of(field)
}

fn Draft.next_column(self, schema: Schema) -> Size { schema.columns.size + @columns.size }

fn Draft.kind_of(self, schema: Schema, column: Size) -> Kind {
  accepted = schema.columns.size
  if column < accepted { schema.columns[column].kind } else { @columns[column - accepted].kind }
}

fn Schema.compile(
  self,
  field: Str,
  role: Role,
  routine: Listing,
  input: Kind?,
  fields: fn(Str) -> Readable?,
) -> Program {
  compile(routine, input, fields) catch e { fail @bad_routine(field, role, e.at, e.flaw) }
}

fn Schema.bad_routine(self, field: Str, role: Role, at: Size, flaw: Flaw) -> Refusal {
  :bad_routine(BadRoutine { name: @field_name(field), role, at, flaw })
}
