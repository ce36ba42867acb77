// What the game has declared about one class. It knows nothing of objects.
import ./refusals { FieldName, Refusal }
import ./routines { Program, Routine, compile }
import ./values { Kind, Value }

// A column is what one slot of an object holds. It's known by its position in `Schema.columns`.
internal data Column { kind: Kind, first: Program }

internal type Schema {
  internal readonly name: Text,
  internal readonly columns: List<Column> = [],
  // The column of each field that scripts can see, by its name.
  internal readonly fields: Map<Text, Size> = Map(),
}

internal fn Schema.new(name: Str, fields: [(Str, Value)]) -> Schema {
  var schema = Schema { name }
  for (field, value) in fields {
    if schema.fields.has(field) { fail Refusal.name_taken(FieldName { class: name, field }) }
    first = compile(Routine.constant(value), none, _ => none) catch _ {
      panic("a constant is a sound routine")
    }

    schema.fields[field] = schema.columns.size
    schema.columns.push(Column { kind: first.kind, first })
  }

  schema
}
