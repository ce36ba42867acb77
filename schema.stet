// What the game and its mods have declared about one class, and which fields follow from a choice
// of mods. It knows nothing of objects.
part conflict_rule, conflicts, drafts

import ./columns { Column }
import ./listings { Constant, Listing }
import ./mods { Change }
import ./refusals { FieldName, Refusal }
import ./routines { Routine }
import ./values { Value }

// The game's own fields are declared as if by a mod of this name, which is always on.
internal const game = ""

// One of a field's names or columns, and the mod that gave it.
data Entry<T> { given: T, mod: Text }

// Each mod that changes a field has its own history of it, so they share their entries.
fn entry_of<T: Owned>(take given: T, mod: Str) -> Frozen<Entry<T>> {
  Frozen.of(Entry { given, mod })
}

// All that has happened to a field, as some choice of mods sees it, oldest first. Of two mods that
// are on, one's history is always the start of the other's, so their order never matters.
data History { names: List<Frozen<Entry<Text>>>, columns: List<Frozen<Entry<Size>>> }
  where names.size > 0 and columns.size > 0

fn History.name(self) -> read Entry<Text> { @names[@names.size - 1] }

fn History.column(self) -> read Entry<Size> { @columns[@columns.size - 1] }

fn History.root(self) -> Size { @columns[0].given }

fn History.is_changed_by(self, mod: Str) -> Bool { @name().mod == mod or @column().mod == mod }

// A field that a mod changes. `needed` includes what those mods need in turn. Every install and
// switch gathers the histories of a whole class, so they're shared and not copied.
data Patch {
  mod: Text,
  needed: Frozen<Set<Text>>,
  field: Frozen<History>,
  // The earlier patches that it overtakes or is overtaken by. Every install and switch asks, so
  // each pair is compared just once.
  rivals: List<Size> = [],
}

// Adding a field counts as both of these.
fn Patch.renames(self) -> Bool { @field.name().mod == @mod }

fn Patch.retypes(self) -> Bool { @field.column().mod == @mod }

// The column of each field that scripts can see, by its name, in the order that they were declared.
internal type Fields = Map<Text, Size>

internal type Schema {
  internal readonly name: Text,
  // The game's fields, as it defined them.
  internal readonly starts: List<(Text, Constant)>,
  internal readonly columns: List<Column> = [],
  // In the order that the mods were installed, whether they're on or off.
  patches: List<Patch> = [],
}
  claim every at, patch in @patches { are_rivals(patch.rivals, @patches[..at], patch) }

internal fn Schema.new(name: Str, fields: [(Str, Value)]) -> Schema {
  claim if succeeds {
    every mod: Text {
      if result.is_changed_by(mod) { mod == game }
    }
  }

  starts = fields.map(((field, value)) => (copy field, Constant(value)))
  var schema = Schema { name, starts }
  changes = fields.map(((field, value)) => Change.add(field, Listing(Routine.constant(value))))
  schema.accept(schema.draft(game, Frozen.of(Set<Text>()), changes))
  schema
}

internal spec fn Schema.is_changed_by(self, mod: Str) -> Bool {
  any patch in @patches { patch.mod == mod }
}

// All that's new is one mod's.
internal spec fn Schema.extends(self, before: Schema, mod: Str) -> Bool {
  @patches.size >= before.patches.size and every at, patch in @patches {
    if at < before.patches.size { identical(patch, before.patches[at]) } else { patch.mod == mod }
  }
}

fn Schema.field_name(self, field: Str) -> FieldName { FieldName { class: @name, field } }

// Which patches are on

spec fn Patch.is_on(self, mods: Set<Text>) -> Bool { @mod == game or mods.has(@mod) }

inline fn Patch.applies(self, mods: Set<Text>) -> Bool {
  claim result == @is_on(mods)

  @mod == game or mods.has(@mod)
}

// Fields

// Returns the fields that the class has with these mods on, or fails if two of them conflict.
internal fn Schema.fields(self, mods: Set<Text>) -> Fields {
  claim fails == @has_conflict(mods)

  // Two mods that change a field, and know nothing of each other, have to leave it alike.
  claim if succeeds {
    every a in @patches {
      every b in @patches {
        if a.is_on(mods)
            and b.is_on(mods)
            and are_strangers(a, b)
            and a.field.root() == b.field.root() {
          (if a.renames() and b.renames() { a.field.name().given == b.field.name().given })
            and (if a.retypes() and b.retypes() {
              a.field.column().given == b.field.column().given
            })
        }
      }
    }
  }

  Map.of_pairs(@view(mods).map((name, field) => (name, field.column().given)))
}

fn Schema.view(self, mods: Set<Text>) -> Map<Text, Frozen<History>> {
  claim fails == @has_conflict(mods)

  merged = @merged(mods)
  @refuse_overtaking(mods)
  var view = Map<Text, Frozen<History>>()
  for root, known in merged {
    invariant every earlier in 0..root {
      if merged[earlier] is some(field) {
        view.get(field.name().given) is some(seen) and seen.root() == earlier
      }
    }

    invariant every name, seen in view {
      seen.root() < root and merged[seen.root()] is some(field) and field.name().given == name
    }

    field = known else continue
    namesake = view.put(field.name().given, field)
    @refuse_shared_name(namesake, field)
  }

  view
}

fn Schema.merged(self, mods: Set<Text>) -> List<Frozen<History>?> {
  claim if succeeds { is_merged(result, @patches, mods) } else { @has_conflict(mods) }

  var merged = List<Frozen<History>?>.filled(@columns.size, none)
  for done, patch in @patches {
    invariant is_merged(merged, @patches[..done], mods)

    if not patch.applies(mods) { continue }
    root = patch.field.root()
    earlier = merged[root].take() else {
      merged[root] = patch.field
      continue
    }

    @refuse_clash(earlier, patch)
    var known = earlier.into_owned()
    known.merge(patch.field)
    merged[root] = Frozen.of(known)
  }

  merged
}

// Adds what's new in another history, which agrees with this one.
fn History.merge(edit self, other: History) {
  claim identical(@names, old @names + other.names[min(old @names.size, other.names.size)..])
  claim identical(
    @columns,
    old @columns + other.columns[min(old @columns.size, other.columns.size)..],
  )

  @names.extend(other.names[min(@names.size, other.names.size)..])
  @columns.extend(other.columns[min(@columns.size, other.columns.size)..])
}

// Each field that these mods have is at its root, with all that any of them has done to it.
spec fn is_merged(merged: [Frozen<History>?], patches: [Patch], mods: Set<Text>) -> Bool {
  (every patch in patches {
    if patch.is_on(mods) {
      merged.get(patch.field.root()) is some(some(known))
        and not clash(known, patch.field)
        and known.names.size >= patch.field.names.size
        and known.columns.size >= patch.field.columns.size
    }
  })
    and every root, entry in merged {
      if entry is some(known) {
        known.root() == root
          and (any patch in patches {
            patch.is_on(mods)
              and patch.field.root() == root
              and patch.field.names.size == known.names.size
          })
          and any patch in patches {
            patch.is_on(mods)
              and patch.field.root() == root
              and patch.field.columns.size == known.columns.size
          }
      }
    }
}

// Resets

// Whether the game or one of these mods has a column, even if only as a hidden one.
internal spec fn Schema.has_column(self, mods: Set<Text>, column: Int) -> Bool {
  any patch in @patches { patch.is_on(mods) and patch.field.has_column(column) }
}

spec fn History.has_column(self, column: Int) -> Bool {
  any entry in @columns { entry.given == column }
}

internal fn Schema.columns_of(self, mods: Set<Text>) -> List<Bool> {
  claim every column: Int { (result.get(column) == true) == @has_column(mods, column) }

  var has = List.filled(@columns.size, false)
  for patch in @patches {
    if not patch.applies(mods) { continue }
    spec before = has
    for at, entry in patch.field.columns {
      invariant every column: Int {
        (has.get(column) == true)
          == (before.get(column) == true
            or any other in patch.field.columns[..at] { other.given == column })
      }

      has[entry.given] = true
    }
  }

  has
}
