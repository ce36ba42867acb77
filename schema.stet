// What the game and its mods have declared about one class, and which fields follow from a choice
// of mods. It knows nothing of objects.
part conflict_rule, drafts

import ./columns { Column }
import ./listings { Constant, Listing }
import ./mods { Change }
import ./refusals { Clash, Conflict, FieldName, Refusal }
import ./routines { Routine }
import ./values { Value }

// The game's own fields are declared as if by a mod of this name, which is always on.
internal const game = ""

// One of a field's names or columns, and the mod that gave it.
data Entry<T> { given: T, mod: Text }

// Each mod that changes a field has its own history of it, so they share their entries.
fn entry_of<T: Owned>(take given: T, mod: Str) -> Frozen<Entry<T>> {
  Frozen.of(Entry { given, mod })
}

// All that has happened to a field, as some choice of mods sees it, oldest first. Of two mods that
// are on, one's history is always the start of the other's, so their order never matters.
data History { names: List<Frozen<Entry<Text>>>, columns: List<Frozen<Entry<Size>>> }
  where names.size > 0 and columns.size > 0

fn History.name(self) -> read Entry<Text> { @names[@names.size - 1] }

fn History.column(self) -> read Entry<Size> { @columns[@columns.size - 1] }

fn History.root(self) -> Size { @columns[0].given }

fn History.is_changed_by(self, mod: Str) -> Bool { @name().mod == mod or @column().mod == mod }

// A field that a mod changes. `needed` includes what those mods need in turn. Every install and
// switch gathers the histories of a whole class, so they're shared and not copied.
data Patch {
  mod: Text,
  needed: Frozen<Set<Text>>,
  field: Frozen<History>,
  // The earlier patches that it overtakes or is overtaken by. Every install and switch asks, so
  // each pair is compared just once.
  rivals: List<Size> = [],
}

// Adding a field counts as both of these.
fn Patch.renames(self) -> Bool { @field.name().mod == @mod }

fn Patch.retypes(self) -> Bool { @field.column().mod == @mod }

// The column of each field that scripts can see, by its name, in the order that they were declared.
internal type Fields = Map<Text, Size>

internal type Schema {
  internal readonly name: Text,
  // The game's fields, as it defined them.
  internal readonly starts: List<(Text, Constant)>,
  internal readonly columns: List<Column> = [],
  // In the order that the mods were installed, whether they're on or off.
  patches: List<Patch> = [],
}
  claim every at, patch in @patches { are_rivals(patch.rivals, @patches[..at], patch) }

internal fn Schema.new(name: Str, fields: [(Str, Value)]) -> Schema {
  claim if succeeds {
    every mod: Text {
      if result.is_changed_by(mod) { mod == game }
    }
  }

  starts = fields.map(((field, value)) => (copy field, Constant(value)))
  var schema = Schema { name, starts }
  changes = fields.map(((field, value)) => Change.add(field, Listing(Routine.constant(value))))
  schema.accept(schema.draft(game, Frozen.of(Set<Text>()), changes))
  schema
}

spec fn Patch.is_on(self, mods: Set<Text>) -> Bool { @mod == game or mods.has(@mod) }

internal spec fn Schema.is_changed_by(self, mod: Str) -> Bool {
  any patch in @patches { patch.mod == mod }
}

// All that's new is one mod's.
internal spec fn Schema.extends(self, before: Schema, mod: Str) -> Bool {
  @patches.size >= before.patches.size and every at, patch in @patches {
    if at < before.patches.size { identical(patch, before.patches[at]) } else { patch.mod == mod }
  }
}

// Returns the fields that the class has with these mods on, or fails if two of them conflict.
internal fn Schema.fields(self, mods: Set<Text>) -> Fields {
  claim fails == @has_conflict(mods)

  // Two mods that change a field, and know nothing of each other, have to leave it alike.
  claim if succeeds {
    every a in @patches {
      every b in @patches {
        if a.is_on(mods)
            and b.is_on(mods)
            and are_strangers(a, b)
            and a.field.root() == b.field.root() {
          (if a.renames() and b.renames() { a.field.name().given == b.field.name().given })
            and (if a.retypes() and b.retypes() {
              a.field.column().given == b.field.column().given
            })
        }
      }
    }
  }

  Map.of_pairs(@view(mods).map((name, field) => (name, field.column().given)))
}

// Whether the game or one of these mods has a column, even if only as a hidden one.
internal spec fn Schema.has_column(self, mods: Set<Text>, column: Int) -> Bool {
  any patch in @patches { patch.is_on(mods) and patch.field.has_column(column) }
}

spec fn History.has_column(self, column: Int) -> Bool {
  any entry in @columns { entry.given == column }
}

internal fn Schema.columns_of(self, mods: Set<Text>) -> List<Bool> {
  claim every column: Int { (result.get(column) == true) == @has_column(mods, column) }

  var has = List.filled(@columns.size, false)
  for patch in @patches {
    if patch.mod != game and not mods.has(patch.mod) { continue }
    spec before = has
    for at, entry in patch.field.columns {
      invariant every column: Int {
        (has.get(column) == true)
          == (before.get(column) == true
            or any other in patch.field.columns[..at] { other.given == column })
      }

      has[entry.given] = true
    }
  }

  has
}

fn Schema.view(self, mods: Set<Text>) -> Map<Text, Frozen<History>> {
  claim fails == @has_conflict(mods)

  merged = @merged(mods)
  @refuse_overtaking(mods)
  var view = Map<Text, Frozen<History>>()
  for root, known in merged {
    invariant every earlier in 0..root {
      if merged[earlier] is some(field) {
        view.get(field.name().given) is some(seen) and seen.root() == earlier
      }
    }

    invariant every name, seen in view {
      seen.root() < root and merged[seen.root()] is some(field) and field.name().given == name
    }

    field = known else continue
    name = field.name()
    if view.get(name.given) is some(other) {
      fail @conflict(name.given, other.name().mod, name.mod, :same_name)
    }

    view[name.given] = field
  }

  view
}

// Each field that these mods have is at its root, with all that any of them has done to it.
spec fn is_merged(merged: [Frozen<History>?], patches: [Patch], mods: Set<Text>) -> Bool {
  (every patch in patches {
    if patch.is_on(mods) {
      merged.get(patch.field.root()) is some(some(known))
        and not clash(known, patch.field)
        and known.names.size >= patch.field.names.size
        and known.columns.size >= patch.field.columns.size
    }
  })
    and every root, entry in merged {
      if entry is some(known) {
        known.root() == root
          and (any patch in patches {
            patch.is_on(mods)
              and patch.field.root() == root
              and patch.field.names.size == known.names.size
          })
          and any patch in patches {
            patch.is_on(mods)
              and patch.field.root() == root
              and patch.field.columns.size == known.columns.size
          }
      }
    }
}

fn Schema.merged(self, mods: Set<Text>) -> List<Frozen<History>?> {
  claim if succeeds { is_merged(result, @patches, mods) } else { @has_conflict(mods) }

  var merged = List<Frozen<History>?>.filled(@columns.size, none)
  for done, patch in @patches {
    invariant is_merged(merged, @patches[..done], mods)

    if patch.mod != game and not mods.has(patch.mod) { continue }
    root = patch.field.root()
    earlier = merged[root].take() else {
      merged[root] = patch.field
      continue
    }

    var known = earlier.into_owned()
    if merge(edit known.names, patch.field.names) is some(at) {
      fail @conflict(known.names[at - 1].given, known.names[at].mod, patch.mod, :renames)
    }

    if merge(edit known.columns, patch.field.columns) is some(at) {
      fail @conflict(known.names[0].given, known.columns[at].mod, patch.mod, :retypes)
    }

    merged[root] = Frozen.of(known)
  }

  merged
}

// Adds what's new in another history. If the two disagree, returns where, and changes nothing.
fn merge<T: Equal + Copy + Owned>(
  edit known: List<Frozen<Entry<T>>>,
  other: [Frozen<Entry<T>>],
) -> Size? {
  claim (result is none) == agree(old known, other)
  claim if result is none {
    identical(known, old known + other[min((old known).size, other.size)..])
  } else {
    identical(known, old known)
  }

  common = min(known.size, other.size)
  for at in 0..common {
    if known[at].given != other[at].given { return at }
  }

  known.extend(other[common..])
  none
}

// Fails if a mod changes a field behind another's back. Their histories are known to agree.
fn Schema.refuse_overtaking(self, mods: Set<Text>) {
  claim fails == any a in @patches {
    any b in @patches { a.is_on(mods) and b.is_on(mods) and overtakes(a, b) }
  }

  for done, patch in @patches {
    invariant every a in @patches[..done] {
      every b in @patches[..done] { not (a.is_on(mods) and b.is_on(mods) and overtakes(a, b)) }
    }

    // Few patches have rivals, and the game's never do, so few names have to be looked up.
    if patch.rivals.is_empty() or not mods.has(patch.mod) { continue }
    for at in patch.rivals {
      if mods.has(@patches[at].mod) { fail @overtaking(@patches[at], patch) }
    }
  }
}

fn Schema.overtaking(self, a: Patch, b: Patch) -> Refusal {
  if not rename_unequally(a, b) {
    return @conflict(a.field.names[0].given, a.mod, b.mod, :retypes)
  }

  shared = min(a.field.names.size, b.field.names.size)
  @conflict(a.field.names[shared - 1].given, a.mod, b.mod, :renames)
}

spec fn are_rivals(rivals: [Size], earlier: [Patch], patch: Patch) -> Bool {
  (every at in rivals { at < earlier.size and overtakes(earlier[at], patch) })
    and every at, other in earlier {
      if overtakes(other, patch) { rivals.has(at) }
    }
}

fn Patch.rivals_among(self, earlier: [Patch]) -> List<Size> {
  claim are_rivals(result, earlier, self)

  var rivals = List<Size>()
  if @mod == game { return rivals }
  for at, other in earlier {
    if other.field.root() != @field.root() or other.mod == game { continue }
    if not (rename_unequally(other, self) or retype_unequally(other, self)) { continue }
    if not (@needed.has(other.mod) or other.needed.has(@mod)) { rivals.push(at) }
  }

  rivals
}

fn rename_unequally(a: Patch, b: Patch) -> Bool {
  a.field.names.size != b.field.names.size and a.renames() and b.renames()
}

fn retype_unequally(a: Patch, b: Patch) -> Bool {
  a.field.columns.size != b.field.columns.size and a.retypes() and b.retypes()
}

fn Schema.field_name(self, field: Str) -> FieldName { FieldName { class: @name, field } }

fn Schema.conflict(self, field: Str, first: Str, second: Str, clash: Clash) -> Refusal {
  :conflict(Conflict { name: @field_name(field), first, second, clash })
}
