// Finding conflicts. There's a check for each of the three kinds in conflict_rule.stet, in the
// order that they're reported.
//
// `Schema.view` calls them while it works out the fields, since passes of their own would make
// every install and switch slower.
part of schema

import ./refusals { Clash, Conflict }

// `known` is what the earlier patches that are on have done to the same field.
fn Schema.refuse_clash(self, known: History, patch: Patch) {
  proved require known.root() == patch.field.root()
  claim fails == clash(known, patch.field)

  if first_difference(known.names, patch.field.names) is some(at) {
    fail @conflict(known.names[at - 1].given, known.names[at].mod, patch.mod, :renames)
  }

  if first_difference(known.columns, patch.field.columns) is some(at) {
    fail @conflict(known.names[0].given, known.columns[at].mod, patch.mod, :retypes)
  }
}

// Fails if a mod changes a field behind another's back. Their histories are known to agree.
fn Schema.refuse_overtaking(self, mods: Set<Text>) {
  claim fails == any a in @patches {
    any b in @patches { a.is_on(mods) and b.is_on(mods) and overtakes(a, b) }
  }

  if mods.is_empty() { return }
  for done, patch in @patches {
    invariant every a in @patches[..done] {
      every b in @patches[..done] { not (a.is_on(mods) and b.is_on(mods) and overtakes(a, b)) }
    }

    // Few patches have rivals, and the game's never do, so few names have to be looked up.
    if patch.rivals.is_empty() or not mods.has(patch.mod) { continue }
    for at in patch.rivals {
      if mods.has(@patches[at].mod) { fail @overtaking(@patches[at], patch) }
    }
  }
}

// `namesake` is the earlier field that has this one's name, if any does.
inline fn Schema.refuse_shared_name(self, namesake: Frozen<History>?, field: History) {
  other = namesake else return
  fail @conflict(field.name().given, other.name().mod, field.name().mod, :same_name)
}

fn Schema.conflict(self, field: Str, first: Str, second: Str, clash: Clash) -> Refusal {
  :conflict(Conflict { name: @field_name(field), first, second, clash })
}

fn first_difference<T: Equal + Owned>(a: [Frozen<Entry<T>>], b: [Frozen<Entry<T>>]) -> Size? {
  claim (result is none) == agree(a, b)

  for at in 0..min(a.size, b.size) {
    if a[at].given != b[at].given { return at }
  }

  none
}

// Overtaking

fn Schema.overtaking(self, a: Patch, b: Patch) -> Refusal {
  if not rename_unequally(a, b) {
    return @conflict(a.field.names[0].given, a.mod, b.mod, :retypes)
  }

  shared = min(a.field.names.size, b.field.names.size)
  @conflict(a.field.names[shared - 1].given, a.mod, b.mod, :renames)
}

spec fn are_rivals(rivals: [Size], earlier: [Patch], patch: Patch) -> Bool {
  (every at in rivals { at < earlier.size and overtakes(earlier[at], patch) })
    and every at, other in earlier {
      if overtakes(other, patch) { rivals.has(at) }
    }
}

fn Patch.rivals_among(self, earlier: [Patch]) -> List<Size> {
  claim are_rivals(result, earlier, self)

  var rivals = List<Size>()
  if @mod == game { return rivals }
  for at, other in earlier {
    if other.field.root() != @field.root() or other.mod == game { continue }
    if not (rename_unequally(other, self) or retype_unequally(other, self)) { continue }
    if not (@needed.has(other.mod) or other.needed.has(@mod)) { rivals.push(at) }
  }

  rivals
}

fn rename_unequally(a: Patch, b: Patch) -> Bool {
  a.field.names.size != b.field.names.size and a.renames() and b.renames()
}

fn retype_unequally(a: Patch, b: Patch) -> Bool {
  a.field.columns.size != b.field.columns.size and a.retypes() and b.retypes()
}
