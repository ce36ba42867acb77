// When mods conflict. Nothing here is built: `Schema.fields` is proved to refuse just this.
part of schema

// Two of these mods change one field incompatibly, or leave two fields with one name.
internal spec fn Schema.has_conflict(self, mods: Set<Text>) -> Bool {
  opaque
  any a in @patches {
    any b in @patches {
      a.is_on(mods)
        and b.is_on(mods)
        and (clash(a.field, b.field)
          or overtakes(a, b)
          or share_a_name(@patches, mods, a.field, b.field))
    }
  }
}

// Two histories of one field go separate ways.
spec fn clash(a: History, b: History) -> Bool {
  a.root() == b.root() and not (agree(a.names, b.names) and agree(a.columns, b.columns))
}

// Whether one history is the start of the other.
spec fn agree<T: Equal + Owned>(a: [Frozen<Entry<T>>], b: [Frozen<Entry<T>>]) -> Bool {
  every at in 0..min(a.size, b.size) { a[at].given == b[at].given }
}

// Two mods each rename one field, or each retype it, and one goes further though neither needs the
// other.
spec fn overtakes(a: Patch, b: Patch) -> Bool {
  both_rename = a.field.name().mod == a.mod and b.field.name().mod == b.mod
  both_retype = a.field.column().mod == a.mod and b.field.column().mod == b.mod
  a.field.root() == b.field.root()
    and are_strangers(a, b)
    and ((both_rename and a.field.names.size != b.field.names.size)
      or (both_retype and a.field.columns.size != b.field.columns.size))
}

// Neither mod needs the other. Every mod builds on the game.
spec fn are_strangers(a: Patch, b: Patch) -> Bool {
  not (a.mod == game or b.mod == game or a.needed.has(b.mod) or b.needed.has(a.mod))
}

// Two fields end up with one name.
spec fn share_a_name(patches: [Patch], mods: Set<Text>, a: History, b: History) -> Bool {
  a.root() != b.root()
    and a.name().given == b.name().given
    and has_last_name(patches, mods, a)
    and has_last_name(patches, mods, b)
}

// Whether no mod that's on goes on to rename this field again.
spec fn has_last_name(patches: [Patch], mods: Set<Text>, field: History) -> Bool {
  every other in patches {
    if other.is_on(mods) and other.field.root() == field.root() {
      other.field.names.size <= field.names.size
    }
  }
}
