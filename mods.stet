// What a modder declares. Nothing here is checked until a world installs the mod.
import ./listings { Listing }
import ./routines { Routine }

internal type Change = add(Text, Listing) | rename(Text, Text) | retype(Text, Listing, Listing)

pub type Mod {
  pub readonly name: Text,
  internal readonly needed: List<Text> = [],
  // The changes to each class, in the order that they were declared.
  internal readonly changes: Map<Text, List<Change>> = Map(),
}

pub fn Mod.new(name: Str) -> Mod { Mod { name } }

internal fn Mod.of(name: Str, needed: [Text], changes: Map<Text, List<Change>>) -> Mod {
  Mod { name, needed, changes }
}

// Builds on another mod, which has to be installed first, and be on whenever this one is. A mod's
// changes name the fields as the game, the mods it needs and its own earlier changes leave them.
pub fn Mod.needs(edit self, other: Str) { @needed.push_unique(other) }

// Adds a field. `first` gives each object its first value, from the fields that the object has when
// it first meets this mod.
pub fn Mod.add(edit self, class: Str, field: Str, first: Routine) {
  @changes.get_or_insert(class, []).push(:add(field, Listing(first)))
}

// Gives a field another name. Its value stays as it is.
pub fn Mod.rename(edit self, class: Str, field: Str, new_name: Str) {
  @changes.get_or_insert(class, []).push(:rename(field, new_name))
}

// Changes what a field holds. `forward` converts its value when the mod comes on, and `back` when
// it goes off. They needn't be exact inverses, because the object keeps both values: one that the
// field hasn't moved on from comes back as it was.
pub fn Mod.retype(edit self, class: Str, field: Str, forward: Routine, back: Routine) {
  @changes.get_or_insert(class, []).push(:retype(field, Listing(forward), Listing(back)))
}

// Whether two mods declare the same needs, in any order, and for each class the same changes in the
// same order.
internal fn Mod.is_same_as(self, other: Mod) -> Bool {
  @name == other.name and Set.of(@needed) == Set.of(other.needed) and @changes == other.changes
}
