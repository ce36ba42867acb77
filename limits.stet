// How much a world can declare. A load installs the save's mods, which costs more than in
// proportion to them, so it's these limits that keep a small save quick to load. Before raising
// one, try it in test/heavy_saves.stet.
import ./mods { Change, Mod }
import ./refusals { Refusal }

pub table Limit | most: Int | whole: Str | parts: Str {
  mods          | 1024      | "a world"  | "mods"
  fields        | 8192      | "a world"  | "fields"
  changes       | 2048      | "a world"  | "renames and retypes"
  needs         | 20_000    | "a world"  | "needs among its mods"
  mods_of_field | 256       | "a field"  | "mods that change it"
  name          | 128       | "a name"   | "bytes"
}

pub Limit is Shown {
  fn text(self) -> Text { "{@whole} can have at most {@most.with_commas()} {@parts}" }
}

internal fn Limit.check(self, count: Int) fails Refusal {
  if count > @most { fail :past_limit(self) }
}

// What has been declared so far. `fields` counts the game's and those that mods add, and `changes`
// the renames and retypes.
internal data Totals { mods: Int = 0, fields: Int = 0, changes: Int = 0, needs: Int = 0 }

internal fn Totals.with_class(self, name: Str, fields: [Str]) -> Totals fails Refusal {
  Limit.name.check(name.size)
  for field in fields { Limit.name.check(field.size) }
  Totals { ..self, fields: @fields + fields.size }.checked()
}

internal fn Totals.with_mod(self, mod: Mod) -> Totals fails Refusal {
  Limit.name.check(mod.name.size)
  var totals = Totals { ..self, mods: @mods + 1, needs: @needs + mod.needed.size }
  for _, changes in mod.changes {
    for change in changes {
      // Any other name in a mod has to be one that's there already.
      if change is :add(name, _) | :rename(_, name) { Limit.name.check(name.size) }
      if change is :add(_, _) { totals.fields += 1 } else { totals.changes += 1 }
    }
  }

  totals.checked()
}

fn Totals.checked(self) -> Totals fails Refusal {
  Limit.mods.check(@mods)
  Limit.fields.check(@fields)
  Limit.changes.check(@changes)
  Limit.needs.check(@needs)
  self
}
