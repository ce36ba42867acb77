import ./routines { Op, Routine }

fn stamp_of(mod: Mod) -> Stamp { stamp_of_mod(mod, need => Stamp { low: need[0], high: 0 }) }

// There are few choices, so that many pairs of these differ in just one.
fn small_mods() -> List<Mod> {
  ops: List<Op> = [
    :input,
    :field("a"),
    :field("b"),
    :push(:text("a")),
    :push(:float(0.0)),
    :push(:float(-0.0)),
  ]
  routines = ops.map(op => Routine([op], :int(0))) + [Routine([:input], :int(1))]
  var mods = List<Mod>(), changes: List<Change> = [:rename("a", "b"), :rename("ab", "")]
  for routine in routines {
    changes.push(:add("a", Listing(routine)))
    for back in routines { changes.push(:retype("a", Listing(routine), Listing(back))) }
  }

  for change in changes {
    var by_class = Map<Text, List<Change>>()
    by_class["a"] = [change]
    mods.push(Mod.of("a", [], by_class))
  }

  lists: List<List<Text>> = [[], ["a"], ["b"], ["a", "b"], ["b", "a"]]
  for needs in lists {
    for classes in lists {
      by_class = Map.of(classes, class => (copy class, copy changes[..1]))
      for name in ["a", "b"] { mods.push(Mod.of(name, needs, by_class)) }
    }
  }

  mods
}

test "two mods have one stamp exactly when they're the very same" {
  mods = small_mods()
  stamps = mods.map(stamp_of)
  for a in 0..mods.size {
    for b in 0..a {
      expect (stamps[a] == stamps[b]) == mods[a].is_same_as(mods[b])
    }
  }
}
