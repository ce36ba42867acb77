import ./listings { Listing }
import ./routines { Routine }
import ./schema { Schema }

// Column 0 is the game's. A mod retypes it as 1, and adds 2, which it retypes as 3.
fn columns() -> List<Column> {
  var schema = Schema("Chest", [("gold", :int(0))])
  same = Listing(Routine([:input], :int(0)))
  schema.accept(schema.draft("a", Frozen.of(Set<Text>()), [
    :retype("gold", same, same),
    :add("gems", Listing(Routine.constant(:int(0)))),
    :retype("gems", same, same),
  ]))
  schema.columns
}

fn with_mod_off() -> Layouts {
  var layouts = Layouts()
  layouts.add_class(columns()[..1])
  layouts.add_columns(0, columns())
  layouts
}

// The mod came on and went off, and a row was left behind at each of the three versions.
fn saved() -> SavedLayouts {
  var layouts = with_mod_off()
  layouts.count_rows(layouts.current_with(0, [0], columns()), 1)
  expect layouts.set_live(0, [1, 3])
  layouts.count_rows(layouts.current_with(0, [0, 1, 2, 3], columns()), 1)
  expect layouts.set_live(0, [0])
  layouts.count_rows(layouts.current_with(0, [0], columns()), 1)
  SavedLayouts(layouts, 0)
}

test "a restored layout is as outdated as it was, and still meets the mod that came and went" {
  var layouts = with_mod_off()
  ids = saved().restore(edit layouts, 0, columns())
  expect ids.map(id => layouts.is_outdated(id)) == [true, true, false]
  layouts.plan_route(ids[0], columns(), _ => false)
  expect layouts.all[ids[0]].route?.steps == [:make(1), :make(2), :make(3)]
}

test "layouts that would mislead the planner are refused" {
  var forged = saved(), layouts = with_mod_off()
  match each(0..12) {
    0 => _ = forged.last_live.pop()
    1 => forged.last_live[1] = forged.version
    2 => forged.last_live[1] = forged.version + 1
    3 => forged.in_use[2].version += 1
    4 => forged.in_use[1].columns = [0, 1, 1, 2, 3]
    5 => forged.in_use[1].columns = [1, 0, 2, 3]
    6 => forged.in_use[0].columns = [0, 4]
    7 => forged.in_use[0].columns = [0, 3]
    8 => forged.in_use[0].columns = [0, 2]
    9 => forged.in_use[0].newest = [1]
    10 => (forged.last_live[3], forged.in_use[1].newest) = (1, [1, 2])
    else => (forged.in_use[2].columns, forged.in_use[2].newest) = ([], [])
  }

  expect forged.restore(edit layouts, 0, columns()) fails BadSave.damaged
}

test "a class can still be switched after the highest version" {
  var forged = saved(), layouts = with_mod_off()
  (forged.version, forged.last_live[0]) = (Int.max_value(), Int.max_value())
  _ = forged.restore(edit layouts, 0, columns())
  expect layouts.set_live(0, [1, 3])
}
