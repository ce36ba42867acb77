import ./routines { Routine }
import ./schema { Schema }

// Columns 0 and 1 are the game's. One mod retypes 1 as 2, and then that as 3. Another retypes 1
// as 4.
fn columns() -> List<Column> {
  var schema = Schema("Chest", [("key", :int(0)), ("gold", :int(0))])
  twice = Routine([:input, :input, :add], :int(0))
  same = Routine([:input], :int(0))
  schema.accept(schema.draft("a", Set(), [
    :retype("gold", twice, same),
    :retype("gold", twice, same),
  ]))
  schema.accept(schema.draft("b", Set(), [:retype("gold", same, twice)]))
  schema.columns
}

test "a plan puts the live columns first, and takes one step for each column on the way" {
  var texts = Texts()
  was_live = [true, true, false, true, true]
  gap = Gap { held: [0, 3, 1, 2], newest: [0, 3], was_live, live: [0, 4] }
  plan = Plan(columns(), gap, edit texts)
  expect plan.columns == [0, 4, 1, 2, 3] and plan.moves == [0, 4, 2, 3]
  expect plan.steps.map(step => plan.columns[step.slot]) == [2, 1, 4]
}

test "a field that no switch has changed is only moved" {
  var texts = Texts()
  was_live = [true, false, false, true, false]
  gap = Gap { held: [0, 3, 1, 2], newest: [0, 3], was_live, live: [0, 3] }
  expect Plan(columns(), gap, edit texts).steps.is_empty()
}
