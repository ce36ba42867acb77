import ./listings { Listing }
import ./routines { Routine }
import ./schema { Schema }

// Columns 0 and 1 are the game's. One mod retypes 1 as 2, and then that as 3. Another retypes 1
// as 4.
fn columns() -> List<Column> {
  var schema = Schema("Chest", [("key", :int(0)), ("gold", :int(0))])
  twice = Listing(Routine([:input, :input, :add], :int(0)))
  same = Listing(Routine([:input], :int(0)))
  schema.accept(schema.draft("a", Frozen.of(Set<Text>()), [
    :retype("gold", twice, same),
    :retype("gold", twice, same),
  ]))
  schema.accept(schema.draft("b", Frozen.of(Set<Text>()), [:retype("gold", same, twice)]))
  schema.columns
}

test "a plan takes one step for each column on the way" {
  was_live = [true, true, false, true, true]
  plan = Plan(columns(), Gap { held: [0, 1, 2, 3], newest: [0, 3], was_live })
  expect plan == Plan { columns: [0, 1, 2, 3, 4], steps: [:back(3), :back(2), :make(4)] }
}

test "a field that no switch has changed needs no step" {
  was_live = [true, false, false, true, false]
  expect Plan(columns(), Gap { held: [0, 1, 2, 3], newest: [0, 3], was_live }).steps.is_empty()
}
