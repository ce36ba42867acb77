// What plans are proved to do, for any columns, routines and values. Nothing here is built.
//
// A row is taken to be a number and a mark for each column, and `run` says what each step does to
// it. That converter.stet does the same to real rows, and that layouts.stet describes each gap
// truly, is only tested.
part of plans

// Converting a row twice leaves it just as one conversion for both gaps does, in its hidden columns
// too. So by repeating this, converting at every switch is the same as converting late.
internal proof fn late_is_at_once(
  columns: [Column],
  routines: Routines,
  row: Row,
  first: Gap,
  second: Gap,
  both: Gap,
) {
  require is_forest(columns), is_sound(columns, first), follows(columns, first, second)
  require both.held == first.held and both.newest == first.newest
  require every c in 0..columns.size {
    was_live(both, c) == (was_live(first, c) or was_live(second, c))
  }

  spec at_once = converted(columns, routines, converted(columns, routines, row, first), second)
  spec late = converted(columns, routines, row, both)
  claim is_sound(columns, second)
  claim every c in 0..columns.size { at_once.at(c) == late.at(c) }
  claim every c in 0..columns.size { at_once.is_original(c) == late.is_original(c) }
  claim every c in 0..columns.size {
    holds_after(columns, second, c) == holds_after(columns, both, c)
  }

  outlook = find_outlook(columns, routines, row, first)
  stays_sound(columns, first, second)
  keeps_outlook(columns, routines, row, first, second, outlook)
  reaches_outlook(columns, routines, row, first, outlook)
  reaches_outlook(columns, routines, converted(columns, routines, row, first), second, outlook)
  prove every c in 0..columns.size { is_trunk(columns, both, c) == is_trunk(columns, first, c) }

  reaches_outlook(columns, routines, row, both, outlook)
  prove every c in 0..columns.size {
    is_reached(columns, both, c)
      == (is_reached(columns, first, c) or is_reached(columns, second, c))
  } by {
    reached_by_both(columns, first, second, both, c)
  }

  prove every c in 0..columns.size {
    is_crossed(columns, both, c)
      == (is_crossed(columns, first, c) or is_crossed(columns, second, c))
  } by {
    turn_is_reached(columns, first, second, c)
  }
}

// A value that scripts saw last comes back exactly, after a conversion that hid it and another.
// Between the two, scripts may write anything to the other fields.
internal proof fn off_and_on_restores(
  columns: [Column],
  routines: Routines,
  row: Row,
  off: Gap,
  written: Row,
  on: Gap,
  column: Size,
) {
  require is_forest(columns),
    is_sound(columns, off),
    follows(columns, off, on),
    is_newest(off, column)
  require every c in 0..columns.size {
    if root(columns, c) == root(columns, column) {
      written.at(c) == converted(columns, routines, row, off).at(c)
        and written.is_original(c) == converted(columns, routines, row, off).is_original(c)
    }
  }

  claim converted(columns, routines, written, on).at(column) == row.at(column)

  before = find_outlook(columns, routines, row, off)
  stays_sound(columns, off, on)
  after = find_outlook(columns, routines, written, on)
  keeps_outlook(columns, routines, row, off, on, before)
  reaches_outlook(columns, routines, row, off, before)
  reaches_outlook(columns, routines, written, on, after)
  root_is_trunk(columns, off, column)
  field_outlook(
    columns,
    routines,
    converted(columns, routines, row, off),
    written,
    on,
    before,
    after,
    column,
  )
}

// A write is never undone. One conversion takes a field across a retype, in either direction, and
// another takes it back. If the value on the near side has changed by then, the hidden side gets
// just what the routine makes of it, whatever it had kept.
internal proof fn a_change_is_converted(
  columns: [Column],
  routines: Routines,
  row: Row,
  there: Gap,
  written: Row,
  home: Gap,
  retype: Size,
) {
  require is_forest(columns), is_sound(columns, there), follows(columns, there, home)
  require parent(columns, retype) >= 0
  require is_trunk(columns, there, retype) != is_trunk(columns, home, retype)

  spec is_forward = is_trunk(columns, there, retype)
  spec near = if is_forward { parent(columns, retype) } else { retype }
  spec hidden = if is_forward { retype } else { parent(columns, retype) }
  spec before = converted(columns, routines, row, there)
  spec after = converted(columns, routines, written, home)

  require written.at(hidden) == before.at(hidden), is_reached(columns, home, hidden)
  require written.is_original(retype) == before.is_original(retype)

  claim if after.at(near) != before.at(near) {
    after.at(hidden)
      == if is_forward {
        routines.forward(retype, after.at(near))
      } else {
        routines.back(retype, after.at(near))
      }
  }

  stays_sound(columns, there, home)
  turn_is_reached(columns, there, home, retype)
  reaches_outlook(columns, routines, row, there, find_outlook(columns, routines, row, there))
  reaches_outlook(columns, routines, written, home, find_outlook(columns, routines, written, home))
}

// Rows and steps

// Any routines at all, as tables from a column and its inputs to a result.
internal spec data Routines {
  firsts: SpecMap<(Size, List<u64>), u64>,
  forwards: SpecMap<(Size, u64), u64>,
  backs: SpecMap<(Size, u64), u64>,
}

spec fn Routines.first(self, column: Int, inputs: [u64]) -> u64 {
  opaque
  @firsts.get((column, inputs)) else 0
}

spec fn Routines.forward(self, column: Int, input: u64) -> u64 {
  opaque
  @forwards.get((column, input)) else 0
}

spec fn Routines.back(self, column: Int, input: u64) -> u64 {
  opaque
  @backs.get((column, input)) else 0
}

internal spec data Row { values: SpecMap<Size, u64>, originals: SpecMap<Size, Bool> }

spec fn Row.at(self, column: Int) -> u64 { @values.get(column) else 0 }

spec fn Row.put(self, column: Size, value: u64) -> Row {
  Row { ..self, values: @values.with_entry(column, value) }
}

// Whether a retype's parent was converted from it, and not the other way around.
spec fn Row.is_original(self, column: Int) -> Bool { @originals.get(column) else false }

spec fn Row.mark(self, column: Size, is_original: Bool) -> Row {
  Row { ..self, originals: @originals.with_entry(column, is_original) }
}

// What a column starts as.
spec fn made(columns: [Column], routines: Routines, row: Row, c: Int) -> u64 {
  if parent(columns, c) >= 0 { return routines.forward(c, row.at(parent(columns, c))) }
  routines.first(c, range_list(0, c)
    .map(other => if reads(columns, c, other) { row.at(other) } else { 0 }))
}

// In each direction, a kept value stays if it's the original and still converts to its neighbor's.
spec fn keeps_child(routines: Routines, row: Row, c: Int, above: u64) -> Bool {
  row.is_original(c) and routines.back(c, row.at(c)) == above
}

spec fn keeps_parent(routines: Routines, row: Row, c: Int, parent_column: Int, below: u64) -> Bool {
  not row.is_original(c) and routines.forward(c, row.at(parent_column)) == below
}

spec fn carried_down(routines: Routines, row: Row, c: Int, above: u64) -> u64 {
  if keeps_child(routines, row, c, above) { row.at(c) } else { routines.forward(c, above) }
}

spec fn carried_up(routines: Routines, row: Row, c: Int, parent_column: Int, below: u64) -> u64 {
  is_kept = keeps_parent(routines, row, c, parent_column, below)
  if is_kept { row.at(parent_column) } else { routines.back(c, below) }
}

spec fn take_step(columns: [Column], routines: Routines, row: Row, step: Step) -> Row {
  match step {
    :make(c) => row.put(c, made(columns, routines, row, c)).mark(c, false)
    :forward(c) => {
      above = row.at(parent(columns, c))
      row.put(c, carried_down(routines, row, c, above))
        .mark(c, keeps_child(routines, row, c, above))
    }
    :back(c) => if Size.of(parent(columns, c)) is some(above) {
      row.put(above, carried_up(routines, row, c, above, row.at(c)))
        .mark(c, not keeps_parent(routines, row, c, above, row.at(c)))
    } else {
      row
    }
  }
}

spec fn run(columns: [Column], routines: Routines, row: Row, steps: [Step]) -> Row {
  last = steps.last() else return row
  take_step(columns, routines, run(columns, routines, row, steps[..steps.size - 1]), last)
}

// `Plan.new` claims that these are its steps.
spec fn converted(columns: [Column], routines: Routines, row: Row, gap: Gap) -> Row {
  opaque
  run(columns, routines, row, steps_up(columns, gap, 0) + steps_down(columns, gap, columns.size))
}

// What the laws take for granted

// A column depends only on earlier ones, and has the root of its parent, or else is a root.
internal spec fn is_forest(columns: [Column]) -> Bool {
  columns.size <= 1 << 48
    and (every k in 0..columns.size {
      root(columns, k) == if parent(columns, k) < 0 { k } else { root(columns, parent(columns, k)) }
    })
    and (every k in 0..columns.size { parent(columns, k) < k })
    and every k in 0..columns.size {
      every c: Int {
        if reads(columns, k, c) { 0 <= c < k }
      }
    }
}

// Each field that the row holds has one newest column, and the row holds all that's above that.
spec fn is_sound(columns: [Column], gap: Gap) -> Bool {
  has_one_newest(columns, gap) and every c in 0..columns.size {
    if is_trunk(columns, gap, c) {
      is_held(gap, c)
    } else {
      parent(columns, c) >= 0 or not is_held(gap, c)
    }
  }
}

spec fn has_one_newest(columns: [Column], gap: Gap) -> Bool {
  every a in gap.newest {
    a < columns.size and every b in gap.newest { a == b or root(columns, a) != root(columns, b) }
  }
}

// The second gap starts where the plan for the first leaves a row. Each field's newest column is
// then one that scripts could see during the first, or else the same as before.
spec fn follows(columns: [Column], first: Gap, second: Gap) -> Bool {
  has_one_newest(columns, second)
    and (every c in second.newest { was_live(first, c) or is_newest(first, c) })
    and every c in 0..columns.size {
      is_held(second, c) == holds_after(columns, first, c)
        and if is_held(second, c) {
          any newest in second.newest { root(columns, newest) == root(columns, c) }
        }
    }
}
