// A plan takes a row from an old layout straight to the current one, however many mods were
// switched in between. Each step moves a value from one slot to another, through a routine. A
// column that hasn't changed keeps its slot, and so needs no step.
//
// That gives the same fields as converting at every switch would, for two reasons. A script can't
// write to an object without converting it first, so a field's newest column hasn't changed since
// the row was written. And once a column has been brought in line with its neighbor, doing that
// again in either direction changes nothing (see converter.stet). So all that matters is which
// columns were live at some time, and each follows from its neighbor on the side of the newest.
// plan_laws.stet proves that.
part plan_laws, proofs/plans

import ./columns { Column }

// Each is named for the column whose routine it runs.
internal type Step =
  // Works out a column that the row didn't have, from its first value's fields or from its parent.
  | make(Size)
  // Brings a column that the row has kept in line with its parent.
  | forward(Size)
  // Brings a column's parent in line with it.
  | back(Size)

// `columns` are those that the row has afterward, in order.
internal data Plan { columns: List<Size>, steps: List<Step> }

// What a row has, and what has happened to its class since it was written.
internal data Gap {
  held: List<Size>,
  // For each field that it holds, the column that has the value scripts saw last.
  newest: List<Size>,
  // For each column, whether scripts could see it at any time since then.
  was_live: List<Bool>,
}

// Each step comes after those that it reads from.
internal fn Plan.new(columns: [Column], gap: Gap) -> Plan {
  require gap.was_live.size == columns.size
  claim if is_forest(columns) {
    result.steps == steps_up(columns, gap, 0) + steps_down(columns, gap, columns.size)
  }

  claim if is_forest(columns) {
    every column in 0..columns.size {
      result.columns.has(column) == holds_after(columns, gap, column)
    }
  }

  trunk = trunks(columns, gap)
  due = due_columns(columns, gap, trunk)

  // A trunk is followed only as far as its last column that's due.
  var fed = copy due
  for at, column in columns {
    invariant if is_forest(columns) {
      every c in 0..columns.size {
        fed[c] == if c < at { is_fed(columns, gap, c) } else { is_due(columns, gap, c) }
      }
    }

    if column.origin is :retype(retype) and fed[retype.parent] { fed[at] = true }
  }

  var steps = List<Step>()
  for at, column in reverse columns {
    invariant if is_forest(columns) { steps == steps_up(columns, gap, at) }

    if column.origin is :retype(retype) and trunk[at] and fed[retype.parent] {
      steps.push(:back(at))
    }
  }

  var is_held = List.filled(columns.size, false), after = List<Size>()
  for at, column in gap.held {
    invariant is_held.size == columns.size
      and every c in 0..columns.size { is_held[c] == gap.held[..at].has(c) }

    is_held[column] = true
  }

  for column in 0..columns.size {
    invariant if is_forest(columns) {
      steps == steps_up(columns, gap, 0) + steps_down(columns, gap, column)
    }

    invariant if is_forest(columns) {
      every c in 0..columns.size {
        after.has(c) == (c < column and holds_after(columns, gap, c))
      }
    }

    if due[column] or is_held[column] { after.push(column) }
    if due[column] and not trunk[column] {
      steps.push(if is_held[column] { :forward(column) } else { :make(column) })
    }
  }

  Plan { columns: after, steps }
}

// A trunk leads from a field's newest column up to its root. Values flow up it, and down everywhere
// else.
fn trunks(columns: [Column], gap: Gap) -> List<Bool> {
  claim result.size == columns.size
  claim if is_forest(columns) {
    every c in 0..columns.size { result[c] == is_trunk(columns, gap, c) }
  }

  var trunk = List.filled(columns.size, false)
  for at, column in gap.newest {
    invariant trunk.size == columns.size
      and every c in 0..columns.size { trunk[c] == gap.newest[..at].has(c) }

    trunk[column] = true
  }

  for at, column in reverse columns {
    invariant if is_forest(columns) {
      every c in 0..columns.size {
        trunk[c]
          == (is_newest(gap, c)
            or any k in at..columns.size { parent(columns, k) == c and is_trunk(columns, gap, k) })
      }
    }

    if trunk[at] and column.origin is :retype(retype) { trunk[retype.parent] = true }
  }

  trunk
}

// The columns that scripts could see, and those that they're worked out from.
fn due_columns(columns: [Column], gap: Gap, trunk: [Bool]) -> List<Bool> {
  proved require gap.was_live.size == columns.size and trunk.size == columns.size
  proved require if is_forest(columns) {
    every c in 0..columns.size { trunk[c] == is_trunk(columns, gap, c) }
  }

  claim result.size == columns.size
  claim if is_forest(columns) {
    every c in 0..columns.size { result[c] == is_due(columns, gap, c) }
  }

  var due = copy gap.was_live
  for at in reverse 0..columns.size {
    invariant if is_forest(columns) {
      every c in 0..columns.size {
        due[c]
          == (was_live(gap, c)
            or any k in at..columns.size { reads(columns, k, c) and is_made(columns, gap, k) })
      }
    }

    if not due[at] or trunk[at] { continue }
    spec before = due
    sources = columns[at].sources()
    for done, source in sources {
      invariant due.size == columns.size
        and every c in 0..columns.size { due[c] == (before[c] or sources[..done].has(c)) }

      due[source] = true
    }
  }

  due
}
