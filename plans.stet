// A plan takes a row from an old layout straight to the current one, however many mods were
// switched in between. Each step moves a value from one slot to another, through a routine. A
// column that hasn't changed keeps its slot, and so needs no step.
//
// That gives the same fields as converting at every switch would, for two reasons. A script can't
// write to an object without converting it first, so a field's newest column hasn't changed since
// the row was written. And once a column has been brought in line with its neighbor, doing that
// again in either direction changes nothing (see converter.stet). So all that matters is which
// columns were live at some time, and each follows from its neighbor on the side of the newest.
import ./schema { Column }

// Each is named for the column whose routine it runs.
internal type Step =
  // Works out a column that the row didn't have, from its first value's fields or from its parent.
  | make(Size)
  // Brings a column that the row has kept in line with its parent.
  | forward(Size)
  // Brings a column's parent in line with it.
  | back(Size)

// `columns` are those that the row has afterward, in order.
internal data Plan { columns: List<Size>, steps: List<Step> }

// What a row has, and what has happened to its class since it was written.
internal data Gap {
  held: List<Size>,
  // For each field that it holds, the column that has the value scripts saw last.
  newest: List<Size>,
  // For each column, whether scripts could see it at any time since then.
  was_live: List<Bool>,
}

// Each step comes after those that it reads from.
internal fn Plan.new(columns: [Column], gap: Gap) -> Plan {
  // A trunk leads from a field's newest column up to its root. Values flow up it, and down
  // everywhere else.
  var is_trunk = List.filled(gap.was_live.size, false)
  for newest in gap.newest {
    var column = newest
    is_trunk[column] = true
    while columns[column].origin is :retype(retype) {
      column = retype.parent
      is_trunk[column] = true
    }
  }

  var is_due = copy gap.was_live
  for column in reverse 0..is_due.size {
    if not is_due[column] or is_trunk[column] { continue }
    match columns[column].origin {
      :first(program) => for other in program.loads() { is_due[other] = true }
      :retype(retype) => is_due[retype.parent] = true
    }
  }

  // A trunk is followed only as far as its last column that's due.
  var steps = List<Step>()
  for newest in gap.newest {
    var column = newest, needed = steps.size
    while columns[column].origin is :retype(retype) {
      steps.push(:back(column))
      column = retype.parent
      if is_due[column] { needed = steps.size }
    }

    steps.truncate(needed)
  }

  var is_held = List.filled(is_due.size, false), after = List<Size>()
  for column in gap.held { is_held[column] = true }
  for column in 0..is_due.size {
    if is_due[column] or is_held[column] { after.push(column) }
    if is_due[column] and not is_trunk[column] {
      steps.push(if is_held[column] { :forward(column) } else { :make(column) })
    }
  }

  Plan { columns: after, steps }
}
