// What a reset means for the rows that are waiting to be converted. They go on waiting, but a few
// of their steps can't, since no plan will have them once the reset's columns are gone.
//
// A row can take those early, for the reason given in plans.stet: each step brings one column in
// line with the field's newest, and that changes what no other column comes to.
import ./plans { Gap, Plan, Step }
import ./schema { Column }

// The column that takes a field's newest one's place, which is the nearest kept one at or above it.
// Returns none if the whole field is forgotten.
internal fn heir_of(column: Size, columns: [Column], kept: [Bool]) -> Size? {
  var heir = column
  while not kept[heir] { heir = try columns[heir].parent() }
  heir
}

// The steps that a row has to take before all but the kept columns are forgotten. It may have a
// field's latest value in one of the others, or be due to meet a routine of one that brings a
// hidden column in line. Either shows as a step that its plan would lose.
internal fn urgent_steps(columns: [Column], kept: [Bool], gap: Gap) -> List<Step> {
  // A column that the row doesn't hold yet comes out the same whenever it's made.
  claim every step in result { step is not :make(_) }

  after = Gap {
    held: gap.held.filter(column => kept[column]),
    newest: gap.newest.filter_map(column => heir_of(column, columns, kept)),
    was_live: List.filled_by(columns.size, column => gap.was_live[column] and kept[column]),
  }

  later = Set.of(Plan(columns, after).steps)
  var urgent = List<Step>(), is_read = List.filled(columns.size, false)
  for step in reverse Plan(columns, gap).steps {
    :forward(column) | :back(column) = step else continue
    parent = columns[column].parent() else panic("only a retype's column is kept in line")
    (from, to) = if step is :back(_) { (column, parent) } else { (parent, column) }
    if is_read[to] or (kept[to] and not later.has(step)) {
      urgent.push(step)
      is_read[from] = true
    }
  }

  urgent.reversed()
}
