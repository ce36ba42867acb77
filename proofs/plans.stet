// The definitions that `Plan.new` is proved against, and the lemmas behind plan_laws.stet.
part of plans

// Returns -1 for a root.
spec fn parent(columns: [Column], c: Int) -> Int {
  if columns.get(c) is some(column) and column.origin is :retype(retype) {
    retype.parent
  } else {
    -1
  }
}

spec fn root(columns: [Column], c: Int) -> Int {
  if columns.get(c) is some(column) { column.root } else { -1 }
}

spec fn reads(columns: [Column], k: Int, c: Int) -> Bool {
  claim if parent(columns, k) >= 0 { result == (c == parent(columns, k)) }

  columns.get(k) is some(column) and column.reads(c)
}

spec fn is_newest(gap: Gap, c: Int) -> Bool {
  any column in gap.newest { column == c }
}

spec fn is_held(gap: Gap, c: Int) -> Bool {
  any column in gap.held { column == c }
}

spec fn was_live(gap: Gap, c: Int) -> Bool { gap.was_live.get(c) == true }

spec fn is_trunk(columns: [Column], gap: Gap, c: Int) -> Bool {
  decreases columns.size - c

  is_newest(gap, c)
    or any k in c + 1..columns.size { parent(columns, k) == c and is_trunk(columns, gap, k) }
}

spec fn is_due(columns: [Column], gap: Gap, c: Int) -> Bool {
  decreases columns.size - c

  was_live(gap, c) or any k in c + 1..columns.size {
    reads(columns, k, c) and is_due(columns, gap, k) and not is_trunk(columns, gap, k)
  }
}

// Whether a step down works the column out.
spec fn is_made(columns: [Column], gap: Gap, c: Int) -> Bool {
  is_due(columns, gap, c) and not is_trunk(columns, gap, c)
}

// Whether the column, or one above it, is due.
spec fn is_fed(columns: [Column], gap: Gap, c: Int) -> Bool {
  decreases c

  is_due(columns, gap, c)
    or (0 <= parent(columns, c) < c and is_fed(columns, gap, parent(columns, c)))
}

spec fn holds_after(columns: [Column], gap: Gap, c: Int) -> Bool {
  is_held(gap, c) or is_due(columns, gap, c)
}

// The steps back, for the columns from `from` on.
spec fn steps_up(columns: [Column], gap: Gap, from: Int) -> [Step] {
  decreases columns.size - from

  if from >= columns.size { return [] }
  below = steps_up(columns, gap, from + 1)
  c = Size.of(from) else return below
  above = parent(columns, c)
  if above >= 0 and is_trunk(columns, gap, c) and is_fed(columns, gap, above) {
    below + [Step.back(c)]
  } else {
    below
  }
}

// The other steps, for the columns before `end`.
spec fn steps_down(columns: [Column], gap: Gap, end: Int) -> [Step] {
  decreases end

  if end <= 0 { return [] }
  above = steps_down(columns, gap, end - 1)
  c = Size.of(end - 1) else return above
  if not is_made(columns, gap, c) { return above }
  above + [if is_held(gap, c) { Step.forward(c) } else { Step.make(c) }]
}

// A row's outlook is what each column would hold if scripts could see it now. A plan brings some
// columns to their outlook and leaves the rest, and that doesn't change the outlook.
spec fn is_outlook(
  columns: [Column],
  routines: Routines,
  row: Row,
  gap: Gap,
  outlook: Row,
) -> Bool {
  every c in 0..columns.size { fits(columns, routines, row, gap, outlook, c) }
}

spec fn fits(
  columns: [Column],
  routines: Routines,
  row: Row,
  gap: Gap,
  outlook: Row,
  c: Int,
) -> Bool {
  above = parent(columns, c)
  if is_trunk(columns, gap, c) {
    (not is_newest(gap, c) or outlook.at(c) == row.at(c))
      and if above >= 0 {
        outlook.at(above) == carried_up(routines, row, c, above, outlook.at(c))
          and outlook.is_original(c) != keeps_parent(routines, row, c, above, outlook.at(c))
      }
  } else if is_held(gap, c) {
    outlook.at(c) == carried_down(routines, row, c, outlook.at(above))
      and outlook.is_original(c) == keeps_child(routines, row, c, outlook.at(above))
  } else {
    outlook.at(c) == made(columns, routines, outlook, c) and not outlook.is_original(c)
  }
}

// Whether the column is at its outlook after the plan.
spec fn is_reached(columns: [Column], gap: Gap, c: Int) -> Bool {
  is_newest(gap, c)
    or if is_trunk(columns, gap, c) { is_fed(columns, gap, c) } else { is_due(columns, gap, c) }
}

// Whether the plan has a step for the column, which brings its mark to its outlook.
spec fn is_crossed(columns: [Column], gap: Gap, c: Int) -> Bool {
  to = if is_trunk(columns, gap, c) { parent(columns, c) } else { c }
  to >= 0 and is_reached(columns, gap, to)
}

// Trunks

spec fn is_above(columns: [Column], a: Int, c: Int) -> Bool {
  decreases c
  claim if result { a <= c }

  a == c or (0 <= parent(columns, c) < c and is_above(columns, a, parent(columns, c)))
}

proof fn above_parent(columns: [Column], a: Int, c: Int) {
  require is_forest(columns), c < columns.size, is_above(columns, a, c)
  decreases c
  claim root(columns, a) == root(columns, c)
  claim if parent(columns, a) >= 0 { is_above(columns, parent(columns, a), c) }

  if a != c { above_parent(columns, a, parent(columns, c)) }
}

proof fn one_way_down(columns: [Column], a: Int, b: Int, c: Int) {
  require is_forest(columns), c < columns.size, is_above(columns, a, c), is_above(columns, b, c)
  require parent(columns, a) == parent(columns, b), parent(columns, a) >= 0
  decreases c
  claim a == b

  if a != c and b != c { one_way_down(columns, a, b, parent(columns, c)) }
}

// The newest column that a trunk column leads down to.
spec fn tip(columns: [Column], gap: Gap, c: Int) -> Int {
  require is_forest(columns),
    has_one_newest(columns, gap),
    0 <= c < columns.size,
    is_trunk(columns, gap, c)
  decreases columns.size - c
  claim is_newest(gap, result)
    and is_above(columns, c, result)
    and root(columns, result) == root(columns, c)

  if is_newest(gap, c) { return c }
  k = trunk_child(columns, gap, c)
  newest = tip(columns, gap, k)
  proof above_parent(columns, k, newest)
  newest
}

spec fn trunk_child(columns: [Column], gap: Gap, c: Int) -> Int {
  claim if is_trunk(columns, gap, c) and not is_newest(gap, c) {
    c < result < columns.size and parent(columns, result) == c and is_trunk(columns, gap, result)
  }

  for k in c + 1..columns.size {
    invariant every j in c + 1..k { not (parent(columns, j) == c and is_trunk(columns, gap, j)) }

    if parent(columns, k) == c and is_trunk(columns, gap, k) { return k }
  }

  -1
}

// A trunk doesn't fork, and ends at its newest column.
spec fn is_unforked(columns: [Column], gap: Gap) -> Bool {
  every k in 0..columns.size {
    if is_trunk(columns, gap, k) and parent(columns, k) >= 0 {
      is_trunk(columns, gap, parent(columns, k))
        and not is_newest(gap, parent(columns, k))
        and trunk_child(columns, gap, parent(columns, k)) == k
    }
  }
}

proof fn trunk_is_unforked(columns: [Column], gap: Gap) {
  require is_forest(columns), has_one_newest(columns, gap)
  claim is_unforked(columns, gap)

  prove every k in 0..columns.size {
    if is_trunk(columns, gap, k) and parent(columns, k) >= 0 {
      is_trunk(columns, gap, parent(columns, k))
        and not is_newest(gap, parent(columns, k))
        and trunk_child(columns, gap, parent(columns, k)) == k
    }
  } by {
    only_child(columns, gap, k)
  }
}

proof fn only_child(columns: [Column], gap: Gap, k: Int) {
  require is_forest(columns), has_one_newest(columns, gap)
  require 0 <= k < columns.size, is_trunk(columns, gap, k), parent(columns, k) >= 0

  spec above = parent(columns, k)
  claim is_trunk(columns, gap, above)
    and not is_newest(gap, above)
    and trunk_child(columns, gap, above) == k

  newest = tip(columns, gap, k)
  other = trunk_child(columns, gap, above)
  prove tip(columns, gap, other) == newest
  one_way_down(columns, k, other, newest)
}

proof fn root_is_trunk(columns: [Column], gap: Gap, c: Int) {
  require is_forest(columns), 0 <= c < columns.size, is_trunk(columns, gap, c)
  decreases c
  claim is_trunk(columns, gap, root(columns, c))
  claim 0 <= root(columns, c) <= c and parent(columns, root(columns, c)) < 0

  if parent(columns, c) >= 0 { root_is_trunk(columns, gap, parent(columns, c)) }
}

// One plan

proof fn same_inputs(columns: [Column], routines: Routines, a: Row, b: Row, c: Int) {
  require is_forest(columns), 0 <= c < columns.size
  require every other in 0..c {
    if reads(columns, c, other) { a.at(other) == b.at(other) }
  }

  claim made(columns, routines, a, c) == made(columns, routines, b, c)
}

// Goes up every trunk, and then down everywhere else.
spec fn find_outlook(columns: [Column], routines: Routines, row: Row, gap: Gap) -> Row {
  opaque

  require is_forest(columns), is_sound(columns, gap)
  claim is_outlook(columns, routines, row, gap, result)

  proof trunk_is_unforked(columns, gap)

  var outlook = row
  for c in reverse 0..columns.size {
    invariant every k in 0..columns.size {
      (not is_newest(gap, k) or outlook.at(k) == row.at(k))
        and (k < c
          or not is_trunk(columns, gap, k)
          or fits(columns, routines, row, gap, outlook, k))
    }

    above = parent(columns, c)
    if is_trunk(columns, gap, c) and above >= 0 {
      outlook = outlook.put(above, carried_up(routines, row, c, above, outlook.at(c)))
        .mark(c, not keeps_parent(routines, row, c, above, outlook.at(c)))
    }
  }

  for c in 0..columns.size {
    invariant every k in 0..columns.size {
      (k >= c and not is_trunk(columns, gap, k)) or fits(columns, routines, row, gap, outlook, k)
    }

    if not is_trunk(columns, gap, c) {
      above = outlook.at(parent(columns, c))
      value = if is_held(gap, c) {
        carried_down(routines, row, c, above)
      } else {
        made(columns, routines, outlook, c)
      }

      next = outlook.put(c, value).mark(c, is_held(gap, c) and keeps_child(routines, row, c, above))
      prove every k in 0..=c {
        made(columns, routines, next, k) == made(columns, routines, outlook, k)
      } by {
        same_inputs(columns, routines, next, outlook, k)
      }

      outlook = next
    }
  }

  outlook
}

proof fn going_up(
  columns: [Column],
  routines: Routines,
  row: Row,
  gap: Gap,
  outlook: Row,
  from: Int,
) {
  require is_forest(columns),
    is_unforked(columns, gap),
    is_outlook(columns, routines, row, gap, outlook)
  require 0 <= from <= columns.size
  decreases columns.size - from
  claim every c in 0..columns.size {
    run(columns, routines, row, steps_up(columns, gap, from)).at(c)
      == if is_trunk(columns, gap, c)
          and not is_newest(gap, c)
          and is_fed(columns, gap, c)
          and trunk_child(columns, gap, c) >= from {
            outlook.at(c)
          } else {
            row.at(c)
          }
  }

  claim every c in 0..columns.size {
    run(columns, routines, row, steps_up(columns, gap, from)).is_original(c)
      == if is_trunk(columns, gap, c) and is_crossed(columns, gap, c) and c >= from {
        outlook.is_original(c)
      } else {
        row.is_original(c)
      }
  }

  if from < columns.size { going_up(columns, routines, row, gap, outlook, from + 1) }
}

proof fn going_down(
  columns: [Column],
  routines: Routines,
  row: Row,
  gap: Gap,
  outlook: Row,
  end: Int,
) {
  require is_forest(columns),
    is_sound(columns, gap),
    is_outlook(columns, routines, row, gap, outlook)
  require 0 <= end <= columns.size
  decreases end
  claim every c in 0..columns.size {
    run(columns, routines, row, steps_up(columns, gap, 0) + steps_down(columns, gap, end)).at(c)
      == if is_reached(columns, gap, c) and (c < end or is_trunk(columns, gap, c)) {
        outlook.at(c)
      } else {
        row.at(c)
      }
  }

  claim every c in 0..columns.size {
    run(columns, routines, row, steps_up(columns, gap, 0) + steps_down(columns, gap, end))
        .is_original(c)
      == if is_crossed(columns, gap, c) and (c < end or is_trunk(columns, gap, c)) {
        outlook.is_original(c)
      } else {
        row.is_original(c)
      }
  }

  if end == 0 {
    trunk_is_unforked(columns, gap)
    going_up(columns, routines, row, gap, outlook, 0)
  } else {
    last = end - 1
    going_down(columns, routines, row, gap, outlook, last)
    if is_made(columns, gap, last) {
      so_far =
        run(columns, routines, row, steps_up(columns, gap, 0) + steps_down(columns, gap, last))

      same_inputs(columns, routines, so_far, outlook, last)
    }
  }
}

proof fn reaches_outlook(columns: [Column], routines: Routines, row: Row, gap: Gap, outlook: Row) {
  require is_forest(columns),
    is_sound(columns, gap),
    is_outlook(columns, routines, row, gap, outlook)
  claim every c in 0..columns.size {
    converted(columns, routines, row, gap).at(c)
      == if is_reached(columns, gap, c) { outlook.at(c) } else { row.at(c) }
  }

  claim every c in 0..columns.size {
    converted(columns, routines, row, gap).is_original(c)
      == if is_crossed(columns, gap, c) { outlook.is_original(c) } else { row.is_original(c) }
  }

  going_down(columns, routines, row, gap, outlook, columns.size)
}

// One plan after another

// A column joins or leaves a trunk only if the first plan reached it, and its parent.
spec fn turns_are_reached(columns: [Column], first: Gap, second: Gap, c: Int) -> Bool {
  is_trunk(columns, first, c) == is_trunk(columns, second, c)
    or (is_reached(columns, first, c)
      and if parent(columns, c) >= 0 {
        is_reached(columns, first, parent(columns, c))
      } else {
        is_trunk(columns, second, c)
      })
}

proof fn joins_trunk(columns: [Column], first: Gap, second: Gap, c: Int) {
  require is_forest(columns), follows(columns, first, second), 0 <= c < columns.size
  require is_trunk(columns, second, c), not is_trunk(columns, first, c)
  decreases columns.size - c
  claim is_due(columns, first, c)
  claim if parent(columns, c) >= 0 { is_due(columns, first, parent(columns, c)) }

  if not is_newest(second, c) {
    joins_trunk(columns, first, second, trunk_child(columns, second, c))
  }
}

proof fn held_root_is_trunk(columns: [Column], first: Gap, second: Gap, c: Int) {
  require is_forest(columns), follows(columns, first, second), 0 <= c < columns.size
  require is_held(second, c), parent(columns, c) < 0
  claim is_trunk(columns, second, c)

  prove every newest in second.newest { is_trunk(columns, second, root(columns, newest)) } by {
    root_is_trunk(columns, second, newest)
  }
}

proof fn leaves_trunk(columns: [Column], first: Gap, second: Gap, c: Int) {
  require is_forest(columns),
    is_sound(columns, first),
    follows(columns, first, second),
    0 <= c < columns.size
  require is_trunk(columns, first, c), not is_trunk(columns, second, c)
  decreases c
  claim parent(columns, c) >= 0
    and is_fed(columns, first, parent(columns, c))
    and is_fed(columns, first, c)

  above = parent(columns, c)
  if above < 0 {
    held_root_is_trunk(columns, first, second, c)
  } else {
    only_child(columns, first, c)
    if not is_trunk(columns, second, above) {
      leaves_trunk(columns, first, second, above)
    } else if not is_newest(second, above) {
      other = trunk_child(columns, second, above)
      if not is_trunk(columns, first, other) { joins_trunk(columns, first, second, other) }
    }
  }
}

proof fn turn_is_reached(columns: [Column], first: Gap, second: Gap, c: Int) {
  require is_forest(columns),
    is_sound(columns, first),
    follows(columns, first, second),
    0 <= c < columns.size
  claim turns_are_reached(columns, first, second, c)

  if is_trunk(columns, second, c) and not is_trunk(columns, first, c) {
    joins_trunk(columns, first, second, c)
  }

  if is_trunk(columns, first, c) and not is_trunk(columns, second, c) {
    leaves_trunk(columns, first, second, c)
  }
}

proof fn stays_sound(columns: [Column], first: Gap, second: Gap) {
  require is_forest(columns), is_sound(columns, first), follows(columns, first, second)
  claim is_sound(columns, second)

  prove every c in 0..columns.size {
    if is_trunk(columns, second, c) { is_held(second, c) }
  } by {
    if not is_trunk(columns, first, c) { joins_trunk(columns, first, second, c) }
  }

  prove every c in 0..columns.size {
    if is_held(second, c) and parent(columns, c) < 0 { is_trunk(columns, second, c) }
  } by {
    held_root_is_trunk(columns, first, second, c)
  }
}

proof fn keeps_outlook(
  columns: [Column],
  routines: Routines,
  row: Row,
  first: Gap,
  second: Gap,
  outlook: Row,
) {
  require is_forest(columns), is_sound(columns, first), follows(columns, first, second)
  require is_outlook(columns, routines, row, first, outlook)
  claim is_outlook(columns, routines, converted(columns, routines, row, first), second, outlook)

  reaches_outlook(columns, routines, row, first, outlook)
  prove every c in 0..columns.size {
    fits(columns, routines, converted(columns, routines, row, first), second, outlook, c)
  } by {
    turn_is_reached(columns, first, second, c)
  }
}

// Whether `k` gets its outlook from `c`.
spec fn needs(columns: [Column], gap: Gap, k: Int, c: Int) -> Bool {
  if is_trunk(columns, gap, k) {
    is_trunk(columns, gap, c) and parent(columns, c) == k
  } else {
    reads(columns, k, c)
  }
}

// Whether some columns include all that were live or newest, and all that any of them needs.
spec fn is_closed(columns: [Column], gap: Gap, chosen: [Bool]) -> Bool {
  chosen.size == columns.size and every c in 0..columns.size {
    chosen[c]
      or (not is_newest(gap, c)
        and not was_live(gap, c)
        and every k in 0..columns.size { not (chosen[k] and needs(columns, gap, k, c)) })
  }
}

proof fn reached_is_closed(columns: [Column], gap: Gap, k: Int, c: Int) {
  require is_forest(columns),
    has_one_newest(columns, gap),
    0 <= k < columns.size,
    0 <= c < columns.size
  require is_reached(columns, gap, k), needs(columns, gap, k, c)
  claim is_reached(columns, gap, c)

  if is_trunk(columns, gap, k) { only_child(columns, gap, c) }
}

proof fn due_is_least(columns: [Column], gap: Gap, chosen: [Bool], c: Int) {
  require is_forest(columns), is_closed(columns, gap, chosen), 0 <= c < columns.size
  decreases columns.size - c
  claim if is_due(columns, gap, c) { chosen[c] }

  prove every k in c + 1..columns.size {
    if is_due(columns, gap, k) { chosen[k] }
  } by {
    due_is_least(columns, gap, chosen, k)
  }
}

proof fn reached_is_least(columns: [Column], gap: Gap, chosen: [Bool], c: Int) {
  require is_forest(columns), is_closed(columns, gap, chosen), 0 <= c < columns.size
  decreases c
  claim if is_reached(columns, gap, c) { chosen[c] }

  due_is_least(columns, gap, chosen, c)
  above = parent(columns, c)
  if is_trunk(columns, gap, c) and above >= 0 { reached_is_least(columns, gap, chosen, above) }
}

proof fn reached_by_both(columns: [Column], first: Gap, second: Gap, both: Gap, column: Int) {
  require is_forest(columns),
    is_sound(columns, first),
    follows(columns, first, second),
    0 <= column < columns.size
  require both.newest == first.newest
  require every c in 0..columns.size {
    was_live(both, c) == (was_live(first, c) or was_live(second, c))
  }

  claim is_reached(columns, both, column)
    == (is_reached(columns, first, column) or is_reached(columns, second, column))

  all = range_list(0, columns.size)
  late = all.map(c => is_reached(columns, both, c))
  at_once = all.map(c => is_reached(columns, first, c) or is_reached(columns, second, c))
  prove every c in 0..columns.size { is_trunk(columns, both, c) == is_trunk(columns, first, c) }

  prove every c in 0..columns.size { turns_are_reached(columns, first, second, c) } by {
    turn_is_reached(columns, first, second, c)
  }

  all_reached_is_closed(columns, first)
  all_reached_is_closed(columns, second)

  // What the late plan reaches is closed for each of the other two, so they reach no more.
  prove is_closed(columns, first, late)
  prove every c in 0..columns.size {
    if is_reached(columns, first, c) { late[c] }
  }

  prove every k in 0..columns.size {
    every c in 0..columns.size {
      needs(columns, first, k, c) == needs(columns, second, k, c) or is_reached(columns, first, c)
    }
  }

  reached_is_least(columns, second, late, column)

  // What those two reach is closed for the late plan.
  prove is_closed(columns, both, at_once)

  // So it reaches no more than they do.
  reached_is_least(columns, both, at_once, column)
}

proof fn all_reached_is_closed(columns: [Column], gap: Gap) {
  require is_forest(columns), has_one_newest(columns, gap)
  claim every c in 0..columns.size {
    if was_live(gap, c) { is_reached(columns, gap, c) }
  }

  claim every k in 0..columns.size {
    every c in 0..columns.size {
      if is_reached(columns, gap, k) and needs(columns, gap, k, c) { is_reached(columns, gap, c) }
    }
  } by {
    reached_is_closed(columns, gap, k, c)
  }
}

// A field's outlook depends only on what its own columns hold.
proof fn field_outlook(
  columns: [Column],
  routines: Routines,
  a: Row,
  b: Row,
  gap: Gap,
  of_a: Row,
  of_b: Row,
  column: Int,
) {
  require is_forest(columns), is_sound(columns, gap), 0 <= column < columns.size
  require is_outlook(columns, routines, a, gap, of_a), is_outlook(columns, routines, b, gap, of_b)
  require is_trunk(columns, gap, root(columns, column))
  require every c in 0..columns.size {
    if root(columns, c) == root(columns, column) {
      a.at(c) == b.at(c) and a.is_original(c) == b.is_original(c)
    }
  }

  decreases if is_trunk(columns, gap, column) {
    columns.size - column
  } else {
    columns.size + 1 + column
  }

  claim of_a.at(column) == of_b.at(column)

  if not is_trunk(columns, gap, column) {
    field_outlook(columns, routines, a, b, gap, of_a, of_b, parent(columns, column))
  } else if not is_newest(gap, column) {
    below = trunk_child(columns, gap, column)
    field_outlook(columns, routines, a, b, gap, of_a, of_b, below)
  }
}
