// What a reset means for the rows that are waiting to be converted. They go on waiting, but a few
// of their steps can't, since no plan will have them once the reset's columns are gone.
//
// A row can take those early, for the reason given in plans.stet: each step brings one column in
// line with the field's newest, and that changes what no other column comes to.
import ./columns { Column, heir_of }
import ./layouts { Layout, Layouts }
import ./plans { Gap, Plan, Step }

// The steps that a class's rows have to take before all but the kept columns are forgotten, for
// each layout that has any. A row may have a field's latest value in one of the others, or be due
// to meet a routine of one that brings a hidden column in line. Either shows as a step that its
// plan would lose.
internal fn urgent_steps(
  layouts: Layouts,
  class: Size,
  columns: [Column],
  kept: [Bool],
) -> Map<u32, List<Step>> {
  var forgetting = Forgetting(columns, kept, layouts.classes[class].last_live)
  var urgent = Map<u32, List<Step>>(), known = Map<Outline, List<Step>>()
  if forgetting.tangled.is_empty() { return urgent }
  for id in layouts.in_use(class) {
    if not layouts.is_outdated(id) { continue }
    outline = forgetting.outline(layouts.all[id])
    if not known.has(outline) { known[outline] = outline.lost_steps(columns, kept) }
    steps = known[outline]
    if not steps.is_empty() { urgent[id] = steps }
  }

  urgent
}

// A first value that reads some tangled columns, and the last version in which its field was on.
data Reader { column: Size, loads: List<Size>, last_live: Int }

// A layout's Gap, for just the tangled columns. `due` are those that scripts could see or that a
// waiting first value reads, and `still_due` are those that will be after the reset.
data Outline { held: List<Size>, newest: List<Size>, due: List<Size>, still_due: List<Size> }

// Whether a plan needs a column until the reset, or after it too.
type Need = unneeded | until_reset | lasting

// One class's reset. A class may have thousands of columns in tens of thousands of layouts, so
// planning each layout would take seconds. But few columns matter, and most layouts agree on those.
type Forgetting {
  kept: [Bool],
  last_live: [Int],
  // The columns of the fields that may have urgent steps, and for each column, whether it's one.
  tangled: List<Size>,
  is_tangled: List<Bool>,
  readers: List<Reader>,
  // `outline` fills these in afresh for each layout.
  is_held: List<Bool>,
  needs: List<Need>,
}

fn Forgetting.new(columns: [Column], kept: [Bool], last_live: [Int]) -> Forgetting {
  is_tangled = tangled_columns(columns, kept)
  var tangled = List<Size>(), readers = Map<Size, Reader>()
  for at, column in columns {
    if is_tangled[at] { tangled.push(at) }
    if column.origin is :first(program) and program.loads.any(load => is_tangled[load]) {
      loads = program.loads.filter(load => is_tangled[load])
      readers[at] = Reader { column: at, loads, last_live: last_live[at] }
    } else if edit readers.get(column.root) is some(reader) {
      reader.last_live = max(reader.last_live, last_live[at])
    }
  }

  Forgetting {
    kept,
    last_live,
    tangled,
    is_tangled,
    readers: readers.values(),
    is_held: List.filled(columns.size, false),
    needs: List.filled(columns.size, Need.unneeded),
  }
}

// A field is tangled if it's kept, it has a retype, and a forgotten column is worked out from it.
fn tangled_columns(columns: [Column], kept: [Bool]) -> List<Bool> {
  var retyped = Set<Size>(), feeding = Set<Size>()
  for at, column in columns {
    if column.origin is :retype(_) { retyped.add(column.root) }
    if not kept[at] {
      feeding.extend(column.sources().map(source => columns[source].root))
    }
  }

  columns.map(column => kept[column.root] and retyped.has(column.root) and feeding.has(column.root))
}

fn Forgetting.outline(edit self, layout: Layout) -> Outline {
  @is_held.fill(false)
  for column in layout.columns { @is_held[column] = true }
  for column in @tangled {
    @needs[column] = if @last_live[column] >= layout.version { :lasting } else { :unneeded }
  }

  for reader in @readers {
    if reader.last_live < layout.version or @is_held[reader.column] { continue }
    need: Need = if @kept[reader.column] { :lasting } else { :until_reset }
    for load in reader.loads {
      if @needs[load] != :lasting { @needs[load] = need }
    }
  }

  Outline {
    held: @tangled.filter(column => @is_held[column]),
    newest: layout.newest.filter(column => @is_tangled[column]),
    due: @tangled.filter(column => @needs[column] != :unneeded),
    still_due: @tangled.filter(column => @needs[column] == :lasting and @kept[column]),
  }
}

// The steps that the plan has now and won't have after the reset, and those that they read from.
fn Outline.lost_steps(self, columns: [Column], kept: [Bool]) -> List<Step> {
  // A column that a row doesn't hold yet comes out the same whenever it's made.
  claim every step in result { step is not :make(_) }

  before = Gap { held: @held, newest: @newest, was_live: flags(@due, columns.size) }
  after = Gap {
    held: @held.filter(column => kept[column]),
    newest: @newest.filter_map(column => heir_of(column, columns, kept)),
    was_live: flags(@still_due, columns.size),
  }

  later = Set.of(Plan(columns, after).steps)
  var urgent = List<Step>(), is_read = List.filled(columns.size, false)
  for step in reverse Plan(columns, before).steps {
    :forward(column) | :back(column) = step else continue
    parent = columns[column].parent() else panic("only a retype's column is kept in line")
    (from, to) = if step is :back(_) { (column, parent) } else { (parent, column) }
    if is_read[to] or (kept[to] and not later.has(step)) {
      urgent.push(step)
      is_read[from] = true
    }
  }

  urgent.reversed()
}

fn flags(chosen: [Size], count: Size) -> List<Bool> {
  var is_chosen = List.filled(count, false)
  for column in chosen { is_chosen[column] = true }
  is_chosen
}
