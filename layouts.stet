// The layouts of every class, which say what columns a row holds.
//
// A class gets a new version whenever its live columns change, and that makes all its layouts
// outdated. One version can have several layouts, since an object keeps the columns of just those
// switched-off mods that it has met. A column has the same slot in every layout.
import ./grid { Width }
import ./plans { Gap, Plan, Step }
import ./rows { Slot, cells_for, header_cells }
import ./schema { Column }
import ./values { Kind }

// A plan's steps, and the layout that they lead to.
internal data Route { steps: List<Step>, target: u32 }

internal data Layout {
  class: Size,
  version: Int,
  columns: List<Size>,
  // For each field, the column that scripts could see most recently, as of this version.
  newest: List<Size>,
  row_count: Int = 0,
  // This is made when an object first needs it, and leads to the class's current version.
  route: Route? = none,
}

internal data ClassLayouts {
  // How many cells a row of the class's own table has.
  width: Width,
  slots: List<Slot> = [],
  // What `Layouts.ready` returns for a current layout.
  ready: u64 = 0,
  version: Int = 0,
  // The columns that scripts can see, and for each column, whether it's one of those.
  live: List<Size> = [],
  liveness: List<Bool> = [],
  // The last version in which each column was live. That's all that a plan needs to know of the
  // switches so far, so planning takes no longer as they add up.
  last_live: List<Int> = [],
  layouts: List<u32> = [],
  // The current layouts, by their columns.
  current: Map<List<Size>, u32> = Map(),
  // A layout with no columns and no rows. Its route makes a new object.
  blank: u32 = 0,
  // No row before this one is outdated.
  caught_up_to: Int = 0,
}

// Each of a class's first 63 columns has a bit. The rest take a slower way.
internal fn bit_of(column: Size) -> u64 {
  if column < 63 { 1 << column } else { 0 }
}

const is_current: u64 = 1 << 63

internal type Layouts {
  internal readonly classes: List<ClassLayouts> = [],
  internal readonly all: List<Layout> = [],
  // See `Layouts.ready`. Every visit asks, so this is kept apart from `all`.
  readiness: List<u64> = [],
  vacant: List<u32> = [],
}

internal fn Layouts.new() -> Layouts { Layouts {} }

// The game's columns share the class's table, and are all live at first.
internal fn Layouts.add_class(edit self, columns: [Column]) {
  width = u32(header_cells + columns.sum(column => Int(cells_for(column.kind))))
  var state = ClassLayouts { width }, offset: u32 = header_cells
  for column in columns {
    state.add_slot(offset, column.kind)
    offset += cells_for(column.kind)
  }

  @classes.push(state)
  @start_version(@classes.size - 1, List.filled_by(columns.size, column => Size(column)))
}

// Gives a slot to each of a class's columns that has none yet.
internal fn Layouts.add_columns(edit self, class: Size, columns: [Column]) {
  edit state = @classes[class]
  for column in columns[state.slots.size..] { state.add_slot(0, column.kind) }
}

fn ClassLayouts.add_slot(edit self, offset: u32, kind: Kind) {
  @slots.push(Slot { column: u32(@slots.size), offset, kind })
  @liveness.push(false)
}

// Says which columns scripts can see from now on. If that's a change, the class's layouts become
// outdated, and those that have no rows are dropped. Returns whether it was.
internal fn Layouts.set_live(edit self, class: Size, live: [Size]) -> Bool {
  if @classes[class].live == live { return false }
  for layout in replace(edit @classes[class].layouts, []) {
    @all[layout].route = none
    @readiness[layout] = 0
    if @all[layout].row_count > 0 {
      @classes[class].layouts.push(layout)
    } else {
      @vacant.push(layout)
    }
  }

  @start_version(class, live)
  true
}

fn Layouts.start_version(edit self, class: Size, live: [Size]) {
  edit state = @classes[class]
  for column in state.live { state.liveness[column] = false }
  state.version += 1
  state.live = live
  state.caught_up_to = 0
  state.current.clear()
  state.last_live.grow_to(max(state.last_live.size, (live.max() else -1) + 1), 0)
  state.ready = is_current
  for column in live {
    if state.slots[column].is_near() { state.ready |= bit_of(column) }
    state.last_live[column] = state.version
    state.liveness[column] = true
  }

  @classes[class].blank = @add_layout(class, [], [])
}

fn Layouts.add_layout(edit self, class: Size, columns: [Size], newest: [Size]) -> u32 {
  layout = Layout { class, version: @classes[class].version, columns, newest }
  id = @vacant.pop() else u32(@all.size)
  if id == @all.size {
    @all.push(layout)
    @readiness.push(@classes[class].ready)
  } else {
    @all[id] = layout
    @readiness[id] = @classes[class].ready
  }

  @classes[class].layouts.push(id)
  id
}

internal inline fn Layouts.is_live(self, class: Size, slot: Slot) -> Bool {
  @classes[class].liveness[slot.column]
}

// Returns 0 if a layout is outdated, and only then. Otherwise the result has the bits of the live
// columns that are fetched along with a row's header.
internal inline fn Layouts.ready(self, layout: u32) -> u64 { @readiness[layout] }

internal fn Layouts.outdated_rows(self, class: Size) -> Int {
  @classes[class].layouts.sum(id => if @ready(id) != 0 { 0 } else { @all[id].row_count })
}

internal inline fn Layouts.count_rows(edit self, layout: u32, change: Int) {
  @all[layout].row_count += change
}

internal fn Layouts.set_caught_up_to(edit self, class: Size, row: Int) {
  @classes[class].caught_up_to = row
}

// Works out the way from a layout to its class's current version. `columns` are that class's.
internal fn Layouts.plan_route(
  edit self,
  layout: u32,
  columns: [Column],
  can_skip: fn(Step) -> Bool,
) {
  Layout { class, version, columns: held, newest, .. } = @all[layout]
  was_live = @classes[class].last_live.map(last => last >= version)
  plan = Plan(columns, Gap { held, newest, was_live })
  target = @classes[class].current.get(plan.columns) else {
    @add_layout(class, plan.columns, newest_of(plan.columns, columns, @classes[class].last_live))
  }

  @classes[class].current[plan.columns] = target
  @all[layout].route = Route { steps: plan.steps.filter(step => not can_skip(step)), target }
}

fn newest_of(held: [Size], columns: [Column], last_live: [Int]) -> List<Size> {
  var by_field = Map<Size, Size>()
  for column in held {
    edit newest = by_field.get_or_insert(columns[column].root, column)
    if last_live[column] > last_live[newest] { newest = column }
  }

  by_field.values()
}
