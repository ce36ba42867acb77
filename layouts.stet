// The layouts of every class, which say what columns a row holds.
//
// A column is live while scripts can see it, and a class gets a new version whenever its live
// columns change. A layout is current until then, and outdated afterward. An object is up to date
// if its layout is current.
//
// One version can have several layouts, since an object keeps the columns of just those
// switched-off mods that it has met. A column has the same slot in every layout.
import ./columns { Column, heir_of }
import ./grid { Width }
import ./plans { Gap, Plan, Step }
import ./readiness { Readiness, bit_of }
import ./rows { Slot, cells_for, header_cells }
import ./values { Kind }

// A plan's steps, and the layout that they lead to.
internal data Route { steps: List<Step>, target: u32 }

internal data Layout {
  class: Size,
  version: Int,
  columns: List<Size>,
  // For each field, the column that scripts could see most recently, as of this version.
  newest: List<Size>,
  row_count: Int = 0,
  // This is made when an object first needs it, and leads to the class's current version.
  route: Route? = none,
}

// Where each of a class's columns is. `width` is how many cells a row of its table has.
internal type Slots {
  internal readonly all: List<Slot> = [],
  internal readonly width: Width = header_cells,
}
  claim every column, slot in @all {
    slot.column == column and (slot.is_apart() or slot.offset + cells_for(slot.kind) <= @width)
  }
  claim every a in @all {
    every b in @all { a == b or not a.overlaps(b) }
  }

fn Slots.add_in_row(edit self, kind: Kind) {
  @all.push(Slot { column: u32(@all.size), offset: @width, kind })
  @width += cells_for(kind)
}

fn Slots.add_apart(edit self, kind: Kind) {
  claim (old @all).is_prefix_of(@all)

  @all.push(Slot { column: u32(@all.size), offset: 0, kind })
}

internal data ClassLayouts {
  slots: Slots,
  // What `Layouts.ready` returns for a current layout.
  ready: Readiness = Readiness.current(),
  version: Int = 0,
  // For each column, the last version in which it was live. Versions start at 1, so 0 is never.
  // That's all that a plan needs to know of the switches, so it takes no longer as they add up.
  last_live: List<Int>,
  layouts: List<u32> = [],
  // The current layouts, by their columns.
  current: Map<List<Size>, u32> = Map(),
  // A layout with no columns and no rows. Its route makes a new object.
  blank: u32 = 0,
  // No row before this one is outdated.
  caught_up_to: Int = 0,
}

internal inline fn ClassLayouts.is_live(self, column: Size) -> Bool {
  @last_live[column] == @version
}

internal fn ClassLayouts.live_count(self) -> Size { @last_live.count(last => last == @version) }

internal type Layouts {
  internal readonly classes: List<ClassLayouts> = [],
  internal readonly all: List<Layout> = [],
  // See `Layouts.ready`. Every visit asks, so this is kept apart from `all`.
  readiness: List<Readiness> = [],
  vacant: List<u32> = [],
}
  claim every method { @keeps_slots(old self) }
  claim every method except [set_live, outdate] { @keeps_current(old self) }
  claim @readiness.size == @all.size
  claim every state in @classes { state.ready.bits != 0 }
  claim every state in @classes { state.last_live.size == state.slots.all.size }
  // A route leads to a current layout of the same class.
  claim every id, layout in @all {
    if layout.route is some(route) {
      is_listed(@classes, layout.class, id)
        and is_listed(@classes, layout.class, route.target)
        and is_current_in(@readiness, route.target)
    }
  }
  claim every state in @classes {
    every _, id in state.current { state.layouts.has(id) and is_current_in(@readiness, id) }
  }
  // Each layout is one class's or vacant, and is listed just once.
  claim every class, state in @classes {
    are_distinct(state.layouts) and every id in state.layouts {
      id < @all.size and @all[id].class == class and not @vacant.has(id)
    }
  }
  claim are_distinct(@vacant) and every id in @vacant { id < @all.size }

spec fn are_distinct(ids: [u32]) -> Bool {
  every j in 0..ids.size {
    every i in 0..j { ids[i] != ids[j] }
  }
}

spec fn is_listed(classes: [ClassLayouts], class: Int, layout: Int) -> Bool {
  classes.get(class) is some(state) and any id in state.layouts { id == layout }
}

spec fn is_current_in(readiness: [Readiness], layout: u32) -> Bool {
  readiness.get(layout) is some(ready) and ready.bits != 0
}

internal spec fn Layouts.is_current(self, layout: u32) -> Bool { is_current_in(@readiness, layout) }

internal spec fn Layouts.keeps_current(self, before: Layouts) -> Bool {
  every layout: u32 {
    if before.is_current(layout) { @is_current(layout) }
  }
}

internal spec fn Layouts.has_slot(self, class: Int, slot: Slot) -> Bool {
  @classes.get(class) is some(state) and state.slots.all.get(slot.column) == slot
}

internal spec fn Layouts.keeps_slots(self, before: Layouts) -> Bool {
  every class: u32, slot: Slot {
    if before.has_slot(class, slot) { @has_slot(class, slot) }
  }
}

internal fn Layouts.new() -> Layouts { Layouts {} }

// The game's columns share the class's table, and are all live at first.
internal fn Layouts.add_class(edit self, columns: [Column]) {
  var slots = Slots {}
  for column in columns { slots.add_in_row(column.kind) }
  @classes.push(ClassLayouts { slots, last_live: List.filled(columns.size, 0) })
  @start_version(@classes.size - 1, List.filled_by(columns.size, column => Size(column)))
}

// Gives a slot to each of a class's columns that has none yet.
internal fn Layouts.add_columns(edit self, class: Size, columns: [Column]) {
  edit state = @classes[class]
  for column in columns[state.slots.all.size..] { state.slots.add_apart(column.kind) }
  state.last_live.grow_to(columns.size, 0)
}

// Says which columns scripts can see from now on, each once. If that's a change, the class's
// layouts become outdated, and those that have no rows are dropped. Returns whether it was.
internal fn Layouts.set_live(edit self, class: Size, live: [Size]) -> Bool {
  state = @classes[class]
  if live.all(column => state.is_live(column)) and live.size == state.live_count() { return false }
  @outdate(class)
  @start_version(class, live)
  true
}

fn Layouts.outdate(edit self, class: Size) {
  listed = @classes[class].layouts
  for at, layout in listed {
    invariant @all.size == old @all.size and @readiness.size == @all.size
    invariant every id, kept in @all {
      kept.class == (old @all)[id].class
        and if any done in listed[..at] { done == id } {
          kept.route is none
        } else {
          identical(kept, (old @all)[id]) and @readiness[id] == (old @readiness)[id]
        }
    }

    @all[layout].route = none
    @readiness[layout] = Readiness.outdated()
  }

  @vacant.append(listed.filter(layout => @all[layout].row_count <= 0))
  @classes[class].layouts = listed.filter(layout => @all[layout].row_count > 0)
  @classes[class].current.clear()
}

fn Layouts.start_version(edit self, class: Size, live: [Size]) {
  edit state = @classes[class]
  state.version += 1
  state.caught_up_to = 0
  state.ready = Readiness.current()
  for column in live {
    if state.slots.all[column].is_near() { state.ready.add(bit_of(column)) }
    state.last_live[column] = state.version
  }

  @classes[class].blank = @add_layout(class, [], [])
}

fn Layouts.add_layout(edit self, class: Size, columns: [Size], newest: [Size]) -> u32 {
  claim @is_current(result) and is_listed(@classes, class, result)
  claim every id in (old @classes)[class].layouts { @classes[class].layouts.has(id) }

  layout = Layout { class, version: @classes[class].version, columns, newest }
  id = @vacant.pop() else u32(@all.size)
  if id == @all.size {
    @all.push(layout)
    @readiness.push(@classes[class].ready)
  } else {
    @all[id] = layout
    @readiness[id] = @classes[class].ready
  }

  @classes[class].layouts.push(id)
  id
}

internal inline fn Layouts.is_live(self, class: Size, slot: Slot) -> Bool {
  @classes[class].is_live(slot.column)
}

// If a layout is current, its live columns that are fetched along with a row's header are ready.
internal inline fn Layouts.ready(self, layout: u32) -> Readiness { @readiness[layout] }

internal inline fn Layouts.is_outdated(self, layout: u32) -> Bool {
  claim result == not @is_current(layout)

  @readiness[layout].is_outdated()
}

internal fn Layouts.outdated_rows(self, class: Size) -> Int {
  @classes[class].layouts.sum(id => if @is_outdated(id) { @all[id].row_count } else { 0 })
}

internal inline fn Layouts.count_rows(edit self, layout: u32, change: Int) {
  @all[layout].row_count += change
}

internal fn Layouts.set_caught_up_to(edit self, class: Size, row: Int) {
  @classes[class].caught_up_to = row
}

// Works out the way from a layout to its class's current version. `columns` are that class's.
internal fn Layouts.plan_route(
  edit self,
  layout: u32,
  columns: [Column],
  can_skip: fn(Step) -> Bool,
) {
  class = @all[layout].class
  if not @classes[class].layouts.has(layout) {
    panic("a layout is only dropped once it has no rows")
  }

  plan = @all[layout].plan(columns, @classes[class].last_live)
  target = @current_with(class, plan.columns, columns)
  @all[layout].route = Route { steps: plan.steps.filter(step => not can_skip(step)), target }
}

fn Layout.plan(self, columns: [Column], last_live: [Int]) -> Plan {
  was_live = last_live.map(last => last >= @version)
  Plan(columns, Gap { held: @columns, newest: @newest, was_live })
}

// Returns the class's current layout that holds these columns, which is made if there's none.
internal fn Layouts.current_with(edit self, class: Size, held: [Size], columns: [Column]) -> u32 {
  id = @classes[class].current.get(held) else {
    @add_layout(class, held, newest_of(held, columns, @classes[class].last_live))
  }

  @classes[class].current[held] = id
  id
}

internal fn newest_of(held: [Size], columns: [Column], last_live: [Int]) -> List<Size> {
  var by_field = Map<Size, Size>()
  for column in held {
    edit newest = by_field.get_or_insert(columns[column].root, column)
    if last_live[column] > last_live[newest] { newest = column }
  }

  by_field.values()
}

// Resetting

// Makes it as if a class's rows had never held any but the kept columns, and scripts had never seen
// them. That may leave some layouts alike, until their rows are next converted.
internal fn Layouts.forget(edit self, class: Size, columns: [Column], kept: [Bool]) {
  @classes[class].last_live = only_kept(@classes[class].last_live, kept)
  @classes[class].current.clear()
  for id in @classes[class].layouts { @all[id].forget(columns, kept, @classes[class].last_live) }
}

// Every layout's version is above 0.
fn only_kept(last_live: [Int], kept: [Bool]) -> List<Int> {
  List.filled_by(last_live.size, column => if kept[column] { last_live[column] } else { 0 })
}

fn Layout.forget(edit self, columns: [Column], kept: [Bool], last_live: [Int]) {
  @route = none
  @columns.retain(column => kept[column])

  @newest.retain(column => kept[column] or kept[columns[column].root])
  for edit newest in @newest {
    if kept[newest] { continue }
    newest = heir_of(newest, columns, kept) else panic("its field is kept")
    if last_live[newest] >= @version { continue }

    // Scripts have seen one of the field's kept columns since, unless a save was forged. Then it
    // has to get the newest column that a load expects of a field that's been off.
    held = @columns.filter(other => columns[other].root == columns[newest].root)
    latest = newest_of(held, columns, last_live)[0]
    if last_live[latest] < @version { newest = latest }
  }
}

// Saving and loading

// A class's layouts that have rows.
internal fn Layouts.in_use(self, class: Size) -> List<u32> {
  @classes[class].layouts.filter(id => @all[id].row_count > 0)
}

// Gives a class that has no rows yet the switches of an earlier sitting.
internal fn Layouts.set_history(edit self, class: Size, version: Int, last_live: [Int]) {
  require last_live.size == @classes[class].last_live.size

  @classes[class].version = version
  @classes[class].last_live = last_live
  @all[@classes[class].blank].version = version
}

internal fn Layouts.add_outdated(
  edit self,
  class: Size,
  version: Int,
  columns: [Size],
  newest: [Size],
) -> u32 {
  id = u32(@all.size)
  @all.push(Layout { class, version, columns, newest })
  @readiness.push(Readiness.outdated())
  @classes[class].layouts.push(id)
  id
}
