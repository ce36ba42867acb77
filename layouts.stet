// The layouts of every class, which say what column each slot of a row holds.
//
// A class gets a new version whenever its live columns change, and that makes all its layouts
// outdated. One version can have several layouts, since an object keeps the columns of just those
// switched-off mods that it has met.
import ./plans { Gap, Plan }
import ./rows { Format, Rows }
import ./schema { Column }
import ./texts { Texts }

// How to reach a column: it's in this slot of every row that has this version. No two classes share
// a version, so one comparison shows that an object has the column, and is up to date.
internal data Access { version: Int, slot: u32 }

// No row has this version.
const switched_off = Access { version: 0, slot: 0 }

// A plan, and the layout of the rows that it makes.
internal data Route { plan: Plan, target: Format }

internal data Layout {
  class: Size,
  version: Int,
  columns: List<Size>,
  // For each field, the column that scripts could see most recently, as of this version.
  newest: List<Size>,
  // This is made when an object first needs it, and leads to the class's current version.
  route: Route? = none,
}

type ClassLayouts {
  version: Int = 0,
  // The columns that scripts can see, in the order of their slots.
  live: List<Size> = [],
  access: List<Access> = [],
  // The last version in which each column was live. That's all that a plan needs to know of the
  // switches so far, so planning takes no longer as they add up.
  last_live: List<Int> = [],
  layouts: List<Size> = [],
  // The current layouts, by their columns.
  current: Map<List<Size>, Size> = Map(),
  // A layout with no columns and no rows. Its route makes a new object.
  blank: Size = 0,
}

internal type Layouts {
  classes: List<ClassLayouts> = [],
  internal readonly all: List<Layout> = [],
  vacant: List<Size> = [],
  last_version: Int = 0,
}

internal fn Layouts.new() -> Layouts { Layouts {} }

internal fn Layouts.add_class(edit self, live: [Size]) {
  @classes.push(ClassLayouts {})
  @start_version(@classes.size - 1, live)
}

// Says which columns scripts can see from now on. If that's a change, the class's layouts become
// outdated, and those that have no rows are dropped.
internal fn Layouts.set_live(edit self, class: Size, live: [Size], rows: Rows) {
  if @classes[class].live == live { return }
  for layout in replace(edit @classes[class].layouts, []) {
    @all[layout].route = none
    if rows.has_rows(layout) { @classes[class].layouts.push(layout) } else { @vacant.push(layout) }
  }

  @start_version(class, live)
}

fn Layouts.start_version(edit self, class: Size, live: [Size]) {
  @last_version += 1
  edit state = @classes[class]
  state.version = @last_version
  state.live = live
  state.current.clear()
  state.last_live.grow_to(max(state.last_live.size, (live.max() else -1) + 1), 0)
  state.access = List.filled(state.last_live.size, switched_off)
  for slot, column in live {
    state.last_live[column] = state.version
    state.access[column] = Access { version: state.version, slot: u32(slot) }
  }

  @classes[class].blank = @add_layout(class, [], [])
}

fn Layouts.add_layout(edit self, class: Size, columns: [Size], newest: [Size]) -> Size {
  layout = Layout { class, version: @classes[class].version, columns, newest }
  id = @vacant.pop() else @all.size
  if id == @all.size { @all.push(layout) } else { @all[id] = layout }
  @classes[class].layouts.push(id)
  id
}

internal inline fn Layouts.access(self, class: u32, column: u32) -> Access {
  @classes[class].access[column]
}

internal fn Access.is_off(self) -> Bool { self == switched_off }

internal fn Layouts.outdated(self) -> List<Size> {
  @classes.flat_map(class => class.layouts.filter(id => @all[id].version != class.version))
}

internal fn Layouts.blank(self, class: Size) -> Size { @classes[class].blank }

// Returns the way from a layout to its class's current version. `columns` are that class's.
internal inline fn Layouts.route(
  edit self,
  layout: Size,
  columns: [Column],
  edit texts: Texts,
) -> edit Route {
  if @all[layout].route is none { @plan_route(layout, columns, edit texts) }
  @all[layout].route else panic("the route was just planned")
}

fn Layouts.plan_route(edit self, layout: Size, columns: [Column], edit texts: Texts) {
  Layout { class, version, columns: held, newest, .. } = @all[layout]
  was_live = @classes[class].last_live.map(last => last >= version)
  plan = Plan(columns, Gap { held, newest, was_live, live: @classes[class].live }, edit texts)
  target = @classes[class].current.get(plan.columns) else {
    @add_layout(class, plan.columns, newest_of(plan.columns, columns, @classes[class].last_live))
  }

  @classes[class].current[plan.columns] = target
  format = Format { layout: target, version: @classes[class].version, slots: plan.columns.size }
  @all[layout].route = Route { plan, target: format }
}

fn newest_of(held: [Size], columns: [Column], last_live: [Int]) -> List<Size> {
  var by_field = Map<Size, Size>()
  for column in held {
    edit newest = by_field.get_or_insert(columns[column].root, column)
    if last_live[column] > last_live[newest] { newest = column }
  }

  by_field.values()
}
