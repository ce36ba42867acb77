// The layouts of every class, which say what column each slot of a row holds.
import ./plans { Plan }
import ./rows { Format }
import ./schema { Column }
import ./texts { Texts }

// How to reach a column: it's in this slot of every row that has this version. No two classes share
// a version, so one comparison shows that an object has the column.
internal data Access { version: Int, slot: u32 }

// A plan, and the layout of the rows that it makes.
internal data Route { plan: Plan, target: Format }

internal data Layout { class: Size, columns: List<Size> }

type ClassLayouts {
  version: Int,
  // The columns that scripts can see, in the order of their slots.
  live: List<Size>,
  access: List<Access>,
  spawn: Route? = none,
}

internal type Layouts {
  classes: List<ClassLayouts> = [],
  internal readonly all: List<Layout> = [],
  last_version: Int = 0,
}

internal fn Layouts.new() -> Layouts { Layouts {} }

internal fn Layouts.add_class(edit self, live: [Size]) {
  @last_version += 1
  access = List.filled_by(live.size, slot => Access { version: @last_version, slot: u32(slot) })
  @classes.push(ClassLayouts { version: @last_version, live, access })
}

internal inline fn Layouts.access(self, class: u32, column: u32) -> Access {
  @classes[class].access[column]
}

// Returns the way to make a new object, which is only planned the first time.
internal fn Layouts.spawn_route(
  edit self,
  class: Size,
  columns: [Column],
  edit texts: Texts,
) -> edit Route {
  edit state = @classes[class]
  if state.spawn is none {
    target = Format { layout: @all.size, version: state.version, slots: state.live.size }
    @all.push(Layout { class, columns: state.live })
    state.spawn = Route { plan: Plan(columns, state.live, edit texts), target }
  }

  state.spawn else panic("the route was just made")
}
