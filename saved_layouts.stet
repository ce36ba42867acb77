// What a save keeps of one class's layouts. With these, an object that was waiting gets just the
// conversion after a load that it would have had without one.
import ./columns { Column }
import ./layouts { ClassLayouts, Layouts, newest_of }
import ./refusals { BadSave }

// The fields are as in ClassLayouts and Layout.
internal data SavedLayouts { version: Int, last_live: List<Int>, in_use: List<SavedLayout> }

internal data SavedLayout { version: Int, columns: List<Size>, newest: List<Size> }

internal fn SavedLayouts.new(layouts: Layouts, class: Size) -> SavedLayouts {
  state = layouts.classes[class]
  in_use = layouts.in_use(class).map(id => {
    layout = layouts.all[id]
    SavedLayout { version: layout.version, columns: layout.columns, newest: layout.newest }
  })

  SavedLayouts { version: state.version, last_live: state.last_live, in_use }
}

// Adds the layouts to a class that has its mods on and no rows yet, and returns their numbers.
internal fn SavedLayouts.restore(
  self,
  edit layouts: Layouts,
  class: Size,
  columns: [Column],
) -> List<u32> fails BadSave {
  if not @is_sound(layouts.classes[class], columns) { fail :damaged }

  // Only their order matters. Counting again from 1 leaves no forged one close to overflowing.
  versions = (@last_live + @in_use.map(layout => layout.version)).sorted()
  last_live = @last_live.map(version => rank(versions, version))
  layouts.set_history(class, rank(versions, @version), last_live)
  @in_use.map(layout => if layout.version == @version {
    layouts.current_with(class, layout.columns, columns)
  } else {
    layouts.add_outdated(class, rank(versions, layout.version), layout.columns, layout.newest)
  })
}

fn rank(sorted: [Int], version: Int) -> Int { sorted.partition_point(other => other < version) + 1 }

fn SavedLayouts.is_sound(self, state: ClassLayouts, columns: [Column]) -> Bool {
  live_count = state.live_count()
  @last_live.map(last => last == @version) == List.filled_by(columns.size, at => state.is_live(at))
    and @last_live.all(last => last <= @version)
    and @in_use.all(
      layout => layout.is_sound(columns) and @agrees_with(layout, live_count, columns)
    )
}

// This is what the planner takes for granted. Otherwise a plan might treat a field's first column
// as a retype, or read a column that the row doesn't hold.
fn SavedLayout.is_sound(self, columns: [Column]) -> Bool {
  held = Set.of(@columns)
  held.size == @columns.size
    and @columns.is_sorted()
    and @columns.all(column => column < columns.size)
    and @columns.all(column => {
      if columns[column].origin is :retype(retype) { held.has(retype.parent) } else { true }
    })
    and @newest.all(column => held.has(column))
    and @newest.map(column => columns[column].root).sorted()
      == @columns.filter(column => columns[column].root == column)
}

// A current layout holds every live column. And a field that has been off ever since a layout's
// version has the same newest column there as it would get now.
fn SavedLayouts.agrees_with(
  self,
  layout: SavedLayout,
  live_count: Size,
  columns: [Column],
) -> Bool {
  newest = Set.of(layout.newest)
  layout.version <= @version
    and (layout.version < @version
      or newest.count(column => @last_live[column] == @version) == live_count)
    and newest_of(layout.columns, columns, @last_live)
      .all(column => @last_live[column] >= layout.version or newest.has(column))
}
