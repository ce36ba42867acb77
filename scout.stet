// Guesses what a script will need of an object when the trail has no prediction, as in the first
// frame in a new place. Fetching it all at once means one wait for memory, in place of several.
import ./rows { Rows, Slot }
import ./values { Object }

// What one class's objects are likely to need, apart from the cells near their headers.
data Needs {
  // By the plan that most of its outdated rows will follow, and about how many of those are left.
  for_plan: List<Slot> = [],
  rows_left: Int = 0,
  // By scripts, since the class last changed.
  for_scripts: List<Slot> = [],
  // The reference that scripts follow.
  reference: Slot? = none,
}

// A script's habits are forgotten after this many objects that it didn't keep to them for.
const patience = 8

// Fetching more than this many would take longer than waiting.
const max_script_slots = 6

internal type Scout {
  classes: List<Needs> = [],
  // How many more objects to fetch the scripts' slots for.
  interest: Int = 0,
  // The object that the last reference led to, which has been fetched already.
  expected: Object? = none,
}

internal fn Scout.new() -> Scout { Scout {} }

// What objects needed in the class's last version says nothing about this one.
internal fn Scout.note_new_version(edit self, class: Size) {
  if class >= @classes.size { @classes.grow_to(class + 1, Needs {}) }
  @classes[class] = Needs {}
}

internal fn Scout.note_plan(edit self, class: Size, rows: Int, slots: fn() -> List<Slot>) {
  edit needs = @classes[class]
  if rows > needs.rows_left { (needs.for_plan, needs.rows_left) = (slots(), rows) }
}

internal inline fn Scout.note_conversion(edit self, class: Size) { @classes[class].rows_left -= 1 }

internal fn Scout.note_field(edit self, class: Size, slot: Slot) {
  @interest = patience
  edit slots = @classes[class].for_scripts
  if slots.size < max_script_slots and not slots.any(known => known.column == slot.column) {
    slots.push(slot)
  }
}

internal inline fn Scout.note_reference(edit self, class: Size, slot: Slot) {
  @interest = patience
  @classes[class].reference = slot
}

// Whether scripts have lately needed more than the cells near a header.
internal inline fn Scout.is_interested(self) -> Bool { @interest > 0 }

internal fn Scout.fetch_for(edit self, object: Object, rows: Rows) {
  if @expected == object { return }
  needs = @classes[object.class]
  fetch_row(needs, object, rows)
  if @interest == 0 { return }

  @interest -= 1
  for slot in needs.for_scripts { rows.prefetch_slot(object, slot) }
  @expected = rows.reference(object, needs.reference else return)
  if @expected is some(other) and @classes.get(other.class) is some(its_needs) {
    fetch_row(its_needs, other, rows)
  }
}

inline fn fetch_row(needs: Needs, object: Object, rows: Rows) {
  rows.prefetch_row(object)
  if needs.rows_left <= 0 { return }
  for slot in needs.for_plan { rows.prefetch_slot(object, slot) }
}
