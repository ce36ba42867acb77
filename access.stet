// The checks that every read and write starts with, which also convert an outdated object.
//
// Scripts tend to use several fields of one object in a row. So the object is looked up once, and a
// field that's known to be ready takes a few comparisons and no call.
part of outlive

// The object that was touched last, which is known to be there. No object has a key of 0. `ready`
// starts as its layout's, and gains each field that's reached.
type Last { class: u32 = 0, key: u64 = 0, ready: Readiness = Readiness.outdated() }

// One comparison of these shows that a field is of the right class and the right kind.
inline fn field_key(class: u32, kind: Kind) -> Int { Int(class) * 8 + Int(kind) }

fn Field.class(self) -> u32 { u32(@key / 8) }

// Afterward the object is up to date, and has the field.
inline fn World.touch(edit self, object: Object, field: Field, kind: Kind) fails AccessError {
  claim if succeeds {
    @is_up_to_date(object) and field.kind == kind
  } else {
    @has_objects_of(old self)
  }

  claim if (old self).can_use(object, field, kind) { succeeds }
  claim if not (old self).knows_field(object.class, field) { fails }
  claim @only_converted(old self, object)

  if @last.key != object.key() or @last.class != object.class { @visit(object) }
  if field.key != field_key(object.class, kind) or not @knows_field(object.class, field) {
    fail @why_not(object, field, kind)
  }

  if not @last.ready.has(field.bit) { @reach(object, field) }
}

spec fn World.has_visited(self, object: Object) -> Bool {
  if @standing(object) == :alive {
    @last.class == object.class and @last.key == object.key()
  } else {
    @last.key == 0 and @last.ready.bits == 0
  }
}

// Moves on to another object.
fn World.visit(edit self, object: Object) {
  claim @has_visited(object)

  (spot, layout) = @rows.find(object) else {
    @last = Last {}
    return
  }

  previous = @last.key
  @last = Last { class: object.class, key: object.key(), ready: @layouts.ready(layout) }

  // The processor fetches rows that are read in order by itself.
  if u32.wrap(previous) +% 1 == object.row { return }
  if not @trail.is_lost() {
    @note(spot)
  } else if @trail.is_kept() {
    @trail.record(spot)
    if @last.ready.is_outdated() or @scout.is_interested() { @scout.fetch_for(object, @rows) }
  } else {
    return
  }

  @trail.arrive(previous, @last.key)
  @page_trail.arrive(previous, @last.key)
}

// Makes one more of the last object's fields ready, or says why it can't be.
fn World.reach(edit self, object: Object, field: Field) fails AccessError {
  proved require @has_visited(object)

  if not @layouts.is_live(object.class, field.slot) { fail @why_not(object, field, field.kind) }
  if @last.ready.is_outdated() or @trail.is_lost() {
    @first_touch(object, field)
  } else {
    @last.ready.add(field.bit)
    @note_slot(object, field.slot)
  }
}

// The part of `reach` for an object that may be outdated or gone, or that wasn't predicted.
fn World.first_touch(edit self, object: Object, field: Field) fails AccessError {
  proved require @has_visited(object)
  claim fails == not (old self).has(object)
  claim if succeeds { @is_up_to_date(object) } else { @has_objects_of(old self) }
  claim @only_converted(old self, object)

  if @last.ready.is_outdated() {
    if @last.key == 0 { fail AccessError.gone }
    if @is_outdated(object) { @convert(object) }
    @last.ready = @layouts.ready(@rows.layout(object))
  }

  @last.ready.add(field.bit)
  if @trail.is_kept() and not field.slot.is_near() {
    @note_slot(object, field.slot)
    @scout.note_field(object.class, field.slot)
  }
}

fn World.why_not(self, object: Object, field: Field, kind: Kind) -> AccessError {
  if field.kind != kind { return :wrong_kind }
  if not @has(object) { return :gone }
  if not @knows_field(field.class(), field) { return :foreign_field }
  if field.key != field_key(object.class, kind) { :wrong_class } else { :field_is_off }
}

// An int that needs more than a cell is kept elsewhere, and so is a spot of its own on the trail.
fn World.wide_int(edit self, object: Object, slot: Slot) -> Int {
  if @trail.is_kept() { @note_slot(object, slot.wide()) }
  @rows.pair(object, slot.wide())
}

// Puts a spot on the trail, and starts to fetch the one that's predicted.
inline fn World.note(edit self, spot: Spot) { @rows.prefetch_in_table(@trail.follow(spot)) }

inline fn World.note_slot(edit self, object: Object, slot: Slot) {
  spot = @rows.spot(object, slot)
  if slot.is_apart() { @rows.prefetch_in_pages(@page_trail.follow(spot)) } else { @note(spot) }
}
