// Carries out plans. A column's routines are linked once, and every plan uses them.
import ./columns { Column }
import ./machine { Linked, Machine }
import ./plans { Step }
import ./rows { Rows, Slot }
import ./texts { Texts }
import ./values { Object }

// How to work out one column.
type Recipe {
  slot: Slot,
  // What `forward` reads: a retype's parent, or the fields that a first value comes from.
  sources: List<Slot>,
  forward: Linked,
  back: Linked?,
  // Whether a blank row has its first value already.
  is_blank: Bool,
}
  claim @forward.kind == @slot.kind and @forward.inputs == @sources.map(source => source.kind)
  claim if @back is some(back) {
    @sources.size == 1 and back.kind == @sources[0].kind and back.inputs == [@slot.kind]
  }

spec fn Recipe.is_linked_in(self, machine: Machine) -> Bool {
  machine.has_linked(@forward) and if @back is some(back) { machine.has_linked(back) }
}

internal type Converter {
  // For each class, the recipes of its columns.
  recipes: List<List<Recipe>> = [],
  // For each class, its texts and its mods' constants. Those that a row doesn't hold are blank.
  to_discard: List<List<Slot>> = [],
  // For each class, the numbers of its routines' texts.
  constants: List<List<Int>> = [],
  machine: Machine = Machine(),
}
  claim every recipes in @recipes {
    every recipe in recipes { recipe.is_linked_in(@machine) }
  }

internal fn Converter.new() -> Converter { Converter {} }

// Gets ready for any of a class's columns that are new since the last call.
internal fn Converter.prepare(
  edit self,
  class: Size,
  columns: [Column],
  slots: [Slot],
  edit rows: Rows,
  edit texts: Texts,
) {
  claim rows.keeps_references(old rows) and rows.keeps_others(old rows, none)

  if class >= @recipes.size {
    @recipes.grow_to(class + 1, [])
    @to_discard.grow_to(class + 1, [])
    @constants.grow_to(class + 1, [])
  }

  for at in @recipes[class].size..columns.size {
    slot = slots[at]
    (program, sources) = match columns[at].origin {
      :first(program) => (program, copy program.loads)
      :retype(retype) => (retype.forward, List.filled(1, retype.parent))
    }

    forward = @machine.link(program, edit texts)
    @constants[class].append(forward.texts(program))
    back = if columns[at].origin is :retype(retype) {
      linked = @machine.link(retype.back, edit texts)
      @constants[class].append(linked.texts(retype.back))
      linked
    } else {
      none
    }

    constant = forward.constant()
    is_blank = rows.add_column(u32(class), slot, constant)
    if slot.kind == :text or (is_blank and slot.is_apart()) { @to_discard[class].push(slot) }

    from = sources.map(source => slots[source])
    is_typed = forward.kind == slot.kind
      and forward.inputs == from.map(source => source.kind)
      and if back is some(way) {
        from.size == 1 and way.kind == from[0].kind and way.inputs == [slot.kind]
      } else {
        true
      }

    if not is_typed { panic("a routine was checked for these kinds") }
    @recipes[class].push(Recipe { slot, sources: from, forward, back, is_blank })
  }
}

// The texts of the routines that have been linked so far. Saves rely on their order.
internal fn Converter.constants_of(self, class: Size) -> [Int] { @constants.get(class) else [] }

// Whether a step has nothing to do.
internal fn Converter.can_skip(self, class: Size, step: Step) -> Bool {
  step is :make(column) and @recipes[class][column].is_blank
}

// The slots that some steps read or write, apart from those that come along with a row's header.
internal fn Converter.far_slots(self, class: Size, steps: [Step]) -> List<Slot> {
  var slots = steps.flat_map(step => {
    :make(column) | :forward(column) | :back(column) = step
    @recipes[class][column].sources + [@recipes[class][column].slot]
  })

  slots.retain(slot => not slot.is_near())
  slots.sort_by(slot => slot.column)
  slots.dedup()
  slots
}

internal fn Converter.run(
  edit self,
  steps: [Step],
  object: Object,
  edit rows: Rows,
  edit texts: Texts,
) {
  claim rows.keeps_references(old rows) and rows.keeps_others(old rows, object)

  for step in steps {
    :make(column) | :forward(column) | :back(column) = step
    edit recipe = @recipes[object.class][column]
    if step is :make(_) {
      for at, source in recipe.sources {
        invariant every done in 0..at {
          @machine.can_take(recipe.forward.input(done), recipe.sources[done].kind)
        }

        recipe.forward.set_input(at, load(source, object, rows, edit @machine))
      }

      store(recipe.slot, edit recipe.forward, object, edit rows, edit texts, edit @machine)

      // The row's last object may have left a mark.
      if recipe.back is not none { rows.set_original(object, recipe.slot, false) }
    } else {
      align(edit recipe, step is :forward(_), object, edit rows, edit texts, edit @machine)
    }
  }

  @machine.clear()
}

// A kept value stays if the source was converted from it and hasn't changed since, as converting
// might lose detail. Otherwise the source becomes the original. Either way, the original then
// converts to exactly the other value.
//
// It isn't enough that the kept value converts to the source. The routines needn't be inverses, so
// a script may have written just that.
fn align(
  edit recipe: Recipe,
  is_forward: Bool,
  object: Object,
  edit rows: Rows,
  edit texts: Texts,
  edit machine: Machine,
) {
  proved require recipe.is_linked_in(machine)
  claim recipe.is_linked_in(machine) and machine.keeps_words(old machine)
  claim rows.keeps_references(old rows) and rows.keeps_others(old rows, object)

  edit back = recipe.back else panic("only a retype's column is kept in line")
  from = if is_forward { recipe.sources[0] } else { recipe.slot }
  to = if is_forward { recipe.slot } else { recipe.sources[0] }
  source = load(from, object, rows, edit machine)
  kept = load(to, object, rows, edit machine)
  if rows.is_original(object, recipe.slot) == is_forward {
    edit undo = if is_forward { back } else { recipe.forward }
    undo.set_input(0, kept)
    before = machine.run(edit undo, texts)
    if before == source { return }
    if from.kind == :text and machine.is_same_text(before, source, texts) { return }
    if from.kind == :object and machine.object(before) == machine.object(source) { return }
    rows.set_original(object, recipe.slot, not is_forward)
  }

  edit convert = if is_forward { recipe.forward } else { back }
  convert.set_input(0, source)
  store(to, edit convert, object, edit rows, edit texts, edit machine)
  if to.kind == :text { texts.release(kept) }
}

// Lets go of a row's texts, and leaves its slots as the next object there will need them.
internal fn Converter.discard(self, object: Object, edit rows: Rows, edit texts: Texts) {
  claim rows.keeps_references(old rows) and rows.keeps_others(old rows, object)

  for slot in @to_discard[object.class] {
    if slot.kind == :text { texts.release(rows.word(object, slot)) }
    rows.clear(object, slot)
  }
}

inline fn load(slot: Slot, object: Object, rows: Rows, edit machine: Machine) -> Int {
  claim machine.can_take(result, slot.kind) and machine.keeps_words(old machine)

  match slot.kind {
    :int | :bool => rows.word(object, slot)
    :text => Size(rows.word(object, slot))
    :float => rows.pair(object, slot)
    :object => machine.hold(rows.reference(object, slot))
  }
}

// Runs a routine whose inputs have been loaded, and stores its result.
inline fn store(
  slot: Slot,
  edit routine: Linked,
  object: Object,
  edit rows: Rows,
  edit texts: Texts,
  edit machine: Machine,
) {
  proved require machine.can_run(routine) and routine.kind == slot.kind
  claim routine.is_same_routine(old routine) and machine.keeps_words(old machine)
  claim rows.keeps_references(old rows) and rows.keeps_others(old rows, object)

  match slot.kind {
    :int | :bool => rows.set_word(object, slot, machine.run(edit routine, texts))
    :text => rows.set_word(object, slot, machine.make_text(edit routine, edit texts))
    :float => rows.set_pair(object, slot, machine.run(edit routine, texts))
    :object => {
      word = machine.run(edit routine, texts)
      rows.set_reference(object, slot, machine.object(word))
    }
  }
}
