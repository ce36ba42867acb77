// Carries out plans. A column's routines are linked once, and every plan uses them.
import ./columns { Column }
import ./machine { Linked, Machine }
import ./plans { Step }
import ./rows { Rows, Slot }
import ./texts { Texts }
import ./values { Object }

// How to work out one column.
type Recipe {
  slot: Slot,
  // What `forward` reads: a retype's parent, or the fields that a first value comes from.
  sources: List<Slot>,
  forward: Linked,
  back: Linked?,
  // Whether a blank row has its first value already.
  is_blank: Bool = false,
}
  claim @forward.kind == @slot.kind and @forward.inputs == @sources.map(source => source.kind)
  claim if @back is some(back) {
    @sources.size == 1 and back.kind == @sources[0].kind and back.inputs == [@slot.kind]
  }

spec fn Recipe.is_linked_in(self, machine: Machine) -> Bool {
  machine.has_linked(@forward) and if @back is some(back) { machine.has_linked(back) }
}

// Links a column's routines. `slots` are all of its class's.
fn Recipe.new(
  column: Column,
  slot: Slot,
  slots: [Slot],
  edit machine: Machine,
  edit texts: Texts,
) -> Recipe {
  claim result.is_linked_in(machine) and machine.keeps_links(old machine)

  sources = column.sources().map(source => slots[source])
  forward = machine.link(column.forward(), edit texts)
  back = if column.origin is :retype(retype) { machine.link(retype.back, edit texts) } else { none }
  if not kinds_match(slot, sources, forward, back) {
    panic("a routine was checked for these kinds")
  }

  Recipe { slot, sources, forward, back }
}

fn kinds_match(slot: Slot, sources: [Slot], forward: Linked, back: Linked?) -> Bool {
  forward.kind == slot.kind
    and forward.inputs == sources.map(source => source.kind)
    and if back is some(way) {
      sources.size == 1 and way.kind == sources[0].kind and way.inputs == [slot.kind]
    } else {
      true
    }
}

data ClassRecipes {
  // One for each column that has been prepared.
  recipes: List<Recipe> = [],
  // Its texts and its mods' constants. Those that a row doesn't hold are blank.
  to_discard: List<Slot> = [],
}

fn ClassRecipes.add(edit self, take recipe: Recipe) {
  slot = recipe.slot
  if slot.kind == :text or (recipe.is_blank and slot.is_apart()) { @to_discard.push(slot) }
  @recipes.push(recipe)
}

internal type Converter { classes: List<ClassRecipes> = [], machine: Machine = Machine() }
  claim every class in @classes {
    every recipe in class.recipes { recipe.is_linked_in(@machine) }
  }

internal fn Converter.new() -> Converter { Converter {} }

internal fn Converter.add_class(edit self) { @classes.push(ClassRecipes {}) }

// Gives each of a class's columns that's new since the last call a recipe, and adds it to the rows.
// That waits for a plan or a load, so that installing a mod changes no row and no stored text.
internal fn Converter.prepare(
  edit self,
  class: Size,
  columns: [Column],
  slots: [Slot],
  edit rows: Rows,
  edit texts: Texts,
) {
  claim rows.keeps_references(old rows) and rows.keeps_others(old rows, none)

  for at in @classes[class].recipes.size..columns.size {
    var recipe = Recipe(columns[at], slots[at], slots, edit @machine, edit texts)
    recipe.is_blank = rows.add_column(u32(class), recipe.slot, recipe.forward.constant())
    @classes[class].add(recipe)
  }
}

// The texts of the routines that have been linked so far. Saves rely on their order.
internal fn Converter.constants_of(self, class: Size, columns: [Column]) -> List<Int> {
  var constants = List<Int>()
  for at, recipe in @classes[class].recipes {
    constants.append(recipe.forward.texts(columns[at].forward()))
    if recipe.back is some(back) and columns[at].origin is :retype(retype) {
      constants.append(back.texts(retype.back))
    }
  }

  constants
}

// Whether a step has nothing to do.
internal fn Converter.can_skip(self, class: Size, step: Step) -> Bool {
  step is :make(column) and @classes[class].recipes[column].is_blank
}

// The slots that some steps read or write, apart from those that come along with a row's header.
internal fn Converter.far_slots(self, class: Size, steps: [Step]) -> List<Slot> {
  var slots = steps.flat_map(step => {
    :make(column) | :forward(column) | :back(column) = step
    recipe = @classes[class].recipes[column]
    recipe.sources + [recipe.slot]
  })

  slots.retain(slot => not slot.is_near())
  slots.sort_by(slot => slot.column)
  slots.dedup()
  slots
}

internal fn Converter.run(
  edit self,
  steps: [Step],
  object: Object,
  edit rows: Rows,
  edit texts: Texts,
) {
  claim rows.keeps_references(old rows) and rows.keeps_others(old rows, object)

  for step in steps {
    :make(column) | :forward(column) | :back(column) = step
    edit recipe = @classes[object.class].recipes[column]
    if step is :make(_) {
      for at, source in recipe.sources {
        invariant every done in 0..at {
          @machine.can_take(recipe.forward.input(done), recipe.sources[done].kind)
        }

        recipe.forward.set_input(at, load(source, object, rows, edit @machine))
      }

      store(recipe.slot, edit recipe.forward, object, edit rows, edit texts, edit @machine)

      // The row's last object may have left a mark.
      if recipe.back is not none { rows.set_original(object, recipe.slot, false) }
    } else {
      align(edit recipe, step is :forward(_), object, edit rows, edit texts, edit @machine)
    }
  }

  @machine.clear()
}

// A kept value stays if the source was converted from it and hasn't changed since, as converting
// might lose detail. Otherwise the source becomes the original. Either way, the original then
// converts to exactly the other value.
//
// It isn't enough that the kept value converts to the source. The routines needn't be inverses, so
// a script may have written just that.
fn align(
  edit recipe: Recipe,
  is_forward: Bool,
  object: Object,
  edit rows: Rows,
  edit texts: Texts,
  edit machine: Machine,
) {
  proved require recipe.is_linked_in(machine)
  claim recipe.is_linked_in(machine) and machine.keeps_words(old machine)
  claim rows.keeps_references(old rows) and rows.keeps_others(old rows, object)

  edit back = recipe.back else panic("only a retype's column is kept in line")
  from = if is_forward { recipe.sources[0] } else { recipe.slot }
  to = if is_forward { recipe.slot } else { recipe.sources[0] }
  source = load(from, object, rows, edit machine)
  kept = load(to, object, rows, edit machine)
  if rows.is_original(object, recipe.slot) == is_forward {
    edit undo = if is_forward { back } else { recipe.forward }
    undo.set_input(0, kept)
    before = machine.run(edit undo, texts)
    if before == source { return }
    if from.kind == :text and machine.is_same_text(before, source, texts) { return }
    if from.kind == :object and machine.object(before) == machine.object(source) { return }
    rows.set_original(object, recipe.slot, not is_forward)
  }

  edit convert = if is_forward { recipe.forward } else { back }
  convert.set_input(0, source)
  store(to, edit convert, object, edit rows, edit texts, edit machine)
  if to.kind == :text { texts.release(kept) }
}

// Lets go of a row's texts, and leaves its slots as the next object there will need them.
internal fn Converter.discard(self, object: Object, edit rows: Rows, edit texts: Texts) {
  claim rows.keeps_references(old rows) and rows.keeps_others(old rows, object)

  for slot in @classes[object.class].to_discard {
    if slot.kind == :text { texts.release(rows.word(object, slot)) }
    rows.clear(object, slot)
  }
}

inline fn load(slot: Slot, object: Object, rows: Rows, edit machine: Machine) -> Int {
  claim machine.can_take(result, slot.kind) and machine.keeps_words(old machine)

  match slot.kind {
    :int | :bool => rows.word(object, slot)
    :text => Size(rows.word(object, slot))
    :float => rows.pair(object, slot)
    :object => machine.hold(rows.reference(object, slot))
  }
}

// Runs a routine whose inputs have been loaded, and stores its result.
inline fn store(
  slot: Slot,
  edit routine: Linked,
  object: Object,
  edit rows: Rows,
  edit texts: Texts,
  edit machine: Machine,
) {
  proved require machine.can_run(routine) and routine.kind == slot.kind
  claim routine.is_same_routine(old routine) and machine.keeps_words(old machine)
  claim rows.keeps_references(old rows) and rows.keeps_others(old rows, object)

  match slot.kind {
    :int | :bool => rows.set_word(object, slot, machine.run(edit routine, texts))
    :text => rows.set_word(object, slot, machine.make_text(edit routine, edit texts))
    :float => rows.set_pair(object, slot, machine.run(edit routine, texts))
    :object => {
      word = machine.run(edit routine, texts)
      rows.set_reference(object, slot, machine.object(word))
    }
  }
}
