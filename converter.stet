// Carries out plans. A column's routines are linked once, and every plan uses them.
import ./machine { Linked, Machine }
import ./plans { Step }
import ./rows { Rows, Slot }
import ./schema { Column }
import ./texts { Texts }
import ./values { Kind, Object }

data Place { slot: Slot, kind: Kind }

// How to work out one column.
type Recipe {
  place: Place,
  // What `forward` reads: a retype's parent, or the fields that a first value comes from.
  sources: List<Place>,
  forward: Linked,
  back: Linked?,
  // Whether a blank row has its first value already.
  is_blank: Bool,
}

internal type Converter {
  // For each class, the recipes of its columns.
  recipes: List<List<Recipe>> = [],
  // For each class, its texts and its mods' constants. Those that a row doesn't hold are blank.
  to_discard: List<List<Place>> = [],
  machine: Machine = Machine(),
}

internal fn Converter.new() -> Converter { Converter {} }

// Gets ready for any of a class's columns that are new since the last call.
internal fn Converter.prepare(
  edit self,
  class: Size,
  columns: [Column],
  slots: [Slot],
  edit rows: Rows,
  edit texts: Texts,
) {
  if class >= @recipes.size {
    @recipes.grow_to(class + 1, [])
    @to_discard.grow_to(class + 1, [])
  }

  for at in @recipes[class].size..columns.size {
    place = Place { slot: slots[at], kind: columns[at].kind }
    (program, sources) = match columns[at].origin {
      :first(program) => (program, Set.of(program.loads()).keys())
      :retype(retype) => (retype.forward, List.filled(1, retype.parent))
    }

    forward =
      @machine.link(program, sources, sources.map(source => columns[source].kind), edit texts)
    back = if columns[at].origin is :retype(retype) {
      @machine.link(retype.back, [], [place.kind], edit texts)
    } else {
      none
    }

    constant = if back is none { @machine.constant(forward, sources.size) } else { none }
    is_blank = rows.add_column(u32(class), place.slot, place.kind, constant)
    if place.kind == :text or (is_blank and place.slot.is_apart()) {
      @to_discard[class].push(place)
    }

    @recipes[class].push(Recipe {
      place,
      sources: sources.map(source => Place { slot: slots[source], kind: columns[source].kind }),
      forward,
      back,
      is_blank,
    })
  }
}

// Whether a step has nothing to do.
internal fn Converter.can_skip(self, class: Size, step: Step) -> Bool {
  step is :make(column) and @recipes[class][column].is_blank
}

// The slots that some steps read or write, apart from those that come along with a row's header.
internal fn Converter.far_slots(self, class: Size, steps: [Step]) -> List<Slot> {
  places = steps.flat_map(step => {
    :make(column) | :forward(column) | :back(column) = step
    @recipes[class][column].sources + [@recipes[class][column].place]
  })

  var slots = places.map(place => place.slot).filter(slot => not slot.is_near())
  slots.sort_by(slot => slot.column)
  slots.dedup()
  slots
}

internal fn Converter.run(
  edit self,
  class: Size,
  steps: [Step],
  row: u32,
  edit rows: Rows,
  edit texts: Texts,
) {
  for step in steps {
    match step {
      :make(column) => {
        recipe = @recipes[class][column]
        for at, source in recipe.sources {
          word = load(source, row, rows, edit @machine)
          @machine.registers[recipe.forward.inputs + at] = word
        }

        store(recipe.place, recipe.forward, row, edit rows, edit texts, edit @machine)
      }
      :forward(column) | :back(column) => {
        align(
          @recipes[class][column],
          step is :forward(_),
          row,
          edit rows,
          edit texts,
          edit @machine,
        )
      }
    }
  }

  @machine.clear()
}

// A kept value stays if it still stands for the source, since converting might lose detail. Either
// way, one of the two then converts to exactly the other.
fn align(
  recipe: Recipe,
  is_forward: Bool,
  row: u32,
  edit rows: Rows,
  edit texts: Texts,
  edit machine: Machine,
) {
  back = recipe.back else panic("only a retype's column is kept in line")
  from = if is_forward { recipe.sources[0] } else { recipe.place }
  to = if is_forward { recipe.place } else { recipe.sources[0] }
  convert = if is_forward { recipe.forward } else { back }
  undo = if is_forward { back } else { recipe.forward }
  source = load(from, row, rows, edit machine)
  kept = load(to, row, rows, edit machine)
  machine.registers[undo.inputs] = kept
  stands_for = machine.run(undo, texts)
  if stands_for == source { return }
  if from.kind == :text and machine.bytes(stands_for, texts) == texts.bytes(source) { return }
  if from.kind == :object and machine.object(stands_for) == machine.object(source) { return }

  machine.registers[convert.inputs] = source
  store(to, convert, row, edit rows, edit texts, edit machine)
  if to.kind == :text { texts.release(kept) }
}

// Lets go of a row's texts, and leaves its slots as the next object there will need them.
internal fn Converter.discard(self, object: Object, edit rows: Rows, edit texts: Texts) {
  for place in @to_discard[object.class] {
    if place.kind == :text { texts.release(rows.word(object.row, place.slot)) }
    rows.clear(object.row, place.slot.column)
  }
}

inline fn load(place: Place, row: u32, rows: Rows, edit machine: Machine) -> Int {
  match place.kind {
    :int | :bool | :text => rows.word(row, place.slot)
    :float => rows.pair(row, place.slot)
    :object => machine.hold(rows.reference(row, place.slot))
  }
}

// Runs a routine whose inputs have been loaded, and stores its result.
inline fn store(
  place: Place,
  routine: Linked,
  row: u32,
  edit rows: Rows,
  edit texts: Texts,
  edit machine: Machine,
) {
  match place.kind {
    :int | :bool => rows.set_word(row, place.slot, machine.run(routine, texts))
    :text => rows.set_word(row, place.slot, machine.make_text(routine, edit texts))
    :float => rows.set_pair(row, place.slot, machine.run(routine, texts))
    :object => {
      word = machine.run(routine, texts)
      rows.set_reference(row, place.slot, machine.object(word))
    }
  }
}
