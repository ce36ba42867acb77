// A plan takes a row from an old layout straight to the current one, however many mods were
// switched in between. It moves each slot once, and works out each new column once.
import ./machine { Linked, Machine, link }
import ./schema { Column }
import ./texts { Texts }

// Works out one slot of the new row.
type Step { slot: u32, is_text: Bool, convert: Linked }

internal type Plan {
  // What each slot of the new row holds.
  internal readonly columns: List<Size>,
  // The new row, with the constants filled in.
  template: List<Int>,
  // The texts among those constants, which gain a holder with each row.
  shared_texts: List<Int> = [],
  // Where each slot of the old row goes. None is dropped.
  moves: List<u32>,
  steps: List<Step> = [],
}

// What a row has, and what has happened to its class since it was written.
internal data Gap {
  held: List<Size>,
  // For each column, whether scripts could see it at any time since then.
  was_live: List<Bool>,
  // The columns that they can see now, in the order of their slots.
  live: List<Size>,
}

internal fn Plan.new(columns: [Column], gap: Gap, edit texts: Texts) -> Plan {
  var is_due = copy gap.was_live
  for column in gap.held { is_due[column] = false }

  // The live columns come first, so that each has the same slot in every current layout.
  var is_dormant = copy is_due
  for column in gap.held { is_dormant[column] = true }
  for column in gap.live { is_dormant[column] = false }
  var order = copy gap.live
  for column, is_kept in is_dormant {
    if is_kept { order.push(column) }
  }

  var slots = List.filled(is_due.size, u32(0))
  for slot, column in order { slots[column] = u32(slot) }
  moves = gap.held.map(column => slots[column])
  var plan = Plan { columns: order, template: List.filled(order.size, 0), moves }
  for column in 0..is_due.size {
    if not is_due[column] { continue }
    convert = link(columns[column].first, other => slots[other], edit texts)
    plan.add(Step { slot: slots[column], is_text: columns[column].kind == :text, convert })
  }

  plan
}

// A step that only gives a constant is done once, here.
fn Plan.add(edit self, take step: Step) {
  if step.convert.constant() is some(word) {
    @template[step.slot] = word
    if step.is_text { @shared_texts.push(word) }
  } else {
    @steps.push(step)
  }
}

// Carries out plans. It keeps its scratch space, so that a row doesn't need an allocation.
internal type Converter { internal readonly row: List<Int> = [], machine: Machine = Machine() }

internal fn Converter.new() -> Converter { Converter {} }

// Leaves the new row in `row`, which takes over the old one's texts.
internal fn Converter.run(edit self, plan: Plan, old_row: [Int], edit texts: Texts) {
  require old_row.size == plan.moves.size

  @row.clear()
  @row.extend(plan.template)
  for id in plan.shared_texts { texts.retain(id) }
  for at, slot in plan.moves { @row[slot] = old_row[at] }
  for step in plan.steps {
    word = @machine.run(step.convert, 0, @row, edit texts)
    if step.is_text { texts.retain(word) }
    @row[step.slot] = word
  }

  @machine.release_temporaries(edit texts)
}
