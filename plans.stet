// A plan takes a row from an old layout straight to the current one, however many mods were
// switched in between. It moves each slot once, and works out each column at most once.
//
// That gives the same fields as converting at every switch would, for two reasons. A script can't
// write to an object without converting it first, so a field's newest column hasn't changed since
// the row was written. And once a column has been brought in line with its neighbor, doing that
// again in either direction changes nothing (see `Converter.run`). So all that matters is which
// columns were live at some time, and each follows from its neighbor on the side of the newest.
import ./machine { Linked, Machine, link }
import ./routines { Program }
import ./schema { Column }
import ./texts { Texts }

// Works out one slot of the new row, with the slot `source` as the routine's input. `undo` is the
// opposite routine, if the slot already has a value from an earlier switch.
type Step { slot: u32, is_text: Bool, source: u32, convert: Linked, undo: Undo? }

type Undo { routine: Linked, is_text: Bool }

// A Step before its slots are known. It names columns, and a first value is its own source.
type Job { column: Size, source: Size, convert: read Program, undo: read Program? }

internal type Plan {
  // What each slot of the new row holds.
  internal readonly columns: List<Size>,
  // The new row, with the constants filled in.
  template: List<Int>,
  // The texts among those constants, which gain a holder with each row.
  shared_texts: List<Int> = [],
  // Where each slot of the old row goes. None is dropped.
  moves: List<u32>,
  steps: List<Step> = [],
}

// What a row has, and what has happened to its class since it was written.
internal data Gap {
  held: List<Size>,
  // For each field that it holds, the column that has the value scripts saw last.
  newest: List<Size>,
  // For each column, whether scripts could see it at any time since then.
  was_live: List<Bool>,
  // The columns that they can see now, in the order of their slots.
  live: List<Size>,
}

internal fn Plan.new(columns: [Column], gap: Gap, edit texts: Texts) -> Plan {
  jobs = jobs_for(columns, gap)

  // The live columns come first, so that each has the same slot in every current layout.
  dormant = Set.of(gap.held + jobs.map(job => job.column)).difference(Set.of(gap.live))
  order = gap.live + dormant.keys().sorted()
  var slots = List.filled(gap.was_live.size, u32(0))
  for slot, column in order { slots[column] = u32(slot) }

  moves = gap.held.map(column => slots[column])
  var plan = Plan { columns: order, template: List.filled(order.size, 0), moves }
  for job in jobs {
    convert = link(job.convert, column => slots[column], edit texts)
    undo = job.undo.map(program => {
      Undo {
        routine: link(program, column => slots[column], edit texts),
        is_text: program.kind == :text,
      }
    })

    is_text = job.convert.kind == :text
    plan.add(Step { slot: slots[job.column], is_text, source: slots[job.source], convert, undo })
  }

  plan
}

// Lists the columns to work out, each after those that it reads.
fn jobs_for(columns: [Column], gap: Gap) -> List<Job> {
  from columns

  // A trunk leads from a field's newest column up to its root. Values flow up it, and down
  // everywhere else.
  trunks = gap.newest.map(column => path_to_root(columns, column))
  var is_trunk = List.filled(gap.was_live.size, false)
  for trunk in trunks {
    for column in trunk { is_trunk[column] = true }
  }

  var is_due = copy gap.was_live
  for column in reverse 0..is_due.size {
    if not is_due[column] or is_trunk[column] { continue }
    match columns[column].origin {
      :first(program) => for other in program.loads() { is_due[other] = true }
      :retype(retype) => is_due[retype.parent] = true
    }
  }

  var jobs = List<Job>()
  for trunk in trunks {
    top = trunk.find_last_where(column => is_due[column]) else continue
    for source in trunk[..top] {
      :retype(retype) = columns[source].origin else panic("only a trunk's end is a root")
      jobs.push(Job { column: retype.parent, source, convert: retype.back, undo: retype.forward })
    }
  }

  held = Set.of(gap.held)
  for column in 0..is_due.size {
    if not is_due[column] or is_trunk[column] { continue }
    jobs.push(match columns[column].origin {
      :first(program) => Job { column, source: column, convert: program, undo: none }
      :retype(retype) => Job {
        column,
        source: retype.parent,
        convert: retype.forward,
        undo: if held.has(column) { retype.back } else { none },
      }
    })
  }

  jobs
}

fn path_to_root(columns: [Column], start: Size) -> List<Size> {
  var path: List<Size> = [start], column = start
  while columns[column].origin is :retype(retype) {
    decreases column

    column = retype.parent
    path.push(column)
  }

  path
}

// A step that only fills a new slot with a constant is done once, here.
fn Plan.add(edit self, take step: Step) {
  if step.undo is none and step.convert.constant() is some(word) {
    @template[step.slot] = word
    if step.is_text { @shared_texts.push(word) }
  } else {
    @steps.push(step)
  }
}

// Carries out plans. It keeps its scratch space, so that a row doesn't need an allocation.
internal type Converter { internal readonly row: List<Int> = [], machine: Machine = Machine() }

internal fn Converter.new() -> Converter { Converter {} }

// Leaves the new row in `row`, which takes over the old one's texts.
internal fn Converter.run(edit self, plan: Plan, old_row: [Int], edit texts: Texts) {
  require old_row.size == plan.moves.size

  @row.clear()
  @row.extend(plan.template)
  for id in plan.shared_texts { texts.retain(id) }
  for at, slot in plan.moves { @row[slot] = old_row[at] }
  for step in plan.steps {
    source = @row[step.source]
    if step.undo is some(undo) {
      // A kept value stays if it still stands for the source, since converting might lose detail.
      // Either way, one of the two then converts to exactly the other.
      stands_for = @machine.run(undo.routine, @row[step.slot], @row, edit texts)
      if stands_for == source { continue }
      if undo.is_text and texts.get(stands_for) == texts.get(source) { continue }
    }

    word = @machine.run(step.convert, source, @row, edit texts)
    if step.is_text {
      texts.retain(word)
      if step.undo is not none { texts.release(@row[step.slot]) }
    }

    @row[step.slot] = word
  }

  @machine.release_temporaries(edit texts)
}
