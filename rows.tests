import random

const own = Slot { column: 0, table: 0, width: 6, offset: 2 }
const friend = Slot { column: 1, table: 0, width: 6, offset: 3 }
const added = Slot { column: 2, table: 7, width: 1, offset: 0 }
const added_pair = Slot { column: 3, table: 10, width: 2, offset: 0 }

fn one_class() -> Rows {
  var rows = Rows()
  rows.add_class(0, 6)
  expect rows.add_column(0, own, :int, 5) and rows.add_column(0, friend, :object, 0)
  expect rows.add_column(0, added, :int, -7) and rows.add_column(0, added_pair, :float, 1 << 40)
  rows
}

data ModelRow { object: Object, own: Int = 5, added: Int = -7, pair: Int = 1 << 40 }

const edges = [0, -1, (1 << 31) - 1, 1 << 31, 1 - (1 << 31), -(1 << 31), 1 << 32, Int.min_value()]

test "every object keeps its slots while others come, go and change" (seed: u64) {
  var rng = random.new(seed), rows = one_class(), model = List<ModelRow>(), gone = List<Object>()
  for _ in 0..150 {
    if model.is_empty() or rng.chance(0.3) {
      model.push(ModelRow { object: rows.add(0) })
      continue
    }

    at = rng.below(model.size)
    object = model[at].object
    word = edges[rng.below(edges.size)]
    match rng.below(4) {
      0 => {
        rows.set_word(object.row, own, word)
        model[at].own = word
      }
      1 => {
        rows.set_word(object.row, added, word)
        model[at].added = word
      }
      2 => {
        rows.set_pair(object.row, added_pair, word)
        model[at].pair = word
      }
      else => {
        for slot in [added, added_pair] { rows.clear(object.row, slot.column) }
        rows.remove(model.swap_remove(at).object)
        gone.push(object)
      }
    }
  }

  expect rows.size == model.size
  expect gone.all(object => not rows.has(object))
  for expected in model {
    row = expected.object.row
    expect rows.has(expected.object) and rows.object_at(0, row) == expected.object
    expect rows.word(row, own) == expected.own and rows.word(row, added) == expected.added
    expect rows.pair(row, added_pair) == expected.pair
  }
}

test "a mod's constant takes no memory until it's written, and a vacant row is used again" {
  var rows = one_class()
  objects = List.filled_by(30, _ => rows.add(0))
  expect rows.word(objects[29].row, added) == -7 and rows.tables[7].cells.is_empty()
  rows.remove(objects[3])
  expect rows.add(0).row == 3 and rows.tables[0].row_count == 30
}

test "the last possible reference fits in a slot" {
  var rows = one_class()
  last = Object { class: 0xffff_ffff, row: 0xffff_ffff, generation: 0xffff_ffff }
  row = rows.add(0).row
  rows.set_reference(row, friend, last)
  expect rows.reference(row, friend) == last
  rows.set_reference(row, friend, none)
  expect rows.reference(row, friend) is none
}

// No generated test would get this far, so it starts just short of the limit.
test "a row is retired before its generation can wrap around" {
  var rows = one_class()
  rows.remove(rows.add(0))
  rows.tables[0].cells[generation_cell] = last_generation - 1
  last = rows.add(0)
  rows.remove(last)
  expect rows.add(0).row == 1
  expect not rows.has(last)
}
