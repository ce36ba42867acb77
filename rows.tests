import random
import sim

const own = Slot { column: 0, offset: 2, kind: :int }
const friend = Slot { column: 1, offset: 3, kind: :object }
const added = Slot { column: 2, offset: 0, kind: :int }
const added_pair = Slot { column: 3, offset: 0, kind: :float }

fn one_class() -> Rows {
  var rows = Rows()
  rows.add_class(6)
  expect rows.add_column(0, own, 5) and rows.add_column(0, friend, 0)
  expect rows.add_column(0, added, -7) and rows.add_column(0, added_pair, 1 << 40)
  rows
}

data ModelRow { object: Object, own: Int = 5, added: Int = -7, pair: Int = 1 << 40 }

const edges = [0, -1, (1 << 31) - 1, 1 << 31, 1 - (1 << 31), -(1 << 31), 1 << 32, Int.min_value()]

test "every object keeps its slots while others come, go and change" (seed: u64) {
  var rng = random.new(seed), rows = one_class(), model = List<ModelRow>(), gone = List<Object>()
  for _ in 0..150 {
    if model.is_empty() or rng.chance(0.3) {
      model.push(ModelRow { object: rows.add(0) })
      continue
    }

    at = rng.below(model.size)
    object = model[at].object
    word = edges[rng.below(edges.size)]
    match rng.below(4) {
      0 => {
        rows.set_word(object, own, word)
        model[at].own = word
      }
      1 => {
        rows.set_word(object, added, word)
        model[at].added = word
      }
      2 => {
        rows.set_pair(object, added_pair, word)
        model[at].pair = word
      }
      else => {
        for slot in [added, added_pair] { rows.clear(object, slot) }
        rows.remove(model.swap_remove(at).object)
        gone.push(object)
      }
    }
  }

  expect rows.size == model.size
  expect gone.all(object => not rows.has(object))
  for expected in model {
    object = expected.object
    expect rows.has(object) and rows.object_at(0, object.row) == object
    expect rows.word(object, own) == expected.own and rows.word(object, added) == expected.added
    expect rows.pair(object, added_pair) == expected.pair
  }
}

test "a mod's constant takes no memory until it's written, and a vacant row is used again" {
  var rows = one_class()
  objects = List.filled_by(30, _ => rows.add(0))
  var word = 0
  expect sim.bytes_allocated(() => { word = rows.word(objects[29], added) }) == 0 and word == -7
  expect sim.bytes_allocated(() => rows.set_word(objects[29], added, 1)) > 0
  rows.remove(objects[3])
  expect rows.add(0).row == 3 and rows.tables[0].grid.row_count == 30
}

test "the last possible reference fits in a slot" {
  var rows = one_class()
  last = Object { class: 0xffff_ffff, row: 0xffff_ffff, generation: 0xffff_ffff }
  object = rows.add(0)
  rows.set_reference(object, friend, last)
  expect rows.reference(object, friend) == last
  rows.set_reference(object, friend, none)
  expect rows.reference(object, friend) is none
}

// No generated test would get this far, so it starts just short of the limit.
test "a row is retired before its generation can wrap around" {
  var rows = one_class()
  rows.remove(rows.add(0))
  rows.tables[0].grid.set(0, generation_cell, last_generation - 1)
  last = rows.add(0)
  rows.remove(last)
  expect rows.add(0).row == 1
  expect not rows.has(last)
}
