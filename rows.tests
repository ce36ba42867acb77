import random

// The widest of these fills a chunk with three rows.
const widths = [0, 1, 5, 3000]

fn format_of(layout: Size) -> Format { Format { layout, version: layout, slots: widths[layout] } }

fn Rows.chunks_in_use(self) -> Int { @chunks.count(chunk => not chunk.words.is_empty()) }

data ModelRow { object: Object, layout: Size, slots: List<Int> }

test "every object keeps its row while others come, go and move" (seed: u64) {
  var rng = random.new(seed), rows = Rows(), model = List<ModelRow>(), gone = List<Object>()
  for step in 0..150 {
    layout = rng.below(widths.size)
    slots = List.filled_by(widths[layout], slot => step * 10_000 + slot)
    if model.is_empty() or rng.chance(0.45) {
      model.push(ModelRow { object: rows.add(format_of(layout), slots), layout, slots })
      continue
    }

    object = model.swap_remove(rng.below(model.size)).object
    if rng.chance(0.6) {
      expect rows.move(object, format_of(layout), slots) == rows.find(object)
      model.push(ModelRow { object, layout, slots })
    } else {
      rows.remove(object)
      gone.push(object)
    }
  }

  expect rows.size == model.size
  expect gone.all(object => rows.find(object) is none)
  for row in model {
    place = rows.find(row.object) else panic("an object was lost")
    expect rows.format(place) == format_of(row.layout) and rows.slots(place) == row.slots
  }

  for layout in 0..widths.size {
    expect rows.has_rows(layout) == model.any(row => row.layout == layout)
    expect rows.count(layout) == model.count(row => row.layout == layout)
  }
}

test "an old layout's chunks are freed as its objects leave, wherever they leave from" {
  var rows = Rows()
  row = List.filled(3000, 7)
  objects = List.filled_by(30, _ => rows.add(format_of(3), row))
  expect rows.chunks_in_use() == 10

  // Two objects leave each chunk. Ten wide rows remain, which need four chunks.
  for at, object in objects {
    if at % 3 != 0 { _ = rows.move(object, format_of(1), [at]) }
  }

  expect rows.chunks_in_use() == 4 + 1
}

// No generated test would get this far, so it starts just short of the limit.
test "a place is retired before its generation can wrap around" {
  var rows = Rows {
    places: [Place { generation: last_generation - 1, chunk: 0, offset: 0 }],
    vacant_places: [0],
  }

  last = rows.add(format_of(0), [])
  rows.remove(last)
  expect rows.add(format_of(0), []).index == 1
  expect rows.find(last) is none
}
