import sim

const blank: [u32; 2] = [7, 9]

test "cells keep what's written, and the rest stay blank" (writes: List<(u8, u8, u32?)>) {
  var pages = Pages(blank[0], blank[1]), model = Map<Int, u32>()
  for (page, near, cell) in writes {
    // These lie on both sides of where two pages meet.
    at = (Int(page % 8) + 1) * page_cells + near % 8 - 4
    if cell is some(written) { pages.set(at, written) } else { pages.clear(at) }
    model[at] = cell else blank[at % 2]
  }

  for page in 1..=9 {
    for at in page * page_cells - 5..page * page_cells + 5 {
      expect pages.get(at) == (model.get(at) else blank[at % 2])
    }
  }
}

test "only a write takes memory, and not for the cells before it" {
  var pages = Pages(0, 0)
  expect sim.bytes_allocated(() => pages.clear(2_000_000)) == 0
  expect sim.bytes_allocated(() => pages.set(2_000_000, 1)) < 48 * 1024
  expect sim.bytes_allocated(() => pages.set(2_000_001, 1)) == 0
}
