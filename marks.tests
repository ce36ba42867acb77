import sim

test "a mark takes no memory until it's set, and leaves its neighbors alone" {
  var marks = Marks()
  row = u32(each(1, 31, 32, 65_535, 65_536))
  expect sim.bytes_allocated(() => marks.set(row, false)) == 0
  marks.set(row, true)
  expect marks.has(row) and not marks.has(row - 1) and not marks.has(row + 1)
  marks.set(row, false)
  expect not marks.has(row)
}
