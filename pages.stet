// A sparse array of cells, which takes memory a page at a time as it's written. So the first write
// to a mod's column doesn't pay for every object of the class.

const page_bits = 11
internal const page_cells = 1 << page_bits

type Page = Box<[u32; page_cells]>

internal type Pages {
  pages: List<Page?> = [],
  // What the even and the odd cells hold until they're written.
  blank: [u32; 2],
}

internal fn Pages.new(even: u32, odd: u32) -> Pages {
  claim every at: Size {
    result.get(at) == if at % 2 == 0 { even } else { odd }
  }

  Pages { blank: [even, odd] }
}

internal inline fn Pages.get(self, at: Size) -> u32 {
  if @pages.get(at >> page_bits) is some(some(page)) {
    page.value[at % page_cells]
  } else {
    @blank[at % 2]
  }
}

internal inline fn Pages.set(edit self, at: Size, cell: u32) {
  claim every other: Size {
    @get(other) == if other == at { cell } else { (old self).get(other) }
  }

  if edit @pages.get(at >> page_bits) is some(some(page)) {
    page.value[at % page_cells] = cell
  } else {
    @set_in_new_page(at, cell)
  }
}

// These two take the cells `2 * row` and `2 * row + 1`, which always share a page.

internal inline fn Pages.pair(self, row: u32) -> (u32, u32) {
  claim result == (@get(2 * Int(row)), @get(2 * Int(row) + 1))

  at = 2 * Int(row)
  if @pages.get(at >> page_bits) is some(some(page)) {
    (page.value[at % page_cells], page.value[at % page_cells + 1])
  } else {
    (@blank[0], @blank[1])
  }
}

internal inline fn Pages.set_pair(edit self, row: u32, even: u32, odd: u32) {
  claim @pair(row) == (even, odd)
  claim every other: Size { other / 2 == row or @get(other) == (old self).get(other) }

  at = 2 * Int(row)
  if edit @pages.get(at >> page_bits) is some(some(page)) {
    (page.value[at % page_cells], page.value[at % page_cells + 1]) = (even, odd)
  } else {
    @set_in_new_page(at, even)
    @set(at + 1, odd)
  }
}

// Makes a cell blank again, which never takes memory.
internal inline fn Pages.clear(edit self, at: Size) {
  claim every other: Size { other == at or @get(other) == (old self).get(other) }

  if edit @pages.get(at >> page_bits) is some(some(page)) {
    page.value[at % page_cells] = @blank[at % 2]
  }
}

// Makes every cell blank again, and frees the pages.
internal fn Pages.clear_all(edit self) { @pages = [] }

fn Pages.set_in_new_page(edit self, at: Size, cell: u32) {
  proved require @pages.get(at >> page_bits) is not some(some(_))
  claim every other: Size {
    @get(other) == if other == at { cell } else { (old self).get(other) }
  }

  var page = Box.of([u32(0); page_cells])
  for index in 0..page_cells { page.value[index] = @blank[index % 2] }

  page.value[at % page_cells] = cell
  number = at >> page_bits
  if number >= @pages.size { @pages.grow_to(number + 1, none) }
  @pages[number] = page
}

// The numbers of the pages that have been made, in order.
internal fn Pages.written(self) -> List<u32> {
  var numbers = List<u32>()
  for number, page in @pages {
    if page is not none { numbers.push(u32(number)) }
  }

  numbers
}

internal inline fn Pages.prefetch(self, at: Size) {
  if @pages.get(at >> page_bits) is some(some(page)) { page.value.prefetch(at % page_cells) }
}
