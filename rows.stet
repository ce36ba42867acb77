// Where objects live. Each is a row of slots, and the rows of one layout are packed into chunks.
//
// A reference goes through `places`, so a row can move, even to another layout, and the object
// stays the same. A gap is filled at once with its layout's last row. So as objects leave an old
// layout its chunks are freed one by one, and the memory isn't left in pieces.
import ./values { Object }

// A chunk takes no more rows once it has this many words, so that growing never copies much.
const chunk_words = 8192

const last_generation: u32 = 0xffff_ffff

// Where an object's row starts. The generation is odd while there's an object, and even otherwise.
internal data Place { generation: u32, chunk: u32, offset: u32 }

// What the rows of one layout have in common. `layout` is a small number that the caller chooses.
internal data Format { layout: Size, version: Int, slots: Size }

// Each row is its slots followed by its object's index, which is needed when the row moves.
type Chunk { format: Format, words: List<Int> }

internal type Rows {
  places: List<Place> = [],
  vacant_places: List<u32> = [],
  chunks: List<Chunk> = [],
  vacant_chunks: List<u32> = [],
  // The chunks of each layout. None is empty, and only the last has room.
  tables: List<List<u32>> = [],
  internal readonly size: Int = 0,
}

internal fn Rows.new() -> Rows { Rows {} }

// Returns none if the object has been removed. A place is good until the next add, move or remove.
internal inline fn Rows.find(self, object: Object) -> Place? {
  place = try @places.get(object.index)
  if place.generation == object.generation { place } else { none }
}

internal inline fn Rows.format(self, place: Place) -> Format { @chunks[place.chunk].format }

internal inline fn Rows.slot(self, place: Place, slot: u32) -> edit Int {
  @chunks[place.chunk].words[Int(place.offset) + slot]
}

internal fn Rows.slots(self, place: Place) -> [Int] {
  chunk = @chunks[place.chunk]
  chunk.words[place.offset..place.offset + chunk.format.slots]
}

internal fn Rows.has_rows(self, layout: Size) -> Bool {
  @tables.get(layout) is some(table) and not table.is_empty()
}

internal fn Rows.count(self, layout: Size) -> Int {
  table = @tables.get(layout) else return 0
  table.sum(id => @chunks[id].words.size / (@chunks[id].format.slots + 1))
}

// Returns the object in a layout's last row, which is the cheapest one to move out.
internal fn Rows.last_of(self, layout: Size) -> Object? {
  words = @chunks[try (try @tables.get(layout)).last()].words
  index = u32(words[words.size - 1])
  Object { index, generation: @places[index].generation }
}

internal fn Rows.is_full(self) -> Bool { @vacant_places.is_empty() and @places.size >= 1 << 32 }

internal fn Rows.add(edit self, format: Format, slots: [Int]) -> Object {
  require not @is_full()

  index = @vacant_places.pop() else {
    @places.push(Place { generation: 0, chunk: 0, offset: 0 })
    u32(@places.size - 1)
  }

  @places[index].generation += 1
  @append(index, format, slots)
  @size += 1
  Object { index, generation: @places[index].generation }
}

// Gives an object a new row in another layout, and returns its new place.
internal fn Rows.move(edit self, object: Object, format: Format, slots: [Int]) -> Place {
  require @find(object) is not none

  @close_gap(@places[object.index])
  @append(object.index, format, slots)
  @places[object.index]
}

internal fn Rows.remove(edit self, object: Object) {
  require @find(object) is not none

  @close_gap(@places[object.index])
  @size -= 1
  if object.generation == last_generation {
    // This place is retired, since counting from the start again would revive old references.
    @places[object.index].generation = 0
  } else {
    @places[object.index].generation += 1
    @vacant_places.push(object.index)
  }
}

fn Rows.append(edit self, index: u32, format: Format, slots: [Int]) {
  require slots.size == format.slots

  id = @chunk_with_room(format)
  edit words = @chunks[id].words
  edit place = @places[index]
  place.chunk = id
  place.offset = u32(words.size)
  words.extend(slots)
  words.push(index)
}

fn Rows.chunk_with_room(edit self, format: Format) -> u32 {
  if format.layout >= @tables.size { @tables.grow_to(format.layout + 1, []) }
  var words = List<Int>()
  if @tables[format.layout].last() is some(last) {
    if @chunks[last].words.size < chunk_words { return last }

    // A layout's first chunk grows as it's filled, since many layouts have only a few rows.
    words.reserve(chunk_words + format.slots)
  }

  id = @vacant_chunks.pop() else {
    @chunks.push(Chunk { format, words: [] })
    u32(@chunks.size - 1)
  }

  @chunks[id] = Chunk { format, words }
  @tables[format.layout].push(id)
  id
}

// Drops the row at a place, by moving its layout's last row over it.
fn Rows.close_gap(edit self, gap: Place) {
  format = @format(gap)
  width = format.slots + 1
  edit table = @tables[format.layout]
  last = table[table.size - 1]
  start = @chunks[last].words.size - width
  if last != gap.chunk or start != gap.offset {
    if last == gap.chunk {
      @chunks[last].words.copy_items(start, gap.offset, width)
    } else {
      @chunks.edit_two(gap.chunk, last, (edit to, edit from) => {
        to.words[gap.offset..gap.offset + width].copy_from(from.words[start..])
      })
    }

    edit moved = @places[@chunks[last].words[start + format.slots]]
    moved.chunk = gap.chunk
    moved.offset = gap.offset
  }

  if start > 0 {
    @chunks[last].words.truncate(start)
  } else {
    @chunks[last].words = []
    table.truncate(table.size - 1)
    @vacant_chunks.push(last)
  }
}
