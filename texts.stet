// The texts that slots refer to by number. Each counts its holders, so that slots can share one,
// and it's freed when its last holder lets go. A lasting text is never freed, and so needs no
// count.
//
// Each has a block in a list of bytes: its count, its size, and then the text. A long text is
// kept apart, and its block says where.

const size_byte = 4
const header_bytes = 5

// This makes the largest block 64 bytes.
internal const max_short_size = 59

// In place of a size.
const is_long: u8 = 255

type Store {
  blocks: List<u8> = [],
  // The vacant blocks, by a quarter of their size.
  vacant: List<List<Int>> = List.filled(block_size(max_short_size) / 4 + 1, []),
  long: List<List<u8>> = [],
  vacant_long: List<Int> = [],
}

// A block starts at a multiple of 4. A text's number is half that, plus one if it's counted.
internal type Texts {
  // Routines know these by number, so they stay where they are when the others are compacted.
  lasting: Store = Store {},
  counted: Store = Store {},
  // The number of counted texts that something still holds.
  internal readonly size: Int = 0,
}

// What a slot holds before it's given a text. It's a real text, since a forged save may leave a
// field that scripts can read that way.
internal const blank_text = 0

internal fn Texts.new() -> Texts {
  var texts = Texts {}
  _ = texts.add_lasting("")
  texts
}

internal inline fn is_counted(id: Int) -> Bool { id & 1 == 1 }

inline fn block_of(id: Int) -> Int { (id >> 1) * 4 }

inline fn block_size(payload: Int) -> Int { (header_bytes + payload + 3) & ~3 }

// Stores a text, with the caller as its one holder.
internal fn Texts.add(edit self, text: [u8]) -> Int {
  @size += 1
  @counted.add(text) + 1
}

internal fn Texts.add_lasting(edit self, text: [u8]) -> Int { @lasting.add(text) }

fn Store.add(edit self, text: [u8]) -> Int {
  if text.size <= max_short_size { return @add_block(u8(text.size), text) }
  at = @vacant_long.pop() else @long.size
  if at == @long.size { @long.push(text) } else { @long[at] = text }
  @add_block(is_long, u64(at).le_bytes())
}

inline fn Store.add_block(edit self, size: u8, payload: [u8]) -> Int {
  block = @vacant[block_size(payload.size) >> 2].pop() else @blocks.size
  if block == @blocks.size { @blocks.grow_by(block_size(payload.size), 0) }
  @blocks.store_le32(block, 1)
  @blocks[block + size_byte] = size
  start = block + header_bytes
  @blocks[start..start + payload.size].copy_from(payload)
  block >> 1
}

inline fn Texts.store_of(self, id: Int) -> read Store {
  if is_counted(id) { @counted } else { @lasting }
}

// This is 0 if the number leads nowhere.
internal spec fn Texts.size_of(self, id: Int) -> Int {
  opaque

  claim result >= 0

  block = id.floor_div(2) * 4
  store = @store_of(id)
  size = store.blocks.get(block + size_byte) else return 0
  if size != is_long { return size }
  position = store.blocks.le64(block + header_bytes) else return 0
  store.long.get(position)?.size else 0
}

internal inline fn Texts.bytes(self, id: Int) -> [u8] {
  claim result.size == @size_of(id)

  store = @store_of(id)
  block = block_of(id)
  size = store.blocks[block + size_byte]
  start = block + header_bytes
  if size == is_long {
    store.long[store.long_position(block)]
  } else {
    store.blocks[start..start + size]
  }
}

fn Store.long_position(self, block: Int) -> Int { Int(@blocks.load_le64(block + header_bytes)) }

internal fn Texts.get(self, id: Int) -> Str {
  require @holders(id) > 0

  @bytes(id).utf8() else panic("texts are only joined whole")
}

inline fn Texts.holders(self, id: Int) -> u32 { @store_of(id).blocks.load_le32(block_of(id)) }

internal inline fn Texts.may_be_shared(self, id: Int) -> Bool {
  not is_counted(id) or @holders(id) > 1
}

internal inline fn Texts.retain(edit self, id: Int) {
  if is_counted(id) { @counted.blocks.store_le32(block_of(id), @holders(id) + 1) }
}

internal inline fn Texts.release(edit self, id: Int) {
  if is_counted(id) { @release_counted(id) }
}

fn Texts.release_counted(edit self, id: Int) {
  require @holders(id) > 0

  block = block_of(id)
  holders = @holders(id) - 1
  @counted.blocks.store_le32(block, holders)
  if holders > 0 { return }
  @counted.vacate(block)
  @size -= 1
}

inline fn Store.vacate(edit self, block: Int) {
  if @blocks[block + size_byte] == is_long {
    @long[@long_position(block)] = []
    @vacant_long.push(@long_position(block))
  }

  @vacant[@size_at(block) >> 2].push(block)
}

inline fn Store.size_at(self, block: Int) -> Int {
  size = @blocks[block + size_byte]
  block_size(if size == is_long { 8 } else { size })
}

// Compacting

fn Store.vacant_bytes(self) -> Int {
  var total = 0
  for quarter, blocks in @vacant { total += 4 * quarter * blocks.size }
  total
}

// Compacting goes over every block, and its caller over every cell that may refer to one. So it
// waits until it would free an eighth as many bytes.
internal fn Texts.is_worth_compacting(self, cell_count: Int) -> Bool {
  @counted.vacant_bytes() * 8 > @counted.blocks.size + 4 * cell_count
}

// Moves the counted texts together, and frees the vacant blocks. Every holder then has to ask the
// result for its text's new number.
internal fn Texts.compact(edit self) -> Moves {
  var from = replace(edit @counted, Store {}), block = 0
  var stretches = List.filled(from.blocks.size.ceil_div(stretch_bytes), Stretch {})
  edit to = @counted
  to.blocks.reserve_exact(from.blocks.size - from.vacant_bytes())
  while block < from.blocks.size {
    end = block + from.size_at(block)
    if from.blocks.load_le32(block) > 0 {
      new_block = to.blocks.size
      stretches[block / stretch_bytes].note(block, end, new_block)
      to.blocks.extend(from.blocks[block..end])
      if from.blocks[block + size_byte] == is_long {
        to.blocks.store_le64(new_block + header_bytes, u64(to.long.size))
        to.long.push(replace(edit from.long[from.long_position(block)], []))
      }
    }

    block = end
  }

  Moves { stretches }
}

// Where `compact` has put each text.
internal type Moves { stretches: List<Stretch> }

const stretch_bytes = 64 * 4

// The held blocks that started in one stretch of bytes now follow one another from `start`. `held`
// has a bit for each 4 bytes of the stretch that they covered.
data Stretch { start: Int = 0, held: u64 = 0 }

fn Stretch.note(edit self, block: Int, end: Int, new_block: Int) {
  if @held == 0 { @start = new_block }
  @held |= low_bits((end - block) / 4) <<% u64(block % stretch_bytes / 4)
}

internal inline fn Moves.new_number(self, id: Int) -> Int {
  require is_counted(id)

  block = block_of(id)
  Stretch { start, held } = @stretches[block / stretch_bytes]
  (start + 4 * (held & low_bits(block % stretch_bytes / 4)).count_ones()) / 2 + 1
}

inline fn low_bits(count: Int) -> u64 { (1 << count) - 1 }
