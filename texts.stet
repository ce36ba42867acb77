// The texts that slots refer to by number. Each counts its holders, so that slots can share one,
// and it's freed when its last holder lets go. A lasting text is never freed, and so needs no
// count.
//
// Each has a block in one list of bytes: its count, its size, and then the text. A long text is
// kept apart, and its block says where.

const size_byte = 4
const header_bytes = 5

// This makes the largest block 64 bytes.
internal const max_short_size = 59

// In place of a size.
const is_long: u8 = 255

// A block starts at a multiple of 4. A text's number is half that, plus one if it's counted.
internal type Texts {
  blocks: List<u8> = [],
  // The vacant blocks, by a quarter of their size.
  vacant: List<List<Int>> = List.filled(block_size(max_short_size) / 4 + 1, []),
  long: List<List<u8>> = [],
  vacant_long: List<Int> = [],
  // The number of counted texts that something still holds.
  internal readonly size: Int = 0,
}

// What a slot holds before it's given a text. It's a real text, since a forged save may leave a
// field that scripts can read that way.
internal const blank_text = 0

internal fn Texts.new() -> Texts {
  var texts = Texts {}
  _ = texts.add_lasting("")
  texts
}

internal inline fn is_counted(id: Int) -> Bool { id & 1 == 1 }

inline fn block_of(id: Int) -> Int { (id >> 1) * 4 }

inline fn block_size(payload: Int) -> Int { (header_bytes + payload + 3) & ~3 }

// Stores a text, with the caller as its one holder.
internal fn Texts.add(edit self, text: [u8]) -> Int {
  @size += 1
  @add_lasting(text) + 1
}

internal fn Texts.add_lasting(edit self, text: [u8]) -> Int {
  if text.size <= max_short_size { return @add_block(u8(text.size), text) }
  at = @vacant_long.pop() else @long.size
  if at == @long.size { @long.push(text) } else { @long[at] = text }
  @add_block(is_long, u64(at).le_bytes())
}

inline fn Texts.add_block(edit self, size: u8, payload: [u8]) -> Int {
  block = @vacant[block_size(payload.size) >> 2].pop() else @blocks.size
  if block == @blocks.size { @blocks.grow_by(block_size(payload.size), 0) }
  @blocks.store_le32(block, 1)
  @blocks[block + size_byte] = size
  start = block + header_bytes
  @blocks[start..start + payload.size].copy_from(payload)
  block >> 1
}

// This is 0 if the number leads nowhere.
internal spec fn Texts.size_of(self, id: Int) -> Int {
  opaque

  claim result >= 0

  block = id.floor_div(2) * 4
  size = @blocks.get(block + size_byte) else return 0
  if size != is_long { return size }
  position = @blocks.le64(block + header_bytes) else return 0
  @long.get(position)?.size else 0
}

internal inline fn Texts.bytes(self, id: Int) -> [u8] {
  claim result.size == @size_of(id)

  block = block_of(id)
  size = @blocks[block + size_byte]
  start = block + header_bytes
  if size == is_long { @long[@long_position(block)] } else { @blocks[start..start + size] }
}

fn Texts.long_position(self, block: Int) -> Int { Int(@blocks.load_le64(block + header_bytes)) }

internal fn Texts.get(self, id: Int) -> Str {
  require @holders(id) > 0

  @bytes(id).utf8() else panic("texts are only joined whole")
}

inline fn Texts.holders(self, id: Int) -> u32 { @blocks.load_le32(block_of(id)) }

internal inline fn Texts.may_be_shared(self, id: Int) -> Bool {
  not is_counted(id) or @holders(id) > 1
}

internal inline fn Texts.retain(edit self, id: Int) {
  if is_counted(id) { @blocks.store_le32(block_of(id), @holders(id) + 1) }
}

internal inline fn Texts.release(edit self, id: Int) {
  if is_counted(id) { @release_counted(id) }
}

fn Texts.release_counted(edit self, id: Int) {
  require @holders(id) > 0

  block = block_of(id)
  holders = @holders(id) - 1
  @blocks.store_le32(block, holders)
  if holders > 0 { return }

  var payload = Int(@blocks[block + size_byte])
  if payload == is_long {
    @long[@long_position(block)] = []
    @vacant_long.push(@long_position(block))
    payload = 8
  }

  @vacant[block_size(payload) >> 2].push(block)
  @size -= 1
}
