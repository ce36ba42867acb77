// The texts that a routine makes as it runs.
//
// A join only notes its operands, and is written out into a buffer when something reads it. So
// however many long joins are waiting on a routine's stack, they take a few words each.
import ./texts { Texts }

const max_join_size = 65_536

data Span { start: Int, end: Int }

// Its operands are words.
data Join { left: Int, right: Int, size: Int }

type Temporary = printed(Span) | joined(Join)

// A temporary text's word is the inverse of its position in `all`. A stored text's is its number.
internal type Temporaries {
  all: List<Temporary> = [],
  // The numbers and bools that have been turned into texts.
  printed: List<u8> = [],
}
  claim every at, temporary in @all {
    match temporary {
      :printed(span) =>
        0 <= span.start < span.end <= @printed.size and span.end - span.start <= 65_536
      :joined(join) => join.size <= 65_536 and join.left >= -at and join.right >= -at
    }
  }

// The only place where a join's bytes are put together. `pending` has the words yet to be written.
internal type Buffer { internal readonly bytes: List<u8> = [], pending: List<Int> = [] }
  // The claims spell the limit out, so that they don't depend on the code's constant.
  claim @bytes.size <= 65_536

internal fn Buffer.new() -> Buffer { Buffer {} }

internal fn Temporaries.new() -> Temporaries { Temporaries {} }

internal spec fn Temporaries.count(self) -> Int { @all.size }

internal spec fn Temporaries.has(self, word: Int) -> Bool { word >= -@all.size }

internal spec fn Temporaries.size_of(self, word: Int, texts: Texts) -> Int {
  if word >= 0 { return texts.size_of(word) }
  match @all.get(-1 - word) {
    some(:printed(span)) => span.end - span.start
    some(:joined(join)) => join.size
    none => 0
  }
}

// Each join is as long as its operands are in this store, and neither of them is empty.
internal spec fn Temporaries.agrees_with(self, texts: Texts) -> Bool {
  every temporary in @all {
    if temporary is :joined(Join { left, right, size }) {
      0 < @size_of(left, texts) < size and @size_of(left, texts) + @size_of(right, texts) == size
    }
  }
}

internal inline fn Temporaries.clear(edit self) {
  @all.clear()
  @printed.clear()
}

internal inline fn Temporaries.add(edit self, text: Str) -> Int {
  proved require 0 < text.size <= max_join_size

  start = @printed.size
  @printed.extend(text)
  @all.push(:printed(Span { start, end: @printed.size }))
  -@all.size
}

internal inline fn Temporaries.add_int(edit self, number: Int) -> Int {
  start = @printed.size
  @printed.extend_number(number, 10)
  @all.push(:printed(Span { start, end: @printed.size }))
  -@all.size
}

// Returns none if the result would be too long.
internal inline fn Temporaries.join(edit self, left: Int, right: Int, texts: Texts) -> Int? {
  proved require @has(left) and @has(right) and @agrees_with(texts)
  spec total = (old self).size_of(left, texts) + (old self).size_of(right, texts)
  claim (result is none) == (total > 65_536)
  claim if result is some(word) { @has(word) and @size_of(word, texts) == total }
  claim @agrees_with(texts) and @count() >= (old self).count()

  left_size = @size(left, texts)
  right_size = @size(right, texts)
  if left_size + right_size > max_join_size { return none }
  if left_size == 0 { return right }
  if right_size == 0 { return left }
  @all.push(:joined(Join { left, right, size: left_size + right_size }))
  -@all.size
}

inline fn Temporaries.size(self, word: Int, texts: Texts) -> Int {
  if word >= 0 { return texts.bytes(word).size }
  match @all[~word] {
    :printed(span) => span.end - span.start
    :joined(join) => join.size
  }
}

// Reads any text. A stored one isn't copied.
internal inline fn Temporaries.read<R: Owned>(
  self,
  word: Int,
  texts: Texts,
  edit buffer: Buffer,
  use: fn([u8]) -> R,
) -> R {
  proved require @has(word) and @agrees_with(texts)

  if word >= 0 { return use(texts.bytes(word)) }
  @write_out(word, texts, edit buffer)
  use(buffer.bytes)
}

// Puts a temporary text in a buffer, in place of what was there.
internal fn Temporaries.write_out(self, word: Int, texts: Texts, edit buffer: Buffer) {
  proved require word < 0 and @has(word) and @agrees_with(texts)
  claim buffer.bytes.size == @size_of(word, texts)
  claim never panics except [Texts.bytes, texts.Store.long_position, texts.block_of]
  claim terminates

  buffer.bytes.clear()
  buffer.pending.clear()
  buffer.pending.push(word)
  while buffer.pending.pop() is some(next) {
    invariant every piece in buffer.pending { @has(piece) and @size_of(piece, texts) > 0 }
    invariant buffer.bytes.size + buffer.pending.sum(piece => @size_of(piece, texts))
      == @size_of(word, texts)
    decreases 2 * (max_join_size - buffer.bytes.size) - buffer.pending.size

    if next >= 0 {
      buffer.bytes.extend(texts.bytes(next))
      continue
    }

    match @all[~next] {
      :printed(span) => buffer.bytes.extend(@printed[span.start..span.end])
      :joined(join) => {
        buffer.pending.push(join.right)
        buffer.pending.push(join.left)
      }
    }
  }
}
