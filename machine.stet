// Runs checked routines on packed values.
//
// Linking turns a routine's stack code into register code. Its inputs and constants get registers
// of their own, so an op that only pushes one needs no instruction.
import ./memo { Memo }
import ./routines { Opcode, Program }
import ./texts { Texts, is_counted, max_short_size }
import ./values { Kind, Object, pack_float, unpack_float }

// These are positions in `Machine.registers`, except that a jump's `result` is where it leads.
data Operation { opcode: Opcode, result: Size, left: Size, right: Size }

// A Program that's ready to run. The caller puts its inputs in the registers from `inputs` on.
internal type Linked {
  code: List<Operation>,
  internal readonly inputs: Size,
  result: Size,
  otherwise: Int,
  // If it makes a text, and its inputs can be packed into one key.
  memo: Memoized?,
}

data Memoized { number: Size, inputs: List<Kind> }

data Span { start: Int, end: Int }

// Each value is one word. A reference's is its position in `objects`. A text's is its number, or if
// a routine has just made it, the inverse of its position in `spans`.
internal type Machine {
  internal registers: List<Int> = [],
  // The references in linked code come first, and stay. The rest are temporary.
  objects: List<Object?> = [none],
  linked_objects: Size = 1,
  // The temporary texts, as parts of `scratch`.
  spans: List<Span> = [],
  scratch: List<u8> = [],
  memos: List<Memo> = [],
}

internal fn Machine.new() -> Machine { Machine {} }

// The routine's inputs are of these kinds. They're the columns in `loads`, or else the one value
// that it converts.
internal fn Machine.link(
  edit self,
  program: Program,
  loads: [Size],
  kinds: [Kind],
  edit texts: Texts,
) -> Linked {
  literals = program.literals.map(value => match value {
    :text(text) => texts.add_lasting(text)
    :object(object) => @hold(object)
    else => panic("a number is its own word")
  })

  @linked_objects = @objects.size
  inputs = @registers.size
  stack = inputs + kinds.size

  // The extra register lets every op read a right operand, whether or not it has one.
  @registers.grow_by(kinds.size + program.depth + 2, 0)

  // For each place on the stack, the register that has its value.
  var holders = List.filled_by(program.depth + 2, at => Size(stack + at))
  var code = List<Operation>(), starts = List<Size>()
  landings =
    Set.of(program.code.filter_map(step => if step.opcode.is_jump() { step.operand } else { none }))
  var depth = 0
  for position, step in program.code {
    if landings.has(position) { settle(edit holders, depth, stack, edit code) }
    starts.push(code.size)
    at = step.at
    depth = at + 1
    match step.opcode {
      :input => holders[at] = inputs
      :load => holders[at] = inputs + (loads.find(Size(step.operand)) else panic("no such input"))
      :word | :literal => {
        holders[at] = @registers.size
        @registers.push(if step.opcode == :word { step.operand } else { literals[step.operand] })
      }
      :jump | :jump_unless => {
        depth = at
        settle(edit holders, depth, stack, edit code)
        code.push(Operation {
          opcode: step.opcode,
          result: step.operand,
          left: holders[at],
          right: stack,
        })
      }
      else => {
        code.push(Operation {
          opcode: step.opcode,
          result: stack + at,
          left: holders[at],
          right: holders[at + 1],
        })

        holders[at] = stack + at
      }
    }

    // What's above the top can only come back by way of a skip, which leaves it in its own
    // register.
    for above in depth..min(depth + 1, holders.size) { holders[above] = stack + above }
  }

  if landings.has(program.code.size) { settle(edit holders, depth, stack, edit code) }
  starts.push(code.size)
  for edit operation in code {
    if operation.opcode.is_jump() { operation.result = starts[operation.result] }
  }

  otherwise = program.otherwise.operand
  Linked {
    code,
    inputs,
    result: holders[0],
    otherwise: if program.otherwise.opcode == :word { otherwise } else { literals[otherwise] },
    memo: if program.kind == :text and not code.is_empty() { @add_memo(kinds) } else { none },
  }
}

// Where two branches meet, each has to leave the stack's values in the stack's own registers.
fn settle(edit holders: [Size], depth: Int, stack: Size, edit code: List<Operation>) {
  for at in 0..depth {
    from = replace(edit holders[at], stack + at)
    if from != stack + at {
      code.push(Operation { opcode: :load, result: stack + at, left: from, right: from })
    }
  }
}

// Returns the result if it's the same whatever the inputs are.
internal fn Machine.constant(self, routine: Linked, input_count: Size) -> Int? {
  if routine.code.is_empty() and input_count == 0 { @registers[routine.result] } else { none }
}

fn Machine.add_memo(edit self, kinds: [Kind]) -> Memoized? {
  // A reference's word doesn't last.
  if kinds.size > 2 or kinds.has(:object) { return none }
  @memos.push(Memo())
  Memoized { number: @memos.size - 1, inputs: kinds }
}

// Returns a word for a reference, which is good until `clear`.
internal fn Machine.hold(edit self, object: Object?) -> Int {
  if object is none { return 0 }
  @objects.push(object)
  @objects.size - 1
}

internal fn Machine.object(self, word: Int) -> Object? { @objects[word] }

internal inline fn Machine.bytes(self, word: Int, texts: Texts) -> [u8] {
  if word >= 0 { return texts.bytes(word) }
  Span { start, end } = @spans[~word]
  @scratch[start..end]
}

// Forgets the temporary references and texts.
internal inline fn Machine.clear(edit self) {
  @objects.truncate(@linked_objects)
  if @spans.is_empty() { return }
  @spans.clear()
  if @scratch.size > 1 << 16 { @scratch = [] } else { @scratch.clear() }
}

// Runs a routine whose result is a text, and makes the caller one of its holders.
internal fn Machine.make_text(edit self, routine: Linked, edit texts: Texts) -> Int {
  if routine.memo is some(memo) and @key(memo.inputs, routine.inputs) is some(key) {
    if @memos[memo.number].get(key) is some(text) { return text }
    word = @run(routine, texts)
    if word >= 0 or @memos[memo.number].is_full() or @bytes(word, texts).size > max_short_size {
      return @keep(word, edit texts)
    }

    Span { start, end } = @spans[~word]
    text = texts.add_lasting(@scratch[start..end])
    @memos[memo.number].add(key, text)
    return text
  }

  @keep(@run(routine, texts), edit texts)
}

// Packs a routine's inputs into one word, if they fit. A counted text's number may come to mean
// another text, so it can't be part of a key.
inline fn Machine.key(self, kinds: [Kind], inputs: Size) -> Int? {
  var key = 0
  for at, kind in kinds {
    word = @registers[inputs + at]
    if kind == :text and is_counted(word) { return none }
    if kinds.size == 1 { return word }
    key = (key <<% 32) | Int(u32.wrap(try i32.of(word)))
  }

  key
}

fn Machine.keep(self, word: Int, edit texts: Texts) -> Int {
  if word >= 0 {
    texts.retain(word)
    return word
  }

  Span { start, end } = @spans[~word]
  texts.add(@scratch[start..end])
}

// A text or a reference that this returns is good until `clear`.
internal fn Machine.run(edit self, routine: Linked, texts: Texts) -> Int {
  var next = 0
  while routine.code.get(next) is some(operation) {
    next += 1
    left = @registers[operation.left]
    right = @registers[operation.right]
    answer: Int? = match operation.opcode {
      :word | :literal | :input => panic("linking gives each of these a register")
      :load | :bool_to_int => left
      :add_int => left.checked_add(right)
      :subtract_int => left.checked_sub(right)
      :multiply_int => left.checked_mul(right)
      :divide_int => left.checked_div(right)
      :remainder_int => remainder(left, right)
      :min_int => min(left, right)
      :max_int => max(left, right)
      :less_int => Int(left < right)
      :equal_word => Int(left == right)
      :add_float => finite(unpack_float(left) + unpack_float(right))
      :subtract_float => finite(unpack_float(left) - unpack_float(right))
      :multiply_float => finite(unpack_float(left) * unpack_float(right))
      :divide_float => finite(unpack_float(left) / unpack_float(right))
      :min_float => if unpack_float(right) < unpack_float(left) { right } else { left }
      :max_float => if unpack_float(right) > unpack_float(left) { right } else { left }
      :less_float => Int(unpack_float(left) < unpack_float(right))
      :equal_float => Int(unpack_float(left) == unpack_float(right))
      :round_float => finite(unpack_float(left).round())
      :equal_object => Int(@objects[left] == @objects[right])
      :invert_bool => Int(left == 0)
      :int_to_float => pack_float(F64(left))
      :float_to_int => unpack_float(left).to_int()
      :equal_text | :join_text | :text_to_int | :text_to_float | :int_to_text | :float_to_text
        | :bool_to_text => @run_on_text(operation.opcode, left, right, texts)
      :jump | :jump_unless => {
        if operation.opcode == :jump or left == 0 { next = operation.result }
        continue
      }
    }

    @registers[operation.result] = answer else return routine.otherwise
  }

  @registers[routine.result]
}

fn Machine.run_on_text(edit self, opcode: Opcode, left: Int, right: Int, texts: Texts) -> Int? {
  var start = @scratch.size
  match opcode {
    :equal_text => return Int(@bytes(left, texts) == @bytes(right, texts))
    :text_to_int => return @bytes(left, texts).to_int()
    :text_to_float => return @bytes(left, texts).to_float().map(pack_float)
    :int_to_text => @scratch.extend_number(left, 10)
    :float_to_text => @scratch.extend("{unpack_float(left)}")
    :bool_to_text => @scratch.extend(if left != 0 { "true" } else { "false" })
    :join_text => {
      // A text that's built from left to right never has to move.
      if left < 0 and right < 0 and @spans[~left].end == @spans[~right].start {
        @spans.push(Span { start: @spans[~left].start, end: @spans[~right].end })
        return ~(@spans.size - 1)
      }

      if left < 0 and @spans[~left].end == start {
        start = @spans[~left].start
      } else {
        @append(left, texts)
      }

      @append(right, texts)
    }
    else => panic("the op has nothing to do with texts")
  }

  @spans.push(Span { start, end: @scratch.size })
  ~(@spans.size - 1)
}

inline fn Machine.append(edit self, word: Int, texts: Texts) {
  if word >= 0 {
    @scratch.extend(texts.bytes(word))
  } else {
    Span { start, end } = @spans[~word]
    to = @scratch.size
    @scratch.grow_by(end - start, 0)
    @scratch.copy_items(start, to, end - start)
  }
}

fn finite(number: F64) -> Int? {
  if number.is_finite() { pack_float(number) } else { none }
}

fn remainder(left: Int, right: Int) -> Int? {
  match right {
    0 => none
    -1 => 0  // The lowest Int has this remainder too, though its quotient would overflow.
    else => left % right
  }
}
