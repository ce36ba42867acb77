// Runs checked routines on packed values.
//
// Linking turns a routine's stack code into register code. Its inputs and constants get registers
// of their own, so an op that only pushes one needs no instruction.
import ./memo { Memo }
import ./routines { Instruction, Opcode, Program }
import ./texts { Texts, is_counted, max_short_size }
import ./values { Kind, Object, pack_float, unpack_float }

// These are positions in `Linked.registers`, except that a jump's `result` is where it leads.
data Operation { opcode: Opcode, result: Size, left: Size, right: Size }

// A Program that's ready to run.
internal type Linked {
  code: List<Operation>,
  // Its inputs, its literals, its stack and then its other constants.
  registers: List<Int>,
  internal readonly inputs: List<Kind>,
  internal readonly kind: Kind,
  result: Size,
  otherwise: Int,
  // If it makes a text, and its inputs can be packed into one key.
  memo: Memo?,
}

internal inline fn Linked.set_input(edit self, input: Size, word: Int) { @registers[input] = word }

// Returns the result if it's the same whatever the inputs are.
internal fn Linked.constant(self) -> Int? {
  if @code.is_empty() and @inputs.is_empty() { @registers[@result] } else { none }
}

data Span { start: Int, end: Int }

// Each value is one word. A reference's is its position in `objects`. A text's is its number, or if
// a routine has just made it, the inverse of its position in `spans`.
internal type Machine {
  // The references in linked code come first, and stay. The rest are temporary.
  objects: List<Object?> = [none],
  linked_objects: Size = 1,
  // The temporary texts, as parts of `scratch`.
  spans: List<Span> = [],
  scratch: List<u8> = [],
}

internal fn Machine.new() -> Machine { Machine {} }

internal fn Machine.link(edit self, program: Program, edit texts: Texts) -> Linked {
  var registers = List.filled(program.inputs.size, 0)
  for value in program.literals {
    registers.push(match value {
      :text(text) => texts.add_lasting(text)
      :object(object) => @hold(object)
      else => panic("a number is its own word")
    })
  }

  @linked_objects = @objects.size
  var linker = Linker(program, registers)
  linker.translate(program)
  Linker { code, holders, .. } = linker
  operand = program.otherwise.operand

  // A reference's word doesn't last, so it can't be part of a key.
  has_key = program.inputs.size <= 2 and not program.inputs.has(:object)
  Linked {
    code,
    registers: linker.registers,
    inputs: program.inputs,
    kind: program.kind,
    result: holders[0],
    otherwise: if program.otherwise.opcode == :word {
      operand
    } else {
      linker.registers[program.inputs.size + operand]
    },
    memo: if program.kind == :text and not code.is_empty() and has_key { Memo() } else { none },
  }
}

type Linker {
  code: List<Operation> = [],
  registers: List<Int>,
  // The stack's first register.
  stack: Size,
  // For each place on the stack, the register that has its value. What's above the top can only
  // come back by way of a skip, which leaves it in its own register.
  holders: List<Size>,
}

fn Linker.new(program: Program, take registers: List<Int>) -> Linker {
  stack = registers.size

  // The extra register lets every op read a right operand, whether or not it has one.
  holders = List.filled_by(program.depth + 1, at => Size(stack + at))
  registers.grow_by(holders.size, 0)
  Linker { registers, stack, holders }
}

fn Linker.translate(edit self, program: Program) {
  var is_landing = List.filled(program.code.size + 1, false), starts = List<Size>()
  for position, step in program.code {
    if is_landing[position] { @settle() }
    starts.push(@code.size)
    @add(program, step)
    if step.opcode.is_jump() { is_landing[step.operand] = true }
  }

  if is_landing[program.code.size] { @settle() }
  starts.push(@code.size)
  for edit operation in @code {
    if operation.opcode.is_jump() { operation.result = starts[operation.result] }
  }
}

fn Linker.add(edit self, program: Program, step: Instruction) {
  Instruction { opcode, at, operand } = step
  own = @stack + at
  match opcode {
    :input => @holders[at] = operand
    :literal => @holders[at] = program.inputs.size + operand
    :word => {
      @holders[at] = @registers.size
      @registers.push(operand)
    }
    :jump | :jump_unless => {
      left = replace(edit @holders[at], own)
      @settle()
      @code.push(Operation { opcode, result: operand, left, right: left })
    }
    else => {
      left = replace(edit @holders[at], own)
      right = replace(edit @holders[at + 1], own + 1)
      @code.push(Operation { opcode, result: own, left, right })
    }
  }
}

// Where two branches meet, each has to leave the stack's values in the stack's own registers.
fn Linker.settle(edit self) {
  for at in 0..@holders.size {
    own = @stack + at
    from = replace(edit @holders[at], own)
    if from != own {
      @code.push(Operation { opcode: :move, result: own, left: from, right: from })
    }
  }
}

// Returns a word for a reference, which is good until `clear`.
internal fn Machine.hold(edit self, object: Object?) -> Int {
  if object is none { return 0 }
  @objects.push(object)
  @objects.size - 1
}

internal fn Machine.object(self, word: Int) -> Object? { @objects[word] }

internal inline fn Machine.bytes(self, word: Int, texts: Texts) -> [u8] {
  if word >= 0 { return texts.bytes(word) }
  Span { start, end } = @spans[~word]
  @scratch[start..end]
}

// Forgets the temporary references and texts.
internal inline fn Machine.clear(edit self) {
  @objects.truncate(@linked_objects)
  if @spans.is_empty() { return }
  @spans.clear()
  if @scratch.size > 1 << 16 { @scratch = [] } else { @scratch.clear() }
}

// Runs a routine whose result is a text, and makes the caller one of its holders.
internal fn Machine.make_text(edit self, edit routine: Linked, edit texts: Texts) -> Int {
  key = routine.key()
  if key is some(known) and routine.memo is some(memo) and memo.get(known) is some(text) {
    return text
  }

  word = @run(edit routine, texts)
  if key is some(new) and edit routine.memo is some(memo) and word < 0 and not memo.is_full() {
    Span { start, end } = @spans[~word]
    if end - start <= max_short_size {
      text = texts.add_lasting(@scratch[start..end])
      memo.add(new, text)
      return text
    }
  }

  @keep(word, edit texts)
}

// Packs a routine's inputs into one word, if it has a memo and they fit. A counted text's number
// may come to mean another text, so it can't be part of a key.
inline fn Linked.key(self) -> Int? {
  if @memo is none { return none }
  var key = 0
  for at, kind in @inputs {
    word = @registers[at]
    if kind == :text and is_counted(word) { return none }
    if @inputs.size == 1 { return word }
    key = (key <<% 32) | Int(u32.wrap(try i32.of(word)))
  }

  key
}

fn Machine.keep(self, word: Int, edit texts: Texts) -> Int {
  if word >= 0 {
    texts.retain(word)
    return word
  }

  Span { start, end } = @spans[~word]
  texts.add(@scratch[start..end])
}

// A text or a reference that this returns is good until `clear`.
internal fn Machine.run(edit self, edit routine: Linked, texts: Texts) -> Int {
  var next = 0
  while routine.code.get(next) is some(operation) {
    next += 1
    left = routine.registers[operation.left]
    right = routine.registers[operation.right]
    answer: Int? = match operation.opcode {
      :word | :literal | :input => panic("linking gives each of these a register")
      :move | :bool_to_int => left
      :add_int => left.checked_add(right)
      :subtract_int => left.checked_sub(right)
      :multiply_int => left.checked_mul(right)
      :divide_int => left.checked_div(right)
      :remainder_int => remainder(left, right)
      :min_int => min(left, right)
      :max_int => max(left, right)
      :less_int => Int(left < right)
      :equal_word => Int(left == right)
      :add_float => finite(unpack_float(left) + unpack_float(right))
      :subtract_float => finite(unpack_float(left) - unpack_float(right))
      :multiply_float => finite(unpack_float(left) * unpack_float(right))
      :divide_float => finite(unpack_float(left) / unpack_float(right))
      :min_float => if unpack_float(right) < unpack_float(left) { right } else { left }
      :max_float => if unpack_float(right) > unpack_float(left) { right } else { left }
      :less_float => Int(unpack_float(left) < unpack_float(right))
      :equal_float => Int(unpack_float(left) == unpack_float(right))
      :round_float => finite(unpack_float(left).round())
      :equal_object => Int(@objects[left] == @objects[right])
      :invert_bool => Int(left == 0)
      :int_to_float => pack_float(F64(left))
      :float_to_int => unpack_float(left).to_int()
      :equal_text | :join_text | :text_to_int | :text_to_float | :int_to_text | :float_to_text
        | :bool_to_text => @run_on_text(operation.opcode, left, right, texts)
      :jump | :jump_unless => {
        if operation.opcode == :jump or left == 0 { next = operation.result }
        continue
      }
    }

    routine.registers[operation.result] = answer else return routine.otherwise
  }

  routine.registers[routine.result]
}

fn Machine.run_on_text(edit self, opcode: Opcode, left: Int, right: Int, texts: Texts) -> Int? {
  var start = @scratch.size
  match opcode {
    :equal_text => return Int(@bytes(left, texts) == @bytes(right, texts))
    :text_to_int => return @bytes(left, texts).to_int()
    :text_to_float => return @bytes(left, texts).to_float().map(pack_float)
    :int_to_text => @scratch.extend_number(left, 10)
    :float_to_text => @scratch.extend("{unpack_float(left)}")
    :bool_to_text => @scratch.extend(if left != 0 { "true" } else { "false" })
    :join_text => {
      // A text that's built from left to right never has to move.
      if left < 0 and right < 0 and @spans[~left].end == @spans[~right].start {
        @spans.push(Span { start: @spans[~left].start, end: @spans[~right].end })
        return ~(@spans.size - 1)
      }

      if left < 0 and @spans[~left].end == start {
        start = @spans[~left].start
      } else {
        @append(left, texts)
      }

      @append(right, texts)
    }
    else => panic("the op has nothing to do with texts")
  }

  @spans.push(Span { start, end: @scratch.size })
  ~(@spans.size - 1)
}

inline fn Machine.append(edit self, word: Int, texts: Texts) {
  if word >= 0 {
    @scratch.extend(texts.bytes(word))
  } else {
    Span { start, end } = @spans[~word]
    to = @scratch.size
    @scratch.grow_by(end - start, 0)
    @scratch.copy_items(start, to, end - start)
  }
}

fn finite(number: F64) -> Int? {
  if number.is_finite() { pack_float(number) } else { none }
}

fn remainder(left: Int, right: Int) -> Int? {
  match right {
    0 => none
    -1 => 0  // The lowest Int has this remainder too, though its quotient would overflow.
    else => left % right
  }
}
