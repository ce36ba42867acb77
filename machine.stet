// Runs checked routines on values that are each packed into a word.
//
// Linking turns a routine's stack code into register code. Its inputs and constants get registers
// of their own, so an op that only pushes one needs no instruction.
//
// A routine is proved to run to its end without a panic, as long as the store has its texts.
part proofs/machine

import ./memo { Memo }
import ./routines { Instruction, Opcode, Program, is_number, is_sound, serves_as, stack_at }
import ./temporaries { Buffer, Temporaries }
import ./texts { Texts, is_counted, max_short_size }
import ./values { Kind, Object, pack_float, unpack_float }

// These are positions in `Linked.registers`, except that a jump's `result` is where it leads.
data Operation { opcode: Opcode, result: Size, left: Size, right: Size }

// A Program that's ready to run.
internal type Linked {
  code: List<Operation>,
  // Its inputs, its literals, its stack and then its other constants.
  registers: List<Int>,
  internal readonly inputs: List<Kind>,
  internal readonly kind: Kind,
  result: Size,
  otherwise: Int,
  // If it makes a text, and its inputs can be packed into one key.
  memo: Memo?,
  typing: ProofOnly<Typing>,
}
  claim is_well_typed(@code, @typing.fixed, @typing.stacks, @registers.size)
    and jumps_forward(@code, @typing.stacks)
  claim @inputs.is_prefix_of(@typing.fixed) and @typing.fixed.size <= @registers.size
  claim every at in @inputs.size..@typing.fixed.size {
    lasts(@registers[at], @typing.fixed[at], @typing.objects)
  }
  claim @result < @registers.size
    and serves_as(kind_in(@typing.fixed, @typing.stacks[@code.size], @result), @kind)
  claim lasts(@otherwise, @kind, @typing.objects)

internal inline fn Linked.set_input(edit self, input: Size, word: Int) {
  proved require input < @inputs.size
  claim @is_same_routine(old self)
  claim every at in 0..@inputs.size {
    @input(at) == if at == input { word } else { (old self).input(at) }
  }

  @registers[input] = word
}

// Returns the result if it's the same whatever the inputs are.
internal fn Linked.constant(self) -> Int? {
  if @code.is_empty() and @inputs.is_empty() { @registers[@result] } else { none }
}

// The numbers of the texts that it has as constants. `program` is what it was linked from.
internal fn Linked.texts(self, program: Program) -> List<Int> {
  var texts = List<Int>()
  for at, literal in program.literals {
    if literal is :text(_) { texts.push(@registers[@inputs.size + at]) }
  }

  texts
}

// Each value is one word. A reference's is its position in `objects`. A text's is its number, or if
// a routine has just made it, its word in `temporaries`.
internal type Machine {
  // The references in linked code come first, and stay. The rest are temporary.
  objects: List<Object?> = [none],
  linked_objects: Size = 1,
  temporaries: Temporaries = Temporaries(),
  buffer: Buffer = Buffer(),
  // For the other side of a comparison.
  second_buffer: Buffer = Buffer(),
}
  claim 1 <= @linked_objects <= @objects.size

internal fn Machine.new() -> Machine { Machine {} }

internal fn Machine.link(edit self, program: Program, edit texts: Texts) -> Linked {
  claim result.inputs == program.inputs and result.kind == program.kind
  claim @has_linked(result) and @keeps_links(old self)
  claim never panics except [texts.Store.add, texts.Store.add_block]
  claim terminates

  var registers = List.filled(program.inputs.size, 0)
  for done, value in program.literals {
    invariant registers.size == program.inputs.size + done and @keeps_words(old self)
    invariant every at in program.inputs.size..registers.size {
      lasts(registers[at], fixed_kinds(program)[at], @objects.size)
    }

    registers.push(match value {
      :text(text) => texts.add_lasting(text)
      :object(object) => @hold(object)
      else => panic("a number is its own word")
    })
  }

  @linked_objects = @objects.size
  var linker = Linker(program, registers)
  code = linker.translate(program)
  spec stacks = linker.stacks
  operand = program.otherwise.operand

  // A reference's word doesn't last, so it can't be part of a key.
  has_key = program.inputs.size <= 2 and not program.inputs.has(:object)
  Linked {
    code,
    registers: linker.registers,
    inputs: program.inputs,
    kind: program.kind,
    result: linker.holders[0],
    otherwise: if program.otherwise.opcode == :word {
      operand
    } else {
      linker.registers[program.inputs.size + operand]
    },
    memo: if program.kind == :text and not code.is_empty() and has_key { Memo() } else { none },
    typing: proof_only(Typing { fixed: linker.fixed, stacks, objects: @linked_objects }),
  }
}

type Linker {
  code: List<Operation> = [],
  registers: List<Int>,
  // The stack's first register.
  stack: Size,
  // For each place on the stack, the register that has its value. What's above the top can only
  // come back by way of a skip, which leaves it in its own register.
  holders: List<Size>,
  // These are as in a Typing, so far, and `kinds` are those on the routine's stack now.
  fixed: ProofOnly<List<Kind>>,
  stacks: ProofOnly<List<List<Kind>>>,
  kinds: ProofOnly<List<Kind>> = proof_only([]),
}
  claim @stack == @fixed.size
    and @stack + @holders.size <= @registers.size
    and @kinds.size < @holders.size
  claim is_well_typed(@code, @fixed, @stacks, @registers.size)
  claim @stacks[@code.size].size == @holders.size
    and is_like(@stacks[@code.size], in_own_registers(@holders, @stack, @kinds))
  claim every at, holder in @holders {
    holder == @stack + at
      or (at < @kinds.size
        and holder < @registers.size
        and not @stack <= holder < @stack + @holders.size
        and serves_as(@fixed.get(holder) else :int, @kinds[at]))
  }

fn Linker.new(program: Program, take registers: List<Int>) -> Linker {
  proved require registers.size == fixed_kinds(program).size
  claim result.is_for(program) and result.kinds == [] and result.code.is_empty()
  claim (old registers).is_prefix_of(result.registers)

  stack = registers.size

  // The extra register lets every op read a right operand, whether or not it has one.
  holders = List.filled_by(program.depth + 1, at => Size(stack + at))
  registers.grow_by(holders.size, 0)
  Linker {
    registers,
    stack,
    holders,
    fixed: proof_only(fixed_kinds(program)),
    stacks: proof_only([in_own_registers(holders, stack, [])]),
  }
}

// Returns the finished code.
fn Linker.translate(edit self, program: Program) -> List<Operation> {
  proved require @is_for(program) and @kinds == [] and @code.is_empty()
  claim @extends(old self) and @kinds == [program.kind] and result.size == @code.size
  claim is_well_typed(result, @fixed, @stacks, @registers.size) and jumps_forward(result, @stacks)

  var is_landing = List.filled(program.code.size + 1, false), starts = List<Size>()
  for position in 0..=program.code.size {
    invariant @extends(old self)
      and starts.size == position
      and is_landing.size == program.code.size + 1
    invariant @kinds == stack_at(program.effects, position, program.kind)
    invariant every at, operation in @code {
      target = operation.result
      if operation.opcode.is_jump() {
        is_landing.get(target) == true
          and is_like(@stacks[at], stack_at(program.effects, target, program.kind))
          and if target < position {
            at < starts[target] <= @code.size and implies(@stacks[at], @stacks[starts[target]])
          }
      }
    }

    if is_landing[position] { @settle() }
    starts.push(@code.size)
    step = program.code.get(position) else break
    @add(program, position)
    if step.opcode.is_jump() { is_landing[step.operand] = true }
  }

  code = @code.map(operation => if operation.opcode.is_jump() {
    Operation { ..operation, result: starts[operation.result] }
  } else {
    operation
  })

  prove every at, operation in code {
    is_typed(operation, @fixed, @stacks[at], @stacks[at + 1])
  } by {
    unfold is_typed(operation, @fixed, @stacks[at], @stacks[at + 1])
    unfold is_typed(@code[at], @fixed, @stacks[at], @stacks[at + 1])
  }

  code
}

fn Linker.add(edit self, program: Program, position: Size) {
  proved require @is_for(program)
    and position < program.code.size
    and @kinds == program.effects[position].before
  spec step = program.code[position]
  claim @extends(old self) and @kinds == stack_at(program.effects, position + 1, program.kind)
  claim every at in old @code.size..@code.size {
    if @code[at].opcode.is_jump() {
      step.opcode.is_jump()
        and @code[at].result == step.operand
        and is_like(@stacks[at], program.effects[position].after)
    }
  }

  Instruction { opcode, at, operand } = program.code[position]
  spec after = program.effects[position].after
  match opcode {
    :input => @push(at, operand, proof_only(after))
    :literal => @push(at, program.inputs.size + operand, proof_only(after))
    :word => {
      @registers.push(operand)
      @push(at, @registers.size - 1, proof_only(after))
    }
    :jump | :jump_unless => @jump(
      opcode,
      at,
      operand,
      proof_only(after),
      proof_only(stack_at(program.effects, position + 1, program.kind)),
    )
    else => @apply(opcode, at, proof_only(after))
  }
}

// Pushing a value only notes which register has it.
fn Linker.push(edit self, at: Size, holder: Size, after: ProofOnly<List<Kind>>) {
  proved require at == @kinds.size
    and at + 1 == after.size < @holders.size
    and every below in 0..at { after[below] == @kinds[below] }
  proved require holder < @registers.size and not @stack <= holder < @stack + @holders.size
  proved require serves_as(@fixed.get(holder) else :int, after[at])
  claim @extends(old self) and @kinds == after and @code.size == old @code.size

  @holders[at] = holder
  @kinds = after
}

fn Linker.apply(edit self, opcode: Opcode, at: Size, after: ProofOnly<List<Kind>>) {
  proved require not opcode.is_jump() and opcode is not :word | :literal | :input | :move
  proved require at < @kinds.size <= at + 2
    and after.size == at + 1
    and every below in 0..at { after[below] == @kinds[below] }
  proved require serves_as(@kinds[at], opcode.signature().0)
    and serves_as(@kinds.get(at + 1) else :int, opcode.signature().1)
    and serves_as(opcode.signature().2, after[at])
  claim @extends(old self) and @kinds == after and @code.size == old @code.size + 1
  claim @code[old @code.size].opcode == opcode

  own = @stack + at
  left = replace(edit @holders[at], own)
  right = replace(edit @holders[at + 1], own + 1)
  operation = Operation { opcode, result: own, left, right }
  spec next = in_own_registers(@holders, @stack, after)
  @code.push(operation)
  @stacks = proof_only(@stacks + [next])
  @kinds = after
}

// `after` is the stack that the jump brings, and `next` is that of the instruction which follows
// it.
fn Linker.jump(
  edit self,
  opcode: Opcode,
  at: Size,
  target: Size,
  after: ProofOnly<List<Kind>>,
  next: ProofOnly<List<Kind>>,
) {
  proved require opcode.is_jump()
    and (opcode == :jump or next == after)
    and next.size < @holders.size
  proved require at <= @kinds.size <= at + 1 and is_number(@kinds.get(at) else :int)
  proved require after.size == at and every below in 0..at { after[below] == @kinds[below] }
  claim @extends(old self) and @kinds == next
  claim every added in old @code.size..@code.size {
    if @code[added].opcode.is_jump() {
      @code[added].result == target and is_like(@stacks[added], after)
    }
  }

  left = replace(edit @holders[at], @stack + at)
  @kinds = after
  @settle()
  operation = Operation { opcode, result: target, left, right: left }
  spec following = in_own_registers(@holders, @stack, next)
  @code.push(operation)
  @stacks = proof_only(@stacks + [following])
  @kinds = next
}

// Where two branches meet, each has to leave the stack's values in the stack's own registers.
fn Linker.settle(edit self) {
  claim @extends(old self) and @kinds == old @kinds and @is_settled()
  claim is_like(@stacks[@code.size], @kinds)
  claim every at in old @code.size..@code.size { @code[at].opcode == :move }

  for at in 0..@holders.size {
    if @holders[at] != @stack + at { @move_home(at) }
  }
}

fn Linker.move_home(edit self, at: Size) {
  proved require at < @holders.size and @holders[at] != @stack + at
  claim @extends(old self) and @kinds == old @kinds
  claim @code.size == old @code.size + 1 and @code[old @code.size].opcode == :move
  claim every other, holder in @holders {
    holder == if other == at { @stack + at } else { (old @holders)[other] }
  }

  from = replace(edit @holders[at], @stack + at)
  operation = Operation { opcode: :move, result: @stack + at, left: from, right: from }
  spec next = in_own_registers(@holders, @stack, @kinds)
  @code.push(operation)
  @stacks = proof_only(@stacks + [next])
}

// Returns a word for a reference, which is good until `clear`.
internal fn Machine.hold(edit self, object: Object?) -> Int {
  claim @has(result, :object) and @keeps_words(old self)

  if object is none { return 0 }
  @objects.push(object)
  @objects.size - 1
}

internal fn Machine.object(self, word: Int) -> Object? {
  proved require @has(word, :object)

  @objects[word]
}

internal inline fn Machine.is_same_text(edit self, left: Int, right: Int, texts: Texts) -> Bool {
  proved require @has(left, :text) and @has(right, :text) and @can_read(texts)

  @temporaries.read(left, texts, edit @buffer, first => {
    @temporaries.read(right, texts, edit @second_buffer, second => first == second)
  })
}

// Forgets the temporary references.
internal inline fn Machine.clear(edit self) {
  claim @keeps_links(old self)

  @objects.truncate(@linked_objects)
}

// Runs a routine whose result is a text, and makes the caller one of its holders.
internal fn Machine.make_text(edit self, edit routine: Linked, edit texts: Texts) -> Int {
  proved require @can_run(routine) and routine.kind == :text
  claim never panics except [
    Texts.bytes,
    texts.Store.long_position,
    texts.block_of,
    Texts.add,
    texts.Store.add,
    texts.Store.add_block,
    Texts.retain,
    Texts.holders,
  ]
  claim terminates
  claim @keeps_words(old self) and routine.is_same_routine(old routine)

  key = routine.key()
  if key is some(known) and routine.memo is some(memo) and memo.get(known) is some(text) {
    return text
  }

  word = @run(edit routine, texts)
  if word >= 0 {
    texts.retain(word)
    return word
  }

  @temporaries.write_out(word, texts, edit @buffer)
  bytes = @buffer.bytes
  if key is some(new)
      and edit routine.memo is some(memo)
      and not memo.is_full()
      and bytes.size <= max_short_size {
    text = texts.add_lasting(bytes)
    memo.add(new, text)
    return text
  }

  texts.add(bytes)
}

// Packs a routine's inputs into one word, if it has a memo and they fit. A counted text's number
// may come to mean another text, so it can't be part of a key.
inline fn Linked.key(self) -> Int? {
  if @memo is none { return none }
  var key = 0
  for at, kind in @inputs {
    word = @registers[at]
    if kind == :text and is_counted(word) { return none }
    if @inputs.size == 1 { return word }
    key = (key <<% 32) | Int(u32.wrap(try i32.of(word)))
  }

  key
}

// A text that this returns is good until the next run, and a reference until `clear`.
internal fn Machine.run(edit self, edit routine: Linked, texts: Texts) -> Int {
  proved require @can_run(routine)
  claim never panics except [Texts.bytes, texts.Store.long_position, texts.block_of]
  claim terminates
  claim @has(result, routine.kind)
    and @can_read(texts)
    and @keeps_words(old self)
    and routine.is_same_routine(old routine)

  @temporaries.clear()
  var next = 0
  while routine.code.get(next) is some(operation) {
    decreases routine.code.size - next
    invariant 0 <= next <= routine.code.size and @keeps_words(old self) and @can_read(texts)

    invariant every at, word in routine.registers {
      @has(word, kind_in(routine.typing.fixed, routine.typing.stacks[next], at))
    }

    prove is_typed(
      operation,
      routine.typing.fixed,
      routine.typing.stacks[next],
      routine.typing.stacks[next + 1],
    )
    next += 1
    left = routine.registers[operation.left]
    right = routine.registers[operation.right]
    answer: Int? = match operation.opcode {
      :word | :literal | :input => panic("linking gives each of these a register")
      :move | :bool_to_int => left
      :add_int => left.checked_add(right)
      :subtract_int => left.checked_sub(right)
      :multiply_int => left.checked_mul(right)
      :divide_int => left.checked_div(right)
      :remainder_int => remainder(left, right)
      :min_int => min(left, right)
      :max_int => max(left, right)
      :less_int => Int(left < right)
      :equal_word => Int(left == right)
      :add_float => finite(unpack_float(left) + unpack_float(right))
      :subtract_float => finite(unpack_float(left) - unpack_float(right))
      :multiply_float => finite(unpack_float(left) * unpack_float(right))
      :divide_float => finite(unpack_float(left) / unpack_float(right))
      :min_float => if unpack_float(right) < unpack_float(left) { right } else { left }
      :max_float => if unpack_float(right) > unpack_float(left) { right } else { left }
      :less_float => Int(unpack_float(left) < unpack_float(right))
      :equal_float => Int(unpack_float(left) == unpack_float(right))
      :round_float => finite(unpack_float(left).round())
      :equal_object => Int(@objects[left] == @objects[right])
      :invert_bool => Int(left == 0)
      :int_to_float => pack_float(F64(left))
      :float_to_int => unpack_float(left).to_int()
      :equal_text | :join_text | :text_to_int | :text_to_float | :int_to_text | :float_to_text
        | :bool_to_text => @run_on_text(operation.opcode, left, right, texts)
      :jump | :jump_unless => {
        if operation.opcode == :jump or left == 0 { next = operation.result }
        continue
      }
    }

    routine.registers[operation.result] = answer else return routine.otherwise
  }

  routine.registers[routine.result]
}

fn Machine.run_on_text(edit self, opcode: Opcode, left: Int, right: Int, texts: Texts) -> Int? {
  proved require opcode.signature().0 == :text or opcode.signature().2 == :text
  proved require @has(left, opcode.signature().0) and @has(right, opcode.signature().1)
  proved require @can_read(texts)
  claim never panics except [Texts.bytes, texts.Store.long_position, texts.block_of]
  claim @keeps_words(old self) and if result is some(word) { @has(word, opcode.signature().2) }
  claim @can_read(texts) and @temporaries.count() >= (old @temporaries).count()

  match opcode {
    :equal_text => Int(@is_same_text(left, right, texts))
    :text_to_int => @temporaries.read(left, texts, edit @buffer, text => text.to_int())
    :text_to_float =>
      @temporaries.read(left, texts, edit @buffer, text => text.to_float()).map(pack_float)
    :int_to_text => @temporaries.add_int(left)
    :float_to_text => @temporaries.add("{unpack_float(left)}")
    :bool_to_text => @temporaries.add(if left != 0 { "true" } else { "false" })
    :join_text => @temporaries.join(left, right, texts)
    else => panic("the op has nothing to do with texts")
  }
}

fn finite(number: F64) -> Int? {
  if number.is_finite() { pack_float(number) } else { none }
}

fn remainder(left: Int, right: Int) -> Int? {
  match right {
    0 => none
    -1 => 0  // The lowest Int has this remainder too, though its quotient would overflow.
    else => left % right
  }
}
