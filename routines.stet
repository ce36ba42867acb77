// The bytecode that modders write conversions in, and the check that turns it into a Program.
//
// A conversion runs long after its mod was accepted, when it's too late to refuse anything. So the
// check rules out all that could go wrong then: each op gets operands of the right kinds, jumps
// only go forward, and an op that has no answer makes the routine return a value that the modder
// chose.
part proofs/routines

import ./listings { Constant, Line, Listing, Operator }
import ./values { Kind, Value }

// Ops work on a stack. One with two operands pops the right one first, and needs two of one kind.
pub type Op =
  | push(Value)
  // Pushes the value that's being converted. Only a retype has one.
  | input
  // Pushes another field of the same object. Only an added field's first value may use this.
  | field(Text)
  // These take ints or floats. Dividing ints rounds toward 0.
  | add
  | subtract
  | multiply
  | divide
  | min
  | max
  | less
  // Takes ints, and has the sign of the left one.
  | remainder
  // Takes any kind.
  | equal
  // Takes a bool.
  | invert
  // Takes texts, and has no answer if the result would be longer than 65,536 bytes.
  | join
  // Rounds a float to the nearest whole float, with halves away from 0.
  | round
  // Takes a float, which is cut toward 0, a bool or a text.
  | to_int
  // Takes an int or a text.
  | to_float
  // Takes an int, a float or a bool.
  | to_text
  // Skips this many of the ops that follow.
  | skip(Int)
  // Pops a bool, and skips if it's false.
  | skip_unless(Int)

// Code has no loops, so this limits how many ops a routine can run.
const max_ops = 10_000

// The code has to leave one value on the stack, of the same kind as `otherwise`. That's the result
// if an op has no answer: an overflow, a division by zero, a text that isn't a number, or a join
// that's too long.
pub data Routine { code: List<Op>, otherwise: Value }

pub fn Routine.new(take code: List<Op>, take otherwise: Value) -> Routine {
  Routine { code, otherwise }
}

pub fn Routine.constant(value: Value) -> Routine { Routine([:push(value)], value) }

pub table Flaw     | message: Str {
  no_input         | "only a retype has an input"
  no_such_field    | "it names a field that the routine can't see"
  too_few_operands | "the stack has too few values"
  wrong_operands   | "the values on the stack are of the wrong kind"
  skips_outside    | "it skips backward, or past the end"
  unreachable      | "nothing leads to it"
  branches_differ  | "the branches that meet here leave different stacks"
  wrong_result     | "it has to leave one value, of the same kind as `otherwise`"
  wrong_way_back   | "it has to give the kind that the field had before"
  too_many_ops     | "a routine can have 10,000 ops at most"
}

// `at` is the op's position from 0, or the code's size for a flaw in how it ends.
internal data Flawed { at: Size, flaw: Flaw }

internal type Opcode =
  | word
  | literal
  | input
  // Only linked code has this.
  | move
  | add_int
  | subtract_int
  | multiply_int
  | divide_int
  | remainder_int
  | min_int
  | max_int
  | less_int
  | equal_word
  | add_float
  | subtract_float
  | multiply_float
  | divide_float
  | min_float
  | max_float
  | less_float
  | equal_float
  | round_float
  | equal_text
  | equal_object
  | join_text
  | invert_bool
  | int_to_float
  | int_to_text
  | float_to_int
  | float_to_text
  | bool_to_int
  | bool_to_text
  | text_to_int
  | text_to_float
  | jump
  | jump_unless

internal fn Opcode.is_jump(self) -> Bool { self is :jump | :jump_unless }

// The stack's depth at each op is known, so `at` says where the first operand and the result are.
internal data Instruction { opcode: Opcode, at: Size, operand: Int = 0 }

// Checked code. The operand of a `literal` is a position in `literals`, and that of an `input` is
// one in `inputs`. `otherwise` is a `word` or a `literal`.
internal type Program {
  internal readonly code: List<Instruction>,
  internal readonly otherwise: Instruction,
  internal readonly literals: List<Value>,
  // The kinds of the value that it converts, if there's one, and then of the columns in `loads`.
  internal readonly inputs: List<Kind>,
  internal readonly loads: List<Size>,
  internal readonly depth: Size,
  internal readonly kind: Kind,
  internal readonly effects: ProofOnly<List<Effect>>,
}
  claim @code.size <= 10_000
  claim @effects.size == @code.size and @depth <= @code.size
  claim every literal in @literals { not is_number(literal.kind()) }
  claim pushes(@otherwise, @kind, @literals, [])
  claim stack_at(@effects, 0, @kind) == []
  // Each instruction gets the operands that it needs, and leaves the stack that the next expects.
  claim every at, step in @code {
    is_sound(step, @effects[at], @literals, @inputs)
      and @effects[at].after.size <= @depth
      and @effects[at].before.size <= @depth
  }
  claim every at, step in @code {
    step.opcode == :jump or stack_at(@effects, at + 1, @kind) == @effects[at].after
  }
  claim every at, step in @code {
    if step.opcode.is_jump() {
      at < step.operand <= @code.size
        and stack_at(@effects, step.operand, @kind) == @effects[at].after
    }
  }

// The other fields follow from these.
pub Program is Equal {
  fn equals(self, other: Program) -> Bool {
    @code == other.code
      and @otherwise == other.otherwise
      and @literals == other.literals
      and @inputs == other.inputs
      and @loads == other.loads
      and @kind == other.kind
  }
}

// A field that a routine may read.
internal data Readable { column: Size, kind: Kind }

// Returns the instruction for an op whose operands are of this kind, and the kind of its result.
table typed(op: Operator, kind: Kind) -> (Opcode, Kind)? {
  :add       | :int          => (:add_int, :int)
  :add       | :float        => (:add_float, :float)
  :subtract  | :int          => (:subtract_int, :int)
  :subtract  | :float        => (:subtract_float, :float)
  :multiply  | :int          => (:multiply_int, :int)
  :multiply  | :float        => (:multiply_float, :float)
  :divide    | :int          => (:divide_int, :int)
  :divide    | :float        => (:divide_float, :float)
  :min       | :int          => (:min_int, :int)
  :min       | :float        => (:min_float, :float)
  :max       | :int          => (:max_int, :int)
  :max       | :float        => (:max_float, :float)
  :less      | :int          => (:less_int, :bool)
  :less      | :float        => (:less_float, :bool)
  :remainder | :int          => (:remainder_int, :int)
  :equal     | :int or :bool => (:equal_word, :bool)
  :equal     | :object       => (:equal_object, :bool)
  :equal     | :float        => (:equal_float, :bool)
  :equal     | :text         => (:equal_text, :bool)
  :invert    | :bool         => (:invert_bool, :bool)
  :join      | :text         => (:join_text, :text)
  :round     | :float        => (:round_float, :float)
  :to_int    | :float        => (:float_to_int, :int)
  :to_int    | :bool         => (:bool_to_int, :int)
  :to_int    | :text         => (:text_to_int, :int)
  :to_float  | :int          => (:int_to_float, :float)
  :to_float  | :text         => (:text_to_float, :float)
  :to_text   | :int          => (:int_to_text, :text)
  :to_text   | :float        => (:float_to_text, :text)
  :to_text   | :bool         => (:bool_to_text, :text)
  _          | _             => none
}

type Checker {
  // The position of the op that's being checked.
  at: Size = 0,
  stack: List<Kind> = [],
  is_reached: Bool = true,
  // For each position that a skip leads to, the stack that it brings.
  landings: Map<Int, List<Kind>> = Map(),
  literals: List<Value> = [],
  // For each of the listing's constants that's a text, where it is in `literals`.
  texts: Map<Size, Size> = Map(),
  inputs: List<Kind>,
  loads: List<Size> = [],
}
  claim every literal in @literals { not is_number(literal.kind()) }
  claim every _, at in @texts { @literals.get(at) is some(:text(_)) }

internal fn compile(routine: Listing, input: Kind?, fields: fn(Str) -> Readable?) -> Program {
  claim if succeeds { result.code.size == routine.code.size }

  if routine.code.size > max_ops { fail Flawed { at: max_ops, flaw: :too_many_ops } }
  readable = routine.names.map(name => fields(name))
  var checker = Checker { inputs: if input is some(kind) { [kind] } else { [] } }
  var code = List<Instruction>(), depth = 0
  spec var effects = List<Effect>()
  for at, line in routine.code {
    invariant code.size == at and effects.size == at and checker.stack.size <= depth <= at
    invariant if at == 0 {
      checker.stack == [] and checker.is_reached
    } else {
      effects[0].before == []
        and checker.stack == effects[at - 1].after
        and checker.is_reached == (code[at - 1].opcode != :jump)
    }

    invariant every _, stack in checker.landings { stack.size <= depth }
    invariant every done, step in code {
      is_sound(step, effects[done], checker.literals, checker.inputs)
        and effects[done].after.size <= depth
        and effects[done].before.size <= depth
    }

    invariant every done in 1..at {
      code[done - 1].opcode == :jump or effects[done].before == effects[done - 1].after
    }

    invariant every done, step in code {
      if step.opcode.is_jump() {
        done < step.operand <= routine.code.size
          and if step.operand < at {
            effects[step.operand].before == effects[done].after
          } else {
            checker.landings.get(step.operand) is some(stack) and stack == effects[done].after
          }
      }
    }

    checker.arrive(at)
    spec before = checker.stack
    code.push(checker.check(line, routine.code.size, input, routine.constants, readable))
    spec effects = effects + [Effect { before, after: checker.stack }]
    depth = max(depth, checker.stack.size)
  }

  checker.arrive(routine.code.size)
  kind = routine.constants[routine.otherwise].value().kind()
  if checker.stack != [kind] { fail checker.flawed(:wrong_result) }
  otherwise = checker.push_constant(routine.otherwise, routine.constants)
  Checker { literals, inputs, loads, .. } = take checker
  Program { code, otherwise, literals, inputs, loads, depth, kind, effects: proof_only(effects) }
}

// `fields` has the field that each of the listing's names stands for, if any.
fn Checker.check(
  edit self,
  line: Line,
  end: Size,
  input: Kind?,
  constants: [Constant],
  fields: [Readable?],
) -> Instruction {
  proved require @is_reached and if input is some(kind) { @inputs.get(0) == kind }
  claim (old @literals).is_prefix_of(@literals) and (old @inputs).is_prefix_of(@inputs)
  claim if succeeds {
    is_sound(result, Effect { before: old @stack, after: @stack }, @literals, @inputs)
  }

  claim if succeeds { @is_reached == (result.opcode != :jump) }
  claim if succeeds and result.opcode.is_jump() {
    old @at < result.operand <= end and @landings.get(result.operand) == @stack
  }

  claim every target, stack in old @landings { @landings.get(target) == stack }
  claim every target, stack in @landings { (old @landings).get(target) == stack or stack == @stack }

  match line {
    :push(constant) => @push_constant(constant, constants)
    :input => @push(:input, 0, input else fail @flawed(:no_input))
    :field(name) => @push_field(fields[name] else fail @flawed(:no_such_field))
    :apply(op) => @apply(op)
    :skip(count) => @jump(:jump, count, end)
    :skip_unless(count) => {
      if @pop(1) != :bool { fail @flawed(:wrong_operands) }
      @jump(:jump_unless, count, end)
    }
  }
}

fn Checker.flawed(self, flaw: Flaw) -> Flawed { Flawed { at: @at, flaw } }

// Moves on to an op, which may be reached from the one before, by a skip, or both.
fn Checker.arrive(edit self, at: Size) {
  @at = at
  if @landings.swap_remove(at) is some(stack) {
    if @is_reached and stack != @stack { fail @flawed(:branches_differ) }
    @stack = stack
    @is_reached = true
  }

  if not @is_reached { fail @flawed(:unreachable) }
}

fn Checker.push(edit self, opcode: Opcode, operand: Int, kind: Kind) -> Instruction {
  @stack.push(kind)
  Instruction { opcode, at: @stack.size - 1, operand }
}

fn Checker.push_constant(edit self, constant: Size, constants: [Constant]) -> Instruction {
  match constants[constant] {
    :int(number) => @push(:word, number, :int)
    :float(bits) => @push(:word, bits, :float)
    :bool(truth) => @push(:word, Int(truth), :bool)
    :text(text) => @push_text(constant, text)
    :object(_) => {
      @literals.push(constants[constant].value())
      @push(:literal, @literals.size - 1, :object)
    }
  }
}

// A text is one literal, however often it's pushed.
fn Checker.push_text(edit self, constant: Size, text: Str) -> Instruction {
  literal = @texts.get(constant) else {
    @texts[constant] = @literals.size
    @literals.push(:text(text))
    @literals.size - 1
  }

  @push(:literal, literal, :text)
}

// A field is one input, however often it's read.
fn Checker.push_field(edit self, field: Readable) -> Instruction {
  load = @loads.find(field.column) else {
    @loads.push(field.column)
    @inputs.push(field.kind)
    @loads.size - 1
  }

  input = @inputs.size - @loads.size + load
  @push(:input, input, @inputs[input])
}

// Pops operands that all have one kind, and returns it.
fn Checker.pop(edit self, count: Size) -> Kind {
  require count >= 1

  if @stack.size < count { fail @flawed(:too_few_operands) }
  kinds = @stack.split_off(@stack.size - count)
  if kinds.any(kind => kind != kinds[0]) { fail @flawed(:wrong_operands) }
  kinds[0]
}

fn Checker.apply(edit self, op: Operator) -> Instruction {
  (opcode, kind) = typed(op, @pop(op.operands)) else fail @flawed(:wrong_operands)
  @push(opcode, 0, kind)
}

fn Checker.jump(edit self, opcode: Opcode, count: Int, end: Size) -> Instruction {
  if not 0 <= count < end - @at { fail @flawed(:skips_outside) }
  target = @at + 1 + count
  if @landings.get(target) is some(stack) and stack != @stack {
    fail Flawed { at: target, flaw: :branches_differ }
  }

  @landings[target] = @stack
  @is_reached = opcode == :jump_unless
  Instruction { opcode, at: @stack.size, operand: target }
}
