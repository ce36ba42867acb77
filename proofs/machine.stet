// The words that the machine's claims are written in.
part of machine

// The kinds in a routine's registers. `fixed` are its inputs' and its literals'. `stacks` has
// what's known of the stack's registers before each operation, and at the end. Its references are
// among the machine's first `objects`.
spec data Typing { fixed: List<Kind>, stacks: List<List<Kind>>, objects: Int }

// Every other register is taken to hold a number, which any word is.
spec fn kind_in(fixed: [Kind], stack: [Kind], register: Int) -> Kind {
  if register < fixed.size {
    fixed.get(register) else :int
  } else {
    stack.get(register - fixed.size) else :int
  }
}

// Whether a word will always lead to a text or a reference, if it's of that kind.
spec fn lasts(word: Int, kind: Kind, objects: Int) -> Bool {
  match kind {
    :text => word >= 0
    :object => 0 <= word < objects
    else => true
  }
}

// Whether `next` says nothing that `stack` doesn't.
spec fn implies(stack: [Kind], next: [Kind]) -> Bool {
  every at, kind in next { serves_as(stack.get(at) else :int, kind) }
}

spec fn is_like(stack: [Kind], other: [Kind]) -> Bool {
  implies(stack, other) and implies(other, stack)
}

// Whether an operation has the operands that it needs, and leaves the stack as `next` says.
spec fn is_typed(operation: Operation, fixed: [Kind], stack: [Kind], next: [Kind]) -> Bool {
  opaque
  Operation { opcode, result, left, right } = operation
  if opcode.is_jump() { return opcode == :jump or implies(stack, next) }
  (left_kind, right_kind, result_kind) = opcode.signature()
  made = if opcode == :move { kind_in(fixed, stack, left) } else { result_kind }
  opcode is not :word | :literal | :input
    and result >= fixed.size
    and serves_as(kind_in(fixed, stack, left), left_kind)
    and serves_as(kind_in(fixed, stack, right), right_kind)
    and every at, kind in next {
      serves_as(if at == result - fixed.size { made } else { stack.get(at) else :int }, kind)
    }
}

spec fn is_inside(operation: Operation, registers: Int) -> Bool {
  operation.left < registers
    and operation.right < registers
    and (operation.opcode.is_jump() or operation.result < registers)
}

// All but where the jumps lead.
spec fn is_well_typed(
  code: [Operation],
  fixed: [Kind],
  stacks: [List<Kind>],
  registers: Int,
) -> Bool {
  stacks.size == code.size + 1 and implies([], stacks[0]) and every at, operation in code {
    is_inside(operation, registers) and is_typed(operation, fixed, stacks[at], stacks[at + 1])
  }
}

spec fn jumps_forward(code: [Operation], stacks: [List<Kind>]) -> Bool {
  every at, operation in code {
    if operation.opcode.is_jump() {
      at < operation.result < stacks.size and implies(stacks[at], stacks[operation.result])
    }
  }
}

// What the stack's own registers hold, while these are the holders of a stack of these kinds.
spec fn in_own_registers(holders: [Size], stack: Int, kinds: [Kind]) -> [Kind] {
  opaque

  claim result.size == holders.size
  claim every at, kind in result {
    kind == if holders[at] == stack + at { kinds.get(at) else :int } else { :int }
  }

  range_list(0, holders.size)
    .map(at => if holders.get(at) == stack + at { kinds.get(at) else :int } else { Kind.int })
}

spec fn Linker.is_settled(self) -> Bool {
  every at, holder in @holders { holder == @stack + at }
}

// Only code and registers have been added.
spec fn Linker.extends(self, before: Linker) -> Bool {
  before.code.is_prefix_of(@code)
    and before.stacks.is_prefix_of(@stacks)
    and before.registers.is_prefix_of(@registers)
    and @fixed == before.fixed
    and @holders.size == before.holders.size
}

spec fn Linker.is_for(self, program: Program) -> Bool {
  @holders.size == program.depth + 1 and @fixed == fixed_kinds(program)
}

spec fn fixed_kinds(program: Program) -> [Kind] {
  program.inputs + program.literals.map(value => value.kind())
}

// Whether a word leads to a text or a reference for now, if it's of that kind.
internal spec fn Machine.has(self, word: Int, kind: Kind) -> Bool {
  match kind {
    :text => @temporaries.has(word)
    :object => 0 <= word < @objects.size
    else => true
  }
}

// A run starts by forgetting the temporary texts, so none of them can be an input.
internal spec fn Machine.can_take(self, word: Int, kind: Kind) -> Bool {
  lasts(word, kind, @objects.size)
}

internal spec fn Machine.can_read(self, texts: Texts) -> Bool { @temporaries.agrees_with(texts) }

// Every word that could be an input still can.
internal spec fn Machine.keeps_words(self, before: Machine) -> Bool {
  @objects.size >= before.objects.size and @linked_objects == before.linked_objects
}

internal spec fn Machine.has_linked(self, routine: Linked) -> Bool {
  routine.typing.objects <= @linked_objects
}

internal spec fn Machine.keeps_links(self, before: Machine) -> Bool {
  @linked_objects >= before.linked_objects
}

internal spec fn Linked.input(self, at: Int) -> Int { @registers.get(at) else 0 }

// The routine was linked here, and each of its inputs is a word of the right kind.
internal spec fn Machine.can_run(self, routine: Linked) -> Bool {
  @has_linked(routine) and every at, kind in routine.inputs { @can_take(routine.input(at), kind) }
}

// Only its registers and its memo may differ.
internal spec fn Linked.is_same_routine(self, other: Linked) -> Bool {
  @inputs == other.inputs and @kind == other.kind and @typing.objects == other.typing.objects
}
