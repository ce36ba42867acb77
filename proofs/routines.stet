// The words that a Program's claims are written in.
part of routines

// The kinds on the stack around one instruction.
internal spec data Effect { before: List<Kind>, after: List<Kind> }

internal spec fn stack_at(effects: [Effect], at: Int, result: Kind) -> [Kind] {
  if effects.get(at) is some(effect) { effect.before } else { [result] }
}

// Any word will do for a number, but a text's or a reference's has to lead somewhere.
internal spec fn is_number(kind: Kind) -> Bool { kind is not :text | :object }

internal spec fn serves_as(kind: Kind, wanted: Kind) -> Bool { is_number(wanted) or kind == wanted }

// The kinds of an instruction's left operand, its right one and its result, with :int for any
// number.
internal spec fn Opcode.signature(self) -> (Kind, Kind, Kind) {
  match self {
    :equal_text => (:text, :text, :int)
    :join_text => (:text, :text, :text)
    :text_to_int | :text_to_float => (:text, :int, :int)
    :int_to_text | :float_to_text | :bool_to_text => (:int, :int, :text)
    :equal_object => (:object, :object, :int)
    else => (:int, :int, :int)
  }
}

internal spec fn pushes(step: Instruction, kind: Kind, literals: [Value], inputs: [Kind]) -> Bool {
  match step.opcode {
    :word => is_number(kind)
    :literal => literals.get(step.operand) is some(literal) and literal.kind() == kind
    :input => inputs.get(step.operand) == kind
    else => false
  }
}

internal spec fn is_sound(
  step: Instruction,
  effect: Effect,
  literals: [Value],
  inputs: [Kind],
) -> Bool {
  Effect { before, after } = effect
  at = step.at
  keeps_rest = at <= before.size
    and at <= after.size
    and every below in 0..at { after[below] == before[below] }
  (left, right, result) = step.opcode.signature()
  keeps_rest and match step.opcode {
    :word | :literal | :input =>
      before.size == at and after.size == at + 1 and pushes(step, after[at], literals, inputs)
    :jump | :jump_unless =>
      before.size <= at + 1 and is_number(before.get(at) else :int) and after.size == at
    :move => false
    else => at < before.size <= at + 2
      and after.size == at + 1
      and serves_as(before[at], left)
      and serves_as(before.get(at + 1) else :int, right)
      and serves_as(result, after[at])
  }
}
