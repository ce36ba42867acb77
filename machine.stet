// Runs checked routines on packed values.
import ./routines { Instruction, Program }
import ./texts { Texts }
import ./values { Object, pack_float, unpack_float }

// A Program that's ready to run. Its literals are words, and its loads name its inputs.
internal type Linked { code: List<Instruction>, otherwise: Int, depth: Size }

// Returns the result if the code does nothing but push it.
internal fn Linked.constant(self) -> Int? {
  if @code is [only] and only.opcode == :word { only.operand } else { none }
}

// Each value is one word. A text's is its number, and a reference's is its position in `objects`.
internal type Machine {
  stack: List<Int> = [],
  temporaries: List<Int> = [],
  // The references in linked code come first, and stay. The rest are temporary.
  objects: List<Object?> = [none],
  linked_objects: Size = 1,
}

internal fn Machine.new() -> Machine { Machine {} }

// The routine's inputs will be the columns in `loads`, or else the one value that it converts.
internal fn Machine.link(edit self, program: Program, loads: [Size], edit texts: Texts) -> Linked {
  literals = program.literals.map(value => match value {
    :text(text) => texts.literal(text)
    :object(object) => @hold(object)
    else => panic("a number is its own word")
  })

  @linked_objects = @objects.size
  linked = (program.code + [program.otherwise]).map(step => match step.opcode {
    :literal => Instruction { ..step, opcode: :word, operand: literals[step.operand] }
    :load => Instruction { ..step, operand: loads.find(step.operand) else panic("no such input") }
    else => step
  })

  size = program.code.size
  Linked { code: linked[..size], otherwise: linked[size].operand, depth: program.depth }
}

// Returns a word for a reference, which is good until `release_temporaries`.
internal fn Machine.hold(edit self, object: Object?) -> Int {
  if object is none { return 0 }
  @objects.push(object)
  @objects.size - 1
}

internal fn Machine.object(self, word: Int) -> Object? { @objects[word] }

// If the result is a text, the caller has to retain it before `release_temporaries`.
internal fn Machine.run(edit self, routine: Linked, inputs: [Int], edit texts: Texts) -> Int {
  // The extra item lets every op read a right operand, whether or not it has one.
  if @stack.size < routine.depth + 2 { @stack.grow_to(routine.depth + 2, 0) }
  var next = 0
  while next < routine.code.size {
    Instruction { opcode, at, operand } = routine.code[next]
    next += 1
    left = @stack[at]
    right = @stack[at + 1]
    answer: Int? = match opcode {
      :word => operand
      :literal => panic("linking replaces every literal")
      :input | :load => inputs[operand]
      :add_int => left.checked_add(right)
      :subtract_int => left.checked_sub(right)
      :multiply_int => left.checked_mul(right)
      :divide_int => left.checked_div(right)
      :remainder_int => remainder(left, right)
      :min_int => min(left, right)
      :max_int => max(left, right)
      :less_int => Int(left < right)
      :equal_word => Int(left == right)
      :add_float => finite(unpack_float(left) + unpack_float(right))
      :subtract_float => finite(unpack_float(left) - unpack_float(right))
      :multiply_float => finite(unpack_float(left) * unpack_float(right))
      :divide_float => finite(unpack_float(left) / unpack_float(right))
      :min_float => if unpack_float(right) < unpack_float(left) { right } else { left }
      :max_float => if unpack_float(right) > unpack_float(left) { right } else { left }
      :less_float => Int(unpack_float(left) < unpack_float(right))
      :equal_float => Int(unpack_float(left) == unpack_float(right))
      :round_float => finite(unpack_float(left).round())
      :equal_text => Int(texts.get(left) == texts.get(right))
      :equal_object => Int(@objects[left] == @objects[right])
      :join_text => @temporary(texts.get(left) + texts.get(right), edit texts)
      :invert_bool => Int(left == 0)
      :int_to_float => pack_float(F64(left))
      :int_to_text => @temporary("{left}", edit texts)
      :float_to_int => unpack_float(left).to_int()
      :float_to_text => @temporary("{unpack_float(left)}", edit texts)
      :bool_to_int => left
      :bool_to_text => @temporary("{left != 0}", edit texts)
      :text_to_int => texts.get(left).to_int()
      :text_to_float => texts.get(left).to_float().map(pack_float)
      :jump | :jump_unless => {
        if opcode == :jump or left == 0 { next = operand }
        continue
      }
    }

    @stack[at] = answer else return routine.otherwise
  }

  @stack[0]
}

// Frees the texts that routines have made, unless something has retained them.
internal inline fn Machine.release_temporaries(edit self, edit texts: Texts) {
  while @temporaries.pop() is some(id) { texts.release(id) }
  @objects.truncate(@linked_objects)
}

fn Machine.temporary(edit self, take text: Text, edit texts: Texts) -> Int {
  id = texts.add(text)
  @temporaries.push(id)
  id
}

fn finite(number: F64) -> Int? {
  if number.is_finite() { pack_float(number) } else { none }
}

fn remainder(left: Int, right: Int) -> Int? {
  match right {
    0 => none
    -1 => 0  // The lowest Int has this remainder too, though its quotient would overflow.
    else => left % right
  }
}
