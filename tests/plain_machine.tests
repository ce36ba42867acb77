// A slow, plain version of the machine, which runs a modder's ops as they were written, on Values.
import outlive { Op, Routine, Value }

// The routine has to be one that was accepted. Every field that it reads has the same value.
pub fn run_plainly(routine: Routine, input: Value, field: Value) -> Value {
  var stack = List<Value>(), next = 0
  while routine.code.get(next) is some(op) {
    next += 1
    match op {
      :push(value) => stack.push(value)
      :input => stack.push(input)
      :field(_) => stack.push(field)
      :skip(count) => next += count
      :skip_unless(count) => if pop(edit stack) == :bool(false) { next += count }
      :invert | :round | :to_int | :to_float | :to_text => {
        answer = with_one(op, pop(edit stack)) else return routine.otherwise
        stack.push(answer)
      }
      else => {
        right = pop(edit stack)
        answer = with_two(op, pop(edit stack), right) else return routine.otherwise
        stack.push(answer)
      }
    }
  }

  pop(edit stack)
}

fn pop(edit stack: List<Value>) -> Value { stack.pop() else panic("the stack is empty") }

fn with_one(op: Op, value: Value) -> Value? {
  match (op, value) {
    (:invert, :bool(truth)) => :bool(not truth)
    (:round, :float(number)) => finite(number.round())
    (:to_int, :float(number)) => :int(try number.to_int())
    (:to_int, :bool(truth)) => :int(Int(truth))
    (:to_int, :text(text)) => :int(try text.to_int())
    (:to_float, :int(number)) => :float(F64(number))
    (:to_float, :text(text)) => :float(try text.to_float())
    (:to_text, :int(number)) => :text("{number}")
    (:to_text, :float(number)) => :text("{number}")
    (:to_text, :bool(truth)) => :text("{truth}")
    else => panic("the operand is of the wrong kind")
  }
}

fn with_two(op: Op, left: Value, right: Value) -> Value? {
  match (op, left, right) {
    (:equal, _, _) => :bool(left == right)
    (:join, :text(a), :text(b)) => if a.size + b.size <= 65_536 { :text(a + b) } else { none }
    (:add, :int(a), :int(b)) => :int(try a.checked_add(b))
    (:subtract, :int(a), :int(b)) => :int(try a.checked_sub(b))
    (:multiply, :int(a), :int(b)) => :int(try a.checked_mul(b))
    (:divide, :int(a), :int(b)) => :int(try a.checked_div(b))
    (:remainder, :int(a), :int(b)) => if b == 0 { none } else { :int(Int(i128(a) % i128(b))) }
    (:min, :int(a), :int(b)) => :int(min(a, b))
    (:max, :int(a), :int(b)) => :int(max(a, b))
    (:less, :int(a), :int(b)) => :bool(a < b)
    (:add, :float(a), :float(b)) => finite(a + b)
    (:subtract, :float(a), :float(b)) => finite(a - b)
    (:multiply, :float(a), :float(b)) => finite(a * b)
    (:divide, :float(a), :float(b)) => finite(a / b)
    (:min, :float(a), :float(b)) => :float(if b < a { b } else { a })
    (:max, :float(a), :float(b)) => :float(if b > a { b } else { a })
    (:less, :float(a), :float(b)) => :bool(a < b)
    else => panic("the operands are of the wrong kind")
  }
}

fn finite(number: F64) -> Value? {
  if number.is_finite() { :float(number) } else { none }
}
