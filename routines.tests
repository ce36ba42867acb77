// Checks code that should give an int, and that can see an int field named "level".
fn flaw_of(code: [Op], input: Kind?) -> Flawed? {
  _ = compile(Listing(Routine(code, :int(0))), input, name => {
    if name == "level" { Readable { column: 3, kind: :int } } else { none }
  }) catch flawed {
    return flawed
  }

  none
}

fn flawed(at: Size, flaw: Flaw) -> Flawed { Flawed { at, flaw } }

test "sound code is accepted" {
  expect flaw_of([:field("level"), :push(:int(10)), :multiply], none) is none
  expect flaw_of([:input, :round, :to_int], :float) is none
  expect flaw_of([:input, :skip_unless(2), :push(:int(1)), :skip(1), :push(:int(2))], :bool) is none
}

test "code can only read what it's given" {
  expect flaw_of([:input], none) == flawed(0, :no_input)
  expect flaw_of([:field("mana")], none) == flawed(0, :no_such_field)
}

test "each op needs its operands" {
  expect flaw_of([:input, :add], :int) == flawed(1, :too_few_operands)
  expect flaw_of([:skip_unless(0)], none) == flawed(0, :too_few_operands)
  expect flaw_of([:input, :push(:int(1)), :add], :float) == flawed(2, :wrong_operands)
  expect flaw_of([:input, :skip_unless(0), :input], :int) == flawed(1, :wrong_operands)
}

test "a reference can't be turned into a number" {
  expect flaw_of([:input, :to_int], :object) == flawed(1, :wrong_operands)
}

test "code can't loop, or jump out of itself" {
  count = each(-1, -2, 1, Int.max_value(), Int.min_value())
  expect flaw_of([:input, :skip(count)], :int) == flawed(1, :skips_outside)
}

test "every op has to be reached, with one stack" {
  expect flaw_of([:skip(1), :input, :input], :int) == flawed(1, :unreachable)
  expect flaw_of([:input, :skip_unless(1), :push(:int(1))], :bool) == flawed(3, :branches_differ)
  expect flaw_of([:input, :skip_unless(2), :push(:int(1)), :skip(0)], :bool)
    == flawed(4, :branches_differ)
}

test "code has to leave one value of its kind" {
  expect flaw_of([], none) == flawed(0, :wrong_result)
  expect flaw_of([:input, :input], :int) == flawed(2, :wrong_result)
  expect flaw_of([:input], :float) == flawed(1, :wrong_result)
}
