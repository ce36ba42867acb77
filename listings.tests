test "each constant and each field's name is listed once" {
  code: List<Op> = [:push(:text("a")), :field("x"), :push(:int(1)), :field("x"), :join]
  listing = Listing(Routine(code, :text("a")))
  expect listing.constants == [:text("a"), :int(1)] and listing.names == ["x"]
  expect listing.code == [:push(0), :field(0), :push(1), :field(0), :apply(:join)]
  expect listing.otherwise == 0
}

fn of_float(number: F64) -> Listing { Listing(Routine.constant(:float(number))) }

test "floats are compared by their bits" {
  expect of_float(0.0) != of_float(-0.0)
  expect of_float(0.0 / 0.0) == of_float(F64.infinity() * 0.0)
}
