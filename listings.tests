test "a text is listed once, whether it's pushed, names a field or is the `otherwise`" {
  listing = Listing(Routine([:push(:text("a")), :field("b"), :field("a"), :join], :text("b")))
  expect listing.texts == ["a", "b"]
  expect listing.code == [:push(:text(0)), :field(1), :field(0), :other(:join)]
  expect listing.otherwise == :text(1)
}

fn of_float(number: F64) -> Listing { Listing(Routine.constant(:float(number))) }

test "floats are compared by their bits" {
  expect of_float(0.0) != of_float(-0.0)
  expect of_float(0.0 / 0.0) == of_float(F64.infinity() * 0.0)
}
