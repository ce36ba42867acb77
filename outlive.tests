// These look inside a World. The tests of what its users see are in tests/.

test "a text is freed when it's overwritten, and when its object is removed" {
  var world = World()
  sign = world.define("Sign", [("words", :text("Keep out"))])
  words = world.field(sign, "words") else panic("no field")
  gate = world.spawn(sign)
  for count in 0..5 { world.set_text(gate, words, "{count} days without a dragon") }
  expect world.texts.size() == 1
  expect world.remove(gate)
  expect world.texts.size() == 0
}
