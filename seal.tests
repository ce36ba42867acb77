test "a body comes back from its seal" (body: List<u8>) { expect unseal(seal(body)) == body }

test "each way to be bad has its own sentence" {
  var later = seal("a world")
  expect later.starts_with("outlive")
  later[format_at] = each(0, 3)
  expect unseal("This is a shopping list, and not a saved world.") fails BadSave.not_a_save
  expect unseal(later) fails BadSave.unknown_format
  expect unseal(seal("a world") + [0]) fails BadSave.damaged
  expect BadSave.all.map(bad => "{bad}") == [
    "this isn't a saved world",
    "the save is in a format that this version doesn't know",
    "the save is damaged",
    "the save is past a limit on what a world can declare",
  ]
}

test "a save isn't taken for one of an earlier format when that byte is changed" {
  var save = seal("a world")
  save[format_at] = 1
  expect unseal(save) fails BadSave.damaged
}
