test "texts are shared, counted and lasting after a load as they were before" {
  var before = Texts()
  constant = before.add_lasting("Peasant")
  shared = before.add("Goblin")
  before.retain(shared)
  slots = [shared, constant, before.add_lasting("3 miles"), before.add("Ann"), shared]
  var saver = TextSaver([constant])
  codes = slots.map(id => saver.code_of(id, before))
  expect saver.saved == SavedTexts { lasting: ["3 miles"], counted: ["Goblin", "Ann"] }

  var after = Texts()
  linked = after.add_lasting("Peasant")
  loader = TextLoader(saver.saved, [linked], edit after)
  ids = codes.filter_map(code => loader.hold(code, edit after))
  loader.finish(edit after)
  expect ids.map(id => copy after.get(id)) == ["Goblin", "Peasant", "3 miles", "Ann", "Goblin"]
  expect ids[0] == ids[4] and ids[1] == linked and not is_counted(ids[2])

  for id in ids { after.release(id) }
  expect after.size == 0
}

test "a code that leads to no text is refused" {
  var texts = Texts()
  loader = TextLoader(SavedTexts { counted: ["Ann"] }, [], edit texts)
  code = each(-1, 1, 2, 4, 7, Int.min_value(), Int.max_value())
  expect loader.hold(code, edit texts) fails BadSave.damaged
}
