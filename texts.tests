test "a text lasts until its last holder lets go, and then its number is used again" {
  var texts = Texts()
  goblin = texts.add("Goblin")
  texts.retain(goblin)
  texts.release(goblin)
  troll = texts.add("Troll")
  expect texts.get(goblin) == "Goblin" and texts.get(troll) == "Troll"

  texts.release(goblin)
  expect texts.size() == 1
  expect texts.add("Imp") == goblin
  expect texts.get(goblin) == "Imp"
}
