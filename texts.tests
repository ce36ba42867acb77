test "a text lasts until its last holder lets go, and then one of a like size takes its place" {
  var texts = Texts()
  goblin = texts.add("Goblin")
  texts.retain(goblin)
  texts.release(goblin)
  troll = texts.add("Troll")
  expect texts.get(goblin) == "Goblin" and texts.get(troll) == "Troll"

  texts.release(goblin)
  expect texts.size == 1
  expect texts.add("Ghoul") == goblin
  expect texts.get(goblin) == "Ghoul"
}

test "texts of any size keep their bytes while others come and go" (changes: List<(u8, u8)>) {
  var texts = Texts(), held = List<(Int, Text)>()
  for at, (size, choice) in changes {
    if choice % 3 == 0 and not held.is_empty() {
      texts.release(held.swap_remove(choice % held.size).0)
    } else if choice % 16 == 1 {
      moves = texts.compact()
      for edit holder in held { holder.0 = moves.new_number(holder.0) }
      expect texts.counted.blocks.size == held.sum(((id, _)) => texts.counted.size_at(block_of(id)))
    } else {
      text = "{at % 10}".repeat(size % 70)
      held.push((texts.add(text), text))
    }
  }

  expect texts.size == held.size and held.all(((id, text)) => texts.get(id) == text)
  for (id, _) in held { texts.release(id) }
  expect texts.counted.long.all(text => text.is_empty())
}

expect Texts().get(blank_text) == ""
