// The texts that slots refer to by number. Each counts its holders, so that objects can share one,
// and it's freed when its last holder lets go. A literal is never freed, and so needs no count.

type Entry { text: Text, holders: Int }

// A text's number is twice its position in `entries`, plus one if it's counted.
internal type Texts {
  entries: List<Entry> = [],
  vacant: List<Int> = [],
  literals: Map<Text, Int> = Map(),
}

internal fn Texts.new() -> Texts { Texts {} }

internal inline fn is_counted(id: Int) -> Bool { id & 1 == 1 }

// Stores a text, with the caller as its one holder.
internal fn Texts.add(edit self, take text: Text) -> Int {
  entry = Entry { text, holders: 1 }
  if @vacant.pop() is some(id) {
    @entries[id >> 1] = entry
    return id
  }

  @entries.push(entry)
  @entries.size * 2 - 1
}

// Returns the number of a text from a routine's code. It's stored once.
internal fn Texts.literal(edit self, text: Str) -> Int {
  if @literals.get(text) is some(id) { return id }
  id = @add(text) - 1
  @literals[text] = id
  id
}

internal fn Texts.get(self, id: Int) -> Str {
  require @entries[id >> 1].holders > 0

  @entries[id >> 1].text
}

internal inline fn Texts.retain(edit self, id: Int) {
  if is_counted(id) { @entries[id >> 1].holders += 1 }
}

internal fn Texts.release(edit self, id: Int) {
  if not is_counted(id) { return }
  edit entry = @entries[id >> 1]
  if entry.holders == 0 { panic("a text was released twice") }
  entry.holders -= 1
  if entry.holders == 0 {
    entry.text = ""
    @vacant.push(id)
  }
}

// The number of texts that something still holds, apart from literals.
internal fn Texts.size(self) -> Int { @entries.size - @vacant.size - @literals.size }
