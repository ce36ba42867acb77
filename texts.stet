// The texts that slots refer to by number. Each counts its holders, so that a million objects can
// share one default, and a text is freed when its last holder lets go.

type Entry { text: Text, holders: Int }

internal type Texts {
  entries: List<Entry> = [],
  vacant: List<Int> = [],
  literals: Map<Text, Int> = Map(),
}

internal fn Texts.new() -> Texts { Texts {} }

// Stores a text, with the caller as its one holder.
internal fn Texts.add(edit self, take text: Text) -> Int {
  entry = Entry { text, holders: 1 }
  if @vacant.pop() is some(id) {
    @entries[id] = entry
    return id
  }

  @entries.push(entry)
  @entries.size - 1
}

// Returns the number of a text from a routine's code. It's stored once, and never freed.
internal fn Texts.literal(edit self, text: Str) -> Int {
  if @literals.get(text) is some(id) { return id }
  id = @add(text)
  @literals[text] = id
  id
}

internal fn Texts.get(self, id: Int) -> Str {
  require @entries[id].holders > 0

  @entries[id].text
}

internal fn Texts.retain(edit self, id: Int) {
  require @entries[id].holders > 0

  @entries[id].holders += 1
}

internal fn Texts.release(edit self, id: Int) {
  require @entries[id].holders > 0

  edit entry = @entries[id]
  entry.holders -= 1
  if entry.holders == 0 {
    entry.text = ""
    @vacant.push(id)
  }
}

// The number of texts that something still holds, apart from literals.
internal fn Texts.size(self) -> Int { @entries.size - @vacant.size - @literals.size }
