// The short texts that one routine has made, by its inputs. Most objects that meet a mod have the
// same few levels or names, so they can share a text, and the routine needn't run again.
//
// Nothing is ever forgotten, which spares the texts a count. Instead the memo stops growing.

internal const max_entries = 4096

const vacant = -1

data Entry { key: Int = 0, text: Int = vacant }

// An open hash table, which is at most half full.
internal type Memo { entries: List<Entry> = [Entry {}], size: Int = 0 }

internal fn Memo.new() -> Memo { Memo {} }

internal inline fn Memo.get(self, key: Int) -> Int? {
  text = @entries[@position(key)].text
  if text == vacant { none } else { text }
}

internal inline fn Memo.is_full(self) -> Bool { @size >= max_entries }

// The key has to be new.
internal fn Memo.add(edit self, key: Int, text: Int) {
  require not @is_full()

  @size += 1
  if @size * 2 > @entries.size {
    for entry in replace(edit @entries, List.filled(@entries.size * 2, Entry {})) {
      if entry.text != vacant { @entries[@position(entry.key)] = entry }
    }
  }

  @entries[@position(key)] = Entry { key, text }
}

// Returns where a key is, or else where it would go.
inline fn Memo.position(self, key: Int) -> Int {
  mask = @entries.size - 1
  var at = Int((u64.wrap(key) *% 0x9e37_79b9_7f4a_7c15).mul_high(u64(@entries.size)))
  while @entries[at].key != key and @entries[at].text != vacant { at = (at + 1) & mask }
  at
}
