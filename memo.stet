// The short texts that one routine has made, by its inputs. Most objects that meet a mod have the
// same few levels or names, so they can share a text, and the routine needn't run again.
//
// Nothing is ever forgotten, which spares the texts a count. Instead the memo stops growing.

internal const max_entries = 4096

const vacant = -1

data Entry { key: Int = 0, text: Int = vacant }

// An open hash table, which is at most half full. So a search always comes to a vacant entry.
internal type Memo { entries: List<Entry> = [Entry {}], size: Int = 0 }
  claim @entries.size.is_power_of_two() and taken(@entries) <= @size
  claim @size <= max_entries and @size * 2 <= @entries.size

spec fn taken(entries: [Entry]) -> Int { entries.count(entry => entry.text != vacant) }

internal fn Memo.new() -> Memo { Memo {} }

internal inline fn Memo.get(self, key: Int) -> Int? {
  text = @entries[position(@entries, key)].text
  if text == vacant { none } else { text }
}

internal inline fn Memo.is_full(self) -> Bool { @size >= max_entries }

// The key has to be new.
internal fn Memo.add(edit self, key: Int, text: Int) {
  require not @is_full()

  if (@size + 1) * 2 > @entries.size { @entries = doubled(@entries) }
  @entries[position(@entries, key)] = Entry { key, text }
  @size += 1
}

fn doubled(entries: [Entry]) -> List<Entry> {
  proved require entries.size.is_power_of_two() and entries.size <= 2 * max_entries
  claim result.size == 2 * entries.size and taken(result) <= taken(entries)

  var larger = List.filled(entries.size * 2, Entry {})
  for done, entry in entries {
    invariant larger.size == 2 * entries.size and taken(larger) <= taken(entries[..done])

    if entry.text != vacant { larger[position(larger, entry.key)] = entry }
  }

  larger
}

// Returns where a key is, or else where it would go.
inline fn position(entries: [Entry], key: Int) -> Int {
  proved require entries.size.is_power_of_two() and taken(entries) < entries.size
  claim 0 <= result < entries.size
  claim never panics
  claim terminates

  mask = entries.size - 1
  var at = Int((u64.wrap(key) *% 0x9e37_79b9_7f4a_7c15).mul_high(u64(entries.size)))
  spec stop = entries.find_where(entry => entry.text == vacant) else 0
  while entries[at].key != key and entries[at].text != vacant {
    decreases if at <= stop { stop - at } else { stop + entries.size - at }

    at = (at + 1) & mask
  }

  at
}
