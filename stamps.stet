// Tells a world's own classes and fields from another world's, which may have the same positions.
//
// A number for each world wouldn't do, since a world can be copied and the two then go separate
// ways. So a Class or a Field carries a digest of the declarations that led to it.
import sha256 { Sha256 }
import ./listings { Constant, Listing }
import ./mods { Change, Mod }
import ./schema { Schema }

// Half of a SHA-256. Stamps aren't saved, since a load makes the same declarations again.
internal data Stamp { low: u64, high: u64 }

type Digest { hash: Sha256 = Sha256() }

// With a label and a size before each part, no two declarations give the same bytes.
fn Digest.add(edit self, label: Str, part: Str) {
  @hash.add("{label} {part.size} ")
  @hash.add(part)
}

fn Digest.add_stamp(edit self, stamp: Stamp) { @add("stamp", "{stamp}") }

fn Digest.add_constant(edit self, constant: Constant) {
  if constant is :text(text) { @add("text", text) } else { @add("constant", "{constant}") }
}

fn Digest.add_routine(edit self, listing: Listing) {
  Listing { code, otherwise, constants, names } = listing
  @add("routine", "{code} {otherwise}")
  for constant in constants { @add_constant(constant) }
  for name in names { @add("reads", name) }
}

fn Digest.add_change(edit self, change: Change) {
  :add(field, _) | :rename(field, _) | :retype(field, _, _) = change
  @add("field", field)
  match change {
    :add(_, first) => @add_routine(first)
    :rename(_, new_name) => @add("rename", new_name)
    :retype(_, forward, back) => {
      @add_routine(forward)
      @add_routine(back)
    }
  }
}

fn Digest.stamp(self) -> Stamp {
  digest = @hash.digest()
  Stamp { low: digest.load_le64(0), high: digest.load_le64(8) }
}

// Like `Mod.is_same_as`, this ignores the order of the needs and of the classes.
internal fn stamp_of_mod(mod: Mod, stamp_of_need: fn(Str) -> Stamp) -> Stamp {
  var digest = Digest {}
  digest.add("mod", mod.name)
  for need in mod.needed.sorted() { digest.add_stamp(stamp_of_need(need)) }
  for class in mod.changes.keys().sorted() {
    digest.add("class", class)
    for change in mod.changes[class] { digest.add_change(change) }
  }

  digest.stamp()
}

// `latest` covers the class and all the mods that have changed it, in order. Each column has what
// that was when it was declared.
data ClassStamps { class: Stamp, latest: Stamp, columns: List<Stamp> }

internal type Stamps { classes: List<ClassStamps> = [] }

internal fn Stamps.new() -> Stamps { Stamps {} }

internal fn Stamps.add_class(edit self, schema: Schema) {
  var digest = Digest {}
  digest.add("class", "{@classes.size} {schema.name}")
  for (field, start) in schema.starts {
    digest.add("field", field)
    digest.add_constant(start)
  }

  stamp = digest.stamp()
  columns = List.filled(schema.columns.size, stamp)
  @classes.push(ClassStamps { class: stamp, latest: stamp, columns })
}

// Notes a mod that leaves a class with this many columns.
internal fn Stamps.add_mod(edit self, class: u32, mod: Stamp, column_count: Size) {
  edit stamps = @classes[class]
  var digest = Digest {}
  for stamp in [stamps.latest, mod] { digest.add_stamp(stamp) }
  stamps.latest = digest.stamp()
  stamps.columns.grow_to(column_count, stamps.latest)
}

internal inline fn Stamps.of_class(self, class: u32) -> Stamp? { @classes.get(class)?.class }

internal inline fn Stamps.of_column(self, class: u32, column: Size) -> Stamp? {
  (try @classes.get(class)).columns.get(column)
}
