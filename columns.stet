// The columns of a class, and how each is worked out from others.
import ./routines { Program }
import ./values { Kind }

// A column is what one slot of an object holds. It's known by its position in `Schema.columns`, and
// only depends on columns that come before it.
//
// A retype doesn't replace a field's column, but gives it a child. So a field is a tree of columns,
// of which one at most is live. `root` is the field's first column, and stands for the field.
internal data Column { root: Size, kind: Kind, origin: Origin }

internal type Origin = first(Program) | retype(Retype)

internal data Retype { parent: Size, forward: Program, back: Program }

// The columns that this one is worked out from.
internal fn Column.sources(self) -> List<Size> {
  claim every column: Size { result.has(column) == @reads(column) }

  match @origin {
    :first(program) => program.loads
    :retype(retype) => [retype.parent]
  }
}

// The routine that works it out from those.
internal fn Column.forward(self) -> read Program {
  match @origin {
    :first(program) => program
    :retype(retype) => retype.forward
  }
}

internal fn Column.parent(self) -> Size? {
  if @origin is :retype(retype) { retype.parent } else { none }
}

internal spec fn Column.reads(self, column: Int) -> Bool {
  match @origin {
    :first(program) => any load in program.loads { load == column }
    :retype(retype) => retype.parent == column
  }
}

// The column that takes this one's place in a reset, which is the nearest kept one at or above it.
// Returns none if the whole field is forgotten.
internal fn heir_of(column: Size, columns: [Column], kept: [Bool]) -> Size? {
  var heir = column
  while not kept[heir] { heir = try columns[heir].parent() }
  heir
}
