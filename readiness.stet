// One word that tells a read or a write whether it can go straight to its slot.

// It has no bits if the object's layout is outdated, and otherwise has `current_bit`, and those of
// the columns that need no more work.
internal type Readiness { internal readonly bits: u64 }

const current_bit: u64 = 1 << 63

// Each of a class's first 63 columns has a bit. The rest take a slower way.
internal fn bit_of(column: Size) -> u64 {
  if column < 63 { 1 << column } else { 0 }
}

internal inline fn Readiness.outdated() -> Readiness { Readiness { bits: 0 } }

internal inline fn Readiness.current() -> Readiness { Readiness { bits: current_bit } }

internal inline fn Readiness.is_outdated(self) -> Bool { @bits == 0 }

internal inline fn Readiness.has(self, bit: u64) -> Bool { @bits & bit != 0 }

internal inline fn Readiness.add(edit self, bit: u64) { @bits |= bit }
