// Predicts which cells scripts will need next, so that they can be fetched from memory ahead of
// time. In a large world a script would otherwise spend most of its time waiting for them.
//
// A game tends to visit the same objects in the same order, frame after frame. So the trail records
// the spots that are visited, and notices when it has been here before. What came a little later
// that time is the prediction. It's only a hint, so a wrong one costs nothing but time.

// A cell in a class's table, or in one of its columns' pages.
internal data Spot { class: u16, pages: u16, cell: u32 }

// A spot is only a hint, so it's allowed to be wrong where a number doesn't fit.
internal inline fn Spot.at(class: u32, pages: Int, cell: Int) -> Spot {
  Spot { class: u16.wrap(class), pages: u16.wrap(pages), cell: u32.wrap(cell) }
}

// A pair of objects that were visited one after the other, and when. About one pair in 64 is a
// landmark. A single object wouldn't do, since it may come up several times in a frame.
data Landmark { key: u32 = 0, step: u32 = 0 }

// How many spots ahead a prediction is. That's a few times as long as a fetch takes.
const lead = 24

// A smaller world stays in the processor's caches, and keeps no trail.
const min_objects = 1 << 16

internal type Trail {
  // A ring of the latest spots. Its size is a power of two, and `mask` is one less.
  spots: List<Spot> = [],
  mask: u32 = 0,
  // The number of spots so far. It wraps around, as the ring does.
  step: u32 = 0,
  // How far back the prediction is. At 0 a spot predicts itself, which fetches nothing new.
  lag: u32 = 0,
  landmarks: List<Landmark> = [],
  // How many landmarks in a row were new.
  misses: Int = 0,
  // The number of steps between the two sightings of the last landmark that wasn't.
  period: u32 = 0,
}

internal fn Trail.new() -> Trail { Trail {} }

// Keeps the trail in proportion to a world that's growing.
internal inline fn Trail.fit(edit self, objects: Int) {
  if objects < max(min_objects, @landmarks.size * 64) { return }
  @landmarks = List.filled(max(min_objects / 32, @landmarks.size * 2), Landmark {})
  if @spots.is_empty() { @resize(1024) }
}

fn Trail.resize(edit self, size: Int) {
  @spots.grow_to(size, Spot.at(0, 0, 0))
  @mask = u32(size - 1)
}

internal inline fn Trail.is_kept(self) -> Bool { @mask != 0 }

internal inline fn Trail.is_lost(self) -> Bool { @lag == 0 }

internal inline fn Trail.record(edit self, spot: Spot) {
  @spots[@step & @mask] = spot
  @step +%= 1
}

// Records a spot, and returns the one that's likely to be needed soon.
internal inline fn Trail.follow(edit self, spot: Spot) -> Spot {
  ahead = @step -% @lag
  @record(spot)
  @spots[ahead & @mask]
}

// Says that scripts have moved on from one object to another.
internal inline fn Trail.arrive(edit self, from: u64, to: u64) {
  hash = (from.rotate_left(16) +% to) *% 0x9e37_79b9_7f4a_7c15
  if hash >> 58 == 0 { @take_bearings(hash) }
}

fn Trail.take_bearings(edit self, hash: u64) {
  here = Landmark { key: u32.wrap(hash), step: @step }
  seen = replace(edit @landmarks[Int(hash >> 30) & (@landmarks.size - 1)], here)
  if seen.key != here.key {
    // One new landmark may only mean that two of them share a place in the list.
    @misses += 1
    if @misses >= 3 { @lag = 0 }
    return
  }

  period = here.step -% seen.step
  is_steady = (Int(period) - @period).abs() < 64
  @period = period
  @misses = 0
  if period <= @mask {
    // A pair may come up twice in a frame too, so a prediction isn't given up for one odd period.
    if is_steady or @lag == 0 {
      @lag = if period > lead { period - lead } else { 0 }
    }
  } else if is_steady and period <= min(@landmarks.size * 128, 1 << 31) {
    @resize(1 << period.bit_width())
  }
}
