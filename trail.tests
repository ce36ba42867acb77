import random

// Visits each object, and returns how many of the spots had been predicted `lead` spots before.
fn Trail.run_frame(edit self, objects: [u32]) -> Int {
  var predictions = List<u32>()
  for at, object in objects {
    @arrive(objects[max(at - 1, 0)], object)
    predictions.push(@follow(Spot.at(0, 0, object)).cell)
  }

  List.filled_by(objects.size - lead, at => predictions[at] == objects[at + lead]).count(hit => hit)
}

fn trail_for(objects: Int) -> Trail {
  var trail = Trail()
  for count in 1..=objects { trail.fit(count) }
  trail
}

test "a frame that repeats the last one is predicted, even if it outgrows the ring" {
  var trail = trail_for(min_objects), rng = random.new(1)
  for _ in 0..2 {
    objects = List.filled_by(5000, _ => u32(rng.below(1_000_000)))
    expect trail.run_frame(objects) < 10
    _ = trail.run_frame(objects)
    expect trail.run_frame(objects) > 4500
  }
}

test "a trail stays in proportion to its world" {
  expect not trail_for(min_objects - 1).is_kept()
  var trail = trail_for(min_objects), rng = random.new(1)
  objects = List.filled_by(5 * min_objects, _ => u32(rng.below(1_000_000)))
  for _ in 0..3 { _ = trail.run_frame(objects) }
  expect trail.spots.size <= 4 * min_objects
}

test "the count of steps can wrap around" {
  var trail = trail_for(min_objects), rng = random.new(1)
  trail.step = 0xffff_ffff - 1200
  objects = List.filled_by(900, _ => u32(rng.below(1_000_000)))
  _ = trail.run_frame(objects)
  expect trail.run_frame(objects) > 600
}
