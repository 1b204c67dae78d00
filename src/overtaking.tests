import ./rider { Bike }
import ./samples { cruiser, eastward, straight }

// A rider at 6 m/s is 4.1 m behind one at 4 m/s, and both are against the right edge. The pass
// takes 9.5 s, in which the overtaker covers 57 m.
fn pass_among(
  strangers: [Rider],
  course: Course,
  bike: Bike = :ordinary,
  stop: Millimeters? = none,
) -> Intent? {
  edge = course.room(0, 0).right
  rider = cruiser(0, 0, edge, 600, bike)
  begin(rider, [rider, cruiser(1, 6000, edge, 400)] + strangers, stop, course)
}

fn is_wide_enough(width: F64, bike: Bike) -> Bool {
  pass_among([], Course.new(straight(200.0, width)), bike) is not none
}

test is_wide_enough {
  1.598, :ordinary => false
  1.6, :ordinary   => true
  1.898, :cargo    => false
  1.9, :cargo      => true
}

fn passes_despite(front: Millimeters, speed: Speed) -> Bool {
  pass_among([cruiser(2, front, 200, speed)], Course.new(straight(200.0, 2.0))) is not none
}

test passes_despite {
  -10_000, 600 => true
  -10_000, 700 => false
  -30_000, 700 => true
  0, 600       => false
  15_000, 600  => true
  15_000, 400  => false
  59_899, 0    => false
  59_900, 0    => true
}

test "nobody begins a pass that a narrowing or a red light would cut short" {
  (distance, lasts) = each((50, false), (60, true))
  x = F64(distance)
  narrowing = Course.new(eastward([(0.0, 0.0, 2.0), (x, 0.0, 2.0), (x + 1.0, 0.0, 1.2)]))
  expect (pass_among([], narrowing) is not none) == lasts
  expect (pass_among([], Course.new(straight(200.0, 2.0)), stop: distance * 1000) is not none)
    == lasts
}

test "a gap that someone else is steering into is taken" {
  course = Course.new(straight(200.0, 2.0))
  follower = cruiser(2, -10_000, -1000, 700)
  expect pass_among([follower], course) is not none
  expect pass_among([Rider { ..follower, intent: Intent { line: 0 } }], course) is none
}
