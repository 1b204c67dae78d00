// How riders come on, and how they're shown.

import math { pi }
import ../junction { CyclePath, Junction, PathTotals }
import ../src/demand { Mix }
import ../src/rider { Bike }
import ../src/samples { section, straight }
import ./scenes { is_near }

test "a rider is reported on the caller's plan, until they leave it" {
  northward = [section(8.0, 20.0, 10.0, 20.0), section(8.0, 70.0, 10.0, 70.0)]
  var junction = Junction.new([CyclePath { outline: northward }])
  id = junction.add_rider(0, :cargo, 4.0)

  frame = junction.advance(50)
  expect frame.time == 50 and frame.positions.size == 1
  seen = frame.positions[0]
  expect seen.rider == id and seen.bike == :cargo and seen.speed == 4.0
  expect is_near(seen.x, 9.4) and is_near(seen.y, 38.7) and is_near(seen.heading, pi / 2.0)

  expect junction.advance(100).positions.is_empty()
  expect junction.path_totals()[0].finished == 1
}

test "riders who find no room wait outside, and get on in the order that they came" {
  var junction = Junction.new([CyclePath { outline: straight(200.0, 1.0) }])
  for _ in 0..10 { _ = junction.add_rider(0, :ordinary, 5.0) }
  _ = junction.advance(1)
  expect junction.path_totals()[0] is PathTotals { outside: 9, riding: 1, finished: 0, .. }

  positions = junction.advance(200).positions
  expect positions.sorted_by(seen => -seen.x).map(seen => seen.rider)
    == [0, 1, 2, 3, 4, 5, 6, 7, 8, 9]
}

fn bikes_after_a_minute(width: F64) -> List<Bike> {
  mix = Mix { ordinary: 600.0, electric: 300.0, cargo: 200.0 }
  var junction = Junction.new([CyclePath { outline: straight(900.0, width), mix }], 5)
  junction.advance(600).positions.map(seen => seen.bike)
}

test "two layouts with the same seed get the same riders" {
  expect bikes_after_a_minute(2.0).size > 10
  expect bikes_after_a_minute(2.0) == bikes_after_a_minute(4.0)
}
