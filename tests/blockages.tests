// A crossing is reported as blocked when a queue stands on it, and not otherwise.

import ../junction { CrossingTotals, CyclePath, Junction }
import ../src/blockage { Blockage }
import ../src/samples { eastward }
import ./scenes { is_near, path_between, signal_at, signaled }

// Has riders queue in single file at a light, with another path 5 m before the stop line.
fn junction_with_queue(riders: Size) -> Junction {
  var junction = Junction.new([path_between((34.0, -20.0), (34.0, 20.0), 1), signaled(1.0, 200)])
  for _ in 0..riders { _ = junction.add_rider(1, :ordinary, 5.0) }
  junction
}

test "a queue that fits the waiting area blocks nothing" {
  var junction = junction_with_queue(2)
  expect junction.advance(600).blockages.is_empty()
  expect junction.crossing_totals()[0] is CrossingTotals { blockages: 0, blocked_time: 0, .. }
}

test "one rider too many blocks the other path until the light turns green" {
  var junction = junction_with_queue(3)
  _ = junction.advance(150)
  _ = junction.add_rider(0, :ordinary, 5.0)

  red = junction.advance(149)
  expect red.blockages
    is [Blockage { crossing: 0, queuing_path: 1, blocked_path: 0, until: none, .. }]
  expect red.positions[0].speed == 0.0 and is_near(red.positions[0].y, -0.95)

  green = junction.advance(300)
  until = green.blockages[0].until else panic("the queue has left")
  expect green.blockages == [Blockage { ..red.blockages[0], until }] and 300 < until < 340
  expect green.positions.is_empty() and junction.advance(1).blockages.is_empty()

  totals = junction.crossing_totals()[0]
  expect totals.paths == (0, 1) and is_near(totals.x, 34.0) and is_near(totals.y, 0.5)
  expect totals.blockages == 1 and totals.blocked_time == until - red.blockages[0].since
}

test "a rider who stands across the mouth of a side path blocks it" {
  outline = eastward([(-20.0, 0.0, 2.0), (1.5, 0.0, 2.0), (20.0, 0.0, 2.0)])
  signal = signal_at(1, 600, 900, cycle: 900)
  var junction = Junction.new([
    CyclePath { outline, signals: [signal], priority: 1 },
    path_between((0.0, -20.0), (0.0, 0.0)),
  ])

  _ = junction.add_rider(0, :ordinary, 5.0)
  expect junction.advance(900).blockages is [Blockage { queuing_path: 0, blocked_path: 1, .. }]
  expect junction.crossing_totals()[0].blockages == 1
}

test "a rider at a stop line on the very edge of another path doesn't block it" {
  x = each(40.96, 40.97, 40.98, 40.99, 41.0, 41.01)
  var junction = Junction.new([signaled(2.0, 100), path_between((x, -20.0), (x, 20.0))])
  _ = junction.add_rider(0, :ordinary, 5.0)
  expect junction.advance(600).blockages.is_empty()
}
