// How stopping riders fill the room before a light, and how they leave it.

import math { pi }
import ../junction { CyclePath, Junction, Position }
import ../src/network { Branch }
import ../src/samples { around_bend, eastward, narrowing_turn, with_bay }
import ./scenes { checked_step, half_extent, ride_out, signal_at, signaled, with_light }

// Has twelve riders come up to a red light, and returns where they stand.
fn queue_on(path: CyclePath) -> List<Position> {
  var junction = Junction.new([path])
  for _ in 0..12 {
    _ = junction.add_rider(0, :ordinary, 5.0)
    _ = junction.advance(10)
  }

  junction.advance(179).positions
}

fn front_row(width: F64) -> Size { queue_on(signaled(width, 100)).count(seen => seen.x > 39.0) }

test front_row {
  1.0 => 1
  1.5 => 2
  2.2 => 3
  3.0 => 4
  4.5 => 6
}

test "a bay on either side fills up, though the path is narrow again right after the line" {
  right = each(0.0, -1.5, -3.0)
  left = right + 5.0
  outline = eastward([
    (0.0, 0.0, 2.0),
    (32.0, 0.0, 2.0),
    (33.0, right, left),
    (40.0, right, left),
    (40.5, 0.0, 2.0),
  ])
  standing = queue_on(CyclePath { outline, signals: [signal_at(3, 300, 400)] })
  expect standing.size == 12 and standing.all(seen => seen.x > 33.0)
}

test "a bay fills up at red, and lets nearly as many through a green as the plain path" {
  (width, end, least_in_bay, least_through) =
    each((2.0, 0.5, 6, 24), (6.0, 0.5, 15, 20), (6.0, 3.0, 15, 20), (6.0, 8.0, 15, 20))
  outline = with_bay(-width / 2.0, width / 2.0, start: -80.0, bay_end: end, end: 50.0)
  var junction =
    Junction.new([CyclePath { outline, signals: [signal_at(3, 900, 1050, cycle: 1800)] }])
  for _ in 0..40 { _ = junction.add_rider(0, :ordinary, 5.0) }
  red = junction.advance(899).positions
  expect red.count(seen => seen.speed == 0.0 and seen.x - 0.95 >= -6.5) >= least_in_bay

  green = junction.advance(151)
  left_behind = green.positions.filter(seen => seen.x + 0.95 < 0.0005).map(seen => seen.rider)
  expect 40 - left_behind.size >= least_through
  expect green.missed_greens.map(missed => missed.rider) == left_behind
}

test "a waiting area holds as many if the path is drawn 3 cm to one side just after the line" {
  outline = eastward([(0.0, 0.0, 4.5), (40.0, 0.0, 4.5), (40.01, -0.03, 4.47), (60.0, -0.03, 4.47)])
  expect queue_on(CyclePath { ..signaled(4.5, 100), outline }).count(seen => seen.x > 39.0) == 6
}

// Has twelve riders queue on a 2 m path that's this wide at its stop line. Returns how far from its
// right edge they reach.
fn reach_of_queue(width: F64) -> F64 {
  outline = eastward([(-60.0, 0.0, 2.0), (0.0, 0.0, width), (30.0, 0.0, 2.0)])
  var junction = Junction.new([CyclePath { outline, signals: [signal_at(1, 450, 600)] }], 1)
  for _ in 0..12 { _ = junction.add_rider(0, :ordinary, 5.0) }
  reaches = junction.advance(449).positions.map(seen => seen.y + half_extent(seen, pi / 2.0))
  reaches.max() else panic("they're waiting")
}

test "a queue leaves a single widening of 10 cm unused, and takes one of 15 cm for a bay" {
  expect reach_of_queue(2.1) <= 2.001 and reach_of_queue(2.15) > 2.1
}

test "bikes in a queue on a bend don't stand on top of each other" {
  signal = signal_at(7, 900, 1200, cycle: 1200)
  outline = around_bend(each(1.75, 3.75), 2.5, -50.0, 40.0)
  var junction = Junction.new([CyclePath { outline, signals: [signal] }])
  for _ in 0..20 { _ = junction.add_rider(0, :ordinary, 5.0) }
  _ = ride_out(edit junction, most_overlap: 0.1)
  expect junction.path_totals()[0].finished == 20
}

test "riders wait on the side of a bay that their way leaves from, whichever side they came on" {
  turner = each(0, 1)
  paths: List<CyclePath> = [
    CyclePath { outline: with_bay(-3.0, 3.0) },
    CyclePath { outline: narrowing_turn(-3.0, 3.0) },
  ]
  branch = Branch { path: 1, off: 0, section: 3, share: 0.5 }
  var junction = Junction.with_links(with_light(paths, 0, signal_at(3, 300, 450)), [branch], [])
  for id in 0..10 {
    _ = junction.add_rider_via(0, if id % 2 == turner { [1] } else { [] }, :ordinary, 5.0)
  }

  for seen in junction.advance(300).positions {
    expect seen.x > -6.5 and (seen.y < 0.0) == (seen.rider % 2 == turner)
  }

  for _ in 0..80 { _ = checked_step(edit junction) }
  expect junction.advance(0).positions.all(seen => seen.x > 0.0)
}
