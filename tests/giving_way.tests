// Who goes first where paths cross or join, and that everyone gets a turn.

import ../junction { CyclePath, Junction, Position }
import ../src/demand { Mix }
import ../src/network { Branch, Join }
import ../src/rider { Bike, RiderId }
import ../src/samples { along_axis, between, eastward, quarter_turn, section }
import ./scenes {
  checked_step, overlap, path_between, ride_out, signal_at, signaled, turns, with_light,
}

// Two riders would reach a crossing together. Returns the paths of those who have to slow down.
fn who_slows(paths: [CyclePath]) -> List<Size> {
  var junction = Junction.new(paths)
  for path in 0..2 { _ = junction.add_rider(path, :ordinary, 5.0) }
  var slowed = List<Size>()
  for _ in 0..300 {
    for seen in junction.advance(1).positions {
      if seen.speed < 5.0 { slowed.push_unique(seen.path) }
    }
  }

  expect junction.path_totals().all(totals => totals.finished == 1)
  slowed
}

fn who_gives_way(eastward_priority: Int, northward_priority: Int) -> List<Size> {
  who_slows([
    path_between((-40.0, 0.0), (20.0, 0.0), eastward_priority),
    path_between((0.0, -40.0), (0.0, 20.0), northward_priority),
  ])
}

test who_gives_way {
  1, 0 => [1]
  0, 1 => [0]
  0, 0 => [0]
}

fn who_slows_at_join(main_priority: Int, side_priority: Int) -> List<Size> {
  side = [section(-6.0, -47.0, -4.0, -47.0)] + quarter_turn(:right, (0.0, -5.0), 4.0, heading: 90)
  paths = [
    CyclePath { outline: along_axis([-50.0, 0.0, 50.0]), priority: main_priority },
    CyclePath { outline: side, priority: side_priority },
  ]
  var junction = Junction.with_links(paths, [], [Join { path: 1, onto: 0, section: 1 }])
  var slowed = List<RiderId>()
  for path in 0..2 { _ = junction.add_rider(path, :ordinary, 5.0) }
  for _ in 0..400 {
    positions = junction.advance(1).positions
    if positions is [first, second] { expect overlap(first, second) <= 0.0 }
    for seen in positions {
      if seen.speed < 5.0 { slowed.push_unique(seen.rider) }
    }
  }

  expect turns(junction) == [(1, 0, 2), (0, 1, 0)]
  slowed
}

test who_slows_at_join {
  1, 0 => [1]
  0, 1 => [0]
  0, 0 => [0]
}

test "a rider gives way to an equal who joins their path from the right" {
  outline = [
    section(-1.0, -40.0, 1.0, -40.0),
    section(-1.0, 1.0, 1.0, -1.0),
    section(20.0, 1.0, 20.0, -1.0),
  ]
  expect who_slows([path_between((-40.0, 0.0), (20.0, 0.0)), CyclePath { outline }]) == [0]
}

// A path that's 2 m wide, with a mitered corner at the origin. Its headings are in degrees.
fn path_through_origin(arriving: Int, leaving: Int) -> CyclePath {
  (before, after) = (F64(arriving).to_radians(), F64(leaving).to_radians())
  miter = (0.0, (before + after) / 2.0, 1.0 / ((after - before) / 2.0).cos())
  outline = [(-50.0, before, 1.0), miter, (15.0, after, 1.0)].map(((along, heading, half)) => {
    (x, y) = (along * heading.cos(), along * heading.sin())
    (dx, dy) = (-half * heading.sin(), half * heading.cos())
    section(x + dx, y + dy, x - dx, y - dy)
  })

  CyclePath { outline }
}

test "equals give way to the right, at any angle and whether they cross or join" (
  bearing: u16,
  between_them: u8,
  is_listed_first: Bool,
) {
  left = Int(bearing) % 360
  right = left + 10 + Int(between_them) % 141
  (left_leaving, right_leaving) = each((left, right), (left, left), (right, right))
  from_left = path_through_origin(left, left_leaving)
  from_right = path_through_origin(right, right_leaving)
  if is_listed_first {
    expect who_slows([from_left, from_right]) == [0]
  } else {
    expect who_slows([from_right, from_left]) == [1]
  }
}

test "a rider who turns left gives way to the oncoming half of their track" {
  oncoming = path_between((-40.0, 0.0), (20.0, 0.0))
  outline = [
    section(38.0, 1.0, 38.0, 3.0),
    section(1.0, 1.0, -1.0, 3.0),
    section(1.0, -20.0, -1.0, -20.0),
  ]
  expect who_slows([oncoming, CyclePath { outline }]) == [1]
  expect who_slows([CyclePath { outline }, oncoming]) == [0]
}

test "of two paths that begin together, the one that's listed first goes first" {
  level = CyclePath { outline: along_axis([0.0, 40.0]) }
  veering = CyclePath { outline: along_axis([0.0, 20.0]) + eastward([(40.0, 9.0, 11.0)]) }
  var junction = Junction.new(each([level, veering], [veering, level]), 1)
  for path in [1, 0] { _ = junction.add_rider(path, :ordinary, 5.0) }
  expect junction.advance(1).positions is [Position { rider: 1, path: 0, .. }]
  _ = junction.advance(49)
  expect junction.path_totals()[1].outside == 1
}

test "riders see in time that a crossing is taken, and don't have to be stopped dead at it" {
  var junction = Junction.new([
    path_between((-40.0, 0.0), (20.0, 0.0), each(0, 1)),
    path_between((each(0.0, -60.0), -40.0), (0.0, 20.0)),
  ])

  var speeds = Map<RiderId, F64>()
  for now in 0..900 {
    if now < 300 and now % 15 == 0 { _ = junction.add_rider(now % 2, :ordinary, 5.0) }
    for seen in junction.advance(1).positions {
      if speeds.get(seen.rider) is some(before) { expect before - seen.speed < 0.401 }
      speeds[seen.rider] = seen.speed
    }
  }

  expect junction.path_totals().all(totals => totals.finished == 10)
}

test "nobody gives way to a rider who is stopping for a red light" {
  var junction = Junction.new([
    CyclePath { ..signaled(2.0, 100), priority: 1 },
    path_between((42.0, -40.0), (42.0, 20.0)),
  ])

  for path in 0..2 { _ = junction.add_rider(path, :ordinary, 5.0) }
  for _ in 0..100 { expect junction.advance(1).positions[1].speed == 5.0 }
}

fn main_path() -> CyclePath {
  CyclePath { outline: between((-20.0, 1.0), (20.0, 1.0)), priority: 1 }
}

test "a rider whose side path ends at or near the main path gives way there" {
  end = each(0.0, -1.0)
  var junction = Junction.new([main_path(), path_between((0.0, -20.0), (0.0, end))])
  expect junction.crossing_totals().size == 1
  for path in 0..2 { _ = junction.add_rider(path, :ordinary, 5.0) }
  expect ride_out(edit junction) == [1]
}

test "a rider whose side path begins at the main path stays outside until it's clear" {
  var junction = Junction.new([main_path(), path_between((0.0, 0.0), (0.0, -20.0))])
  expect junction.crossing_totals().size == 1
  _ = junction.add_rider(0, :ordinary, 5.0)
  _ = junction.advance(40)
  _ = junction.add_rider(1, :ordinary, 5.0)
  while junction.advance(1).positions is [passing] {
    expect passing.x - 0.95 < 1.001 and junction.path_totals()[1].outside == 1
  }

  expect junction.advance(0).positions[0].x - 0.95 > 0.999
  expect ride_out(edit junction) == []
}

test "a path that ends 3 m short of another, or lies beside it, doesn't cross it" {
  other = each(path_between((0.0, -20.0), (0.0, -3.0)), path_between((20.0, 3.0), (-20.0, 3.0)))
  expect Junction.new([main_path(), other]).crossing_totals() == []
}

test "riders who are outside keep their priority, over both halves of a busy track" {
  mix = Mix { ordinary: 3000.0 }
  var junction = Junction.new([
    CyclePath { outline: between((-20.0, 0.6), (20.0, 0.6), 1.2), mix },
    CyclePath { outline: between((20.0, 1.8), (-20.0, 1.8), 1.2), mix },
    path_between((0.0, 0.0), (0.0, -20.0), 1),
  ])

  _ = junction.advance(each(200, 215, 230))
  _ = junction.add_rider(2, each(Bike.all), 5.0)
  _ = junction.advance(40)
  expect junction.path_totals()[2].outside == 0
}

test "a queue that never ends lets others across, even though it has priority" {
  endless = CyclePath { ..signaled(2.0, 50), priority: 1, mix: Mix { ordinary: 2000.0 } }
  var junction = Junction.new([endless, path_between((34.0, -20.0), (34.0, 20.0))])
  expect not junction.advance(600).blockages.is_empty()
  for _ in 0..2 { _ = junction.add_rider(1, :ordinary, 5.0) }
  _ = junction.advance(600)
  expect junction.path_totals()[1].finished == 2
}

test "a queue that never ends lets on those it kept outside, and then has its priority back" {
  endless = CyclePath { ..signaled(2.0, 200), priority: 1, mix: Mix { ordinary: 3000.0 } }
  var junction = Junction.new([endless, path_between((34.0, 0.0), (34.0, -20.0))])
  _ = junction.advance(290)
  for _ in 0..40 { _ = junction.add_rider(1, :ordinary, 5.0) }
  _ = junction.advance(310)
  totals = junction.path_totals()
  expect 5 <= totals[1].finished <= 10 and totals[0].finished >= 15
}

test "four crowds who each give way to the next all get through" {
  side = each(1.0, 4.0)
  var junction = Junction.new([
    path_between((-20.0, -side), (20.0, -side)),
    path_between((side, -20.0), (side, 20.0)),
    path_between((20.0, side), (-20.0, side)),
    path_between((-side, 20.0), (-side, -20.0)),
  ])

  for count in 0..40 { _ = junction.add_rider(count % 4, :ordinary, 5.0) }
  _ = junction.advance(900)
  expect junction.path_totals().all(totals => totals.finished == 10)
}

test "a queue in a loop doesn't come round and stand in its own way" {
  (priority, has_light) = each((0, false), (1, true))
  round = quarter_turn(:right, (0.0, -5.0), 4.0)
    + quarter_turn(:right, (0.0, -5.0), 4.0, heading: -90)[1..]
    + quarter_turn(:right, (-10.0, -5.0), 4.0, heading: 180)
    + between((-15.0, 10.0), (-15.0, 20.0))
  var paths: List<CyclePath> = [
    CyclePath { outline: along_axis([-30.0, 0.0, 20.0]), priority },
    CyclePath { outline: round },
  ]
  if has_light { paths = with_light(paths, 1, signal_at(19, 400, 600)) }
  var junction =
    Junction.with_links(paths, [Branch { path: 1, off: 0, section: 1, share: 0.5 }], [])
  for id in 0..60 {
    _ = junction.add_rider_via(0, if id % 6 == 5 { [] } else { [1] }, :ordinary, 5.0)
  }

  while junction.path_totals().sum(totals => totals.finished) < 60 {
    expect checked_step(edit junction).time < 6000
  }
}
