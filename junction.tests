import math { pi }
import ./src/samples {
  along_axis, around_bend, between, eastward, narrowing_turn, quarter_turn, section, straight,
  with_bay,
}

fn is_near(a: F64, b: F64) -> Bool { (a - b).abs() < 0.002 }

test "a rider is reported on the caller's plan, until they leave it" {
  northward = [section(8.0, 20.0, 10.0, 20.0), section(8.0, 70.0, 10.0, 70.0)]
  var junction = Junction.new([CyclePath { outline: northward }])
  id = junction.add_rider(0, :cargo, 4.0)

  frame = junction.advance(50)
  expect frame.time == 50 and frame.positions.size == 1
  seen = frame.positions[0]
  expect seen.rider == id and seen.bike == :cargo and seen.speed == 4.0
  expect is_near(seen.x, 9.4) and is_near(seen.y, 38.7) and is_near(seen.heading, pi / 2.0)

  expect junction.advance(100).positions.is_empty()
  expect junction.path_totals()[0].finished == 1
}

test "riders who find no room wait outside, and get on in the order that they came" {
  var junction = Junction.new([CyclePath { outline: straight(200.0, 1.0) }])
  for _ in 0..10 { _ = junction.add_rider(0, :ordinary, 5.0) }
  _ = junction.advance(1)
  expect junction.path_totals()[0] is PathTotals { outside: 9, riding: 1, finished: 0, .. }

  positions = junction.advance(200).positions
  expect positions.sorted_by(seen => -seen.x).map(seen => seen.rider)
    == [0, 1, 2, 3, 4, 5, 6, 7, 8, 9]
}

test "a bad outline, an unknown path and a bike that can't get through are refused" {
  narrow = CyclePath { outline: straight(50.0, 0.9) }
  expect Junction.new([narrow, CyclePath { outline: [] }]) fails :bad_outline(1, 0)

  var junction = Junction.new([narrow])
  expect junction.add_rider(1, :ordinary, 5.0) fails :no_such_path(1)
  expect junction.add_rider(0, :cargo, 5.0) fails :too_narrow(0, :cargo)
  expect junction.add_rider(0, :ordinary, 5.0) == 0
}

test "a mix is refused only if it has a bike that can't get through" {
  outline = straight(50.0, 0.9)
  expect Junction.new([CyclePath { outline, mix: Mix { cargo: 1.0 } }]) fails :too_narrow(0, :cargo)
  expect Junction.new([CyclePath { outline, mix: Mix { electric: 1.0 } }]) succeeds
}

test "with no links the first path that has any fault is named, but with links outlines come first" {
  paths: List<CyclePath> = [
    CyclePath { outline: straight(50.0, 0.9), mix: Mix { cargo: 1.0 } },
    CyclePath { outline: [] },
  ]
  expect Junction.new(paths, 1) fails :too_narrow(0, :cargo)

  sound = [100.0, 120.0].map(x => CyclePath { outline: along_axis([x, x + 20.0]) })
  join = Join { path: 2, onto: 3, section: 0 }
  expect Junction.with_links(paths + sound, [], [join], 1) fails :bad_outline(1, 0)
}

fn bikes_after_a_minute(width: F64) -> List<Bike> {
  mix = Mix { ordinary: 600.0, electric: 300.0, cargo: 200.0 }
  var junction = Junction.new([CyclePath { outline: straight(900.0, width), mix }], 5)
  junction.advance(600).positions.map(seen => seen.bike)
}

test "two layouts with the same seed get the same riders" {
  expect bikes_after_a_minute(2.0).size > 10
  expect bikes_after_a_minute(2.0) == bikes_after_a_minute(4.0)
}

// The times are in tenths of a second, from the start of the cycle.
fn green_between(start: Tenths, end: Tenths) -> List<Green> {
  [Green { start, duration: end - start }]
}

fn signal_at(stop_line: Size, start: Tenths, end: Tenths, cycle: Cycle = 600) -> Signal {
  Signal { stop_line, cycle, greens: green_between(start, end) }
}

// A path with a stop line at x = 40, whose light turns green halfway through each minute.
fn signaled(width: F64, green: Tenths) -> CyclePath {
  outline = eastward([(0.0, 0.0, width), (40.0, 0.0, width), (60.0, 0.0, width)])
  CyclePath { outline, signals: [signal_at(1, 300, 300 + green)] }
}

test "a rider waits at the line while the light is red, and sets off when it turns green" {
  var junction = Junction.new([signaled(2.0, 100)])
  _ = junction.add_rider(0, :ordinary, 5.0)
  red = junction.advance(299)
  expect red.is_green == [[false]]
  expect is_near(red.positions[0].x, 39.05) and red.positions[0].speed == 0.0

  expect junction.advance(1).is_green == [[true]]
  expect junction.advance(10).positions[0].speed == 1.0
}

test "a stop line that isn't on the outline, or is out of order, is refused" {
  signals = [signal_at(1, 0, 10), signal_at(each(0, 1, 3), 0, 10)]
  expect Junction.new([CyclePath { ..signaled(2.0, 10), signals }]) fails :bad_stop_line(0, 1)
}

test "everyone left behind by a green is counted once, even if the queue runs off the outline" {
  var junction = Junction.new([signaled(1.0, 80)])
  for _ in 0..30 { _ = junction.add_rider(0, :ordinary, 5.0) }

  // On so narrow a path they finish in order, and those who got through are gone by each minute.
  var total = 0
  for minute in 0..8 {
    missed = junction.advance(600).missed_greens
    totals = junction.path_totals()[0]
    if minute == 0 { expect totals.outside > 0 }
    time = 600 * minute + 380
    expect missed == List.filled_by(30 - totals.finished, n => MissedGreen {
      rider: totals.finished + n,
      path: 0,
      signal: 0,
      time,
    })

    total += missed.size
  }

  expect junction.path_totals()[0]
    == PathTotals { outside: 0, riding: 0, finished: 30, missed_greens: total }
}

test "a rider who arrives as the light turns red has missed nothing" {
  var junction = Junction.new([signaled(2.0, 100)])
  _ = junction.advance(each(310..330))
  _ = junction.add_rider(0, :ordinary, 5.0)
  expect junction.advance(800).missed_greens.is_empty()
  expect junction.path_totals()[0].finished == 1
}

// Has twelve riders come up to a red light, and returns where they stand.
fn queue_on(path: CyclePath) -> List<Position> {
  var junction = Junction.new([path])
  for _ in 0..12 {
    _ = junction.add_rider(0, :ordinary, 5.0)
    _ = junction.advance(10)
  }

  junction.advance(179).positions
}

fn front_row(width: F64) -> Size { queue_on(signaled(width, 100)).count(seen => seen.x > 39.0) }

test front_row {
  1.0 => 1
  1.5 => 2
  2.2 => 3
  3.0 => 4
  4.5 => 6
}

test "a bay on either side fills up, though the path is narrow again right after the line" {
  right = each(0.0, -1.5, -3.0)
  left = right + 5.0
  outline = eastward([
    (0.0, 0.0, 2.0),
    (32.0, 0.0, 2.0),
    (33.0, right, left),
    (40.0, right, left),
    (40.5, 0.0, 2.0),
  ])
  standing = queue_on(CyclePath { outline, signals: [signal_at(3, 300, 400)] })
  expect standing.size == 12 and standing.all(seen => seen.x > 33.0)
}

test "a bay fills up at red, and lets nearly as many through a green as the plain path" {
  (width, end, least_in_bay, least_through) =
    each((2.0, 0.5, 6, 24), (6.0, 0.5, 15, 20), (6.0, 3.0, 15, 20), (6.0, 8.0, 15, 20))
  outline = with_bay(-width / 2.0, width / 2.0, start: -80.0, bay_end: end, end: 50.0)
  var junction =
    Junction.new([CyclePath { outline, signals: [signal_at(3, 900, 1050, cycle: 1800)] }])
  for _ in 0..40 { _ = junction.add_rider(0, :ordinary, 5.0) }
  red = junction.advance(899).positions
  expect red.count(seen => seen.speed == 0.0 and seen.x - 0.95 >= -6.5) >= least_in_bay

  green = junction.advance(151)
  left_behind = green.positions.filter(seen => seen.x + 0.95 < 0.0005).map(seen => seen.rider)
  expect 40 - left_behind.size >= least_through
  expect green.missed_greens.map(missed => missed.rider) == left_behind
}

test "a waiting area holds as many if the path is drawn 3 cm to one side just after the line" {
  outline = eastward([(0.0, 0.0, 4.5), (40.0, 0.0, 4.5), (40.01, -0.03, 4.47), (60.0, -0.03, 4.47)])
  expect queue_on(CyclePath { ..signaled(4.5, 100), outline }).count(seen => seen.x > 39.0) == 6
}

// Has twelve riders queue on a 2 m path that's this wide at its stop line. Returns how far from its
// right edge they reach.
fn reach_of_queue(width: F64) -> F64 {
  outline = eastward([(-60.0, 0.0, 2.0), (0.0, 0.0, width), (30.0, 0.0, 2.0)])
  var junction = Junction.new([CyclePath { outline, signals: [signal_at(1, 450, 600)] }], 1)
  for _ in 0..12 { _ = junction.add_rider(0, :ordinary, 5.0) }
  reaches = junction.advance(449).positions.map(seen => seen.y + half_extent(seen, pi / 2.0))
  reaches.max() else panic("they're waiting")
}

test "a queue leaves a single widening of 10 cm unused, and takes one of 15 cm for a bay" {
  expect reach_of_queue(2.1) <= 2.001 and reach_of_queue(2.15) > 2.1
}

// Whether two companions are level, when they have been on a path for a second.
fn enter_abreast(width: F64) -> Bool {
  var junction = Junction.new([CyclePath { outline: straight(50.0, width) }])
  expect junction.add_companions(0, :ordinary, :electric, 5.0) == (0, 1)
  [first, second] = junction.advance(10).positions else return false
  (first.x - second.x).abs() < 1.9
}

test enter_abreast {
  1.0  => false
  1.8  => false
  1.85 => true
}

test "companions stay abreast on a long straight that has a slant at its far end" {
  outline = eastward([(0.0, 0.0, 2.0), (200.0, 0.0, 2.0), (205.0, 5.0, 7.0)])
  var junction = Junction.new([CyclePath { outline }])
  _ = junction.add_companions(0, :ordinary, :ordinary, 5.0)
  expect junction.advance(300).positions.map(seen => is_near(seen.x, 149.05)) == [true, true]
}

test "companions who come onto a narrow path behind slower riders stay in single file" {
  var junction = Junction.new([CyclePath { outline: straight(150.0, 2.0) }])
  for speed in [3.0, 6.0] {
    _ = junction.add_rider(0, :ordinary, speed)
    _ = junction.advance(5)
  }

  _ = junction.add_companions(0, :ordinary, :cargo, 7.0)
  for _ in 0..150 {
    if junction.advance(1).positions is [_, _, first, second] { expect first.x - second.x >= 2.25 }
  }
}

test "companions ride abreast where there's just room, though the path loses a sliver farther on" {
  outline = eastward([(0.0, 0.0, 1.8), (100.0, 0.0, 1.8), (101.0, 0.0, 1.75), (200.0, 0.0, 1.75)])
  var junction = Junction.new([CyclePath { outline }])
  _ = junction.add_companions(0, :ordinary, :ordinary, 5.0)
  expect junction.advance(100).positions is [first, second] and (first.x - second.x).abs() < 1.0
  expect junction.advance(200).positions is [ahead, behind] and (ahead.x - behind.x).abs() > 1.9
}

test "a fast rider doesn't get by a slow one on the speed that they arrive with" {
  // There's room for two at the start, but not for as long as a pass would take.
  outline = eastward([(0.0, 0.0, 2.0), (70.0, 0.0, 2.0), (71.0, 0.0, 1.0), (99.0, 0.0, 1.0)])
  var junction = Junction.new([CyclePath { outline }])
  _ = junction.add_rider(0, :ordinary, 2.0)
  _ = junction.advance(each(0, 5, 15))
  _ = junction.add_rider(0, :ordinary, 10.0)
  for _ in 0..50 {
    if junction.advance(1).positions is [slow, fast] { expect fast.x <= slow.x }
  }
}

test "a viewer sees a rider overtake from before they pull out until they're past, and nobody else" {
  (width, has_room) = each((2.0, true), (1.6, false))
  var junction = Junction.new([CyclePath { outline: straight(300.0, width) }])
  _ = junction.add_rider(0, :ordinary, 4.0)
  _ = junction.advance(80)
  _ = junction.add_rider(0, :ordinary, 6.5)

  var shown = List<Bool>()
  for _ in 0..250 {
    [slow, fast] = junction.advance(1).positions else panic("both are on the path")
    expect not slow.is_overtaking
    shown.push(fast.is_overtaking)
    lead = fast.x - slow.x
    if not is_near(fast.y, slow.y) and lead < 1.9 { expect fast.is_overtaking }
    if lead > 4.0 { expect not fast.is_overtaking }
  }

  shown.dedup()
  expect shown == if has_room { [false, true, false] } else { [false] }
  last = junction.advance(0).positions
  expect (last[1].x > last[0].x) == has_room
}

fn widening(narrow: F64, wide: F64) -> Junction {
  outline =
    eastward([(0.0, 0.0, narrow), (50.0, 0.0, narrow), (51.0, 0.0, wide), (2000.0, 0.0, wide)])
  Junction.new([CyclePath { outline }])
}

test "a rider who has followed a bike and a cargo bike overtakes them where the path widens" {
  var junction = widening(2.2, 6.0)
  _ = junction.add_companions(0, :ordinary, :cargo, 3.0)
  _ = junction.advance(30)
  _ = junction.add_rider(0, :ordinary, 6.0)
  positions = junction.advance(600).positions
  expect positions[2].x > positions[0].x
}

test "companions get past a slower pair one at a time, and come together again" {
  var junction = widening(2.2, 3.0)
  for speed in [4.0, 5.0] {
    _ = junction.add_companions(0, :ordinary, :ordinary, speed)
    _ = junction.advance(30)
  }

  [slow, _, first, second] = junction.advance(1200).positions else panic("all are on the path")
  expect first.x > slow.x + 10.0 and (first.x - second.x).abs() < 0.5
}

test "companions who have got far apart come together again" {
  var junction = widening(2.2, 4.0)
  _ = junction.add_companions(0, :cargo, :cargo, 2.0)
  _ = junction.advance(30)
  _ = junction.add_companions(0, :cargo, :ordinary, 5.0)
  [_, _, first, second] = junction.advance(1200).positions else panic("all are on the path")
  expect (first.x - second.x).abs() < 0.5
}

fn add_party(edit junction: Junction, party: (Bike, Bike?), speed: F64) {
  match party.1 {
    some(second) => _ = junction.add_companions(0, party.0, second, speed)
    none => _ = junction.add_rider(0, party.0, speed)
  }
}

test "where there's room to pass, the faster get by, and companions end up together" (
  slower: (Bike, Bike?),
  faster: (Bike, Bike?),
  drawn: [u8; 4],
) {
  set_time_limit(120s)
  var junction = widening([1.2, 2.2, 3.0][drawn[0] % 3], [3.6, 4.0, 6.0][drawn[1] % 3])
  slow = 2.0 + F64(drawn[2] % 5)
  fast = slow + 1.0 + F64(drawn[3] % 3)
  add_party(edit junction, slower, slow)
  _ = junction.advance(30)
  add_party(edit junction, faster, fast)

  positions = junction.advance(1200).positions
  count = if slower.1 is none { 1 } else { 2 }
  expect positions[count].x > positions[0].x
  for index, seen in positions {
    (first, speed) = if index < count { (positions[0], slow) } else { (positions[count], fast) }
    expect seen.speed == speed and (seen.x - first.x).abs() < 0.5
  }
}

test "filtering past a queue isn't shown as overtaking" {
  var junction = Junction.new([signaled(2.0, 100)])
  _ = junction.add_rider(0, :ordinary, 5.0)
  _ = junction.advance(150)
  _ = junction.add_rider(0, :ordinary, 7.0)
  for _ in 0..149 { expect not junction.advance(1).positions[1].is_overtaking }
  expect junction.advance(0).positions.all(seen => is_near(seen.x, 39.05))
}

test "companions from a mix ride at one speed, whatever their bikes" {
  mix = Mix { electric: 30.0, cargo: 30.0, in_pairs: 1.0 }
  var junction = Junction.new([CyclePath { outline: straight(50.0, 3.0), mix }], each(0..4))
  while junction.advance(1).positions.is_empty() {}
  positions = junction.advance(30).positions
  expect positions[0].speed == positions[1].speed and (positions[0].x - positions[1].x).abs() < 0.5
}

fn path_between(from: (F64, F64), to: (F64, F64), priority: Int = 0) -> CyclePath {
  CyclePath { outline: between(from, to), priority }
}

// Two riders would reach a crossing together. Returns the paths of those who have to slow down.
fn who_slows(paths: [CyclePath]) -> List<Size> {
  var junction = Junction.new(paths)
  for path in 0..2 { _ = junction.add_rider(path, :ordinary, 5.0) }
  var slowed = List<Size>()
  for _ in 0..300 {
    for seen in junction.advance(1).positions {
      if seen.speed < 5.0 { slowed.push_unique(seen.path) }
    }
  }

  expect junction.path_totals().all(totals => totals.finished == 1)
  slowed
}

fn who_gives_way(eastward_priority: Int, northward_priority: Int) -> List<Size> {
  who_slows([
    path_between((-40.0, 0.0), (20.0, 0.0), eastward_priority),
    path_between((0.0, -40.0), (0.0, 20.0), northward_priority),
  ])
}

test who_gives_way {
  1, 0 => [1]
  0, 1 => [0]
  0, 0 => [0]
}

test "a rider gives way to an equal who joins their path from the right" {
  outline = [
    section(-1.0, -40.0, 1.0, -40.0),
    section(-1.0, 1.0, 1.0, -1.0),
    section(20.0, 1.0, 20.0, -1.0),
  ]
  expect who_slows([path_between((-40.0, 0.0), (20.0, 0.0)), CyclePath { outline }]) == [0]
}

// A path that's 2 m wide, with a mitered corner at the origin. Its headings are in degrees.
fn path_through_origin(arriving: Int, leaving: Int) -> CyclePath {
  (before, after) = (F64(arriving).to_radians(), F64(leaving).to_radians())
  miter = (0.0, (before + after) / 2.0, 1.0 / ((after - before) / 2.0).cos())
  outline = [(-50.0, before, 1.0), miter, (15.0, after, 1.0)].map(((along, heading, half)) => {
    (x, y) = (along * heading.cos(), along * heading.sin())
    (dx, dy) = (-half * heading.sin(), half * heading.cos())
    section(x + dx, y + dy, x - dx, y - dy)
  })

  CyclePath { outline }
}

test "equals give way to the right, at any angle and whether they cross or join" (
  bearing: u16,
  between_them: u8,
  is_listed_first: Bool,
) {
  left = Int(bearing) % 360
  right = left + 10 + Int(between_them) % 141
  (left_leaving, right_leaving) = each((left, right), (left, left), (right, right))
  from_left = path_through_origin(left, left_leaving)
  from_right = path_through_origin(right, right_leaving)
  if is_listed_first {
    expect who_slows([from_left, from_right]) == [0]
  } else {
    expect who_slows([from_right, from_left]) == [1]
  }
}

test "a rider who turns left gives way to the oncoming half of their track" {
  oncoming = path_between((-40.0, 0.0), (20.0, 0.0))
  outline = [
    section(38.0, 1.0, 38.0, 3.0),
    section(1.0, 1.0, -1.0, 3.0),
    section(1.0, -20.0, -1.0, -20.0),
  ]
  expect who_slows([oncoming, CyclePath { outline }]) == [1]
  expect who_slows([CyclePath { outline }, oncoming]) == [0]
}

test "of two paths that begin together, the one that's listed first goes first" {
  level = CyclePath { outline: along_axis([0.0, 40.0]) }
  veering = CyclePath { outline: along_axis([0.0, 20.0]) + eastward([(40.0, 9.0, 11.0)]) }
  var junction = Junction.new(each([level, veering], [veering, level]), 1)
  for path in [1, 0] { _ = junction.add_rider(path, :ordinary, 5.0) }
  expect junction.advance(1).positions is [Position { rider: 1, path: 0, .. }]
  _ = junction.advance(49)
  expect junction.path_totals()[1].outside == 1
}

test "four crowds who each give way to the next all get through" {
  side = each(1.0, 4.0)
  var junction = Junction.new([
    path_between((-20.0, -side), (20.0, -side)),
    path_between((side, -20.0), (side, 20.0)),
    path_between((20.0, side), (-20.0, side)),
    path_between((-side, 20.0), (-side, -20.0)),
  ])

  for count in 0..40 { _ = junction.add_rider(count % 4, :ordinary, 5.0) }
  _ = junction.advance(900)
  expect junction.path_totals().all(totals => totals.finished == 10)
}

test "riders see in time that a crossing is taken, and don't have to be stopped dead at it" {
  var junction = Junction.new([
    path_between((-40.0, 0.0), (20.0, 0.0), each(0, 1)),
    path_between((each(0.0, -60.0), -40.0), (0.0, 20.0)),
  ])

  var speeds = Map<RiderId, F64>()
  for now in 0..900 {
    if now < 300 and now % 15 == 0 { _ = junction.add_rider(now % 2, :ordinary, 5.0) }
    for seen in junction.advance(1).positions {
      if speeds.get(seen.rider) is some(before) { expect before - seen.speed < 0.401 }
      speeds[seen.rider] = seen.speed
    }
  }

  expect junction.path_totals().all(totals => totals.finished == 10)
}

test "nobody gives way to a rider who is stopping for a red light" {
  var junction = Junction.new([
    CyclePath { ..signaled(2.0, 100), priority: 1 },
    path_between((42.0, -40.0), (42.0, 20.0)),
  ])

  for path in 0..2 { _ = junction.add_rider(path, :ordinary, 5.0) }
  for _ in 0..100 { expect junction.advance(1).positions[1].speed == 5.0 }
}

// Half of a bike's extent in some direction.
fn half_extent(seen: Position, direction: F64) -> F64 {
  (length, width) = bike_size(seen.bike)
  angle = seen.heading - direction
  (length * angle.cos().abs() + width * angle.sin().abs()) / 2.0
}

// How far two bikes are into each other, which is negative if they're apart.
fn overlap(a: Position, b: Position) -> F64 {
  var least = F64.infinity()
  for direction in [a.heading, a.heading + pi / 2.0, b.heading, b.heading + pi / 2.0] {
    apart = (a.x - b.x) * direction.cos() + (a.y - b.y) * direction.sin()
    least = min(least, half_extent(a, direction) + half_extent(b, direction) - apart.abs())
  }

  least
}

// Takes one step, in which no two bikes may overlap by more than some distance.
fn checked_step(edit junction: Junction, most_overlap: F64 = 0.1) -> Frame {
  frame = junction.advance(1)
  for index, seen in frame.positions {
    for other in frame.positions[..index] {
      if (seen.x - other.x).abs() < 3.0 { expect overlap(seen, other) <= most_overlap }
    }
  }

  frame
}

// Runs until everyone has finished, and returns the paths of those who had to slow down.
fn ride_out(edit junction: Junction, most_overlap: F64 = 0.0) -> List<Size> {
  var slowed = List<Size>()
  while junction.path_totals().any(totals => totals.outside + totals.riding > 0) {
    frame = checked_step(edit junction, most_overlap)
    expect frame.time < 2400
    for seen in frame.positions {
      if seen.speed < 5.0 { slowed.push_unique(seen.path) }
    }
  }

  slowed
}

fn main_path() -> CyclePath {
  CyclePath { outline: between((-20.0, 1.0), (20.0, 1.0)), priority: 1 }
}

test "a rider whose side path ends at or near the main path gives way there" {
  end = each(0.0, -1.0)
  var junction = Junction.new([main_path(), path_between((0.0, -20.0), (0.0, end))])
  expect junction.crossing_totals().size == 1
  for path in 0..2 { _ = junction.add_rider(path, :ordinary, 5.0) }
  expect ride_out(edit junction) == [1]
}

test "a rider whose side path begins at the main path stays outside until it's clear" {
  var junction = Junction.new([main_path(), path_between((0.0, 0.0), (0.0, -20.0))])
  expect junction.crossing_totals().size == 1
  _ = junction.add_rider(0, :ordinary, 5.0)
  _ = junction.advance(40)
  _ = junction.add_rider(1, :ordinary, 5.0)
  while junction.advance(1).positions is [passing] {
    expect passing.x - 0.95 < 1.001 and junction.path_totals()[1].outside == 1
  }

  expect junction.advance(0).positions[0].x - 0.95 > 0.999
  expect ride_out(edit junction) == []
}

test "a rider who stands across the mouth of a side path blocks it" {
  outline = eastward([(-20.0, 0.0, 2.0), (1.5, 0.0, 2.0), (20.0, 0.0, 2.0)])
  signal = signal_at(1, 600, 900, cycle: 900)
  var junction = Junction.new([
    CyclePath { outline, signals: [signal], priority: 1 },
    path_between((0.0, -20.0), (0.0, 0.0)),
  ])

  _ = junction.add_rider(0, :ordinary, 5.0)
  expect junction.advance(900).blockages is [Blockage { queuing_path: 0, blocked_path: 1, .. }]
  expect junction.crossing_totals()[0].blockages == 1
}

test "riders who are outside keep their priority, over both halves of a busy track" {
  mix = Mix { ordinary: 3000.0 }
  var junction = Junction.new([
    CyclePath { outline: between((-20.0, 0.6), (20.0, 0.6), 1.2), mix },
    CyclePath { outline: between((20.0, 1.8), (-20.0, 1.8), 1.2), mix },
    path_between((0.0, 0.0), (0.0, -20.0), 1),
  ])

  _ = junction.advance(each(200, 215, 230))
  _ = junction.add_rider(2, each(Bike.all), 5.0)
  _ = junction.advance(40)
  expect junction.path_totals()[2].outside == 0
}

test "a queue that never ends lets on those it kept outside, and then has its priority back" {
  endless = CyclePath { ..signaled(2.0, 200), priority: 1, mix: Mix { ordinary: 3000.0 } }
  var junction = Junction.new([endless, path_between((34.0, 0.0), (34.0, -20.0))])
  _ = junction.advance(290)
  for _ in 0..40 { _ = junction.add_rider(1, :ordinary, 5.0) }
  _ = junction.advance(310)
  totals = junction.path_totals()
  expect 5 <= totals[1].finished <= 10 and totals[0].finished >= 15
}

test "a path that ends 3 m short of another, or lies beside it, doesn't cross it" {
  other = each(path_between((0.0, -20.0), (0.0, -3.0)), path_between((20.0, 3.0), (-20.0, 3.0)))
  expect Junction.new([main_path(), other]).crossing_totals() == []
}

test "bikes in a queue on a bend don't stand on top of each other" {
  signal = signal_at(7, 900, 1200, cycle: 1200)
  outline = around_bend(each(1.75, 3.75), 2.5, -50.0, 40.0)
  var junction = Junction.new([CyclePath { outline, signals: [signal] }])
  for _ in 0..20 { _ = junction.add_rider(0, :ordinary, 5.0) }
  _ = ride_out(edit junction, most_overlap: 0.1)
  expect junction.path_totals()[0].finished == 20
}

// Has riders queue in single file at a light, with another path 5 m before the stop line.
fn junction_with_queue(riders: Size) -> Junction {
  var junction = Junction.new([path_between((34.0, -20.0), (34.0, 20.0), 1), signaled(1.0, 200)])
  for _ in 0..riders { _ = junction.add_rider(1, :ordinary, 5.0) }
  junction
}

test "a queue that fits the waiting area blocks nothing" {
  var junction = junction_with_queue(2)
  expect junction.advance(600).blockages.is_empty()
  expect junction.crossing_totals()[0] is CrossingTotals { blockages: 0, blocked_time: 0, .. }
}

test "one rider too many blocks the other path until the light turns green" {
  var junction = junction_with_queue(3)
  _ = junction.advance(150)
  _ = junction.add_rider(0, :ordinary, 5.0)

  red = junction.advance(149)
  expect red.blockages
    is [Blockage { crossing: 0, queuing_path: 1, blocked_path: 0, until: none, .. }]
  expect red.positions[0].speed == 0.0 and is_near(red.positions[0].y, -0.95)

  green = junction.advance(300)
  until = green.blockages[0].until else panic("the queue has left")
  expect green.blockages == [Blockage { ..red.blockages[0], until }] and 300 < until < 340
  expect green.positions.is_empty() and junction.advance(1).blockages.is_empty()

  totals = junction.crossing_totals()[0]
  expect totals.paths == (0, 1) and is_near(totals.x, 34.0) and is_near(totals.y, 0.5)
  expect totals.blockages == 1 and totals.blocked_time == until - red.blockages[0].since
}

test "a rider gets past two lights that are close together and never green at once" {
  outline = eastward([(0.0, 0.0, 3.0), (30.0, 0.0, 3.0), (30.5, 1.0, 2.0), (40.0, 1.0, 2.0)])
  var junction =
    Junction.new([CyclePath { outline, signals: [signal_at(1, 200, 300), signal_at(2, 400, 500)] }])
  _ = junction.add_rider(0, each(Bike.all), 5.0)
  expect junction.advance(600).positions.is_empty()
}

test "a rider at a stop line on the very edge of another path doesn't block it" {
  x = each(40.96, 40.97, 40.98, 40.99, 41.0, 41.01)
  var junction = Junction.new([signaled(2.0, 100), path_between((x, -20.0), (x, 20.0))])
  _ = junction.add_rider(0, :ordinary, 5.0)
  expect junction.advance(600).blockages.is_empty()
}

test "at a slanted stop line on the edge of another path, all of a bike waits short of both" {
  outline = [0.0, 40.0, 60.0].map(x => section(x + 2.0, 2.0, x, 0.0))
  slanted = [section(20.0, -20.0, 23.0, -20.0), section(60.0, 20.0, 63.0, 20.0)]
  var junction =
    Junction.new([CyclePath { ..signaled(2.0, 100), outline }, CyclePath { outline: slanted }])
  bike = each(Bike.all)
  _ = junction.add_rider(0, bike, 5.0)

  red = junction.advance(299)
  (seen, (length, width)) = (red.positions[0], bike_size(bike))
  over_the_line = (seen.x + length / 2.0) - (40.0 + seen.y - width / 2.0)
  expect -0.2 < over_the_line < 0.01 and red.blockages.is_empty()
}

test "a rider who's held up just short of a slanted stop line misses the green, and waits for the next" {
  outline = [0.0, 40.0, 42.4, 60.0].map(x => section(x + 0.5, 1.0, x - 0.5, 0.0))
  var junction =
    Junction.new([CyclePath { outline, signals: [signal_at(1, 0, 300), signal_at(2, 400, 500)] }])
  for _ in 0..2 { _ = junction.add_rider(0, :ordinary, 5.0) }

  // The first waits at the second light, which leaves the other's wheel 25 cm short of the line.
  frame = junction.advance(300)
  held = frame.positions[1]
  expect 0.2 < (39.5 + held.y) - (held.x + 0.95) < 0.3
  expect frame.missed_greens == [MissedGreen { rider: 1, path: 0, signal: 0, time: 300 }]
  expect junction.advance(299).positions.map(seen => (seen.rider, seen.speed)) == [(1, 0.0)]
}

test "a rider gets past two slanted stop lines at the very start of a path" {
  outline = [0.0, 0.4, 20.0].map(x => section(x + 2.0, 2.0, x, 0.0))
  var junction =
    Junction.new([CyclePath { outline, signals: [signal_at(0, 200, 300), signal_at(1, 400, 500)] }])
  _ = junction.add_rider(0, :cargo, 5.0)
  expect junction.advance(600).positions.is_empty()
}

fn busy_junction(seed: Int) -> Junction {
  mix = Mix { ordinary: 900.0, electric: 300.0, cargo: 100.0, in_pairs: 0.3 }
  Junction.new(
    [
      CyclePath { ..signaled(2.0, 50), mix },
      CyclePath { ..path_between((35.0, -20.0), (35.0, 20.0)), mix },
    ],
    seed,
  )
}

test "however the time is cut up, the same missed greens and blockages are each reported once" (
  seed: u8,
  cuts: [u8; 6],
) {
  set_time_limit(120s)
  var junction = busy_junction(seed), missed = List<MissedGreen>(), ended = List<Blockage>()

  // The first green ends at 380.
  lengths: List<Tenths> = [379, 0, 1, 0] + cuts.map(cut => Tenths(cut))
  for length in lengths {
    frame = junction.advance(length)
    missed.extend(frame.missed_greens)
    ended.append(frame.blockages.filter(spell => spell.until is not none))
  }

  last = junction.advance(0)
  expect busy_junction(seed).advance(last.time)
    == Frame { ..last, missed_greens: missed, blockages: ended + last.blockages }
}

test "a queue that never ends lets others across, even though it has priority" {
  endless = CyclePath { ..signaled(2.0, 50), priority: 1, mix: Mix { ordinary: 2000.0 } }
  var junction = Junction.new([endless, path_between((34.0, -20.0), (34.0, 20.0))])
  expect not junction.advance(600).blockages.is_empty()
  for _ in 0..2 { _ = junction.add_rider(1, :ordinary, 5.0) }
  _ = junction.advance(600)
  expect junction.path_totals()[1].finished == 2
}

// Path 0 runs east, and path 1 turns south off it at x = 2. This is how wide path 1 ends.
fn fork_paths(width: F64 = 2.0) -> List<CyclePath> {
  end = section(7.0 + width / 2.0, -45.0, 7.0 - width / 2.0, -45.0)
  [
    CyclePath { outline: along_axis([-80.0, 0.0, 2.0, 50.0]) },
    CyclePath { outline: quarter_turn(:right, (2.0, -5.0), 4.0) + [end] },
  ]
}

fn fork_branch(share: F64 = 0.5) -> Branch { Branch { path: 1, off: 0, section: 2, share } }

fn fork(paths: [CyclePath], share: F64 = 0.5) -> Junction {
  Junction.with_links(paths, [fork_branch(share)], [], 1)
}

fn with_light(take paths: List<CyclePath>, path: Size, light: Signal) -> List<CyclePath> {
  paths[path].signals.push(light)
  paths
}

fn with_commuters(take paths: List<CyclePath>) -> List<CyclePath> {
  paths[0].mix = Mix { ordinary: 585.0, electric: 270.0, cargo: 45.0, in_pairs: 0.2 }
  paths
}

// For each path, how many turned onto it, turned off it and finished on it.
fn turns(junction: Junction) -> List<(Size, Size, Size)> {
  junction.path_totals().map(totals => (totals.turned_on, totals.turned_off, totals.finished))
}

test "a rider who takes a branch is shown on one path and then the other, and doesn't jump" {
  var junction = fork(fork_paths()), shown = List<Position>()
  _ = junction.add_rider_via(0, [1], :ordinary, 5.0)
  for now in 0..600 {
    if now == 100 { _ = junction.add_rider_via(0, [], :ordinary, 5.0) }
    frame = junction.advance(1)
    shown.append(frame.positions.filter(seen => seen.rider == 0))
    expect frame.blockages == [] and (shown.size == now + 1 or turns(junction)[1].2 == 1)
  }

  // The shared section is 82 m along.
  expect shown.find_where(seen => seen.path == 1) == 164
    and shown[164..].all(seen => seen.path == 1)
  for at in 1..shown.size {
    expect (shown[at].x - shown[at - 1].x).hypot(shown[at].y - shown[at - 1].y) < 0.55
  }

  expect turns(junction) == [(0, 1, 1), (1, 0, 1)]
  expect junction.crossing_totals() is [CrossingTotals { paths: (0, 1), blockages: 0, .. }]
}

test "a crowd that parts just after the line loses few of its green, and nobody overlaps" {
  turner = each(0, 1)
  var junction = fork(with_light(fork_paths(), 0, signal_at(1, 900, 1050, cycle: 1800)))
  var missed = List<MissedGreen>()
  for id in 0..40 {
    _ = junction.add_rider_via(0, if id % 2 == turner { [1] } else { [] }, :ordinary, 5.0)
  }

  for _ in 0..1050 { missed.append(checked_step(edit junction).missed_greens) }

  left_behind = junction.advance(0).positions.filter(seen => seen.x + 0.95 < 0.0005)
  expect 40 - left_behind.size >= 18
  expect missed
    == left_behind.map(seen => MissedGreen { rider: seen.rider, path: 0, signal: 0, time: 1050 })
  for _ in 0..3800 { _ = checked_step(edit junction) }
  expect turns(junction) == [(0, 20, 20), (20, 0, 20)]
}

test "riders wait on the side of a bay that their way leaves from, whichever side they came on" {
  turner = each(0, 1)
  paths: List<CyclePath> = [
    CyclePath { outline: with_bay(-3.0, 3.0) },
    CyclePath { outline: narrowing_turn(-3.0, 3.0) },
  ]
  branch = Branch { path: 1, off: 0, section: 3, share: 0.5 }
  var junction = Junction.with_links(with_light(paths, 0, signal_at(3, 300, 450)), [branch], [])
  for id in 0..10 {
    _ = junction.add_rider_via(0, if id % 2 == turner { [1] } else { [] }, :ordinary, 5.0)
  }

  for seen in junction.advance(300).positions {
    expect seen.x > -6.5 and (seen.y < 0.0) == (seen.rider % 2 == turner)
  }

  for _ in 0..80 { _ = checked_step(edit junction) }
  expect junction.advance(0).positions.all(seen => seen.x > 0.0)
}

fn who_slows_at_join(main_priority: Int, side_priority: Int) -> List<Size> {
  side = [section(-6.0, -47.0, -4.0, -47.0)] + quarter_turn(:right, (0.0, -5.0), 4.0, heading: 90)
  paths = [
    CyclePath { outline: along_axis([-50.0, 0.0, 50.0]), priority: main_priority },
    CyclePath { outline: side, priority: side_priority },
  ]
  var junction = Junction.with_links(paths, [], [Join { path: 1, onto: 0, section: 1 }])
  var slowed = List<RiderId>()
  for path in 0..2 { _ = junction.add_rider(path, :ordinary, 5.0) }
  for _ in 0..400 {
    positions = junction.advance(1).positions
    if positions is [first, second] { expect overlap(first, second) <= 0.0 }
    for seen in positions {
      if seen.speed < 5.0 { slowed.push_unique(seen.rider) }
    }
  }

  expect turns(junction) == [(1, 0, 2), (0, 1, 0)]
  slowed
}

test who_slows_at_join {
  1, 0 => [1]
  0, 1 => [0]
  0, 0 => [0]
}

test "riders who come on or ride off at a linked end are kept clear of everyone" {
  (x, is_join) = each((2.0, true), (-2.0, false))
  paths = [along_axis([-20.0, x]), along_axis([x, 20.0]), between((0.0, -20.0), (0.0, 20.0))]
  var junction = Junction.with_links(
    paths.map(outline => CyclePath { outline }),
    if is_join { [] } else { [Branch { path: 1, off: 0, section: 1, share: 0.5 }] },
    if is_join { [Join { path: 0, onto: 1, section: 0 }] } else { [] },
  )
  expect junction.crossing_totals().size == 1
  for now in 0..300 {
    if now % 10 == 0 and (is_join or now % 3 != 1) { _ = junction.add_rider(now % 3, :cargo, 5.0) }
    _ = checked_step(edit junction)
  }

  _ = ride_out(edit junction, most_overlap: 0.001)
}

// Path 2 turns off a track that runs north, and into the waiting area of path 0.
fn turn_into_waiting_area() -> Junction {
  paths: List<CyclePath> = [
    CyclePath { outline: along_axis([-80.0, 5.0, 12.0, 60.0]) },
    CyclePath { outline: [-60.0, -4.0, 60.0].map(y => section(0.0, y, 2.0, y)), priority: 1 },
    CyclePath { outline: quarter_turn(:right, (5.0, -4.0), 3.0, heading: 90) },
  ]
  Junction.with_links(
    with_light(paths, 0, signal_at(2, 450, 600)),
    [Branch { path: 2, off: 1, section: 1, share: 0.5 }],
    [Join { path: 2, onto: 0, section: 1 }],
  )
}

test "companions turn off a track into a waiting area that others share" {
  turner = each(0, 1)
  var junction = turn_into_waiting_area()
  for _ in 0..20 { _ = junction.add_rider_via(0, [], :ordinary, 5.0) }
  for pair in 0..10 {
    _ = junction.add_companions_via(
      1,
      if pair % 2 == turner { [2] } else { [] },
      :ordinary,
      :ordinary,
      5.0,
    )
  }

  for _ in 0..3000 {
    expect checked_step(edit junction).missed_greens.all(missed => missed.path == 0)
  }

  expect turns(junction) == [(10, 0, 30), (0, 10, 10), (10, 10, 0)]
}

test "a fork is refused if its sections don't match, or the branch has a mix" {
  var moved = fork_paths(), mixed = fork_paths()
  moved[1].outline = quarter_turn(:right, (2.0, -5.1), 4.0)
  mixed[1].mix = Mix { electric: 1.0 }
  expect fork(moved) fails :bad_link(1)
  expect fork(mixed) fails :starts_on_branch(1)
}

test "a second branch may have the rest of the share, and no more" {
  paths = fork_paths() + [CyclePath { outline: eastward([(2.0, -1.0, 1.0), (30.0, 9.0, 11.0)]) }]
  second = Branch { ..fork_branch(), path: 2 }
  expect Junction.with_links(paths, [fork_branch(), second], []) succeeds
  expect Junction.with_links(
    paths,
    [fork_branch(), Branch { ..second, share: 0.6 }],
    [],
  ) fails :shares_over_one(2)
}

test "a branch that goes on round to the start of its path is refused" {
  var paths = fork_paths()
  paths[1].outline += quarter_turn(:right, (2.0, -50.0), 4.0, heading: -90)
    + quarter_turn(:right, (-80.0, -50.0), 4.0, heading: 180)
    + quarter_turn(:right, (-80.0, -5.0), 4.0, heading: 90)
  expect Junction.with_links(
    paths,
    [fork_branch()],
    [Join { path: 1, onto: 0, section: 0 }],
  ) fails :leads_back(1)
}

test "a mix is refused if a share could send one of its bikes where it doesn't fit" {
  paths = with_commuters(fork_paths(0.9))
  expect fork(paths) fails :too_narrow(1, :cargo)
  expect fork(paths, 0.0) succeeds
}

test "a rider is refused on a branch, or on a route that's too narrow or isn't one, and nothing changes" {
  var junction = fork(fork_paths(0.9)), untouched = fork(fork_paths(0.9))
  expect junction.add_rider(1, :ordinary, 5.0) fails :starts_on_branch(1)
  expect junction.add_companions_via(1, [], :ordinary, :ordinary, 5.0) fails :starts_on_branch(1)
  expect junction.add_rider_via(0, [1], :cargo, 5.0) fails :too_narrow(1, :cargo)
  expect junction.add_rider(0, :cargo, 5.0) fails :too_narrow(1, :cargo)
  expect junction.add_companions(0, :ordinary, :cargo, 5.0) fails :too_narrow(1, :cargo)
  for _ in 0..8 {
    expect junction.add_rider(0, :ordinary, 5.0) == untouched.add_rider(0, :ordinary, 5.0)
  }

  expect junction.advance(250) == untouched.advance(250)
  expect junction.add_rider_via(0, [], :cargo, 5.0) == 8

  var turning = turn_into_waiting_area()
  expect turning.add_rider_via(0, [2], :ordinary, 5.0) fails :off_route(2)
  expect turning.add_rider_via(1, [2], :ordinary, 5.0) == 0
}

fn missed_by(riders: [RiderId], path: Size, time: Tenths) -> List<MissedGreen> {
  riders.map(rider => MissedGreen { rider, path, signal: 0, time })
}

test "a queue on a branch runs back onto its path, and only those who are turning miss the green" {
  var junction = fork(with_light(fork_paths(), 1, signal_at(6, 1200, 1250, cycle: 1800)))
  for _ in 0..30 { _ = junction.add_rider_via(0, [1], :ordinary, 5.0) }
  _ = junction.add_rider_via(0, [], :ordinary, 5.0)

  frame = junction.advance(1250)
  left_behind = frame.positions.filter(seen => seen.rider < 30 and seen.y - 0.95 > -5.05)
  expect left_behind.count(seen => seen.path == 0) > 15
  expect frame.missed_greens == missed_by(left_behind.map(seen => seen.rider).sorted(), 1, 1250)
  expect frame.blockages.any(spell => spell.queuing_path == 1 and spell.blocked_path == 0)

  expect junction.advance(12_000).missed_greens.all(missed => missed.rider < 30)
  expect junction.path_totals()[0].missed_greens == 0
    and turns(junction) == [(0, 30, 1), (30, 0, 30)]
}

// A fork 20 m from the start, with a light 7 m along the branch that's green for too short a time
// to use.
fn short_fork() -> List<CyclePath> {
  var paths = with_light(fork_paths(), 1, signal_at(6, 599, 600))
  paths[0].outline = along_axis([-18.0, 0.0, 2.0, 12.0, 50.0])
  paths
}

test "riders who are bound elsewhere don't break a queue, on the path or outside it" {
  (turners, between) = each((8, 8), (8, 30), (30, 3))
  var junction = fork(short_fork()), waiting = List<RiderId>()
  for _ in 0..2 {
    for _ in 0..turners { waiting.push(junction.add_rider_via(0, [1], :ordinary, 5.0)) }
    for _ in 0..between { _ = junction.add_rider_via(0, [], :ordinary, 5.0) }
  }

  expect junction.advance(600).missed_greens == missed_by(waiting, 1, 600)
  expect junction.path_totals()[0].outside > 0
}

test "a rider behind the queue for another light isn't waiting for their own, once its queue has gone" {
  var paths = with_light(short_fork(), 0, signal_at(3, 3000, 3100, cycle: 3100))
  paths[1].signals[0].greens = green_between(300, 500)
  var junction = fork(paths)
  for _ in 0..6 { _ = junction.add_rider_via(0, [1], :ordinary, 5.0) }
  for _ in 0..24 { _ = junction.add_rider_via(0, [], :ordinary, 5.0) }
  expect junction.advance(600).missed_greens == []
  _ = junction.add_rider_via(0, [1], :ordinary, 5.0)
  expect junction.advance(1200).missed_greens == [] and turns(junction)[1] == (6, 0, 6)
}

test "a queue runs back along both of the paths that feed it" {
  var junction = turn_into_waiting_area()
  for _ in 0..40 {
    _ = junction.add_rider_via(0, [], :ordinary, 5.0)
    _ = junction.add_rider_via(1, [2], :ordinary, 5.0)
  }

  frame = junction.advance(600)
  waiting = frame.positions.filter(seen => seen.x + 0.95 < 12.0005)
  expect [0, 1].all(path => waiting.count(seen => seen.path == path) > 20)
  expect frame.missed_greens == missed_by(waiting.map(seen => seen.rider).sorted(), 0, 600)
}

test "a stop line on the shared section holds everyone, and its green is missed once" {
  owner: Size = each(0, 1)
  var junction = fork(with_light(fork_paths(), owner, signal_at(2 - 2 * owner, 400, 420)))
  for id in 0..10 {
    _ = junction.add_rider_via(0, if id % 2 == 0 { [1] } else { [] }, :ordinary, 5.0)
  }

  red = junction.advance(400)
  expect red.positions.all(seen => seen.path == 0 and seen.speed == 0.0 and seen.x + 0.95 < 2.0005)
  expect red.positions.count(seen => seen.x > 0.9) == 2 and red.blockages == []

  green = junction.advance(20)
  left_behind = green.positions.filter(seen => seen.x + 0.95 < 2.0005).map(seen => seen.rider)
  expect green.missed_greens == missed_by(left_behind, owner, 420)
}

test "a light for those who turn is refused on the shared section, and works on the next" {
  paths = with_light(
    [CyclePath { outline: with_bay(-1.0, 1.0) }, CyclePath { outline: narrowing_turn(-1.0, 1.0) }],
    0,
    signal_at(3, 450, 600),
  )
  branch = Branch { path: 1, off: 0, section: 3, share: 0.5 }
  expect Junction.with_links(
    with_light(paths, 1, signal_at(0, 100, 300)),
    [branch],
    [],
  ) fails :lights_on_shared_section(1)

  var junction = Junction.with_links(with_light(paths, 1, signal_at(1, 100, 300)), [branch], [])
  _ = junction.add_rider_via(0, [], :ordinary, 5.0)
  _ = junction.add_rider_via(0, [1], :ordinary, 5.0)
  _ = junction.advance(6000)
  expect turns(junction) == [(0, 1, 1), (1, 0, 1)]
}

test "of any paths that have lights on one section, the highest-numbered is named" {
  has_light = [each(false, true), each(false, true), each(false, true), each(false, true)]

  // Paths 0 and 3 branch off path 1, at the section where path 2 joins it.
  var paths: List<CyclePath> = [
    CyclePath { outline: eastward([(0.0, -1.0, 1.0), (9.0, 4.0, 6.0)]) },
    CyclePath { outline: along_axis([-9.0, 0.0, 9.0]) },
    CyclePath { outline: eastward([(-9.0, -6.0, -4.0), (0.0, -1.0, 1.0)]) },
    CyclePath { outline: eastward([(0.0, -1.0, 1.0), (9.0, -6.0, -4.0)]) },
  ]
  for path, shared_section in [0, 1, 1, 0] {
    if has_light[path] {
      paths = with_light(paths, path, signal_at(shared_section, 0, 100))
    }
  }

  branches = [0, 3].map(path => Branch { path, off: 1, section: 1, share: 0.2 })
  join = Join { path: 2, onto: 1, section: 1 }
  junction = Junction.with_links(paths, branches, [join]) catch e {
    expect has_light.count(has => has) > 1
    expect e is :lights_on_shared_section(path) and has_light.find_last_where(has => has) == path
    return
  }

  expect has_light.count(has => has) <= 1 and junction.path_totals().size == 4
}

test "a queue in a loop doesn't come round and stand in its own way" {
  (priority, has_light) = each((0, false), (1, true))
  round = quarter_turn(:right, (0.0, -5.0), 4.0)
    + quarter_turn(:right, (0.0, -5.0), 4.0, heading: -90)[1..]
    + quarter_turn(:right, (-10.0, -5.0), 4.0, heading: 180)
    + between((-15.0, 10.0), (-15.0, 20.0))
  var paths: List<CyclePath> = [
    CyclePath { outline: along_axis([-30.0, 0.0, 20.0]), priority },
    CyclePath { outline: round },
  ]
  if has_light { paths = with_light(paths, 1, signal_at(19, 400, 600)) }
  var junction =
    Junction.with_links(paths, [Branch { path: 1, off: 0, section: 1, share: 0.5 }], [])
  for id in 0..60 {
    _ = junction.add_rider_via(0, if id % 6 == 5 { [] } else { [1] }, :ordinary, 5.0)
  }

  while junction.path_totals().sum(totals => totals.finished) < 60 {
    expect checked_step(edit junction).time < 6000
  }
}

// A path that runs east, with a light at x = 0.
fn road(cycle: Cycle = 600, greens: List<Green> = green_between(450, 600)) -> CyclePath {
  signals: List<Signal> = [Signal { stop_line: 1, cycle, greens }]
  CyclePath { outline: along_axis([-60.0, 0.0, 30.0]), signals }
}

fn with_riders(path: CyclePath, riders: Size) -> Junction {
  var junction = Junction.new([path])
  for _ in 0..riders { _ = junction.add_rider(0, :ordinary, 5.0) }
  junction
}

fn with_rush_hour(path: CyclePath) -> Junction {
  mix = Mix { ordinary: 800.0, electric: 350.0, cargo: 50.0, in_pairs: 0.2 }
  Junction.new([CyclePath { ..path, mix }], 1)
}

fn Junction.advance_to(edit self, time: Tenths) -> Frame { @advance(time - @now) }

fn stands_at_line(seen: Position) -> Bool { seen.speed == 0.0 and is_near(seen.x, -0.95) }

fn expect_same_frames(edit a: Junction, edit b: Junction, until: Tenths) {
  expect a.advance(0) == b.advance(0)
  while a.now < until { expect a.advance(1) == b.advance(1) }
  expect a.path_totals() == b.path_totals()
}

test "the cycles of a light's new times count from time 0" {
  var junction = Junction.new([road()])
  _ = junction.advance_to(100)
  junction.set_signal_times(0, 0, 400, green_between(200, 300))
  for (time, is_green) in [
    (199, false),
    (200, true),
    (299, true),
    (300, false),
    (450, false),
    (600, true),
  ] {
    expect junction.advance_to(time).is_green == [[is_green]]
  }
}

test "new times apply at once, to a rider who's waiting at the line" {
  var junction = with_riders(road(), 1)
  expect stands_at_line(junction.advance_to(300).positions[0])
  junction.set_signal_times(0, 0, 600, green_between(250, 400))
  expect junction.advance(0).is_green == [[true]]
  expect junction.advance_to(350).positions[0].x - 0.95 > 0.0
  _ = junction.advance_to(450)
  expect junction.path_totals()[0] is PathTotals { finished: 1, missed_greens: 0, .. }
}

test "times that are given at the start are as good as built in" {
  set_time_limit(120s)
  var junction = with_rush_hour(road()), built = with_rush_hour(road(900, green_between(600, 800)))
  junction.set_signal_times(0, 0, 900, green_between(600, 800))
  expect_same_frames(edit junction, edit built, 6000)
}

test "so are those that are given while a queue waits, and it misses the new green" {
  set_time_limit(120s)
  var junction = with_riders(road(), 40)
  var built = with_riders(road(600, green_between(450, 480)), 40)
  expect_same_frames(edit junction, edit built, 300)
  junction.set_signal_times(0, 0, 600, green_between(450, 480))
  expect_same_frames(edit junction, edit built, 480)
  expect junction.path_totals()[0].missed_greens == 36
  expect_same_frames(edit junction, edit built, 6000)
}

test "a light with no greens stays red until it's given some, and nobody misses any" {
  var junction = with_riders(road(), 1)
  _ = junction.advance_to(100)
  junction.set_signal_times(0, 0, 600, [])
  held = junction.advance_to(3000)
  expect stands_at_line(held.positions[0]) and held.missed_greens == []

  junction.set_signal_times(0, 0, 600, green_between(450, 600))
  expect stands_at_line(junction.advance_to(3449).positions[0])
  _ = junction.advance_to(3600)
  expect junction.path_totals()[0] is PathTotals { finished: 1, missed_greens: 0, .. }
}

// Path 1 turns right off the road at its stop line, and either of them has the light.
fn road_with_turn(owner: Size) -> Junction {
  paths: List<CyclePath> = [
    CyclePath { outline: road().outline },
    CyclePath { outline: narrowing_turn(-1.0, 1.0) },
  ]
  branch = Branch { path: 1, off: 0, section: 1, share: 0.5 }
  Junction.with_links(with_light(paths, owner, signal_at(1 - owner, 450, 600)), [branch], [])
}

test "new times hold the riders of every route, whether or not anyone had taken it before" {
  (owner, is_turn_in_use) = (each(0, 1), each(true, false))
  var junction = road_with_turn(owner)
  if is_turn_in_use { _ = junction.add_rider_via(0, [1], :ordinary, 5.0) }
  _ = junction.advance_to(100)
  junction.set_signal_times(owner, 0, 1200, green_between(900, 1050))
  if not is_turn_in_use { _ = junction.add_rider_via(0, [1], :ordinary, 5.0) }
  _ = junction.add_rider_via(0, [], :ordinary, 5.0)
  _ = junction.add_rider_via(0, [1], :ordinary, 5.0)

  red = junction.advance_to(899).positions
  expect red.size == 3 and red.all(seen => seen.speed == 0.0 and seen.x + 0.95 < 0.0005)
  _ = junction.advance_to(1200)
  expect junction.path_totals().map(totals => (totals.finished, totals.missed_greens))
    == [(1, 0), (2, 0)]
}

// Two paths side by side with two lights each, and a queue on both.
fn four_lights(retimed: Signal) -> Junction {
  outline = along_axis([-30.0, 0.0, 20.0, 30.0])
  beside = eastward([-30.0, 0.0, 20.0, 30.0].map(x => (x, 5.0, 7.0)))
  var junction = Junction.new([
    CyclePath { outline: beside, signals: [signal_at(1, 100, 130), signal_at(2, 200, 220)] },
    CyclePath { outline, signals: [signal_at(1, 150, 180), retimed] },
  ])
  for index in 0..12 { _ = junction.add_rider(index % 2, :ordinary, 5.0) }
  junction
}

test "new times leave the stop line where it is, and the other lights as they were" {
  var junction = four_lights(signal_at(2, 300, 400))
  var built = four_lights(signal_at(2, 400, 420, cycle: 450))
  expect_same_frames(edit junction, edit built, 120)
  junction.set_signal_times(1, 1, 450, green_between(400, 420))
  expect_same_frames(edit junction, edit built, 1500)
}

test "new times for a path or a light that doesn't exist are refused, and nothing changes" {
  set_time_limit(120s)
  var junction = with_rush_hour(road()), unasked = with_rush_hour(road())
  expect_same_frames(edit junction, edit unasked, 100)
  expect junction.set_signal_times(1, 0, 400, green_between(200, 300)) fails :no_such_path(1)
  expect junction.set_signal_times(0, 1, 400, green_between(200, 300)) fails :no_such_signal(0, 1)
  expect_same_frames(edit junction, edit unasked, 6000)
}

// Has a queue on the road wait for its first green, and ride on until some time in it or after it.
fn queue_at(time: Tenths) -> Junction {
  var junction = with_riders(road(), 40)
  _ = junction.advance_to(time)
  junction
}

// Returns those on the path whose front wheel isn't over the line at x = 0.
fn Junction.short_of_line(edit self) -> List<RiderId> {
  @advance(0).positions.filter(seen => seen.x + 0.95 < 0.0005).map(seen => seen.rider)
}

test "a green that new times cut short is missed once, by those who are waiting for it" {
  var junction = queue_at(480)
  waiting = junction.short_of_line()
  junction.set_signal_times(0, 0, 600, each([], green_between(450, 480), green_between(0, 100)))
  expect junction.advance(0) is Frame { is_green: [[false]], missed_greens: [], .. }
  expect junction.advance(1).missed_greens == missed_by(waiting, 0, 480)
  expect junction.advance_to(600).missed_greens == []
  expect junction.short_of_line() == waiting and waiting.size > 30
  expect junction.path_totals()[0].missed_greens == waiting.size
}

test "a green that the new times have too is missed once, when they end it" {
  var junction = queue_at(480)
  junction.set_signal_times(0, 0, 400, green_between(70, 110))
  missed = junction.advance_to(600).missed_greens
  expect missed == missed_by(junction.short_of_line(), 0, 510) and missed.size > 20
}

test "a green that has just ended isn't missed again, even if new times carry it on" {
  var junction = queue_at(599)
  expect junction.advance(1).missed_greens == missed_by(junction.short_of_line(), 0, 600)
  junction.set_signal_times(0, 0, 600, each([], green_between(0, 20), green_between(0, 100)))
  expect junction.advance(30).missed_greens == []

  // After some red, it's another green.
  junction.set_signal_times(0, 0, 600, green_between(31, 35))
  missed = junction.advance(50).missed_greens
  expect missed == missed_by(junction.short_of_line(), 0, 635) and missed.size > 5
}

test "nobody misses a green that's replaced at the moment it begins" {
  var junction = queue_at(450)
  junction.set_signal_times(0, 0, 600, [])
  expect junction.advance_to(700).missed_greens == []
}

test "times that are replaced before any time has passed leave no trace" {
  time: Tenths = each(400, 450, 480, 600)
  var junction = queue_at(time), unasked = copy junction
  for greens in [[], green_between(0, 600), green_between(450, 600)] {
    junction.set_signal_times(0, 0, 600, greens)
    _ = junction.advance(0)
  }

  expect_same_frames(edit junction, edit unasked, 610)
}

test "a green that's cut short is missed all along its queue, and not by those bound elsewhere" {
  var junction = fork(short_fork()), turning = List<RiderId>()
  for _ in 0..2 {
    for _ in 0..15 { turning.push(junction.add_rider_via(0, [1], :ordinary, 5.0)) }
    for _ in 0..8 { _ = junction.add_rider_via(0, [], :ordinary, 5.0) }
  }

  junction.set_signal_times(1, 0, 600, green_between(399, 600))
  _ = junction.advance_to(400)
  junction.set_signal_times(1, 0, 600, [])
  expect junction.advance(50).missed_greens == missed_by(turning, 1, 400)
  expect junction.path_totals()[0].outside > 0
}

// Times that are short, so that they're often changed just as a green begins or ends.
type Brief = Int where 0 <= it <= 7
type Times { cycle: Cycle, greens: List<Green> }

fn Times.is_green(self, time: Int) -> Bool {
  @greens.any(green => (time + 8 * @cycle - green.start) % @cycle < green.duration)
}

test "however a light's times change, it shows the latest, and each green is missed once" (
  changes: [(Brief, Brief, Brief, Brief); 12],
) {
  set_time_limit(120s)
  path = CyclePath { ..road(600, []), outline: along_axis([-10.0, 0.0, 30.0]) }
  var junction = with_riders(path, 4), was_green = false, counted = Set<RiderId>()
  _ = junction.advance(100)
  for (cycle, start, duration, lasts) in changes {
    times = Times { cycle: cycle + 1, greens: [Green { start, duration }] }
    junction.set_signal_times(0, 0, times.cycle, times.greens)
    for now in junction.now..junction.now + lasts {
      before = junction.short_of_line()
      frame = junction.advance(1)
      expect frame.is_green == [[times.is_green(now + 1)]]
      after = junction.short_of_line()
      if times.is_green(now) {
        ended = if times.is_green(now + 1) { [] } else { after.filter(id => not counted.has(id)) }
        expect frame.missed_greens == missed_by(ended, 0, now + 1)
        counted.extend(ended)
      } else {
        cut_off = before.filter(id => was_green and not counted.has(id))
        expect frame.missed_greens == missed_by(cut_off, 0, now) and after == before
        counted = Set()
      }

      was_green = times.is_green(now)
    }
  }
}
