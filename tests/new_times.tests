// A light goes by its latest times, and a green is missed once however they change it.

import ../junction { CyclePath, Frame, Junction, PathTotals, Position }
import ../src/demand { Mix }
import ../src/network { Branch }
import ../src/rider { RiderId }
import ../src/samples { along_axis, eastward, narrowing_turn }
import ../src/signal { Cycle, Green, Signal }
import ../src/units { Tenths }
import ./scenes { fork, green_between, is_near, missed_by, short_fork, signal_at, with_light }

// A path that runs east, with a light at x = 0.
fn road(cycle: Cycle = 600, greens: List<Green> = green_between(450, 600)) -> CyclePath {
  signals: List<Signal> = [Signal { stop_line: 1, cycle, greens }]
  CyclePath { outline: along_axis([-60.0, 0.0, 30.0]), signals }
}

fn time_of(edit junction: Junction) -> Tenths { junction.advance(0).time }

fn advance_to(edit junction: Junction, time: Tenths) -> Frame {
  now = time_of(edit junction)
  junction.advance(time - now)
}

test "the cycles of a light's new times count from time 0" {
  var junction = Junction.new([road()])
  _ = advance_to(edit junction, 100)
  junction.set_signal_times(0, 0, 400, green_between(200, 300))
  for (time, is_green) in [
    (199, false),
    (200, true),
    (299, true),
    (300, false),
    (450, false),
    (600, true),
  ] {
    expect advance_to(edit junction, time).is_green == [[is_green]]
  }
}

fn with_riders(path: CyclePath, riders: Size) -> Junction {
  var junction = Junction.new([path])
  for _ in 0..riders { _ = junction.add_rider(0, :ordinary, 5.0) }
  junction
}

fn stands_at_line(seen: Position) -> Bool { seen.speed == 0.0 and is_near(seen.x, -0.95) }

test "new times apply at once, to a rider who's waiting at the line" {
  var junction = with_riders(road(), 1)
  expect stands_at_line(advance_to(edit junction, 300).positions[0])
  junction.set_signal_times(0, 0, 600, green_between(250, 400))
  expect junction.advance(0).is_green == [[true]]
  expect advance_to(edit junction, 350).positions[0].x - 0.95 > 0.0
  _ = advance_to(edit junction, 450)
  expect junction.path_totals()[0] is PathTotals { finished: 1, missed_greens: 0, .. }
}

fn with_rush_hour(path: CyclePath) -> Junction {
  mix = Mix { ordinary: 800.0, electric: 350.0, cargo: 50.0, in_pairs: 0.2 }
  Junction.new([CyclePath { ..path, mix }], 1)
}

fn expect_same_frames(edit a: Junction, edit b: Junction, until: Tenths) {
  expect a.advance(0) == b.advance(0)
  for _ in time_of(edit a)..until { expect a.advance(1) == b.advance(1) }
  expect a.path_totals() == b.path_totals()
}

test "times that are given at the start are as good as built in" {
  set_time_limit(120s)
  var junction = with_rush_hour(road()), built = with_rush_hour(road(900, green_between(600, 800)))
  junction.set_signal_times(0, 0, 900, green_between(600, 800))
  expect_same_frames(edit junction, edit built, 6000)
}

test "times that are given while a queue waits are as good as built in, and it misses the new green" {
  set_time_limit(120s)
  var junction = with_riders(road(), 40)
  var built = with_riders(road(600, green_between(450, 480)), 40)
  expect_same_frames(edit junction, edit built, 300)
  junction.set_signal_times(0, 0, 600, green_between(450, 480))
  expect_same_frames(edit junction, edit built, 480)
  expect junction.path_totals()[0].missed_greens == 36
  expect_same_frames(edit junction, edit built, 6000)
}

test "a light with no greens stays red until it's given some, and nobody misses any" {
  var junction = with_riders(road(), 1)
  _ = advance_to(edit junction, 100)
  junction.set_signal_times(0, 0, 600, [])
  held = advance_to(edit junction, 3000)
  expect stands_at_line(held.positions[0]) and held.missed_greens == []

  junction.set_signal_times(0, 0, 600, green_between(450, 600))
  expect stands_at_line(advance_to(edit junction, 3449).positions[0])
  _ = advance_to(edit junction, 3600)
  expect junction.path_totals()[0] is PathTotals { finished: 1, missed_greens: 0, .. }
}

// Path 1 turns right off the road at its stop line, and either of them has the light.
fn road_with_turn(owner: Size) -> Junction {
  paths: List<CyclePath> = [
    CyclePath { outline: road().outline },
    CyclePath { outline: narrowing_turn(-1.0, 1.0) },
  ]
  branch = Branch { path: 1, off: 0, section: 1, share: 0.5 }
  Junction.with_links(with_light(paths, owner, signal_at(1 - owner, 450, 600)), [branch], [])
}

test "new times hold the riders of every route, whether or not anyone had taken it before" {
  (owner, is_turn_in_use) = (each(0, 1), each(true, false))
  var junction = road_with_turn(owner)
  if is_turn_in_use { _ = junction.add_rider_via(0, [1], :ordinary, 5.0) }
  _ = advance_to(edit junction, 100)
  junction.set_signal_times(owner, 0, 1200, green_between(900, 1050))
  if not is_turn_in_use { _ = junction.add_rider_via(0, [1], :ordinary, 5.0) }
  _ = junction.add_rider_via(0, [], :ordinary, 5.0)
  _ = junction.add_rider_via(0, [1], :ordinary, 5.0)

  red = advance_to(edit junction, 899).positions
  expect red.size == 3 and red.all(seen => seen.speed == 0.0 and seen.x + 0.95 < 0.0005)
  _ = advance_to(edit junction, 1200)
  expect junction.path_totals().map(totals => (totals.finished, totals.missed_greens))
    == [(1, 0), (2, 0)]
}

// Two paths side by side with two lights each, and a queue on both.
fn four_lights(retimed: Signal) -> Junction {
  outline = along_axis([-30.0, 0.0, 20.0, 30.0])
  beside = eastward([-30.0, 0.0, 20.0, 30.0].map(x => (x, 5.0, 7.0)))
  var junction = Junction.new([
    CyclePath { outline: beside, signals: [signal_at(1, 100, 130), signal_at(2, 200, 220)] },
    CyclePath { outline, signals: [signal_at(1, 150, 180), retimed] },
  ])
  for index in 0..12 { _ = junction.add_rider(index % 2, :ordinary, 5.0) }
  junction
}

test "new times leave the stop line where it is, and the other lights as they were" {
  var junction = four_lights(signal_at(2, 300, 400))
  var built = four_lights(signal_at(2, 400, 420, cycle: 450))
  expect_same_frames(edit junction, edit built, 120)
  junction.set_signal_times(1, 1, 450, green_between(400, 420))
  expect_same_frames(edit junction, edit built, 1500)
}

test "new times for a path or a light that doesn't exist are refused, and nothing changes" {
  set_time_limit(120s)
  var junction = with_rush_hour(road()), unasked = with_rush_hour(road())
  expect_same_frames(edit junction, edit unasked, 100)
  expect junction.set_signal_times(1, 0, 400, green_between(200, 300)) fails :no_such_path(1)
  expect junction.set_signal_times(0, 1, 400, green_between(200, 300)) fails :no_such_signal(0, 1)
  expect_same_frames(edit junction, edit unasked, 6000)
}

// Has a queue on the road wait for its first green, and ride on until some time in it or after it.
fn queue_at(time: Tenths) -> Junction {
  var junction = with_riders(road(), 40)
  _ = advance_to(edit junction, time)
  junction
}

// Returns those on the path whose front wheel isn't over the line at x = 0.
fn short_of_line(edit junction: Junction) -> List<RiderId> {
  junction.advance(0).positions.filter(seen => seen.x + 0.95 < 0.0005).map(seen => seen.rider)
}

test "a green that new times cut short is missed once, by those who are waiting for it" {
  var junction = queue_at(480)
  waiting = short_of_line(edit junction)
  junction.set_signal_times(0, 0, 600, each([], green_between(450, 480), green_between(0, 100)))
  expect junction.advance(0) is Frame { is_green: [[false]], missed_greens: [], .. }
  expect junction.advance(1).missed_greens == missed_by(waiting, 0, 480)
  expect advance_to(edit junction, 600).missed_greens == []
  expect short_of_line(edit junction) == waiting and waiting.size > 30
  expect junction.path_totals()[0].missed_greens == waiting.size
}

test "a green that the new times have too is missed once, when they end it" {
  var junction = queue_at(480)
  junction.set_signal_times(0, 0, 400, green_between(70, 110))
  missed = advance_to(edit junction, 600).missed_greens
  expect missed == missed_by(short_of_line(edit junction), 0, 510) and missed.size > 20
}

test "a green that has just ended isn't missed again, even if new times carry it on" {
  var junction = queue_at(599)
  expect junction.advance(1).missed_greens == missed_by(short_of_line(edit junction), 0, 600)
  junction.set_signal_times(0, 0, 600, each([], green_between(0, 20), green_between(0, 100)))
  expect junction.advance(30).missed_greens == []

  // After some red, it's another green.
  junction.set_signal_times(0, 0, 600, green_between(31, 35))
  missed = junction.advance(50).missed_greens
  expect missed == missed_by(short_of_line(edit junction), 0, 635) and missed.size > 5
}

test "nobody misses a green that's replaced at the moment it begins" {
  var junction = queue_at(450)
  junction.set_signal_times(0, 0, 600, [])
  expect advance_to(edit junction, 700).missed_greens == []
}

test "times that are replaced before any time has passed leave no trace" {
  time: Tenths = each(400, 450, 480, 600)
  var junction = queue_at(time), unasked = copy junction
  for greens in [[], green_between(0, 600), green_between(450, 600)] {
    junction.set_signal_times(0, 0, 600, greens)
    _ = junction.advance(0)
  }

  expect_same_frames(edit junction, edit unasked, 610)
}

test "a green that's cut short is missed all along its queue, and not by those bound elsewhere" {
  var junction = fork(short_fork()), turning = List<RiderId>()
  for _ in 0..2 {
    for _ in 0..15 { turning.push(junction.add_rider_via(0, [1], :ordinary, 5.0)) }
    for _ in 0..8 { _ = junction.add_rider_via(0, [], :ordinary, 5.0) }
  }

  junction.set_signal_times(1, 0, 600, green_between(399, 600))
  _ = advance_to(edit junction, 400)
  junction.set_signal_times(1, 0, 600, [])
  expect junction.advance(50).missed_greens == missed_by(turning, 1, 400)
  expect junction.path_totals()[0].outside > 0
}

fn Times.is_green(self, time: Int) -> Bool {
  @greens.any(green => (time + 8 * @cycle - green.start) % @cycle < green.duration)
}

// Times that are short, so that they're often changed just as a green begins or ends.
type Brief = Int where 0 <= it <= 7
type Times { cycle: Cycle, greens: List<Green> }

test "however a light's times change, it shows the latest, and each green is missed once" (
  changes: [(Brief, Brief, Brief, Brief); 12],
) {
  set_time_limit(120s)
  path = CyclePath { ..road(600, []), outline: along_axis([-10.0, 0.0, 30.0]) }
  var junction = with_riders(path, 4), was_green = false, counted = Set<RiderId>()
  _ = junction.advance(100)
  for (cycle, start, duration, lasts) in changes {
    times = Times { cycle: cycle + 1, greens: [Green { start, duration }] }
    junction.set_signal_times(0, 0, times.cycle, times.greens)
    since = time_of(edit junction)
    for now in since..since + lasts {
      before = short_of_line(edit junction)
      frame = junction.advance(1)
      expect frame.is_green == [[times.is_green(now + 1)]]
      after = short_of_line(edit junction)
      if times.is_green(now) {
        ended = if times.is_green(now + 1) { [] } else { after.filter(id => not counted.has(id)) }
        expect frame.missed_greens == missed_by(ended, 0, now + 1)
        counted.extend(ended)
      } else {
        cut_off = before.filter(id => was_green and not counted.has(id))
        expect frame.missed_greens == missed_by(cut_off, 0, now) and after == before
        counted = Set()
      }

      was_green = times.is_green(now)
    }
  }
}
