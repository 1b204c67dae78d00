// Each green that a waiting rider fails to use is counted exactly once.

import ../junction { CyclePath, Frame, Junction, PathTotals }
import ../src/blockage { Blockage }
import ../src/demand { Mix }
import ../src/rider { RiderId }
import ../src/route { MissedGreen }
import ../src/samples { section }
import ../src/units { Tenths }
import ./scenes {
  fork, fork_paths, green_between, missed_by, path_between, short_fork, signal_at, signaled,
  turn_into_waiting_area, turns, with_light,
}

test "everyone left behind by a green is counted once, even if the queue runs off the outline" {
  var junction = Junction.new([signaled(1.0, 80)])
  for _ in 0..30 { _ = junction.add_rider(0, :ordinary, 5.0) }

  // On so narrow a path they finish in order, and those who got through are gone by each minute.
  var total = 0
  for minute in 0..8 {
    missed = junction.advance(600).missed_greens
    totals = junction.path_totals()[0]
    if minute == 0 { expect totals.outside > 0 }
    time = 600 * minute + 380
    expect missed == List.filled_by(30 - totals.finished, n => MissedGreen {
      rider: totals.finished + n,
      path: 0,
      signal: 0,
      time,
    })

    total += missed.size
  }

  expect junction.path_totals()[0]
    == PathTotals { outside: 0, riding: 0, finished: 30, missed_greens: total }
}

test "a rider who arrives as the light turns red has missed nothing" {
  var junction = Junction.new([signaled(2.0, 100)])
  _ = junction.advance(each(310..330))
  _ = junction.add_rider(0, :ordinary, 5.0)
  expect junction.advance(800).missed_greens.is_empty()
  expect junction.path_totals()[0].finished == 1
}

test "a rider who's held up just short of a slanted stop line misses the green, and waits for the next" {
  outline = [0.0, 40.0, 42.4, 60.0].map(x => section(x + 0.5, 1.0, x - 0.5, 0.0))
  var junction =
    Junction.new([CyclePath { outline, signals: [signal_at(1, 0, 300), signal_at(2, 400, 500)] }])
  for _ in 0..2 { _ = junction.add_rider(0, :ordinary, 5.0) }

  // The first waits at the second light, which leaves the other's wheel 25 cm short of the line.
  frame = junction.advance(300)
  held = frame.positions[1]
  expect 0.2 < (39.5 + held.y) - (held.x + 0.95) < 0.3
  expect frame.missed_greens == [MissedGreen { rider: 1, path: 0, signal: 0, time: 300 }]
  expect junction.advance(299).positions.map(seen => (seen.rider, seen.speed)) == [(1, 0.0)]
}

fn busy_junction(seed: Int) -> Junction {
  mix = Mix { ordinary: 900.0, electric: 300.0, cargo: 100.0, in_pairs: 0.3 }
  Junction.new(
    [
      CyclePath { ..signaled(2.0, 50), mix },
      CyclePath { ..path_between((35.0, -20.0), (35.0, 20.0)), mix },
    ],
    seed,
  )
}

test "however the time is cut up, the same missed greens and blockages are each reported once" (
  seed: u8,
  cuts: [u8; 6],
) {
  set_time_limit(120s)
  var junction = busy_junction(seed), missed = List<MissedGreen>(), ended = List<Blockage>()

  // The first green ends at 380.
  lengths: List<Tenths> = [379, 0, 1, 0] + cuts.map(cut => Tenths(cut))
  for length in lengths {
    frame = junction.advance(length)
    missed.extend(frame.missed_greens)
    ended.append(frame.blockages.filter(spell => spell.until is not none))
  }

  last = junction.advance(0)
  expect busy_junction(seed).advance(last.time)
    == Frame { ..last, missed_greens: missed, blockages: ended + last.blockages }
}

test "a queue on a branch runs back onto its path, and only those who are turning miss the green" {
  var junction = fork(with_light(fork_paths(), 1, signal_at(6, 1200, 1250, cycle: 1800)))
  for _ in 0..30 { _ = junction.add_rider_via(0, [1], :ordinary, 5.0) }
  _ = junction.add_rider_via(0, [], :ordinary, 5.0)

  frame = junction.advance(1250)
  left_behind = frame.positions.filter(seen => seen.rider < 30 and seen.y - 0.95 > -5.05)
  expect left_behind.count(seen => seen.path == 0) > 15
  expect frame.missed_greens == missed_by(left_behind.map(seen => seen.rider).sorted(), 1, 1250)
  expect frame.blockages.any(spell => spell.queuing_path == 1 and spell.blocked_path == 0)

  expect junction.advance(12_000).missed_greens.all(missed => missed.rider < 30)
  expect junction.path_totals()[0].missed_greens == 0
    and turns(junction) == [(0, 30, 1), (30, 0, 30)]
}

test "riders who are bound elsewhere don't break a queue, on the path or outside it" {
  (turners, between) = each((8, 8), (8, 30), (30, 3))
  var junction = fork(short_fork()), waiting = List<RiderId>()
  for _ in 0..2 {
    for _ in 0..turners { waiting.push(junction.add_rider_via(0, [1], :ordinary, 5.0)) }
    for _ in 0..between { _ = junction.add_rider_via(0, [], :ordinary, 5.0) }
  }

  expect junction.advance(600).missed_greens == missed_by(waiting, 1, 600)
  expect junction.path_totals()[0].outside > 0
}

test "a rider behind the queue for another light isn't waiting for their own, once its queue has gone" {
  var paths = with_light(short_fork(), 0, signal_at(3, 3000, 3100, cycle: 3100))
  paths[1].signals[0].greens = green_between(300, 500)
  var junction = fork(paths)
  for _ in 0..6 { _ = junction.add_rider_via(0, [1], :ordinary, 5.0) }
  for _ in 0..24 { _ = junction.add_rider_via(0, [], :ordinary, 5.0) }
  expect junction.advance(600).missed_greens == []
  _ = junction.add_rider_via(0, [1], :ordinary, 5.0)
  expect junction.advance(1200).missed_greens == [] and turns(junction)[1] == (6, 0, 6)
}

test "a queue runs back along both of the paths that feed it" {
  var junction = turn_into_waiting_area()
  for _ in 0..40 {
    _ = junction.add_rider_via(0, [], :ordinary, 5.0)
    _ = junction.add_rider_via(1, [2], :ordinary, 5.0)
  }

  frame = junction.advance(600)
  waiting = frame.positions.filter(seen => seen.x + 0.95 < 12.0005)
  expect [0, 1].all(path => waiting.count(seen => seen.path == path) > 20)
  expect frame.missed_greens == missed_by(waiting.map(seen => seen.rider).sorted(), 0, 600)
}

test "a stop line on the shared section holds everyone, and its green is missed once" {
  owner: Size = each(0, 1)
  var junction = fork(with_light(fork_paths(), owner, signal_at(2 - 2 * owner, 400, 420)))
  for id in 0..10 {
    _ = junction.add_rider_via(0, if id % 2 == 0 { [1] } else { [] }, :ordinary, 5.0)
  }

  red = junction.advance(400)
  expect red.positions.all(seen => seen.path == 0 and seen.speed == 0.0 and seen.x + 0.95 < 2.0005)
  expect red.positions.count(seen => seen.x > 0.9) == 2 and red.blockages == []

  green = junction.advance(20)
  left_behind = green.positions.filter(seen => seen.x + 0.95 < 2.0005).map(seen => seen.rider)
  expect green.missed_greens == missed_by(left_behind, owner, 420)
}
