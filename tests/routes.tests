// Riders take their own routes over branches and joins, and stay clear of each other.

import ../junction { CrossingTotals, CyclePath, Junction, Position }
import ../src/network { Branch, Join }
import ../src/route { MissedGreen }
import ../src/samples { along_axis, between }
import ./scenes {
  checked_step, fork, fork_paths, ride_out, signal_at, turn_into_waiting_area, turns, with_light,
}

test "a rider who takes a branch is shown on one path and then the other, and doesn't jump" {
  var junction = fork(fork_paths()), shown = List<Position>()
  _ = junction.add_rider_via(0, [1], :ordinary, 5.0)
  for now in 0..600 {
    if now == 100 { _ = junction.add_rider_via(0, [], :ordinary, 5.0) }
    frame = junction.advance(1)
    shown.append(frame.positions.filter(seen => seen.rider == 0))
    expect frame.blockages == [] and (shown.size == now + 1 or turns(junction)[1].2 == 1)
  }

  // The shared section is 82 m along.
  expect shown.find_where(seen => seen.path == 1) == 164
    and shown[164..].all(seen => seen.path == 1)
  for at in 1..shown.size {
    expect (shown[at].x - shown[at - 1].x).hypot(shown[at].y - shown[at - 1].y) < 0.55
  }

  expect turns(junction) == [(0, 1, 1), (1, 0, 1)]
  expect junction.crossing_totals() is [CrossingTotals { paths: (0, 1), blockages: 0, .. }]
}

test "a crowd that parts just after the line loses few of its green, and nobody overlaps" {
  turner = each(0, 1)
  var junction = fork(with_light(fork_paths(), 0, signal_at(1, 900, 1050, cycle: 1800)))
  var missed = List<MissedGreen>()
  for id in 0..40 {
    _ = junction.add_rider_via(0, if id % 2 == turner { [1] } else { [] }, :ordinary, 5.0)
  }

  for _ in 0..1050 { missed.append(checked_step(edit junction).missed_greens) }

  left_behind = junction.advance(0).positions.filter(seen => seen.x + 0.95 < 0.0005)
  expect 40 - left_behind.size >= 18
  expect missed
    == left_behind.map(seen => MissedGreen { rider: seen.rider, path: 0, signal: 0, time: 1050 })
  for _ in 0..3800 { _ = checked_step(edit junction) }
  expect turns(junction) == [(0, 20, 20), (20, 0, 20)]
}

test "companions turn off a track into a waiting area that others share" {
  turner = each(0, 1)
  var junction = turn_into_waiting_area()
  for _ in 0..20 { _ = junction.add_rider_via(0, [], :ordinary, 5.0) }
  for pair in 0..10 {
    _ = junction.add_companions_via(
      1,
      if pair % 2 == turner { [2] } else { [] },
      :ordinary,
      :ordinary,
      5.0,
    )
  }

  for _ in 0..3000 {
    expect checked_step(edit junction).missed_greens.all(missed => missed.path == 0)
  }

  expect turns(junction) == [(10, 0, 30), (0, 10, 10), (10, 10, 0)]
}

test "riders who come on or ride off at a linked end are kept clear of everyone" {
  (x, is_join) = each((2.0, true), (-2.0, false))
  paths = [along_axis([-20.0, x]), along_axis([x, 20.0]), between((0.0, -20.0), (0.0, 20.0))]
  var junction = Junction.with_links(
    paths.map(outline => CyclePath { outline }),
    if is_join { [] } else { [Branch { path: 1, off: 0, section: 1, share: 0.5 }] },
    if is_join { [Join { path: 0, onto: 1, section: 0 }] } else { [] },
  )
  expect junction.crossing_totals().size == 1
  for now in 0..300 {
    if now % 10 == 0 and (is_join or now % 3 != 1) { _ = junction.add_rider(now % 3, :cargo, 5.0) }
    _ = checked_step(edit junction)
  }

  _ = ride_out(edit junction, most_overlap: 0.001)
}
