// What the library refuses, and whom it names.

import ../junction { CyclePath, Junction }
import ../src/demand { Mix }
import ../src/network { Branch, Join }
import ../src/samples { along_axis, eastward, narrowing_turn, quarter_turn, straight, with_bay }
import ./scenes {
  fork, fork_branch, fork_paths, signal_at, signaled, turn_into_waiting_area, turns, with_light,
}

test "a bad outline, an unknown path and a bike that can't get through are refused" {
  narrow = CyclePath { outline: straight(50.0, 0.9) }
  expect Junction.new([narrow, CyclePath { outline: [] }]) fails :bad_outline(1, 0)

  var junction = Junction.new([narrow])
  expect junction.add_rider(1, :ordinary, 5.0) fails :no_such_path(1)
  expect junction.add_rider(0, :cargo, 5.0) fails :too_narrow(0, :cargo)
  expect junction.add_rider(0, :ordinary, 5.0) == 0
}

test "a mix is refused only if it has a bike that can't get through" {
  outline = straight(50.0, 0.9)
  expect Junction.new([CyclePath { outline, mix: Mix { cargo: 1.0 } }]) fails :too_narrow(0, :cargo)
  expect Junction.new([CyclePath { outline, mix: Mix { electric: 1.0 } }]) succeeds
}

test "with no links the first path that has any fault is named, but with links outlines come first" {
  paths: List<CyclePath> = [
    CyclePath { outline: straight(50.0, 0.9), mix: Mix { cargo: 1.0 } },
    CyclePath { outline: [] },
  ]
  expect Junction.new(paths, 1) fails :too_narrow(0, :cargo)

  sound = [100.0, 120.0].map(x => CyclePath { outline: along_axis([x, x + 20.0]) })
  join = Join { path: 2, onto: 3, section: 0 }
  expect Junction.with_links(paths + sound, [], [join], 1) fails :bad_outline(1, 0)
}

test "a stop line that isn't on the outline, or is out of order, is refused" {
  signals = [signal_at(1, 0, 10), signal_at(each(0, 1, 3), 0, 10)]
  expect Junction.new([CyclePath { ..signaled(2.0, 10), signals }]) fails :bad_stop_line(0, 1)
}

test "a fork is refused if its sections don't match, or the branch has a mix" {
  var moved = fork_paths(), mixed = fork_paths()
  moved[1].outline = quarter_turn(:right, (2.0, -5.1), 4.0)
  mixed[1].mix = Mix { electric: 1.0 }
  expect fork(moved) fails :bad_link(1)
  expect fork(mixed) fails :starts_on_branch(1)
}

test "a second branch may have the rest of the share, and no more" {
  paths = fork_paths() + [CyclePath { outline: eastward([(2.0, -1.0, 1.0), (30.0, 9.0, 11.0)]) }]
  second = Branch { ..fork_branch(), path: 2 }
  expect Junction.with_links(paths, [fork_branch(), second], []) succeeds
  expect Junction.with_links(
    paths,
    [fork_branch(), Branch { ..second, share: 0.6 }],
    [],
  ) fails :shares_over_one(2)
}

test "a branch that goes on round to the start of its path is refused" {
  var paths = fork_paths()
  paths[1].outline += quarter_turn(:right, (2.0, -50.0), 4.0, heading: -90)
    + quarter_turn(:right, (-80.0, -50.0), 4.0, heading: 180)
    + quarter_turn(:right, (-80.0, -5.0), 4.0, heading: 90)
  expect Junction.with_links(
    paths,
    [fork_branch()],
    [Join { path: 1, onto: 0, section: 0 }],
  ) fails :leads_back(1)
}

fn with_commuters(take paths: List<CyclePath>) -> List<CyclePath> {
  paths[0].mix = Mix { ordinary: 585.0, electric: 270.0, cargo: 45.0, in_pairs: 0.2 }
  paths
}

test "a mix is refused if a share could send one of its bikes where it doesn't fit" {
  paths = with_commuters(fork_paths(0.9))
  expect fork(paths) fails :too_narrow(1, :cargo)
  expect fork(paths, 0.0) succeeds
}

test "a rider is refused on a branch, or on a route that's too narrow or isn't one, and nothing changes" {
  var junction = fork(fork_paths(0.9)), untouched = fork(fork_paths(0.9))
  expect junction.add_rider(1, :ordinary, 5.0) fails :starts_on_branch(1)
  expect junction.add_companions_via(1, [], :ordinary, :ordinary, 5.0) fails :starts_on_branch(1)
  expect junction.add_rider_via(0, [1], :cargo, 5.0) fails :too_narrow(1, :cargo)
  expect junction.add_rider(0, :cargo, 5.0) fails :too_narrow(1, :cargo)
  expect junction.add_companions(0, :ordinary, :cargo, 5.0) fails :too_narrow(1, :cargo)
  for _ in 0..8 {
    expect junction.add_rider(0, :ordinary, 5.0) == untouched.add_rider(0, :ordinary, 5.0)
  }

  expect junction.advance(250) == untouched.advance(250)
  expect junction.add_rider_via(0, [], :cargo, 5.0) == 8

  var turning = turn_into_waiting_area()
  expect turning.add_rider_via(0, [2], :ordinary, 5.0) fails :off_route(2)
  expect turning.add_rider_via(1, [2], :ordinary, 5.0) == 0
}

test "a light for those who turn is refused on the shared section, and works on the next" {
  paths = with_light(
    [CyclePath { outline: with_bay(-1.0, 1.0) }, CyclePath { outline: narrowing_turn(-1.0, 1.0) }],
    0,
    signal_at(3, 450, 600),
  )
  branch = Branch { path: 1, off: 0, section: 3, share: 0.5 }
  expect Junction.with_links(
    with_light(paths, 1, signal_at(0, 100, 300)),
    [branch],
    [],
  ) fails :lights_on_shared_section(1)

  var junction = Junction.with_links(with_light(paths, 1, signal_at(1, 100, 300)), [branch], [])
  _ = junction.add_rider_via(0, [], :ordinary, 5.0)
  _ = junction.add_rider_via(0, [1], :ordinary, 5.0)
  _ = junction.advance(6000)
  expect turns(junction) == [(0, 1, 1), (1, 0, 1)]
}

test "of any paths that have lights on one section, the highest-numbered is named" {
  has_light = [each(false, true), each(false, true), each(false, true), each(false, true)]

  // Paths 0 and 3 branch off path 1, at the section where path 2 joins it.
  var paths: List<CyclePath> = [
    CyclePath { outline: eastward([(0.0, -1.0, 1.0), (9.0, 4.0, 6.0)]) },
    CyclePath { outline: along_axis([-9.0, 0.0, 9.0]) },
    CyclePath { outline: eastward([(-9.0, -6.0, -4.0), (0.0, -1.0, 1.0)]) },
    CyclePath { outline: eastward([(0.0, -1.0, 1.0), (9.0, -6.0, -4.0)]) },
  ]
  for path, shared_section in [0, 1, 1, 0] {
    if has_light[path] {
      paths = with_light(paths, path, signal_at(shared_section, 0, 100))
    }
  }

  branches = [0, 3].map(path => Branch { path, off: 1, section: 1, share: 0.2 })
  join = Join { path: 2, onto: 1, section: 1 }
  junction = Junction.with_links(paths, branches, [join]) catch e {
    expect has_light.count(has => has) > 1
    expect e is :lights_on_shared_section(path) and has_light.find_last_where(has => has) == path
    return
  }

  expect has_light.count(has => has) <= 1 and junction.path_totals().size == 4
}
