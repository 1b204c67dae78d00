import ./samples { along_axis, eastward, section }

// Only the sections at the links matter here, so a path may leap back to one.
fn outlines() -> List<List<Section>> {
  [
    along_axis([0.0, 10.0, 20.0, 30.0]),
    along_axis([10.0, 20.0]),
    along_axis([10.0, 0.0]),
    along_axis([10.0, 15.0, 10.0]),
  ]
}

fn branch(path: Size, share: Share = 0.5) -> Branch { Branch { path, off: 0, section: 1, share } }

test "a link is refused if a path or a section is missing, or if it's to the path itself" {
  (off, section) = each((4, 0), (0, 4), (1, 0))
  expect Network.new(outlines(), [Branch { ..branch(1), off, section }], []) fails :bad_link(1)
  expect Network.new(outlines(), [], [Join { path: 1, onto: off, section }]) fails :bad_link(1)
  expect Network.new(outlines(), [], [Join { path: 1, onto: 1, section: 1 }]) fails :bad_link(1)
  expect Network.new(outlines(), [branch(4)], []) fails :no_such_path(4)
  expect Network.new(outlines(), [], [Join { path: 4, onto: 0, section: 1 }]) fails :no_such_path(4)
}

// Whether a branch is accepted, if the ends of its first section are moved by this much.
fn is_matched(left_x: F64, left_y: F64, right_y: F64) -> Bool {
  first = section(10.0 + left_x, 1.0 + left_y, 10.0, right_y - 1.0)
  _ = Network.new([outlines()[0], [first] + along_axis([20.0])], [branch(1)], []) catch _ {
    return false
  }

  true
}

test is_matched {
  0.0, 0.04, -0.04 => true
  0.0, 0.041, 0.0  => false
  0.0, 0.0, -0.041 => false
  -0.04, 0.0, 0.0  => true
  0.03, 0.03, 0.0  => false
  0.0, -2.0, 2.0   => false  // It faces the other way.
}

test "a path branches off at most once, and joins at most once" {
  join = Join { path: 1, onto: 0, section: 2 }
  expect Network.new(outlines(), [branch(1)], [join]) succeeds
  expect Network.new(outlines(), [branch(1), branch(1)], []) fails :linked_twice(1)
  expect Network.new(outlines(), [], [join, join]) fails :linked_twice(1)
}

test "the shares at one section add up to no more than 1, apart from rounding" {
  expect Network.new(outlines(), [branch(1, 0.33), branch(2, 0.56), branch(3, 0.11)], []) succeeds
  expect Network.new(outlines(), [branch(1), branch(2, 0.501)], []) fails :shares_over_one(2)

  // This one has a share of those who took the first.
  second = Branch { path: 2, off: 1, section: 0, share: 1.0 }
  expect Network.new(outlines(), [branch(1, 1.0), second], []) succeeds
}

test "links are refused if they lead back to a section that a rider has passed" {
  share = each(0.0, 0.5)
  expect Network.new(
    outlines(),
    [branch(2, share)],
    [Join { path: 2, onto: 0, section: 0 }],
  ) fails :leads_back(2)
  expect Network.new(
    outlines(),
    [branch(3, share)],
    [Join { path: 3, onto: 0, section: 1 }],
  ) fails :leads_back(3)

  // Each of these is a branch off the start of the other.
  both = [
    Branch { path: 1, off: 2, section: 0, share },
    Branch { path: 2, off: 1, section: 0, share },
  ]
  expect Network.new(outlines(), both, []) fails :leads_back(1)
}

test "so are those that come back to it as the start of another branch" {
  join = Join { path: 3, onto: 1, section: 0 }
  expect Network.new(outlines(), [branch(1), branch(3)], [join]) fails :leads_back(_)
}

// Paths 1 and 2 branch off path 0 at one section, and path 1 joins it again where path 3 branches.
fn with_choices(first: Share, second: Share) -> Network {
  Network.new(
    [outlines()[0], along_axis([10.0, 20.0]), along_axis([10.0, 11.0]), along_axis([20.0, 21.0])],
    [branch(1, first), branch(2, second), Branch { path: 3, off: 0, section: 2, share: 0.5 }],
    [Join { path: 1, onto: 0, section: 2 }],
  )
}

fn paths_along(places: [Place]) -> List<Size> {
  var paths = places.map(place => place.path)
  paths.dedup()
  paths
}

fn paths_by(branches: [Size]) -> List<Size> {
  paths_along(with_choices(0.0, 1.0).named_route(0, branches))
}

test paths_by {
  []     => [0]
  [1]    => [0, 1, 0]
  [2]    => [0, 2]
  [1, 3] => [0, 1, 0, 3]
  [3, 1] => [0, 1, 0, 3]
}

test "named branches have to lie along one route" {
  expect paths_by([1, 2]) fails :off_route(2)
  expect paths_by([2, 3]) fails :off_route(3)
  expect paths_by([1, 1]) fails :off_route(1)
  expect paths_by([0]) fails :off_route(0)
  expect paths_by([9]) fails :off_route(9)
}

test "each branch gets its share of those who reach its section" {
  (first, second) = each((0.2, 0.3), (0.0, 1.0), (1.0, 0.0), (0.0, 0.0))
  network = with_choices(first, second)
  var rng = random.new(1), routes = List<List<Size>>()
  for _ in 0..2000 { routes.push(paths_along(network.draw_route(0, edit rng))) }
  for (path, share) in [(1, first), (2, second), (3, (1.0 - second) / 2.0)] {
    taken = F64(routes.count(route => route.has(path))) / 2000.0
    expect (taken - share).abs() <= 0.2 * share * (1.0 - share)
  }
}
