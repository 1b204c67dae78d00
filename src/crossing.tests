import ./network { Branch, Join }
import ./plan { Section }
import ./samples { along_axis, between, eastward, quarter_turn, section, straight }

// Each crossing's entry and exit on the first path, and then on the second.
fn crossings_of(
  first: [Section],
  second: [Section],
  branches: [Branch] = [],
  joins: [Join] = [],
) -> List<(Int, Int, Int, Int)> {
  network = Network.new([copy first, copy second], branches, joins)
  found = find_all(
    [Course.new(first), Course.new(second)],
    network,
    path => network.ends_with_any_link(path),
  )
  found.map(each => (each.first.entry, each.first.exit, each.second.entry, each.second.exit))
}

test "a square crossing is as long as the other path is wide, however finely they're drawn" {
  east = between((0.0, 0.0), (40.0, 0.0), 2.0, each(1, 2, 7, 400))
  north = between((20.0, -10.0), (20.0, 10.0), 3.0, each(1, 200))
  expect crossings_of(east, north) == [(18_500, 21_500, 9000, 11_000)]
}

test "a slanted crossing is longer" {
  slanted = between((12.0, -6.0), (28.0, 6.0))
  expect crossings_of(between((0.0, 0.0), (40.0, 0.0)), slanted) == [(17_000, 23_000, 7000, 13_000)]
}

test "paths that lie side by side don't cross, even if they're drawn a little off" {
  slip = each(-0.03, 0.0, 0.03)
  expect crossings_of(straight(40.0, 2.0), between((40.0, 3.0 - slip), (0.0, 3.0 - slip))) == []
}

test "paths that lie end to end cross, for as far as a cargo bike reaches from each" {
  gap = each(-30, 0, 30, 3000, 5159)
  found = crossings_of(straight(40.0, 2.0), between((40.0 + F64(gap) / 1000.0, 1.0), (80.0, 1.0)))
  expect found == [(37_400 + gap, 42_600, -2600, 2600 - gap)]
  expect crossings_of(straight(40.0, 2.0), between((45.16, 1.0), (80.0, 1.0))) == []
}

// Whether a path crosses another that's square to it, and this far beyond its farthest corner.
fn reaches(width: F64, slant: F64, gap: F64) -> Bool {
  east = [section(-slant, width, 0.0, 0.0), section(40.0 - slant, width, 40.0, 0.0)]
  (start, end) = (min(-slant, 0.0) - gap - 1.0, max(-slant, 0.0) + 41.0 + gap)
  [at_start, at_end] = [start, end].map(x => crossings_of(east, between((x, -9.0), (x, 9.0))).size)
    else panic("there are two")
  expect at_start == at_end
  at_end == 1
}

test reaches {
  2.0, 0.0, 2.559  => true
  2.0, 0.0, 2.56   => false
  0.9, 0.0, 1.859  => true  // It's too narrow for a cargo bike.
  0.9, 0.0, 1.86   => false
  2.0, 2.0, 2.059  => true  // A cargo bike's middle is half a meter short of the corner.
  2.0, 2.0, 2.061  => false
  2.0, -2.0, 2.059 => true
  2.0, -2.0, 2.061 => false
}

// The first path has a section at x = 20, as it would for a stop line. The second runs across it
// there, or has its bikes come on there and goes along with it.
test "a piece is part of a crossing exactly if it's more than 4 cm into the other path" {
  depth = each(0..60)
  edge = 20.0 - F64(depth) / 1000.0
  east = between((0.0, 0.0), (40.0, 0.0), 2.0, 2)
  other = each(
    between((edge + 1.0, -10.0), (edge + 1.0, 10.0)),
    between((edge + 1.0, 10.0), (edge + 1.0, -10.0), 2.0, 7),
    between((edge + 2.6, 0.0), (60.0, 0.0)),
  )

  entry = if depth <= 40 { 20_000 } else { 20_000 - depth }
  expect crossings_of(east, other).map(found => found.0) == [entry]
  expect crossings_of(other, east).map(found => found.2) == [entry]
}

test "paths that cross twice have two crossings" {
  zigzag = eastward([(0.0, -10.0, -7.0), (20.0, 10.0, 13.0), (40.0, -10.0, -7.0)])
  found = crossings_of(straight(40.0, 2.0), zigzag)
  expect found.map(each => (each.0, each.1)) == [(7000, 12_000), (28_000, 33_000)]
}

test "a branch crosses its path from their shared section on, even if it's drawn a little early" {
  turn = quarter_turn(:right, (2.0 - each(0.0, 0.04), -5.0), 4.0)
  branch = Branch { path: 1, off: 0, section: 1, share: 0.5 }
  [found] = crossings_of(along_axis([-80.0, 2.0, 50.0]), turn, [branch]) else panic("there's one")
  expect found.0 == 82_000 and 86_300 < found.1 < 86_500
}

test "a path that joins another crosses it as far as their shared section" {
  turn = quarter_turn(:right, (0.0, -5.0), 4.0, heading: 90)
  join = Join { path: 1, onto: 0, section: 1 }
  [found] = crossings_of(along_axis([-50.0, 0.0, 50.0]), turn, [], [join]) else panic("there's one")
  expect 45_500 < found.0 < 45_700 and found.1 == 50_000
}
