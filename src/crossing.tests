import ./course { Section }
import ./samples { between, eastward, straight }

// Each crossing's entry and exit on the first path, and then on the second.
fn crossings_of(first: [Section], second: [Section]) -> List<(Int, Int, Int, Int)> {
  found = find_all([Course.new(first), Course.new(second)])
  found.map(each => (each.first.entry, each.first.exit, each.second.entry, each.second.exit))
}

test "a square crossing is as long as the other path is wide, however finely they're drawn" {
  east = between((0.0, 0.0), (40.0, 0.0), 2.0, each(1, 2, 7, 400))
  north = between((20.0, -10.0), (20.0, 10.0), 3.0, each(1, 200))
  expect crossings_of(east, north) == [(18_500, 21_500, 9000, 11_000)]
}

test "a slanted crossing is longer" {
  slanted = between((12.0, -6.0), (28.0, 6.0))
  expect crossings_of(between((0.0, 0.0), (40.0, 0.0)), slanted) == [(17_000, 23_000, 7000, 13_000)]
}

test "paths that lie side by side or end to end don't cross, even if they're drawn a little off" {
  slip = each(-0.03, 0.0, 0.03)
  expect crossings_of(straight(40.0, 2.0), between((40.0, 3.0 - slip), (0.0, 3.0 - slip))) == []
  expect crossings_of(straight(40.0, 2.0), between((40.0 - slip, 1.0), (80.0, 1.0))) == []
}

// The first path has a section at x = 20, as it would for a stop line. The second runs across it
// there, or begins there and goes along with it.
test "a piece is part of a crossing exactly if it's more than 4 cm into the other path" {
  depth = each(0..60)
  edge = 20.0 - F64(depth) / 1000.0
  east = between((0.0, 0.0), (40.0, 0.0), 2.0, 2)
  other = each(
    between((edge + 1.0, -10.0), (edge + 1.0, 10.0)),
    between((edge + 1.0, 10.0), (edge + 1.0, -10.0), 2.0, 7),
    between((edge, 0.0), (60.0, 0.0)),
  )

  entry = if depth <= 40 { 20_000 } else { 20_000 - depth }
  expect crossings_of(east, other).map(found => found.0) == [entry]
  expect crossings_of(other, east).map(found => found.2) == [entry]
}

test "paths that cross twice have two crossings" {
  zigzag = eastward([(0.0, -10.0, -7.0), (20.0, 10.0, 13.0), (40.0, -10.0, -7.0)])
  found = crossings_of(straight(40.0, 2.0), zigzag)
  expect found.map(each => (each.0, each.1)) == [(7000, 12_000), (28_000, 33_000)]
}
