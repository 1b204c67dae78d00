import ./berth { Berth }
import ./network { Branch, Join }
import ./plan { Section }
import ./samples {
  along_axis, eastward, layout_of, narrowing_turn, quarter_turn, section, with_bay,
}
import ./units { to_meters, to_millimeters }

test "a route's course follows each path in turn, with no step where their sections differ" {
  slip = each(0.0, 0.04, -0.04)
  turn = quarter_turn(:right, (2.0, slip - 5.0), 4.0) + [section(8.0, -45.0, 6.0, -45.0)]
  branch = Branch { path: 1, off: 0, section: 1, share: 0.5 }
  layout = layout_of([along_axis([-80.0, 2.0, 50.0]), turn], [branch])
  itinerary = Itinerary.new(layout.network.named_route(0, [1]), layout)
  course = itinerary.course
  expect [-1, 82_000, 82_001, 200_000].map(front => itinerary.leg_at(front)) == [0, 0, 1, 1]
  expect course.length() == 82_000 + layout.courses[1].length()
  expect course.locate(81_000, 500) == layout.courses[0].locate(81_000, 500)
  expect (course.locate(85_000, 500) - layout.courses[1].locate(3000, 500)).length() < 0.001

  // The outside of the bend is a fifth longer, and the width is rounded to the millimeter.
  for along in 81_900..82_300 {
    expect (course.locate(along + 1, 900) - course.locate(along, 900)).length() < 0.0022
  }
}

test "a branch is lined up with a path that has drifted to one side" {
  main = eastward([(0.0, 0.0, 2.0), (10.0, 0.0, 6.0), (20.0, 0.0, 6.0)])
  side = eastward([(10.0, 0.0, 6.0), (30.0, 0.0, 6.0)])
  layout = layout_of([main, side], [Branch { path: 1, off: 0, section: 1, share: 0.5 }])
  course = Itinerary.new(layout.network.named_route(0, [1]), layout).course
  expect course.room(10_000, 30_000) == layout.courses[0].room(10_000, 20_000)
}

test "a line leads from the way into a bay to its way out round a bend, on one path or two" {
  (right, left) = each((-1.5, 1.5), (-3.0, 3.0), (-3.0, 1.0), (-1.0, 5.0))
  (main, turn) = (with_bay(right, left), narrowing_turn(right, left))
  is_branch = each(false, true)
  course = if is_branch {
    layout = layout_of([main, turn], [Branch { path: 1, off: 0, section: 3, share: 0.5 }])
    Itinerary.new(layout.network.named_route(0, [1]), layout).course
  } else {
    layout_of([main[..3] + turn], []).courses[0]
  }

  // A branch keeps up to 35 cm to its own side.
  expect course.room(0, course.length()).width() > if is_branch { 1600 } else { 1950 }
}

test "a bend that narrows with no bay before it keeps its lines" {
  outline = eastward([(-40.0, -2.0, 2.0)]) + narrowing_turn(-2.0, 2.0)
  expect layout_of([outline], []).courses[0] == Course.new(outline)
}

// The path that's too narrow for a cargo bike, given the widths after a fork and the branch's
// share.
fn narrow_path(straight_on: F64, turning: F64, share: F64) -> Size? {
  main = eastward([(0.0, 0.0, 2.0), (10.0, 0.0, 2.0), (11.0, 0.0, straight_on)])
  side = eastward([(10.0, 0.0, 2.0), (11.0, 0.0, turning)])
  layout_of([main, side], [Branch { path: 1, off: 0, section: 1, share }])
    .too_narrow_from(0, :cargo)
}

test narrow_path {
  1.0, 1.0, 0.5 => none
  1.0, 0.9, 0.5 => 1
  0.9, 1.0, 0.5 => 0
  1.0, 0.9, 0.0 => none
  0.9, 1.0, 1.0 => none
}

test "a route is too narrow where two paths that each fit a bike leave it no line between them" {
  main = eastward([(0.0, 0.0, 1.2), (9.5, 0.0, 1.2), (10.0, 0.0, 2.0), (20.0, 0.0, 2.0)])
  side = eastward([(10.0, 0.0, 2.0), (10.5, 0.8, 2.0), (20.0, 0.8, 2.0)])
  layout = layout_of([main, side], [Branch { path: 1, off: 0, section: 2, share: 0.5 }])
  expect layout.courses.all(course => steering.can_get_through(:ordinary, course))
  expect layout.too_narrow_from(0, :ordinary) == 1
  expect layout.too_narrow_along(layout.network.named_route(0, []), :ordinary) is none
}

test "the last of forty detours is found to be too narrow, without trying every route" {
  var outlines: List<List<Section>> = [along_axis(List.filled_by(82, index => F64(10 * index)))]
  var branches = List<Branch>(), joins = List<Join>()
  for path in 1..=40 {
    (x, half) = (F64(20 * path), if path == 40 { 0.45 } else { 1.0 })
    outlines.push(eastward([(x, -1.0, 1.0), (x + 5.0, -half, half), (x + 10.0, -1.0, 1.0)]))
    branches.push(Branch { path, off: 0, section: 2 * path, share: 0.5 })
    joins.push(Join { path, onto: 0, section: 2 * path + 1 })
  }

  expect layout_of(outlines, branches, joins).too_narrow_from(0, :cargo) == 40
}

// Each section draws how far on it is, and how many millimeters each of its edges strays outward.
test "where edges stray by up to 5 cm, the narrowest width is open all the way, and no line ends" (
  drawn: [(u8, u8, u8); 12],
  breadth: u8,
  link: u8,
) {
  var rows = List<(F64, F64, F64)>(), x = 0.0, narrowest = Int.max_value()
  for (gap, right_error, left_error) in drawn {
    x += [2.0, 2.0, 3.0, 10.0, 30.0][gap % 5]
    (right, left) = (-Int(right_error % 51), 1000 + 10 * Int(breadth) + Int(left_error % 51))
    rows.push((x, to_meters(right), to_meters(left)))
    narrowest = min(narrowest, left - right)
  }

  cut = 1 + Int(link) % 10
  parts = [eastward(rows[..cut + 1]), eastward(rows[cut..])]
  whole = layout_of([eastward(rows)], [])
  for layout in [whole, layout_of(parts, [], [Join { path: 0, onto: 1, section: 0 }])] {
    course = Itinerary.new(layout.network.named_route(0, []), layout).course
    expect (course.room(0, course.length()).width() - narrowest).abs() <= 5
    for along in 0..course.length() by 1000 {
      expect course.room(along, course.length()) == course.room(along, along)
    }
  }
}

fn course_of(outlines: [List<Section>], branches: [Branch] = [], taken: [Size] = []) -> Course {
  layout = layout_of(outlines, branches)
  Itinerary.new(layout.network.named_route(0, taken), layout).course
}

test "riders use a bay that's more than a sliver, however finely its taper is drawn" {
  (extra, pieces) = (each(0.12, 0.3, 2.0), each(1, 4, 40))
  taper = List.filled_by(pieces + 1, index => {
    part = F64(index) / F64(pieces)
    (40.0 + 2.0 * part, 0.0, 2.0 + extra * (1.0 - part))
  })

  course = course_of([eastward([(0.0, 0.0, 2.0), (30.0, 0.0, 2.0 + extra)] + taper)])
  expect course.room(30_000, 40_000).width() == 2000 + to_millimeters(extra)
}

test "edges that stray by 5 cm both ways leave riders a straight line, so they need no berth" {
  errors = [0.0, 0.05, -0.05, 0.02, 0.05, -0.03, -0.05]
  rows = List.filled_by(61, x => (F64(x), errors[x % 7], 2.35 + errors[(3 * x + 1) % 5]))
  course = course_of([eastward(rows)])
  expect course.room(5000, 5000).width() == 2250 and course.room(0, 60_000).width() == 2250
  expect course.berth(5000, 55_000) == Berth {}
}

test "a branch that's a sliver narrower only narrows the way of those who take it" {
  paths = [along_axis([0.0, 40.0, 60.0]), eastward([(40.0, -1.0, 1.0), (60.0, -1.0, 0.95)])]
  branches = [Branch { path: 1, off: 0, section: 1, share: 0.5 }]
  (on, off) = (course_of(paths, branches), course_of(paths, branches, [1]))
  expect on.room(0, 0).width() == 2000 and off.room(0, 0).width() == 1950
  expect on.locate(30_000, 900) == off.locate(30_000, 900)
}

test "a cargo bike keeps a sliver that it needs to get through a chicane" {
  rows = [(0.0, 0.0, 2.0), (10.0, 0.0, 2.0), (10.1, 0.0, 3.0), (11.0, 0.0, 3.0), (11.1, 1.0, 3.0)]
  course = course_of([eastward(rows + [(30.0, 1.0, 3.0), (50.0, 1.05, 3.0)])])
  expect steering.can_get_through(:cargo, course)
}
