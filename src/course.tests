import vectors { vec2 }
import ./samples { eastward, section, straight }
import ./units { to_meters }

fn is_near(place: Vector, x: F64, y: F64) -> Bool { (place - vec2(x, y)).length() < 0.002 }

test "a straight path keeps its measurements, and goes straight on beyond its ends" {
  course = Course.new(straight(50.0, 2.0))
  expect course.length() == 50_000
  expect course.room(-5000, 60_000) == Span { right: -1000, left: 1000 }
  expect is_near(course.locate(10_000, 500), 10.0, 1.5)
  expect is_near(course.locate(-1000, 0), -1.0, 1.0)
  expect is_near(course.locate(52_000, 0), 52.0, 1.0)
}

test "a bay on one side adds room there, and doesn't bend the riders' lines" {
  course =
    Course.new(eastward([(0.0, 0.0, 2.0), (10.0, 0.0, 2.0), (10.1, 0.0, 5.0), (20.0, 0.0, 5.0)]))
  expect course.length() == 20_000
  expect course.room(11_000, 13_000) == Span { right: -1000, left: 4000 }
  expect course.room(9000, 13_000) == Span { right: -1000, left: 1000 }
  along = each(5000, 10_050, 15_000)
  expect is_near(course.locate(along, 0), to_meters(along), 1.0)
}

test "the room over a stretch is that of its narrowest place" {
  course = Course.new(eastward([(0.0, 0.0, 3.0), (10.0, 1.0, 2.0), (20.0, 0.0, 3.0)]))
  expect course.room(0, 5000).width() == 2000
  expect course.room(5000, 15_000).width() == 1000
  expect course.clearance(2000) == 1000
}

test "a chicane has less clearance for a long bike than its width suggests" {
  course =
    Course.new(eastward([(0.0, 0.0, 2.0), (0.1, 0.0, 3.5), (2.0, 0.0, 3.5), (2.1, 1.5, 3.5)]))
  expect course.clearance(1000) == 2000
  expect course.clearance(2600) == 500
}

test "a path keeps its width around a mitered corner" {
  course = Course.new([
    section(0.0, 2.0, 0.0, 0.0),
    section(18.0, 2.0, 20.0, 0.0),
    section(18.0, 20.0, 20.0, 20.0),
  ])

  expect course.length() == 38_000
  expect course.room(0, 38_000) == Span { right: -1000, left: 1000 }
  expect is_near(course.locate(29_000, 0), 19.0, 11.0)
}

test "an outline that's too short, mirrored or folded back is refused" {
  expect Course.new([]) fails BadOutline { section: 0 }
  expect Course.new(eastward([(0.0, 0.0, 2.0)])) fails BadOutline { section: 0 }
  expect Course.new(straight(10.0, each(-2.0, 0.0, 0.0001))) fails BadOutline { section: 0 }
  folded = eastward([(0.0, 0.0, 2.0), (9.0, 0.0, 2.0), (each(5.0, 9.0), 0.0, 2.0)])
  expect Course.new(folded) fails BadOutline { section: 1 }
}

test "a path that jogs sideways and then flares at once is accepted" {
  course = Course.new(eastward([(0.0, 0.0, 3.0), (0.5, 1.7, 4.7), (1.0, -0.3, 6.4)]))
  end = course.length()
  expect is_near(course.locate(end + 1000, 0) - course.locate(end, 0), 1.0, 0.0)
}

test "a bay whose sections are all slanted doesn't turn the riders, or narrow the path" {
  slope = each(0.5, -1.0)
  rows = [(0.0, 1.0), (20.0, 1.0), (23.0, 3.0), (30.0, 3.0), (33.0, 1.0), (50.0, 1.0)]
  course =
    Course.new(rows.map(((x, half)) => section(x + slope * half, half, x - slope * half, -half)))
  expect course.length() == 50_000 and course.clearance(3000) == 2000
}

test "riders follow a slanted stretch, however finely it's drawn" {
  pieces = each(1, 5, 500)
  slant = List.filled_by(pieces + 1, index => {
    aside = 5.0 * F64(index) / F64(pieces)
    (20.0 + aside, aside, aside + 2.0)
  })

  course = Course.new(eastward([(0.0, 0.0, 2.0)] + slant + [(40.0, 5.0, 7.0)]))
  expect course.clearance(3000) == 1414
}

// The path has a section every meter, and each of `halves` sets half of its width, in centimeters.
test "the room is what measuring every 10 cm finds" (halves: [u8; 5], a: u8, b: u8) {
  rows = List.filled_by(
    5,
    x => (F64(x), -0.01 * F64(Int(halves[x]) + 1), 0.01 * F64(Int(halves[x]) + 1)),
  )
  (from, to) = (min(Int(a) % 60, Int(b) % 60) - 10, max(Int(a) % 60, Int(b) % 60) - 10)
  var least = Int.max_value()
  for step in from..=to {
    at = step.clamp(0, 40)
    (before, after) = (Int(halves[at / 10]) + 1, Int(halves[at.ceil_div(10)]) + 1)
    least = min(least, before * 10 + (after - before) * (at % 10))
  }

  expect Course.new(eastward(rows)).room(from * 100, to * 100)
    == Span { right: -least, left: least }
}

// Each section draws how far on it is, how deep a bay it has, and the error in each of its edges.
test "errors of up to 3 cm in the edges cost a path no more than 10 cm of its width" (
  drawn: [(u8, u8, u8, u8); 8],
) {
  var rows = List<(F64, F64, F64)>(), x = 0.0
  for (gap, bay, right_error, left_error) in drawn {
    x += [0.01, 0.01, 0.1, 0.5, 10.0][gap % 5]
    left = [2.0, 2.0, 3.0, 5.0][bay % 4]
    rows.push((x, 0.01 * F64(right_error % 4), left + 0.01 * F64(left_error % 4)))
  }

  course = Course.new(eastward(rows))
  expect course.clearance(3000) >= 1900
  for index, (_, right, left) in rows {
    along = course.distance_to(index) else panic("each row is a section")
    expect -1 <= to_millimeters(left - right) - course.room(along, along).width() <= 100
  }
}

// Each piece draws its length, and how far it slants to one side.
test "3 m from its corners, each piece is as wide as its edges are apart" (pieces: [(u8, i8); 4]) {
  steps = pieces.map(((length, slant)) => vec2<F64>(10.0 + F64(length), 0.2 * F64(slant)))
  var rows: List<(F64, F64, F64)> = [(0.0, 0.0, 3.0)], corner = vec2<F64>(0.0, 0.0)
  for step in steps {
    corner += step
    rows.push((corner.x, corner.y, corner.y + 3.0))
  }

  course = Course.new(eastward(rows))
  for index, step in steps {
    from = course.distance_to(index) else panic("each row is a section")
    room = course.room(from + 3001, from + to_millimeters(step.length()) - 3001)
    expect (room.width() - to_millimeters(3.0 * step.x / step.length())).abs() <= 5
  }
}

test "any outline is either refused, or gives finite places" (outline: List<Section>, along: i16) {
  course = Course.new(outline) catch e {
    expect e.section == 0 or e.section < outline.size - 1
    return
  }

  expect course.locate(along, 0).length().is_finite()
}

test "a path that's kilometers wide, and turns on the spot, doesn't take long to measure" {
  course = Course.new([section(0.0, 0.0, 0.0, -9e6), section(0.001, 0.0, 9e6, -9e6)])
  expect course.length() > 4_000_000_000
}
