// Outlines and riders for the other tests to use.

import ./course { Course }
import ./itinerary { Layout }
import ./network { Branch, Join, Network }
import ./plan { Point, Section }
import ./rider { Bike, Intent, Rider, RiderId }
import ./traffic { Traffic }
import ./units { Millimeters, Speed }

pub fn section(left_x: F64, left_y: F64, right_x: F64, right_y: F64) -> Section {
  Section { left: Point { x: left_x, y: left_y }, right: Point { x: right_x, y: right_y } }
}

// Each row has an x, and the y of the right edge and of the left edge there.
pub fn eastward(rows: [(F64, F64, F64)]) -> List<Section> {
  rows.map(((x, right, left)) => section(x, left, x, right))
}

// A path that runs east from the origin, with its right edge on the x axis.
pub fn straight(length: F64, width: F64) -> List<Section> {
  eastward([(0.0, 0.0, width), (length, 0.0, width)])
}

// A rider who's holding their line, at their cruising speed.
pub fn cruiser(
  id: RiderId,
  front: Millimeters,
  right: Millimeters,
  speed: Speed,
  bike: Bike = :ordinary,
) -> Rider {
  Rider { id, bike, cruising: speed, front, right, speed, intent: Intent { line: right } }
}

pub fn traffic_on(outline: [Section], riders: [Rider]) -> Traffic {
  var traffic = Traffic.new(Course.new(outline))
  for rider in riders { expect traffic.admit(rider) }
  traffic
}

pub fn standing(id: RiderId, front: Millimeters, right: Millimeters = 0) -> Rider {
  Rider { ..cruiser(id, front, right, 500), speed: 0 }
}

// A straight path with its middle on the line between two places.
pub fn between(
  from: (F64, F64),
  to: (F64, F64),
  width: F64 = 2.0,
  pieces: Size = 1,
) -> List<Section> {
  (dx, dy) = (to.0 - from.0, to.1 - from.1)
  scale = width / 2.0 / (dx * dx + dy * dy).sqrt()
  List.filled_by(pieces + 1, index => {
    part = F64(index) / F64(pieces)
    (x, y) = (from.0 + dx * part, from.1 + dy * part)
    section(x - dy * scale, y + dx * scale, x + dy * scale, y - dx * scale)
  })
}

pub type Hand = left | right

// A quarter turn about a place, in six pieces, with an inside edge of some radius. The riders'
// heading before it is in degrees. It goes evenly from the first width to the second.
pub fn quarter_turn(
  hand: Hand,
  about: (F64, F64),
  inside: F64,
  heading: Int = 0,
  widths: (F64, F64) = (2.0, 2.0),
) -> List<Section> {
  sign = if hand == :left { 1 } else { -1 }
  List.filled_by(7, index => {
    angle = F64(heading + sign * (15 * index - 90)).to_radians()
    outside = inside + widths.0 + (widths.1 - widths.0) * F64(index) / 6.0
    (left, right) = if hand == :left { (inside, outside) } else { (outside, inside) }
    (dx, dy) = (angle.cos(), angle.sin())
    section(about.0 + left * dx, about.1 + left * dy, about.0 + right * dx, about.1 + right * dy)
  })
}

// A path that runs east from some x, turns a quarter left about the origin, and runs north to some
// y.
pub fn around_bend(inside: F64, width: F64, start: F64, end: F64) -> List<Section> {
  outside = inside + width
  [section(start, -inside, start, -outside)]
    + quarter_turn(:left, (0.0, 0.0), inside, widths: (width, width))
    + [section(inside, end, outside, end)]
}

// A quarter turn to the right from heading east at x = 0, with an inside edge of 3 m radius. It
// narrows from between these two edges to 2 m, and then runs south.
pub fn narrowing_turn(right: F64, left: F64) -> List<Section> {
  quarter_turn(:right, (0.0, right - 3.0), 3.0, widths: (left - right, 2.0))
    + [section(5.0, -45.0, 3.0, -45.0)]
}

// A path that's 2 m wide and runs east along the x axis, with a bay between these two edges. Its
// fourth section is at x = 0, where the bay begins to narrow.
pub fn with_bay(
  right: F64,
  left: F64,
  start: F64 = -40.0,
  bay_end: F64 = 16.0,
  end: F64 = 60.0,
) -> List<Section> {
  along_axis([start, -7.0])
    + eastward([(-6.5, right, left), (0.0, right, left)])
    + along_axis([bay_end, end])
}

// A path that's 2 m wide and runs east along the x axis, with a section at each of these places.
pub fn along_axis(xs: [F64]) -> List<Section> { xs.map(x => section(x, 1.0, x, -1.0)) }

pub fn layout_of(outlines: [List<Section>], branches: [Branch], joins: [Join] = []) -> Layout {
  var courses = List<Course>()
  for outline in outlines { courses.push(Course.new(outline)) }
  Layout.new(courses, Network.new(outlines, branches, joins))
}
