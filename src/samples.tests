// Outlines and riders for the other tests to use.

import ./course { Course }
import ./itinerary { Layout }
import ./network { Branch, Join, Network }
import ./plan { Point, Section }
import ./rider { Bike, Intent, Rider, RiderId }
import ./traffic { Traffic }
import ./units { Millimeters, Speed }

pub fn section(left_x: F64, left_y: F64, right_x: F64, right_y: F64) -> Section {
  Section { left: Point { x: left_x, y: left_y }, right: Point { x: right_x, y: right_y } }
}

// Each row has an x, and the y of the right edge and of the left edge there.
pub fn eastward(rows: [(F64, F64, F64)]) -> List<Section> {
  rows.map(((x, right, left)) => section(x, left, x, right))
}

// A path that runs east from the origin, with its right edge on the x axis.
pub fn straight(length: F64, width: F64) -> List<Section> {
  eastward([(0.0, 0.0, width), (length, 0.0, width)])
}

// A rider who's holding their line, at their cruising speed.
pub fn cruiser(
  id: RiderId,
  front: Millimeters,
  right: Millimeters,
  speed: Speed,
  bike: Bike = :ordinary,
) -> Rider {
  Rider { id, bike, cruising: speed, front, right, speed, intent: Intent { line: right } }
}

pub fn traffic_on(outline: [Section], riders: [Rider]) -> Traffic {
  var traffic = Traffic.new(Course.new(outline))
  for rider in riders { expect traffic.admit(rider) }
  traffic
}

pub fn standing(id: RiderId, front: Millimeters, right: Millimeters = 0) -> Rider {
  Rider { ..cruiser(id, front, right, 500), speed: 0 }
}

// A straight path with its middle on the line between two places.
pub fn between(
  from: (F64, F64),
  to: (F64, F64),
  width: F64 = 2.0,
  pieces: Size = 1,
) -> List<Section> {
  (dx, dy) = (to.0 - from.0, to.1 - from.1)
  scale = width / 2.0 / (dx * dx + dy * dy).sqrt()
  List.filled_by(pieces + 1, index => {
    part = F64(index) / F64(pieces)
    (x, y) = (from.0 + dx * part, from.1 + dy * part)
    section(x - dy * scale, y + dx * scale, x + dy * scale, y - dx * scale)
  })
}

// A quarter turn to the right about a place, in six pieces. The riders' heading before it is in
// degrees, and the path is 2 m wide.
pub fn right_turn(about: (F64, F64), radius: F64, heading: Int) -> List<Section> {
  List.filled_by(7, index => {
    angle = F64(heading + 90 - 15 * index).to_radians()
    (dx, dy) = (angle.cos(), angle.sin())
    (outer, inner) = (radius + 1.0, radius - 1.0)
    section(about.0 + outer * dx, about.1 + outer * dy, about.0 + inner * dx, about.1 + inner * dy)
  })
}

// A quarter turn to the right from heading east at x = 0, with an inside edge of 3 m radius. It
// narrows from between these two edges to 2 m, and then runs south.
pub fn narrowing_turn(right: F64, left: F64) -> List<Section> {
  center = right - 3.0
  bend = List.filled_by(7, index => {
    angle = F64(15 * index).to_radians()
    outer = 5.0 + (left - right - 2.0) * F64(6 - index) / 6.0
    (dx, dy) = (angle.sin(), angle.cos())
    section(outer * dx, center + outer * dy, 3.0 * dx, center + 3.0 * dy)
  })

  bend + [section(5.0, -45.0, 3.0, -45.0)]
}

// A path that's 2 m wide and runs east along the x axis, with a bay between these two edges. Its
// fourth section is at x = 0, where the bay begins to narrow, and is 40 m along.
pub fn with_bay(right: F64, left: F64) -> List<Section> {
  along_axis([-40.0, -7.0])
    + eastward([(-6.5, right, left), (0.0, right, left)])
    + along_axis([16.0, 60.0])
}

// A path that's 2 m wide and runs east along the x axis, with a section at each of these places.
pub fn along_axis(xs: [F64]) -> List<Section> { xs.map(x => section(x, 1.0, x, -1.0)) }

pub fn layout_of(outlines: [List<Section>], branches: [Branch], joins: [Join] = []) -> Layout {
  var courses = List<Course>()
  for outline in outlines { courses.push(Course.new(outline)) }
  Layout.new(courses, Network.new(outlines, branches, joins))
}
