// Places on the caller's plan.

import vectors { Vec2, vec2 }

// Meters on the caller's plan. The range has room for national grids and for UTM.
pub type Coordinate = F64 where -1e7 <= it <= 1e7

// A place on the plan, with x to the east and y to the north.
pub data Point { x: Coordinate, y: Coordinate }

// A line across a path, between its edges. Left and right are as the riders see them.
pub data Section { left: Point, right: Point }

pub type Vector = Vec2<F64>

pub fn Point.vector(self) -> Vector { vec2<F64>(@x, @y) }

pub fn Section.middle(self) -> Vector { @left.vector().mix(@right.vector(), 0.5) }

pub fn Section.across(self) -> Vector { @left.vector() - @right.vector() }

// Whether two sections are the same to within 4 cm, judged to the nearest millimeter.
pub fn Section.matches(self, other: Section) -> Bool {
  offsets = [@left.vector() - other.left.vector(), @right.vector() - other.right.vector()]
  offsets.all(offset => offset.length() < 0.0405)
}

pub fn angle_from(a: Vector, b: Vector) -> F64 { a.cross(b).atan2(a.dot(b)) }
