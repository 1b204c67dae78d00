// Cuts the ground that a path covers into convex pieces, so that overlaps on the plan can be found.

import vectors { vec2 }
import ./course { Course }
import ./plan { Vector }
import ./rider { Bike }
import ./station { Station, piece_at, span_at }
import ./units { Millimeters, to_meters, to_millimeters }

// A convex part of the ground that a path's bikes can cover, and a circle that it lies in.
pub type Piece {
  from: Station,
  to: Station,
  // These go counterclockwise, and so do the edges that aren't shared with another piece.
  pub readonly corners: List<Vector>,
  rim: List<(Vector, Vector)>,
  pub readonly middle: Vector,
  pub readonly radius: F64,
}

fn Piece.new(
  from: Station,
  to: Station,
  take corners: List<Vector>,
  take rim: List<(Vector, Vector)>,
) -> Piece {
  middle = (from.left + from.right + to.left + to.right) / 4.0
  var radius = 0.0
  for corner in corners { radius = max(radius, (corner - middle).length()) }
  Piece { from, to, corners, rim, middle, radius }
}

// Returns the pieces of the outline, and the ground that a bike covers as it comes on and rides
// off. There's none beyond an end where no bike does.
pub fn all_of(course: Course, coming_on: Bike?, riding_off: Bike?) -> List<Piece> {
  var pieces = List<Piece>()
  last = course.stations.size - 1
  if coming_on is some(bike) { pieces.push(ground_beyond(course.stations[0], -1, bike)) }
  for index in 1..=last {
    (from, to) = (course.stations[index - 1], course.stations[index])
    var rim: List<(Vector, Vector)> = [(from.right, to.right), (to.left, from.left)]
    if index == 1 and coming_on is none { rim.push((from.left, from.right)) }
    if index == last and riding_off is none { rim.push((to.right, to.left)) }
    pieces.push(Piece.new(from, to, [from.right, to.right, to.left, from.left], rim))
  }

  if riding_off is some(bike) { pieces.push(ground_beyond(course.stations[last], 1, bike)) }
  pieces
}

// Returns the ground from one distance to another that's a little farther on.
pub fn Piece.slice(course: Course, start: Millimeters, end: Millimeters) -> Piece {
  (from, to) = (station_at(start, course), station_at(end, course))
  sides: List<(Vector, Vector)> = [(from.right, to.right), (to.left, from.left)]
  Piece.new(from, to, [from.right, to.right, to.left, from.left], sides)
}

fn station_at(along: Millimeters, course: Course) -> Station {
  span = span_at(course.stations, along)
  (left, right) = (course.locate(along, span.left), course.locate(along, span.right))
  Station { ..course.stations[piece_at(course.stations, along)], left, right, along, span }
}

// The sign is that of the way along the path. A bike is gone once the middle of its tail is over
// the line, so at a slanted line one corner of its nose gets farther than its length, and one less
// far.
fn ground_beyond(end: Station, sign: Int, bike: Bike) -> Piece {
  outward = end.direction * F64(sign)
  (right, left) = if sign > 0 { (end.right, end.left) } else { (end.left, end.right) }
  slope = outward.dot(left - right) / outward.cross(left - right)
  (length, width) =
    (to_meters(bike.length), min(to_meters(bike.width), outward.cross(left - right)))
  (long, short) = (length + slope.abs() * width / 2.0, max(length - slope.abs() * width / 2.0, 0.0))
  across = vec2(-outward.y, outward.x) * width
  far_side = if slope > 0.0 {
    [right + outward * long, left + outward * short - across, left + outward * short]
  } else {
    [right + outward * short, right + outward * short + across, left + outward * long]
  }

  // An edge that only rounding gives a length could point any way.
  var corners: List<Vector> = [right]
  for corner in [far_side[0], far_side[1], far_side[2], left] {
    if (corner - corners[corners.size - 1]).length() > 0.0001 { corners.push(corner) }
  }

  rim = List.filled_by(corners.size - 1, index => (corners[index], corners[index + 1]))
  far = Station {
    ..end,
    left: end.left + outward * long,
    right: end.right + outward * long,
    along: end.along + sign * to_millimeters(long),
  }

  if sign > 0 { Piece.new(end, far, corners, rim) } else { Piece.new(far, end, corners, rim) }
}

pub fn Piece.start(self) -> Millimeters { @from.along }

pub fn Piece.end(self) -> Millimeters { @to.along }

// Returns the length of the shorter of the lines across the path at the piece's ends.
pub fn Piece.least_width(self) -> Millimeters {
  to_millimeters(min((@from.left - @from.right).length(), (@to.left - @to.right).length()))
}

// Returns how far a place is beyond the right edge, and beyond the left edge.
pub fn Piece.beyond_sides(self, place: Vector) -> (Millimeters, Millimeters) {
  (right_of(@from.right, @to.right, place), right_of(@to.left, @from.left, place))
}

fn right_of(start: Vector, end: Vector, place: Vector) -> Millimeters {
  to_millimeters((place - start).cross(end - start) / (end - start).length())
}

// Returns a slice that stands alone, with its two edges moved out.
pub fn Piece.widened(self, right: Millimeters, left: Millimeters) -> Piece {
  corners: List<Vector> = [
    moved_away(@from.right, @from.left, right),
    moved_away(@to.right, @to.left, right),
    moved_away(@to.left, @to.right, left),
    moved_away(@from.left, @from.right, left),
  ]

  Piece.new(@from, @to, corners, List.filled_by(4, at => (corners[at], corners[(at + 1) % 4])))
}

fn moved_away(place: Vector, from: Vector, distance: Millimeters) -> Vector {
  place + (place - from) * (to_meters(distance) / (place - from).length())
}

// Whether a part of this piece lies all within some depth of a side or an end of the path's ground.
pub fn Piece.has_on_rim(self, polygon: [Vector], depth: Millimeters) -> Bool {
  @rim.any(((start, end)) => lies_along(polygon, start, end, depth))
}

// The depth is to the left of the edge, and is judged to the nearest millimeter.
fn lies_along(polygon: [Vector], start: Vector, end: Vector, depth: Millimeters) -> Bool {
  edge = end - start
  polygon.all(corner => edge.cross(corner - start) < (to_meters(depth) + 0.0005) * edge.length())
}

// Returns how far along the path a place in this piece is, to the nearest millimeter.
pub fn Piece.distance_to(self, place: Vector) -> Millimeters {
  var low = @start(), high = @end()
  while low < high {
    guess = low + (high - low) / 2
    part = (F64(guess - @start()) + 0.5) / F64(@end() - @start())
    (left, right) = (@from.left.mix(@to.left, part), @from.right.mix(@to.right, part))
    if (place - right).cross(left - right) > 0.0 { low = guess + 1 } else { high = guess }
  }

  low
}
