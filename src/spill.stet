// Finds the ground that a cargo bike sticks out over, where a narrow path bends tightly.

import ./course { Course }
import ./crossing
import ./piece { Piece }
import ./pose { Pose }
import ./rider { Bike }
import ./units { Millimeters }

// Bikes of paths that are narrower than this, or turn by more degrees at once, aren't kept apart.
const least_width = 1200
const sharpest_turn = 15.5

// No bike sticks out of a path that's this wide, if it turns no more sharply than that.
const roomy = 1500

// A bike that sticks out no farther than this is taken to be on its path.
const slack = 10

// The spacing of the places where a bike is tried.
const spacing = 50

// Returns the parts of a path that a bike sticks out of, each widened by as much as it does.
pub fn find_all(course: Course) -> List<Piece> {
  length = Bike.cargo.length
  var slices = List<(Millimeters, Millimeters)>()
  for each in piece.all_of(course, none, none) {
    (start, end) = (each.start(), each.end())
    slices.extend([(start, min(start + length, end)), (max(start, end - length), end)])
  }

  slices.dedup()
  slices.filter_map(((start, end)) => around(Piece.slice(course, start, end), course))
}

fn around(slice: Piece, course: Course) -> Piece? {
  bike = Bike.cargo
  (from, to) = (slice.start() - bike.length, slice.end() + bike.length)
  if not least_width <= slice.least_width() < roomy { return none }
  if not 0.0 < course.sharpest_turn(from, to).to_degrees() < sharpest_turn { return none }

  window = slice.widened(bike.width, bike.width).corners
  var right = 0, left = 0
  for front in from + bike.length / 2..to + bike.length / 2 by spacing {
    room = course.room(front - bike.length, front)
    if room.width() < bike.width { continue }
    for line in [room.right, room.left - bike.width] {
      for corner in crossing.clip(Pose.new(bike, front, line, course).footprint(), window) {
        (to_right, to_left) = slice.beyond_sides(corner)
        (right, left) = (max(right, to_right), max(left, to_left))
      }
    }
  }

  if max(right, left) <= slack { none } else { slice.widened(right, left) }
}
