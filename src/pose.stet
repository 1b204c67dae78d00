// Where a bike is on the caller's plan. A bike stays straight where its path bends, so there a
// corner of it can be over a line across the path that its wheel hasn't reached.

import vectors { vec2 }
import ./course { Course, Vector }
import ./rider { Bike }
import ./units { Millimeters, to_meters }

// No corner of any bike is this far from its middle.
const most_overhang = 1500

// A corner that's over a line by no more than these meters is taken to be on it.
const slack = 0.005

// The heading is in radians, counterclockwise from east.
pub data Pose { middle: Vector, heading: F64 }

table End | sign: Int {
  front   | 1
  rear    | -1
}

pub fn Pose.new(bike: Bike, front: Millimeters, right: Millimeters, course: Course) -> Pose {
  sideways = right + bike.width / 2
  (ahead, behind) = (course.locate(front, sideways), course.locate(front - bike.length, sideways))
  Pose { middle: ahead.mix(behind, 0.5), heading: (ahead.y - behind.y).atan2(ahead.x - behind.x) }
}

// Returns how far a front wheel can go with all of the bike short of a line.
pub fn short_of(line: Millimeters, course: Course) -> Millimeters {
  line - overhang(:front, line, course)
}

// Returns how far a rear wheel has to go for all of the bike to be past a line.
pub fn clear_of(line: Millimeters, course: Course) -> Millimeters {
  line + overhang(:rear, line, course)
}

fn overhang(end: End, line: Millimeters, course: Course) -> Millimeters {
  var low = 0, high = most_overhang
  while low < high {
    guess = low + (high - low) / 2
    if could_be_over(end, line - end.sign * guess, line, course) {
      low = guess + 1
    } else {
      high = guess
    }
  }

  low
}

// Whether any bike, with this end's wheel at a place along either edge, has a corner over a line.
fn could_be_over(end: End, wheel: Millimeters, line: Millimeters, course: Course) -> Bool {
  span = course.room(line, line)
  origin = course.locate(line, span.right)
  across = course.locate(line, span.left) - origin
  Bike.all.any(bike => {
    front = if end is :front { wheel } else { wheel + bike.length }
    room = course.room(front - bike.length, front)
    room.width() >= bike.width and [room.right, room.left - bike.width].any(right => {
      corners = Pose.new(bike, front, right, course).corners(bike, end)
      corners.any(
        corner => F64(end.sign) * (corner - origin).cross(across) > slack * across.length()
      )
    })
  })
}

fn Pose.corners(self, bike: Bike, end: End) -> [Vector; 2] {
  forward = vec2<F64>(@heading.cos(), @heading.sin())
  tip = @middle + forward * (to_meters(end.sign * bike.length) / 2.0)
  aside = vec2(-forward.y, forward.x) * (to_meters(bike.width) / 2.0)
  [tip + aside, tip - aside]
}
