// Where a bike is on the caller's plan. A bike stays straight where its path bends, so there a
// corner of it can be over a line across the path that its wheel hasn't reached.

import vectors { vec2 }
import ./course { Course }
import ./plan { Vector }
import ./rider { Bike }
import ./units { Millimeters, to_meters }

// No corner of any bike is this far from its middle.
const most_overhang = 1500

// A corner that's over a line by no more than these meters is taken to be on it.
const slack = 0.005

// A bike goes this many meters wider than its room, before it cuts the inside of a bend at all. So
// where two paths bend side by side, the outer one's bikes don't lean into the inner one's.
const swing = 0.08

// The heading is in radians, counterclockwise from east, and `forward` is a meter that way.
pub data Pose { bike: Bike, middle: Vector, heading: F64, forward: Vector }

table End | sign: Int {
  front   | 1
  rear    | -1
}

pub fn Pose.new(bike: Bike, front: Millimeters, right: Millimeters, course: Course) -> Pose {
  (rear, sideways) = (front - bike.length, right + bike.width / 2)
  (ahead, behind) = (course.locate(front, sideways), course.locate(rear, sideways))
  heading = (ahead.y - behind.y).atan2(ahead.x - behind.x)
  var pose = Pose {
    bike,
    middle: ahead.mix(behind, 0.5),
    heading,
    forward: vec2(heading.cos(), heading.sin()),
  }

  // With both wheels on its line, a bike would cut the inside of a bend, where there may be another
  // path. So it goes wider, or if there's no room for that, sticks out on both sides.
  (to_right, to_left) = course.corners_beside(pose.middle, pose.forward, rear, front)
  cut = to_meters(bike.width) / 2.0 - min(to_right, to_left) - slack
  if cut <= 0.0 { return pose }

  // A bike that's only being tried in a place may be off the paving, and is then left there.
  room = course.paving(rear, front)
  (on_right, on_left) = (right - room.right, room.left - right - bike.width)
  if min(on_right, on_left) < 0 { return pose }

  (side, spare) = if to_right < to_left { (1.0, on_left) } else { (-1.0, on_right) }
  beyond = max((cut - to_meters(spare)) / 2.0, swing)
  pose.middle += pose.leftward() * (side * min(cut, to_meters(spare) + beyond))
  pose
}

fn Pose.leftward(self) -> Vector { vec2(-@forward.y, @forward.x) }

// Returns how many meters two bikes have in common, along a direction.
fn Pose.depth_along(self, other: Pose, direction: Vector) -> F64 {
  @reach(direction) + other.reach(direction) - (other.middle - @middle).dot(direction)
}

fn Pose.reach(self, direction: Vector) -> F64 {
  lengthwise = to_meters(@bike.length) * @forward.dot(direction).abs()
  (lengthwise + to_meters(@bike.width) * @forward.cross(direction).abs()) / 2.0
}

// Returns how many meters a bike would have to go back, to be wholly behind one that's ahead.
pub fn Pose.depth_behind(self, ahead: Pose) -> F64 {
  apart = (ahead.middle - @middle).length()
  if apart > to_meters(2 * most_overhang) { return 0.0 }
  @depth_along(ahead, (@forward + ahead.forward).normalize() else @forward)
}

// Returns how many meters a bike would have to go sideways, to be wholly beside another.
pub fn Pose.depth_beside(self, other: Pose) -> F64 {
  var least = F64.infinity()
  for side in [@leftward(), other.leftward()] {
    least = min(least, min(@depth_along(other, side), @depth_along(other, -side)))
  }

  least
}

// Returns how far a front wheel can go with all of the bike short of a line.
pub fn short_of(line: Millimeters, course: Course) -> Millimeters {
  line - overhang(:front, line, course)
}

// Returns how far a rear wheel has to go for all of the bike to be past a line.
pub fn clear_of(line: Millimeters, course: Course) -> Millimeters {
  line + overhang(:rear, line, course)
}

fn overhang(end: End, line: Millimeters, course: Course) -> Millimeters {
  var low = 0, high = most_overhang
  while low < high {
    guess = low + (high - low) / 2
    if could_be_over(end, line - end.sign * guess, line, course) {
      low = guess + 1
    } else {
      high = guess
    }
  }

  low
}

// Whether any bike, with this end's wheel at a place along either edge, has a corner over a line.
fn could_be_over(end: End, wheel: Millimeters, line: Millimeters, course: Course) -> Bool {
  span = course.room(line, line)
  origin = course.locate(line, span.right)
  across = course.locate(line, span.left) - origin
  Bike.all.any(bike => {
    front = if end is :front { wheel } else { wheel + bike.length }
    room = course.room(front - bike.length, front)
    room.width() >= bike.width and [room.right, room.left - bike.width].any(right => {
      corners = Pose.new(bike, front, right, course).corners(end)
      corners.any(
        corner => F64(end.sign) * (corner - origin).cross(across) > slack * across.length()
      )
    })
  })
}

// Returns the corners of the bike, counterclockwise.
pub fn Pose.footprint(self) -> List<Vector> {
  (front, rear) = (@corners(:front), @corners(:rear))
  [front[1], front[0], rear[0], rear[1]]
}

fn Pose.corners(self, end: End) -> [Vector; 2] {
  tip = @middle + @forward * (to_meters(end.sign * @bike.length) / 2.0)
  aside = @leftward() * (to_meters(@bike.width) / 2.0)
  [tip + aside, tip - aside]
}
