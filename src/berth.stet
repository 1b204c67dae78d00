// Measures how much farther apart bikes have to be on the straightened path than they are on the
// plan. The inside of a bend is shorter than its middle, a bike swings out of its line there, and a
// slanted section shifts one line along the next.

import ./course { Course }
import ./pose { Pose }
import ./rider { Bike, Rider }
import ./units { Millimeters, to_millimeters }

// Bikes may be this many meters into each other where they're measured, which leaves the rest of
// 10 cm for the places in between.
const allowed = 0.03

// The spacing of those places, within some distance of a turn or a slanted section.
const spacing = 250
const close = 6000

// How far from a bike riders look for its berth. On the tightest bend, that's enough for a path 20
// m wide.
pub const longest = 20_000

// The most that any two bikes need, somewhere along a path.
pub data Berth {
  // Behind the rear wheel of a bike whose front wheel is there.
  behind: Millimeters = 0,
  // Beside such a bike and one that's farther on, if neither is a cargo bike, and if either is.
  beside_short: Millimeters = 0,
  beside_long: Millimeters = 0,
  // The same, if the other is on another route and may be turning off.
  guest_short: Millimeters = 0,
  guest_long: Millimeters = 0,
}

pub fn Berth.beside(self, a: Rider, b: Rider) -> Millimeters {
  is_long = a.bike is :cargo or b.bike is :cargo
  own = if is_long { @beside_long } else { @beside_short }
  if not a.is_guest and not b.is_guest { return own }
  max(own, if is_long { @guest_long } else { @guest_short })
}

fn Berth.or_wider(self, other: Berth) -> Berth {
  Berth {
    behind: max(@behind, other.behind),
    beside_short: max(@beside_short, other.beside_short),
    beside_long: max(@beside_long, other.beside_long),
    guest_short: max(@guest_short, other.guest_short),
    guest_long: max(@guest_long, other.guest_long),
  }
}

type Zone { from: Millimeters, to: Millimeters, berth: Berth }

// The parts of a path where bikes need a berth, in order.
pub type Berths {
  zones: List<Zone> = [],
  // What's needed by bikes that turn off this course. These are all one length, and may overlap.
  at_forks: List<Zone> = [],
}

pub fn Berths.empty() -> Berths { Berths {} }

pub fn Berths.survey(course: Course) -> Berths {
  twists = course.twists()
  if twists.is_empty() { return Berths {} }

  var zones = List<Zone>(), from = 0, at_from = measure(0, course)
  while from < course.length() + Bike.cargo.length {
    next = twists.partition_point(twist => twist < from)
    nearest = twists[max(next - 1, 0)..min(next + 1, twists.size)]
    distance = nearest.map(twist => (twist - from).abs()).min() else panic("there's a twist")
    to = from + max(spacing, (distance - close) / 2)
    at_to = measure(to, course)
    berth = at_from.or_wider(at_to)
    if berth != (Berth {}) { zones.push(Zone { from, to, berth }) }
    (from, at_from) = (to, at_to)
  }

  Berths { zones }
}

// Adds what riders need beside and behind someone who turns onto another course. Both courses are
// the same up to the fork, and nobody is beside such a bike beyond it.
pub fn Berths.add_fork(edit self, fork: Millimeters, other: Course) {
  reach = (Bike.cargo.length + spacing).round_up(spacing)
  var at_from = measure(fork - reach, other)
  for from in fork - reach..fork + reach by spacing {
    at_to = measure(from + spacing, other)
    needed = at_from.or_wider(at_to)
    var berth = Berth { behind: needed.behind }
    if from < fork {
      (berth.guest_short, berth.guest_long) = (needed.beside_short, needed.beside_long)
    }

    if berth != (Berth {}) { @at_forks.push(Zone { from, to: from + spacing, berth }) }
    at_from = at_to
  }

  @at_forks.sort_by(zone => zone.from)
}

pub fn Berths.between(self, from: Millimeters, to: Millimeters) -> Berth {
  own = widest(@zones, from, to)
  if @at_forks.is_empty() { own } else { own.or_wider(widest(@at_forks, from, to)) }
}

// Returns the gap to leave behind a guest whose front wheel is at some place, in case they're
// turning off.
pub fn Berths.behind_at_fork(self, front: Millimeters) -> Millimeters {
  widest(@at_forks, front, front).behind
}

fn widest(zones: [Zone], from: Millimeters, to: Millimeters) -> Berth {
  var berth = Berth {}
  for zone in zones[zones.partition_point(zone => zone.to < from)..] {
    if zone.from > to { break }
    berth = berth.or_wider(zone.berth)
  }

  berth
}

// Returns how far behind another bike's rear wheel a bike on some line has to keep its front one,
// for all of it to be behind on the plan.
pub fn gap_behind(
  ahead: Pose,
  rear: Millimeters,
  bike: Bike,
  right: Millimeters,
  course: Course,
) -> Millimeters {
  var too_near = -1, enough = 0
  while Pose.new(bike, rear - enough, right, course).depth_behind(ahead) > allowed {
    (too_near, enough) = (enough, 2 * enough + 200)
  }

  while enough - too_near > 25 {
    guess = (too_near + enough) / 2
    is_near = Pose.new(bike, rear - guess, right, course).depth_behind(ahead) > allowed
    if is_near { too_near = guess } else { enough = guess }
  }

  enough
}

// Returns how much farther apart two bikes have to be sideways, or none if they're clear.
pub fn depth_alongside(a: Pose, b: Pose) -> Millimeters? {
  if a.depth_behind(b) <= allowed or b.depth_behind(a) <= allowed { return none }
  depth = a.depth_beside(b) - allowed
  if depth > 0.0 { to_millimeters(depth) } else { none }
}

// The worst places are at the edges, and an electric bike is as long as an ordinary one.
fn measure(front: Millimeters, course: Course) -> Berth {
  beside_short = most_beside(:ordinary, :ordinary, front, course)
  var beside_long = beside_short
  for (bike, other) in [(Bike.cargo, Bike.cargo), (:cargo, :ordinary), (:ordinary, :cargo)] {
    beside_long = max(beside_long, most_beside(bike, other, front, course))
  }

  Berth { behind: most_behind(front, course), beside_short, beside_long }
}

fn most_behind(front: Millimeters, course: Course) -> Millimeters {
  var most = 0
  for bike in [Bike.ordinary, :cargo] {
    rear = front - bike.length
    (room, room_behind) = (course.room(rear, front), course.room(rear - bike.length, rear))
    for right in [room.right, room.left - bike.width] {
      ahead = Pose.new(bike, front, right, course)
      for offset in [-3 * bike.width / 2, 0, 3 * bike.width / 2] {
        line = max(min(right + offset, room_behind.left - bike.width), room_behind.right)
        most = max(most, gap_behind(ahead, rear, bike, line, course))
      }
    }
  }

  most
}

// Has another bike touch the side of one, at each place from level with it until it's clear ahead.
// Either of them may be the one who's hard against an edge.
fn most_beside(bike: Bike, other: Bike, front: Millimeters, course: Course) -> Millimeters {
  own = course.room(front - bike.length, front)
  var most = 0.0, other_front = front, is_alongside = true
  while is_alongside {
    theirs = course.room(other_front - other.length, other_front)
    is_alongside = other_front < front + other.length
    lines = [
      (own.right, own.right + bike.width),
      (own.left - bike.width, own.left - bike.width - other.width),
      (theirs.right + other.width, theirs.right),
      (theirs.left - other.width - bike.width, theirs.left - other.width),
    ]

    for (line, other_line) in lines {
      if own.hull(theirs).width() < bike.width + other.width { break }
      pose = Pose.new(bike, front, line, course)
      ahead = Pose.new(other, other_front, other_line, course)
      if pose.depth_behind(ahead) <= allowed { continue }
      most = max(most, pose.depth_beside(ahead) - allowed)
      is_alongside = true
    }

    // It's only still alongside, this far on, where the inside of a bend hardly moves.
    other_front += spacing + max(other_front - front - other.length, 0) / 16
  }

  to_millimeters(most)
}
