// Works out whether riders who leave a fork by different ways can go side by side, if each is on
// the side that their own way leaves from.

import ./berth
import ./course { Course }
import ./pose { Pose }
import ./rider { Bike, Rider }
import ./span { Span }
import ./units { Millimeters }

// The spacing of the places that are tried, along each way and across the fork.
const spacing = 250

// Ways that would need more than this between two bikes are taken to cross.
const widest_gap = 500

// One of the two ways out of a fork, measured along its own route. A rear wheel that's past the
// exit is clear of the other.
pub data Arm { course: read Course, at: Millimeters, exit: Millimeters }

// The space that's needed between two bikes, if neither is a cargo bike, and if either is.
pub data Gaps { short: Millimeters, long: Millimeters }

// How a fork is shared with another route, measured across this one.
pub data Sides {
  is_right: Bool,
  // The middle of the way in, which riders wait on either side of.
  middle: Millimeters,
  gaps: Gaps,
  // The part of the width that's open until a rider is well clear, on each of the two routes.
  own_room: Span,
  other_room: Span,
}

// Returns none if neither way keeps to one side of the other. A place on the
// other route is `aside` farther to the left on this one. Both routes get the same answer.
pub fn Sides.survey(own: Arm, other: Arm, aside: Millimeters) -> Sides? {
  (is_right, gaps) = match (gaps_between(own, other, aside), gaps_between(other, own, -aside)) {
    (some(found), none) => (true, found)
    (none, some(found)) => (false, found)
    else => return none
  }

  middle = own.course.way_in(own.at).middle()
  Sides { is_right, middle, gaps, own_room: own.room(), other_room: other.room().shifted(aside) }
}

// That's far enough for the longest bike to get clear, and still have its reserve in hand.
fn Arm.room(self) -> Span { @course.room(@at, @exit + 3 * Bike.cargo.length) }

fn gaps_between(right: Arm, left: Arm, aside: Millimeters) -> Gaps? {
  short = try gap_between(right, :ordinary, left, :ordinary, aside)
  var long = short
  for (on_right, on_left) in [(Bike.cargo, Bike.cargo), (:cargo, :ordinary), (:ordinary, :cargo)] {
    long = max(long, try gap_between(right, on_right, left, on_left, aside))
  }

  Gaps { short, long }
}

// Has two bikes ride through the fork on either side of each line, at any two speeds.
fn gap_between(
  right: Arm,
  on_right: Bike,
  left: Arm,
  on_left: Bike,
  aside: Millimeters,
) -> Millimeters? {
  across = right.course.room(right.at, right.at)
  var most = 0
  for divider in across.right..across.left by spacing {
    theirs = left.trail(on_left, divider - aside, is_right: false)
    for (pose, body) in right.trail(on_right, divider, is_right: true) {
      for (other_pose, other_body) in theirs {
        depth = berth.depth_alongside(pose, other_pose) else continue
        most = max(most, other_body.right + aside - body.left + depth)
      }
    }

    if most > widest_gap { return none }
  }

  most
}

// Returns the places of a bike that keeps to one side of a line, as near to it as the room allows.
fn Arm.trail(self, bike: Bike, line: Millimeters, is_right: Bool) -> List<(Pose, Span)> {
  var places = List<(Pose, Span)>()
  for front in @at..@exit + bike.length + spacing by spacing {
    var room = @course.room(front - bike.length, front)
    if is_right { room.left = min(room.left, line) } else { room.right = max(room.right, line) }
    if room.width() < bike.width { continue }
    right = if is_right { room.left - bike.width } else { room.right }
    places.push((Pose.new(bike, front, right, @course), Span { right, left: right + bike.width }))
  }

  places
}

// Returns the part of the width that a rider has to have, to get through the fork.
pub fn Sides.way(self, rider: Rider) -> Span { rider.way_to(@own_room) }

// Whether a rider and someone of the other route are each on their own side, all the way through.
pub fn Sides.keep_apart(self, rider: Rider, other: Rider) -> Bool {
  (own, theirs) = (@way(rider), other.way_to(@other_room))
  gap = if rider.bike is :cargo or other.bike is :cargo { @gaps.long } else { @gaps.short }
  if @is_right { own.left + gap <= theirs.right } else { theirs.left + gap <= own.right }
}
