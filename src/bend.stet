// Keeps bikes apart on the plan, where a path bends or its sections slant. It's always the rider
// behind who gives the one ahead a berth, so the foremost is never held up by it.

import ./berth { Berth, longest }
import ./course { Course }
import ./following
import ./pose { Pose }
import ./rider { Rider }
import ./steering
import ./units { Millimeters, Speed, nearer }

// How far a rider who's beside another has to go to be ahead of them.
pub const passing = 3000

// Returns how far a front wheel can go, on some line, with all of the bike behind another's.
fn place_behind(other: Rider, rider: Rider, course: Course) -> Millimeters {
  most = course.berth(other.front, other.front).behind
  if most == 0 { return other.rear() }
  ahead = Pose.new(other.bike, other.front, other.right, course)
  gap = min(berth.gap_behind(ahead, other.rear(), rider.bike, rider.right, course), most)
  other.rear()
    - if other.is_guest { max(gap, course.berths.behind_at_fork(other.front)) } else { gap }
}

// Returns how far a rider may go, if someone ahead limits that within this distance.
pub fn farthest(
  rider: Rider,
  others: [Rider],
  within: Millimeters,
  course: Course,
) -> Millimeters? {
  end = rider.front + within
  most = course.berth(rider.front, end + longest)
  if most == (Berth {}) { return none }

  here = course.berth(rider.front, end)
  var limit: Millimeters? = none
  for other in others {
    if not rider.is_behind(other) or other.rear() - most.behind >= end { continue }
    if not is_too_near(rider, other, here) { continue }
    place = place_behind(other, rider, course)
    if place < end { limit = nearer(limit, place) }
  }

  limit
}

// Whether one of two riders is in the other's berth, or would be if they rode on side by side for
// some distance.
fn would_crowd(a: Rider, b: Rider, distance: Millimeters, course: Course) -> Bool {
  (behind, ahead) = if a.is_behind(b) { (a, b) } else { (b, a) }
  a.id != b.id
    and ahead.rear() - behind.front < longest
    and is_too_near(behind, ahead, course.berth(behind.front, behind.front + distance))
    and place_behind(ahead, behind, course) < behind.front
}

// Whether a rider is clear of those ahead, and those behind are clear of them.
pub fn has_room(rider: Rider, others: [Rider], course: Course) -> Bool {
  not is_near_bend(rider, course) or not others.any(other => would_crowd(rider, other, 0, course))
}

// Whether a rider can move to a line, without being too near a neighbor before either could stop,
// or get ahead.
pub fn can_shift(rider: Rider, right: Millimeters, others: [Rider], course: Course) -> Bool {
  shifted = Rider { ..rider, right }
  not is_near_bend(rider, course) or not others.any(other => {
    distance = max(following.braking_distance(max(rider.speed, other.speed)), passing)
    would_crowd(
      shifted,
      other,
      if would_crowd(rider, other, distance, course) { 0 } else { distance },
      course,
    )
  })
}

pub fn is_near_bend(rider: Rider, course: Course) -> Bool {
  sight = steering.sight(rider)
  course.berth(rider.front - sight, rider.front + sight + longest) != (Berth {})
}

// Returns the highest speed at which a rider can give everyone their berth, without braking hard.
pub fn speed(rider: Rider, others: [Rider], stop: Millimeters?, course: Course) -> Speed {
  horizon = rider.front + steering.sight(rider)
  most = course.berth(rider.front, horizon + longest)
  if most == (Berth {}) { return rider.cruising }

  // Those who stand side by side just short of a bend needn't drop back until they set off.
  reached = horizon - steering.sight(Rider { ..rider, speed: 0 }) + 500
  end = min(stop else reached, reached)
  coming = course.berth(rider.front, end)
  var limit: Int = rider.cruising
  for other in others {
    if not rider.is_behind(other) { continue }
    if not rider.strip().widened(coming.beside(rider, other)).overlaps(other.body()) { continue }

    is_far = other.rear() - most.behind >= rider.front
    if is_far and speed_leaving(most.behind, rider, other) >= limit { continue }
    place = place_behind(other, rider, course)
    limit = min(limit, speed_leaving(other.rear() - place, rider, other))
    if place < rider.front {
      limit =
        min(limit, following.speed_before(rider, last_place_beside(other, rider, end, course)))
    }
  }

  limit
}

// Returns how far a rider can go beside another, in the lines that they're in.
fn last_place_beside(other: Rider, rider: Rider, end: Millimeters, course: Course) -> Millimeters? {
  if not is_too_near(rider, other, course.berth(rider.front, end)) { return none }

  var low = rider.front, high = end
  while high - low > 1 {
    guess = low + (high - low) / 2
    if is_too_near(rider, other, course.berth(rider.front, guess)) {
      high = guess
    } else {
      low = guess
    }
  }

  low
}

// Whether the two are too near each other's lines to be side by side.
fn is_too_near(rider: Rider, other: Rider, needed: Berth) -> Bool {
  rider.body().widened(needed.beside(rider, other)).overlaps(other.body())
}

fn speed_leaving(gap: Millimeters, rider: Rider, leader: Rider) -> Int {
  following.speed_behind(Rider { ..rider, front: rider.front + gap }, leader)
}
