// Keeps riders from wedging each other into a narrowing, which would be for good, as bikes can't
// reverse. The rule is that a rider's line always goes on far enough to pull clear of everyone who
// is behind them. The foremost rider can then always get out, and after them the next.

import ./bend
import ./berth { Berth }
import ./course { Course }
import ./following
import ./merging
import ./rider { Rider }
import ./span { Span }
import ./steering
import ./units { Millimeters, nearer }

// How far a rider has to go to pull clear of someone who's level with them, if the path is
// straight.
fn straight_reserve(rider: Rider) -> Millimeters { rider.bike.length + 100 }

// Returns how far a rider has to get, to be clear of someone whose front wheel is at some place.
pub fn clear_of(place: Millimeters, rider: Rider, course: Course) -> Millimeters {
  least = place + straight_reserve(rider)
  least + course.berth(least, least + course.berth(least, least + berth.longest).behind).behind
}

// Returns the last place from which a rider can pull clear, before their line ends.
fn last_place(end: Millimeters, rider: Rider, course: Course) -> Millimeters {
  end - straight_reserve(rider) - course.berth(end - 500, end).behind
}

// Returns where the rider's present line runs off the path, if they can see that.
fn end_of_line(rider: Rider, course: Course) -> Millimeters? {
  horizon = rider.front + steering.sight(rider)
  extra = course.berth(rider.front, horizon + berth.longest).behind
  course.end_of(rider.body(), rider.front, horizon + extra)
}

// Returns the line that those behind a rider mustn't pass. A rider who stops with their reserve in
// hand needs none, and so holds nobody up. They do that in a queue, and while neighbors ride by.
pub fn keep_clear(rider: Rider, others: [Rider], course: Course) -> Millimeters? {
  line = last_place(try end_of_line(rider, course), rider, course)
  beside = others.filter(other => other.is_alongside(rider))
  is_stalled = rider.speed == 0 and beside.all(other => other.speed == 0)

  // On a bend, a neighbor's berth can keep a rider from their place in the queue until they pull
  // clear.
  is_kept_from_line =
    is_stalled and rider.right != rider.intent.line and bend.is_near_bend(rider, course)
  would_wait = if rider.intent.merge is none {
    (rider.intent.halt is not none and not is_kept_from_line)
      or not (beside.is_empty() or is_stalled)
  } else {
    rider.is_giving_way()
  }

  if would_wait and following.can_stop_by(rider, line) { none } else { line }
}

// Returns how far a rider may go, if the rule limits that.
pub fn farthest(rider: Rider, others: [Rider], course: Course) -> Millimeters? {
  end = end_of_line(rider, course)
  last = end.map(at => last_place(at, rider, course))
  var limit = if rider.intent.keep_clear is none { last } else { end }
  for other in others {
    if not rider.is_behind(other) { continue }
    if is_held_by(other, rider, course) { limit = nearer(limit, other.intent.keep_clear) }

    // Whoever gets ahead of someone has to be able to pull clear of them too.
    if last is some(at) { limit = nearer(limit, max(at, other.front - 1)) }
  }

  limit
}

// Someone who's leaving a bay only holds back those who could still get in their way.
fn is_held_by(other: Rider, rider: Rider, course: Course) -> Bool {
  line = other.intent.keep_clear else return false
  if other.intent.merge is none { return true }
  if rider.front > line { return false }

  needed = course.berth(line, clear_of(other.front, other, course) + bend.passing)
  exit = course.room(other.rear(), other.front + merging.sight_at_speed(other))
  if needed == (Berth {}) and exit.width() >= other.bike.width {
    return other.strip().overlaps(rider.strip())
  }

  // Pulling clear can take them farther than they look, on a bend while the light is red, or where
  // no one line lasts.
  way = other.strip().hull(other.way_to(exit)).widened(needed.beside(rider, other))
  way.overlaps(rider.strip().hull(rider.way_to(exit)))
}

// Returns the part of the width that a rider can shift in, and still stop in time and pull clear of
// those behind.
pub fn safe_room(rider: Rider, others: [Rider], course: Course) -> Span {
  claim result.right <= rider.right and rider.right + rider.bike.width <= result.left

  var needed = rider.front + rider.speed + following.braking_distance(rider.speed)
  if rider.intent.halt is not none { needed = clear_of(needed, rider, course) }
  if others.filter(other => other.is_behind(rider)).max_by(other => other.front) is some(next) {
    needed = max(needed, clear_of(next.front, rider, course))
  }

  course.room(rider.rear(), needed).hull(rider.body())
}
