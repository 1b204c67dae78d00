// Finds a gap in the queue for a rider who has to stop.

import ./course { Course }
import ./following
import ./rider { Bike, Intent, Rider }
import ./span { Span }
import ./steering
import ./units { Millimeters }

// The space between riders who stand side by side.
const side_gap = 50

// The narrowest place within this distance behind a rider is taken as the way in to where they are.
const approach_length = 15_000

// A place to stand.
type Slot { line: Millimeters, front: Millimeters }

// Returns where a rider should stand. Returns none if they aren't about to stop, or have to merge
// before they can.
pub fn choose_slot(rider: Rider, others: [Rider], stop: Millimeters?, course: Course) -> Intent? {
  // A queue that's moving off would only be slowed by weaving.
  if stop is none and not rider.is_rolling() { return none }

  horizon = rider.front + steering.sight(rider)
  limit = min(stop else horizon, horizon)
  straight_on = farthest_front(rider, rider.intent.line, others, limit)
  if straight_on == horizon { return none }

  room = course.room(rider.rear(), rider.front)
    .hull(course.room(straight_on - rider.bike.length, straight_on))
  band = steering.free_band(rider, others, room, side_gap).hull(rider.body())
  slots = lines_to_try(rider, others, band)
    .map(line => Slot { line, front: farthest_front(rider, line, others, limit) })
    .filter(slot => can_reach(rider, slot, course) and not would_jam(rider, slot, course))

  approach = course.room(rider.front - approach_length, rider.front)
  mate = others.first_where(other => rider.is_with(other))
  best = try slots.max_by(slot => merit(rider, slot, approach, mate))
  Intent { line: best.line, halt: best.front }
}

// The lines that waste no width: hard against an edge of the band or against another rider.
fn lines_to_try(rider: Rider, others: [Rider], band: Span) -> List<Millimeters> {
  var lines: List<Millimeters> = [rider.right, band.right, band.left - rider.bike.width]
  for other in others {
    taken = other.destination()
    for line in [taken.left + side_gap, taken.right - side_gap - rider.bike.width] {
      if band.contains(rider.body_at(line)) { lines.push_unique(line) }
    }
  }

  lines
}

// Returns how far a rider could get on a line, once those ahead have stopped.
fn farthest_front(
  rider: Rider,
  line: Millimeters,
  others: [Rider],
  limit: Millimeters,
) -> Millimeters {
  var front = limit
  for other in others {
    if not rider.is_behind(other) or not other.destination().overlaps(rider.body_at(line)) {
      continue
    }

    if other.intent.halt is none and other.is_rolling() { continue }
    front =
      min(front, (other.intent.halt else other.front) - other.bike.length - following.standing_gap)
  }

  max(front, rider.front)
}

// A rider can either move over first, or ride on and move over into a bay that's still ahead.
fn can_reach(rider: Rider, slot: Slot, course: Course) -> Bool {
  body = rider.body_at(slot.line)
  on_the_way = course.room(rider.rear(), slot.front)
  at_the_slot = course.room(slot.front - rider.bike.length, slot.front)
  on_the_way.contains(body) or (on_the_way.contains(rider.body()) and at_the_slot.contains(body))
}

// Bikes can't reverse, so two that each stood half in the mouth of a narrow exit would never leave.
fn would_jam(rider: Rider, slot: Slot, course: Course) -> Bool {
  body = rider.body_at(slot.line)
  exit = steering.room_ahead(Rider { ..rider, front: slot.front, speed: 0 }, course)
  exit.width() < 2 * Bike.cargo.width and body.right < exit.right < body.left
}

// Riders want to be far forward, but give up a row to be beside a companion. Where that makes
// little difference, they fill the area from the sides, which leaves the way in open for others.
fn merit(rider: Rider, slot: Slot, approach: Span, mate: Rider?) -> Int {
  company = if mate is some(other) and is_beside(rider, slot, other) { 3000 } else { 0 }
  aside = (rider.body_at(slot.line).middle() - approach.middle()).abs()
  effort = (slot.line - rider.right).abs()
  8 * (slot.front + company) + 2 * aside - effort
}

fn is_beside(rider: Rider, slot: Slot, other: Rider) -> Bool {
  halt = other.intent.halt else return false
  (halt - slot.front).abs() < rider.bike.length / 2
    and rider.body_at(slot.line).widened(steering.elbow_room).overlaps(other.destination())
}
