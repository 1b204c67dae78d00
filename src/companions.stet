// Keeps two companions side by side where there's room, and in single file where there isn't.

import ./course { Course }
import ./following
import ./rider { Rider, fastest_walk }
import ./steering { edge_room, elbow_room }
import ./units { Millimeters, Speed }

pub type Formation = abreast | single_file

// A companion who's farther behind than this keeps right while catching up.
const catching_up = 10_000

// The slowest that a rider goes to let their companion catch up, as a part of their cruising speed.
const easiest_percent = 70

// Both companions get the same answer, since it covers the path that either of them can see.
pub fn formation(a: Rider, b: Rider, course: Course) -> Formation {
  // They ride abreast exactly where there's 40 cm to spare.
  spec seen = course.paving(
    min(a.rear(), b.rear()),
    max(a.front + steering.sight(a), b.front + steering.sight(b)),
  )

  claim (result == :abreast) == (seen.left - seen.right >= a.bike.width + b.bike.width + 400)

  from = min(a.rear(), b.rear())
  to = max(a.front + steering.sight(a), b.front + steering.sight(b))
  if course.paving(from, to).width() >= width_abreast(a, b) { :abreast } else { :single_file }
}

fn width_abreast(a: Rider, b: Rider) -> Millimeters {
  a.bike.width + b.bike.width + elbow_room + 2 * edge_room
}

// Whether two companions are riding side by side at a place that's too narrow for that.
pub fn are_squeezed(a: Rider, b: Rider, course: Course) -> Bool {
  a.is_with(b)
    and b.is_with(a)
    and a.is_rolling()
    and b.is_rolling()
    and a.is_alongside(b)
    and course.paving(max(a.rear(), b.rear()), min(a.front, b.front)).width() < width_abreast(a, b)
}

// Returns the line for a rider who is neither stopping nor overtaking.
pub fn line_with(rider: Rider, mate: Rider, others: [Rider], course: Course) -> Millimeters {
  room = steering.room_ahead(rider, course)
  if not is_outer(rider, mate) or (rider.front - mate.front).abs() > catching_up {
    return steering.line_alone(rider, others, course)
  }

  match formation(rider, mate, course) {
    :abreast => {
      gap = steering.gap_abreast(
        rider,
        mate,
        course.berth(rider.front, rider.front + steering.sight(rider)),
      )
      steering.line_toward(rider, mate.destination().left + gap, others, room)
    }
    :single_file => steering.nearest_line(rider, mate.intent.line, room)
  }
}

// The outer rider is the one on the left, or in single file, the one behind.
fn is_outer(rider: Rider, mate: Rider) -> Bool {
  if rider.body().overlaps(mate.body()) { rider.is_behind(mate) } else { rider.right > mate.right }
}

// Returns the highest speed at which a rider stays in formation with their companion.
pub fn pace_with(rider: Rider, mate: Rider, others: [Rider], course: Course) -> Speed {
  // Where it's narrow, whoever is a little behind drops back, even if they're overtaking. Of two
  // who are level, that's the one who arrived later. They don't get up to riding pace until they're
  // clear.
  spec has_to_drop_back = formation(rider, mate, course) == :single_file
    and (mate.rear() < rider.front < mate.front
      or (rider.front == mate.front and rider.id > mate.id))

  claim if has_to_drop_back and mate.speed >= 120 { result < mate.speed }
  claim if has_to_drop_back { result < 120 or result <= rider.speed }

  is_single_file = formation(rider, mate, course) == :single_file
  if is_single_file and rider.is_behind(mate) { return pace_behind(rider, mate) }

  // Nobody holds up a queue for the sake of a companion who's still standing in it.
  if not mate.is_rolling() { return rider.cruising }

  // Easing off would spoil a pass, and is no use if the companion is stuck behind a stranger.
  is_cut_off =
    is_single_file and others.any(other => mate.is_behind(other) and other.is_behind(rider))
  if is_cut_off or rider.intent.pass is not none { return rider.cruising }

  usual_lead = if is_single_file { rider.bike.length + 10 * rider.cruising } else { 0 }
  excess = max(rider.front - mate.front - usual_lead, 0)
  max(rider.cruising - excess / 20, easiest_pace(rider, mate, others))
}

// A rider who has passed a slower stranger doesn't then hold them up. They would pull out to
// overtake in their turn, and take the gap that the companion needs.
fn easiest_pace(rider: Rider, mate: Rider, others: [Rider]) -> Speed {
  var pace: Speed = rider.cruising * easiest_percent / 100
  for other in others {
    if mate.is_behind(other) and other.is_behind(rider) and other.cruising < rider.cruising {
      pace = max(pace, (other.cruising + rider.cruising) / 2)
    }
  }

  pace
}

// Returns the highest speed for the second of two in single file, who may still draw up beside the
// first in a queue.
fn pace_behind(rider: Rider, mate: Rider) -> Speed {
  var pace = rider.cruising
  if rider.is_alongside(mate) { pace = min(pace, max(rider.speed, fastest_walk)) }
  if mate.is_rolling() { pace = min(pace, following.speed_behind(rider, mate)) }
  pace
}
