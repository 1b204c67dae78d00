// Finds a gap in the queue for a rider who has to stop.

import ./bend
import ./berth { Berth }
import ./course { Course, least_bay }
import ./dead_end
import ./following
import ./merging
import ./outlet { Outlet }
import ./parting { Leaver }
import ./rider { Intent, Rider }
import ./span { Span }
import ./steering { side_gap }
import ./units { Millimeters }

// The narrowest place within this distance behind a rider is taken as the way in to where they are.
const approach_length = 15_000

// Those who stand before a turn leave each other the berth that they'll need this far on.
const into_turn = 5000

// Someone who stands farther than this from a narrow way out takes long to reach it, and may hold
// up the whole queue meanwhile.
const within_reach = 2250

// A place to stand.
type Slot { line: Millimeters, front: Millimeters }

// Returns where a rider should stand. Returns none if they aren't about to stop, or have to merge
// before they can.
pub fn choose_slot(
  rider: Rider,
  others: [Rider],
  stop: Millimeters?,
  leavers: [Leaver],
  course: Course,
) -> Intent? {
  claim result?.pass is none

  // A queue that's moving off would only be slowed by weaving.
  if stop is none and not rider.is_rolling() { return none }

  horizon = rider.front + steering.sight(rider)
  limit = min(stop else horizon, horizon)
  outlet = outlet_after(limit, rider, leavers, course)
  spacing = course.berth(rider.front, if outlet.is_turn { limit + into_turn } else { limit })

  // The turn doesn't keep anyone from getting into the bay, past those who stand in the way in.
  here = course.room(rider.rear(), rider.front)
  is_outside = outlet.is_turn and here.width() + least_bay < course.room(limit, limit).width()
  berth = if is_outside { course.berth(rider.front, rider.front) } else { spacing }
  straight_on = farthest_front(rider, rider.destination(), others, limit, berth)
  if straight_on == horizon { return none }

  room = here.hull(course.room(straight_on - rider.bike.length, straight_on))
  var band = steering.free_band(rider, others, room, side_gap).hull(rider.body())

  // A rider who's on the wrong side for their way asks to cross, while there's room for that.
  side = parting.own_side(rider, leavers, room)
  can_cross = rider.is_rolling() and straight_on - rider.front > bend.passing
  if side is some(own) and can_cross and not own.contains(rider.body()) { band = band.hull(own) }

  lead = lead_needed(rider, limit, course)
  exit = course.room(limit - rider.bike.length, limit + lead)

  // The first rider goes right up to the stop. From a bay short of it, they might never get past a
  // green light that's followed closely by a red one.
  is_first = not others.any(other => rider.is_behind(other) and other.front <= limit)
  narrowing = if outlet.span.contains(room) and not outlet.is_turn { none } else { some(outlet) }
  slots = lines_to_try(rider, others, band, exit, narrowing, spacing)
    .filter_map(line => slot_on(rider, line, others, limit, lead, berth, course))
    .map(slot => if outlet.is_turn { staggered(slot, rider, outlet.span) } else { slot })
    .filter(slot => not is_first or slot.front == limit)

  approach = course.room(rider.front - approach_length, rider.front)
  mate = others.first_where(other => rider.is_with(other))
  best = try slots.max_by(slot => merit(rider, slot, approach, narrowing, side, mate))
  Intent { line: best.line, halt: best.front }
}

fn outlet_after(stop: Millimeters, rider: Rider, leavers: [Leaver], course: Course) -> Outlet {
  end = stop + merging.sight_at_speed(rider)
  bay = course.room(stop - rider.bike.length, stop)
  Outlet.new(
    course.room(stop, end),
    bay,
    course.berth(stop, end),
    parting.is_at_fork(rider, leavers),
  )
}

// On a bend, whoever is behind gives way, by however little. So a row stands a few centimeters back
// toward its sides, and sets off from the inside out.
fn staggered(slot: Slot, rider: Rider, exit: Span) -> Slot {
  aside = exit.overhang(rider.body_at(slot.line))
  Slot { ..slot, front: max(slot.front - aside / 20, rider.front) }
}

// How far the line of a slot has to go on. With no slack, a rider who set off from it would be
// using their reserve at once, and the whole row would have to wait for them.
fn lead_needed(rider: Rider, limit: Millimeters, course: Course) -> Millimeters {
  dead_end.clear_of(limit, rider, course) - limit + 100
}

// The lines that waste no width: hard against another rider, or an edge of the band or of the exit,
// or in line with a file of a narrowing ahead.
fn lines_to_try(
  rider: Rider,
  others: [Rider],
  band: Span,
  exit: Span,
  narrowing: Outlet?,
  berth: Berth,
) -> List<Millimeters> {
  width = rider.bike.width
  var lines: List<Millimeters> = [
    rider.right,
    band.right,
    band.left - width,
    exit.right,
    exit.left - width,
  ]
  for other in others {
    taken = other.destination().widened(side_gap + berth.beside(rider, other))
    lines.extend([taken.left, taken.right - width])
  }

  if narrowing is some(way) { lines.append(way.files(rider)) }
  lines.retain(line => band.contains(rider.body_at(line)))
  lines.sort()
  lines.dedup()
  lines
}

// Returns how far a rider could get within a span, once those ahead have stopped.
fn farthest_front(
  rider: Rider,
  span: Span,
  others: [Rider],
  limit: Millimeters,
  berth: Berth,
) -> Millimeters {
  var front = limit
  for other in others {
    taken = other.destination().widened(berth.beside(rider, other))
    if not rider.is_behind(other) or not taken.overlaps(span) { continue }

    if other.intent.halt is none and other.is_rolling() { continue }
    front =
      min(front, (other.intent.halt else other.front) - other.bike.length - following.standing_gap)
  }

  max(front, rider.front)
}

// Returns the foremost place on a line that leaves room to ride out of, if the rider can get there.
fn slot_on(
  rider: Rider,
  line: Millimeters,
  others: [Rider],
  limit: Millimeters,
  lead: Millimeters,
  berth: Berth,
  course: Course,
) -> Slot? {
  body = rider.body_at(line)

  // For a bay that's still ahead, they ride on, and turn in behind anyone who's in the way.
  is_bay_ahead = not course.room(rider.rear(), rider.front).contains(body)
  turn = if is_bay_ahead {
    farthest_front(rider, body.hull(rider.body()), others, limit, berth)
  } else {
    rider.front
  }

  needed = farthest_front(rider, body, others, limit, berth) + lead
  front = (course.end_of(body, turn, needed) else needed) - lead

  turned = min(turn, front)
  if is_bay_ahead and not course.room(rider.rear(), turned + lead).contains(rider.body()) {
    return none
  }

  fits = course.room(turned - rider.bike.length, front + lead).contains(body)
  if fits and front >= rider.front { Slot { line, front } } else { none }
}

// Riders want to be far forward, but give up a row to be beside a companion. Where that makes
// little difference, they fill the area from the sides, which leaves the way in open for others.
// They'd rather not stand astride two files of a narrowing ahead, and give up a row to avoid that
// before a turn. They give up at least as much to be on their own side of a fork. They also give up
// some ground to be within reach of a narrow way out.
fn merit(
  rider: Rider,
  slot: Slot,
  approach: Span,
  narrowing: Outlet?,
  side: Span?,
  mate: Rider?,
) -> Int {
  body = rider.body_at(slot.line)
  company = if mate is some(other) and is_beside(rider, slot, other) { 3000 } else { 0 }
  aside = (body.middle() - approach.middle()).abs()
  effort = (slot.line - rider.right).abs()
  astride = match narrowing {
    some(way) if way.is_astride(body) => if way.is_turn { 2500 } else { 500 }
    else => 0
  }

  astray = if side is some(own) and not own.contains(body) {
    2500 + 2 * own.overhang(body)
  } else {
    0
  }

  remote = match narrowing {
    some(way) if way.is_bottleneck() => 2 * max(way.span.overhang(body) - within_reach, 0)
    else => 0
  }

  8 * (slot.front + company - astride - astray - remote) + 2 * aside - effort
}

fn is_beside(rider: Rider, slot: Slot, other: Rider) -> Bool {
  halt = other.intent.halt else return false
  (halt - slot.front).abs() < rider.bike.length / 2
    and rider.body_at(slot.line).widened(steering.elbow_room).overlaps(other.destination())
}
