// Finds a gap in the queue for a rider who has to stop.

import ./bend
import ./berth { Berth }
import ./course { Course, least_bay }
import ./dead_end
import ./following
import ./merging
import ./outlet { Outlet }
import ./parting { Leaver }
import ./rider { Intent, Rider }
import ./span { Span }
import ./steering { side_gap }
import ./units { Millimeters }
import ./wishes { Slot, Wishes }

// The narrowest place within this distance behind a rider is taken as the way in to where they are.
const approach_length = 15_000

// Those who stand before a turn leave each other the berth that they'll need this far on.
const into_turn = 5000

// Before a turn, a rider stands a millimeter back for each this many that they're to one side.
const stagger = 20

// A slot's line goes on this much farther than a rider needs. Otherwise one who set off from it
// would be using their reserve at once, and the whole row would have to wait for them.
const slack = 100

// The place that a rider is coming up to, and may have to wait in.
type Area {
  // How far their front wheel may go.
  limit: Millimeters,
  outlet: Outlet,
  // The room where the rider is now.
  here: Span,
  // What riders leave between them once they stand, and what this one needs to get there.
  spacing: Berth,
  berth: Berth,
}

// Returns where a rider should stand. Returns none if they aren't about to stop, or have to merge
// before they can.
pub fn choose_slot(
  rider: Rider,
  others: [Rider],
  stop: Millimeters?,
  leavers: [Leaver],
  course: Course,
) -> Intent? {
  claim result?.pass is none

  // A queue that's moving off would only be slowed by weaving.
  if stop is none and not rider.is_rolling() { return none }

  horizon = rider.front + steering.sight(rider)
  area = Area.new(rider, min(stop else horizon, horizon), leavers, course)
  straight_on = farthest_front(rider, rider.destination(), others, area)
  if straight_on == horizon { return none }

  room = area.here.hull(course.room(straight_on - rider.bike.length, straight_on))
  wanted = Wishes {
    way_in: course.room(rider.front - approach_length, rider.front),
    narrowing: area.narrowing_from(room),
    side: parting.own_side(rider, leavers, room),
    mate: others.first_where(other => rider.is_with(other)),
  }

  band = band_to_search(rider, others, room, wanted.side, straight_on)
  slots = slots_within(band, rider, others, area, wanted.narrowing, course)
  best = try slots.max_by(slot => wanted.merit(rider, slot))
  Intent { line: best.line, halt: best.front }
}

fn Area.new(rider: Rider, limit: Millimeters, leavers: [Leaver], course: Course) -> Area {
  outlet = outlet_after(limit, rider, leavers, course)
  here = course.room(rider.rear(), rider.front)
  spacing = course.berth(rider.front, if outlet.is_turn { limit + into_turn } else { limit })

  // The turn doesn't keep anyone from getting into the bay, past those who stand in the way in.
  is_outside = outlet.is_turn and here.width() + least_bay < course.room(limit, limit).width()
  berth = if is_outside { course.berth(rider.front, rider.front) } else { spacing }
  Area { limit, outlet, here, spacing, berth }
}

fn outlet_after(stop: Millimeters, rider: Rider, leavers: [Leaver], course: Course) -> Outlet {
  end = stop + merging.sight_at_speed(rider)
  bay = course.room(stop - rider.bike.length, stop)
  Outlet.new(
    course.room(stop, end),
    bay,
    course.berth(stop, end),
    parting.is_at_fork(rider, leavers),
  )
}

// Returns the way out, unless riders can go straight on through it from anywhere in some room.
fn Area.narrowing_from(self, room: Span) -> Outlet? {
  if @outlet.span.contains(room) and not @outlet.is_turn { none } else { @outlet }
}

// Returns the part of some room that a rider can get to. One who's on the wrong side for their way
// also asks to cross, if they could still ride far enough on for that.
fn band_to_search(
  rider: Rider,
  others: [Rider],
  room: Span,
  side: Span?,
  straight_on: Millimeters,
) -> Span {
  band = steering.free_band(rider, others, room, side_gap).hull(rider.body())
  own = side else return band
  can_cross = rider.is_rolling() and straight_on - rider.front > bend.passing
  if can_cross and not own.contains(rider.body()) { band.hull(own) } else { band }
}

// Returns the places in a band that a rider could take.
fn slots_within(
  band: Span,
  rider: Rider,
  others: [Rider],
  area: Area,
  narrowing: Outlet?,
  course: Course,
) -> List<Slot> {
  Area { limit, outlet, .. } = area
  lead = lead_needed(rider, limit, course)
  exit = course.room(limit - rider.bike.length, limit + lead)

  // The first rider goes right up to the stop. From a bay short of it, they might never get past a
  // green light that's followed closely by a red one.
  is_first = not others.any(other => rider.is_behind(other) and other.front <= limit)
  lines_to_try(rider, others, band, exit, narrowing, area.spacing)
    .filter_map(line => slot_on(rider, line, others, area, lead, course))
    .map(slot => if outlet.is_turn { staggered(slot, rider, outlet.span) } else { slot })
    .filter(slot => not is_first or slot.front == limit)
}

// On a bend, whoever is behind gives way, by however little. So a row stands a few centimeters back
// toward its sides, and sets off from the inside out.
fn staggered(slot: Slot, rider: Rider, exit: Span) -> Slot {
  aside = exit.overhang(rider.body_at(slot.line))
  Slot { ..slot, front: max(slot.front - aside / stagger, rider.front) }
}

// Returns how far the line of a slot has to go on beyond it.
fn lead_needed(rider: Rider, limit: Millimeters, course: Course) -> Millimeters {
  dead_end.clear_of(limit, rider, course) - limit + slack
}

// The lines that waste no width: hard against another rider, or an edge of the band or of the exit,
// or in line with a file of a narrowing ahead.
fn lines_to_try(
  rider: Rider,
  others: [Rider],
  band: Span,
  exit: Span,
  narrowing: Outlet?,
  berth: Berth,
) -> List<Millimeters> {
  width = rider.bike.width
  var lines: List<Millimeters> = [
    rider.right,
    band.right,
    band.left - width,
    exit.right,
    exit.left - width,
  ]
  for other in others {
    taken = other.destination().widened(side_gap + berth.beside(rider, other))
    lines.extend([taken.left, taken.right - width])
  }

  if narrowing is some(way) { lines.append(way.files(rider)) }
  lines.retain(line => band.contains(rider.body_at(line)))
  lines.sort()
  lines.dedup()
  lines
}

// Returns how far a rider could get within a span, once those ahead have stopped.
fn farthest_front(rider: Rider, span: Span, others: [Rider], area: Area) -> Millimeters {
  var front = area.limit
  for other in others {
    taken = other.destination().widened(area.berth.beside(rider, other))
    if not rider.is_behind(other) or not taken.overlaps(span) { continue }

    if other.intent.halt is none and other.is_rolling() { continue }
    front =
      min(front, (other.intent.halt else other.front) - other.bike.length - following.standing_gap)
  }

  max(front, rider.front)
}

// Returns the foremost place on a line that leaves room to ride out of, if the rider can get there.
fn slot_on(
  rider: Rider,
  line: Millimeters,
  others: [Rider],
  area: Area,
  lead: Millimeters,
  course: Course,
) -> Slot? {
  body = rider.body_at(line)

  // For a bay that's still ahead, they ride on, and turn in behind anyone who's in the way.
  is_bay_ahead = not area.here.contains(body)
  turn = if is_bay_ahead {
    farthest_front(rider, body.hull(rider.body()), others, area)
  } else {
    rider.front
  }

  needed = farthest_front(rider, body, others, area) + lead
  front = (course.end_of(body, turn, needed) else needed) - lead

  turned = min(turn, front)
  if is_bay_ahead and not course.room(rider.rear(), turned + lead).contains(rider.body()) {
    return none
  }

  fits = course.room(turned - rider.bike.length, front + lead).contains(body)
  if fits and front >= rider.front { Slot { line, front } } else { none }
}
