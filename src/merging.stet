// Gets a standing queue out of a bay. Those who are in line with the way out ride straight on. The
// others join them one at a time, and only ask to be let in when they're free to go.

import ./course { Course }
import ./dead_end
import ./outlet { Outlet }
import ./parting { Leaver }
import ./rider { Intent, Merge, Rider }
import ./span { Span }
import ./steering { side_gap }
import ./units { Millimeters }

// Every rider who's let in from a stand slows the stream. So those behind a bay's first row wait
// for a gap of 6 m in it, though for no more than 30 s.
const wanted_gap = 6000
const patience = 300

// Before a turn, a rider just pulls clear of a neighbor whose wheel is no farther than this past
// their rear wheel.
const slight_overlap = 1000

// This much of a bay ahead is enough to merge in on the move.
const run_up = 6000

// A crowd stays close until it's doing 4 m/s. If it opened up sooner, that would slow those behind.
const under_way = 400

// Someone who's slower than this is still in the queue for their line.
const slow = 250

// How far ahead someone can be, and still be the reason that a rider isn't moving.
const near_ahead = 5000

// Returns the intent of a rider who is setting off toward a narrowing, until the crowd is through.
pub fn choose_line(
  rider: Rider,
  others: [Rider],
  stop: Millimeters?,
  leavers: [Leaver],
  course: Course,
) -> Intent? {
  claim result?.pass is none

  if rider.intent.merge is none and not is_setting_off(rider, others) { return none }

  // They look as far as they would at speed, or they would only creep up to the end of the bay.
  horizon = rider.front + sight_at_speed(rider)
  exit = steering.room_ahead(rider, course, min(stop else horizon, horizon) - rider.front)
  bay = course.room(rider.rear(), rider.front)
  if exit.contains(bay) { return none }

  squeeze = bay.width() - exit.width()
  berth = course.berth(rider.front, horizon)
  outlet = Outlet.new(exit, bay, berth, parting.is_at_fork(rider, leavers))
  has_run_up = rider.intent.keep_clear is none
    and not exit.contains(course.room(rider.front, rider.front + run_up))
  if exit.contains(rider.body()) {
    is_over = others.all(other => other.intent.merge is none or exit.contains(other.body()))
    if is_over and rider.speed >= min(under_way, rider.cruising) { return none }
    return Intent {
      line: quickest_line(rider, others, outlet),
      merge: :in_line,
      has_run_up,
      squeeze,
    }
  }

  goal = steering.nearest_line(rider, rider.right, exit)
  if is_committed(rider, exit) {
    return Intent { line: goal, merge: :going, has_run_up, squeeze }
  }

  // Before a turn, the stream is too slow for it to be worth waiting for a gap.
  if not outlet.is_turn and hold_back(rider, others, exit, course) is some(merge) {
    return Intent { line: rider.right, halt: rider.front, merge, squeeze }
  }

  line = line_toward_exit(rider, others, outlet, course)
  Intent { line, merge: if line == goal { :going } else { :waiting }, squeeze }
}

// Whether a rider keeps asking to be let in. One who stands outside the stream, with their reserve
// in hand, takes their turn again. Otherwise those who are nearer the way out would wait for them.
fn is_committed(rider: Rider, exit: Span) -> Bool {
  line = rider.intent.keep_clear else return rider.intent.merge == :going
  rider.speed > 0 or rider.front > line or exit.overlaps(rider.body())
}

// A rider who has only slowed, to drop in behind someone, isn't part of a queue.
fn is_setting_off(rider: Rider, others: [Rider]) -> Bool {
  if rider.is_rolling() { return false }
  rider.speed == 0
    or rider.intent.halt is not none
    or others.any(other => other.intent.merge is not none)
}

pub fn sight_at_speed(rider: Rider) -> Millimeters {
  steering.sight(Rider { ..rider, speed: rider.cruising })
}

// Returns the free line nearby that the fewest of those ahead are queuing for, and that leaves
// room for the most files. A rider who stayed astride two would hold up both.
fn quickest_line(rider: Rider, others: [Rider], outlet: Outlet) -> Millimeters {
  width = rider.bike.width
  queued = others
    .filter(
      other => rider.is_behind(other) and other.intent.merge is not none and other.speed < slow
    )
    .map(other => other.strip().widened(max(outlet.berth.beside(rider, other) - side_gap, 0)))

  files = outlet.files(rider)
  band = steering.free_band(rider, others, outlet.span, side_gap).hull(rider.body())
  var lines = files + [rider.right, band.right, band.left - width]
  for strip in queued {
    lines.extend([strip.left + side_gap, strip.right - side_gap - width])
  }

  lines.retain(line => (line - rider.right).abs() <= width and band.contains(rider.body_at(line)))
  best = lines.min_by(line => {
    body = rider.body_at(line)
    (
      queued.count(strip => strip.overlaps(body)),
      -outlet.files_beside(body),
      outlet.is_turn and not files.has(line),
      (line - rider.right).abs(),
    )
  })

  best else panic("the rider's own line is one of them")
}

// Whether a rider's line ends within some distance past the reserve that they need.
fn is_near_end(rider: Rider, distance: Millimeters, course: Course) -> Bool {
  end = dead_end.clear_of(rider.front, rider, course) + distance
  course.end_of(rider.body(), rider.front, end) is not none
}

// Whether a rider is as far forward as anyone can stand at the side of a bay.
fn is_in_first_row(rider: Rider, course: Course) -> Bool { is_near_end(rider, 1000, course) }

// Returns the state of a rider who stays where they are, and lets the stream go by. The first row
// never does, and the next moves up at each red, so everyone gets out.
fn hold_back(rider: Rider, others: [Rider], exit: Span, course: Course) -> Merge? {
  time_left = match rider.intent.merge {
    none => patience
    some(:holding_back(time)) if time > 0 => time - 1
    else => return none
  }

  if exit.overlaps(rider.body()) or is_in_first_row(rider, course) { return none }

  ahead = others.filter(other => rider.is_behind(other))
  is_in_their_way = ahead.any(
    other => other.is_alongside(rider)
      and other.way_to(exit).overlaps(rider.body())
      and is_in_first_row(other, course)
  )
  if is_in_their_way { return none }

  leaders = ahead.filter(other => other.body().overlaps(rider.way_to(exit)))
  if leaders.any(other => other.intent.merge is some(:holding_back(_))) {
    return :holding_back(time_left)
  }

  goal = rider.body_at(steering.nearest_line(rider, rider.right, exit))
  stream = others.filter(
    other => other.destination().overlaps(goal) and rider.rear() - other.front < wanted_gap
  )

  // A stream that has stalled may be waiting for this very rider.
  has_reason = if rider.intent.merge is none {
    leaders.any(other => not other.is_alongside(rider) and is_in_first_row(other, course))
  } else {
    stream.any(other => other.speed > 0 and other.front - rider.front < sight_at_speed(rider))
  }

  has_no_gap = stream.any(other => other.rear() < rider.front)
  if has_reason and has_no_gap { :holding_back(time_left) } else { none }
}

// Returns the nearest line to the exit that a rider can ask for. One who has no room to pull ahead
// lets the neighbors in their way go first, and so do those whom that rider is in the way of.
fn line_toward_exit(rider: Rider, others: [Rider], outlet: Outlet, course: Course) -> Millimeters {
  exit = outlet.span
  goal = steering.nearest_line(rider, rider.right, exit)
  in_the_way = others.filter(other => other.strip().overlaps(rider.way_to(exit)))

  // If none of them is moving, and none is ahead to make the first move, this rider has to.
  is_stalled = rider.intent.merge is not none
    and rider.speed == 0
    and in_the_way.all(
      other => other.front <= rider.rear()
        or other.rear() >= rider.front + near_ahead
        or (other.speed == 0 and (other.is_behind(rider) or other.intent.merge is none))
    )
  if is_stalled { return goal }

  is_cornered = is_near_end(rider, rider.bike.length + 100, course)
    or in_the_way.any(
      other => rider.is_behind(other)
        and other.is_giving_way()
        and other.body().overlaps(rider.body())
    )

  first = in_the_way.filter(other => {
    other.is_alongside(rider)
      and if rider.is_behind(other) {
        other.is_giving_way()
      } else {
        is_cornered
          and (not outlet.is_turn or other.front > rider.rear() + slight_overlap)
          and not other.strip().hull(other.way_to(exit)).overlaps(rider.body())
      }
  })

  steering.line_short_of(rider, goal, first.map(other => other.strip()))
}
