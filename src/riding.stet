// Puts the habits of riders together, to choose each one's line and speed.

import ./bend
import ./companions
import ./company { Company }
import ./course { Course }
import ./dead_end
import ./following
import ./merging
import ./overtaking
import ./packing
import ./parting { Leaver }
import ./rider { Intent, Rider }
import ./steering
import ./traffic { Traffic }
import ./units { Millimeters, Speed, nearer }

// Riders ignore strangers who are farther off than this, which is more than anyone needs to stop.
const awareness = 70_000

// Whether a rider has only moved sideways, and only toward their line.
spec fn has_only_steered(before: Rider, after: Rider) -> Bool {
  after == Rider { ..before, right: after.right, intent: after.intent, shuffle: after.shuffle }
    and has_kept_to_line(before, after)
}

pub spec fn has_kept_to_line(before: Rider, after: Rider) -> Bool {
  min(before.right, after.intent.line) <= after.right <= max(before.right, after.intent.line)
}

// Whether any pass that a rider holds after a step was under way before it, or has a gap that fits
// and lasts. Riders steer in turn, so each of the others is seen either before or after they did.
pub spec fn has_earned_pass(
  index: Int,
  before: [Rider],
  after: [Rider],
  guests: [Rider],
  course: Course,
) -> Bool {
  require 0 <= index < before.size and before.size == after.size

  (rider, intent) = (before[index], after[index].intent)
  pass = intent.pass else return true
  overtaking.continues(rider.intent, intent)
    or (overtaking.fits(rider, intent.line, pass, before + guests, course)
      and overtaking.gap_lasts(rider, intent.line, pass.time_left, guests)
      and every at in 0..before.size {
        overtaking.stays_free(rider, intent.line, pass.time_left, before[at])
          or overtaking.stays_free(rider, intent.line, pass.time_left, Rider {
            ..before[at],
            right: after[at].right,
            intent: after[at].intent,
            shuffle: after[at].shuffle,
          })
      })
}

// Moves everyone sideways, and returns the speeds that they choose. `stop_for` gives the line that
// a rider has to stop at, if any.
pub fn steer_all(
  edit traffic: Traffic,
  company: Company,
  stop_for: fn(Rider) -> Millimeters?,
) -> List<Speed> {
  spec before = old traffic.riders
  spec course = old traffic.course
  spec guests = company.seen.guests

  claim result.size == traffic.riders.size == before.size
  claim every i in 0..before.size { has_only_steered(before[i], traffic.riders[i]) }
  claim every i in 0..before.size { has_earned_pass(i, before, traffic.riders, guests, course) }
  claim every i in 0..before.size {
    overtaking.passes_only_with_leave(
      before[i],
      traffic.riders[i].intent.pass,
      result[i],
      before + guests,
    )
  }

  var speeds = List.filled<Speed>(traffic.riders.size, 0)
  order = traffic.front_to_back()
  for turn, index in order {
    invariant speeds.size == traffic.riders.size == before.size
    invariant identical(traffic.course, course)
    invariant every i in 0..before.size { has_only_steered(before[i], traffic.riders[i]) }
    invariant every later in turn..order.size {
      traffic.riders[order[later]] == before[order[later]]
    }

    invariant every done in 0..turn {
      has_earned_pass(order[done], before, traffic.riders, guests, course)
    }

    invariant every done in 0..turn {
      overtaking.passes_only_with_leave(
        before[order[done]],
        traffic.riders[order[done]].intent.pass,
        speeds[order[done]],
        before + guests,
      )
    }

    spec seen = traffic.riders
    prove seen[index] == before[index]
    prove every at in 0..before.size {
      seen[at] == before[at] or (any done in 0..turn { order[done] == at })
    }

    speeds[index] = steer(edit traffic, index, stop_for(traffic.riders[index]), company)
    prove has_earned_pass(index, before, traffic.riders, guests, course)
    prove every done in 0..turn {
      has_earned_pass(order[done], before, traffic.riders, guests, course)
    }
  }

  speeds
}

fn steer(edit traffic: Traffic, index: Size, stop: Millimeters?, company: Company) -> Speed {
  require index < traffic.riders.size

  spec before = old traffic.riders
  spec everyone = before + company.seen.guests

  claim traffic.riders.size == before.size
  claim every i in 0..before.size { i == index or traffic.riders[i] == before[i] }
  claim has_only_steered(before[index], traffic.riders[index])
  claim is_allowed(traffic.riders[index].intent, before[index], everyone, old traffic.course)
  claim overtaking.passes_only_with_leave(
    before[index],
    traffic.riders[index].intent.pass,
    result,
    everyone,
  )

  var rider = copy traffic.riders[index]
  (guests, leavers) = (company.seen.guests, company.seen.leavers)
  var others = neighbors(rider, traffic.riders)
  if not guests.is_empty() { others.append(neighbors(rider, guests)) }
  prove every other in others { everyone.has(other) }
  prove every other in everyone {
    if other.id != rider.id and -awareness < other.front - rider.front < awareness {
      others.has(other)
    }
  }

  rider.intent = if guests.is_empty() {
    choose_intent(rider, others, traffic.riders, stop, leavers, traffic.course)
  } else {
    choose_intent(rider, others, traffic.riders + guests, stop, leavers, traffic.course)
  }

  safe = dead_end.safe_room(rider, others, traffic.course)
  allowed = parting.room_in_fork(rider, company.now.leavers, safe)
  room = rider.shuffle.room_while_resting(rider, allowed)
  traffic.shift(index, steering.next_right(rider, others, room), company.now.guests)
  traffic.set_shuffle(index, rider.shuffle.after(rider, traffic.riders[index].right - rider.right))
  rider.right = traffic.riders[index].right

  rider.intent.keep_clear = dead_end.keep_clear(rider, others, traffic.course)
  traffic.set_intent(index, rider.intent)
  choose_speed(rider, others, stop, leavers, traffic.course)
}

fn neighbors(rider: Rider, riders: [Rider]) -> List<Rider> {
  claim every other in result { riders.has(other) }
  claim every other in riders {
    if other.id != rider.id and -awareness < other.front - rider.front < awareness {
      result.has(other)
    }
  }

  riders.filter(
    other => other.id != rider.id
      and ((other.front - rider.front).abs() < awareness or rider.is_with(other))
  )
}

spec fn is_allowed(intent: Intent, rider: Rider, riders: [Rider], course: Course) -> Bool {
  pass = intent.pass else return true
  overtaking.continues(rider.intent, intent)
    or (overtaking.fits(rider, intent.line, pass, riders, course)
      and overtaking.gap_lasts(rider, intent.line, pass.time_left, riders))
}

fn choose_intent(
  rider: Rider,
  others: [Rider],
  everyone: [Rider],
  stop: Millimeters?,
  leavers: [Leaver],
  course: Course,
) -> Intent {
  claim is_allowed(result, rider, everyone, course)

  packing.choose_slot(rider, others, stop, leavers, course)
    else merging.choose_line(rider, others, stop, leavers, course)
    else overtaking.begin(rider, everyone, nearer(stop, parting.next_fork(rider, leavers)), course)
    else overtaking.carry_on(rider, others)
    else parting.keep_line(rider, leavers, course)
    else Intent { line: cruising_line(rider, others, course) }
}

fn cruising_line(rider: Rider, others: [Rider], course: Course) -> Millimeters {
  match others.first_where(other => rider.is_with(other)) {
    some(mate) => companions.line_with(rider, mate, others, course)
    none => steering.line_alone(rider, others, course)
  }
}

fn choose_speed(
  rider: Rider,
  others: [Rider],
  stop: Millimeters?,
  leavers: [Leaver],
  course: Course,
) -> Speed {
  claim overtaking.passes_only_with_leave(rider, rider.intent.pass, result, others)

  farthest = dead_end.farthest(rider, others, course)

  // A rider who's being let in expects to be off their line in time, and so brakes late for its
  // end.
  is_let_in = rider.intent.merge == :going and rider.intent.keep_clear is not none
  braking_for = if is_let_in { farthest.map(end => 2 * end - rider.front) } else { farthest }
  var limit = following.speed_before(rider, nearer(braking_for, rider.intent.halt else stop))
  limit = min(limit, following.speed_in_traffic(rider, others))
  limit = min(limit, bend.speed(rider, others, rider.intent.halt else stop, course))
  limit = min(limit, parting.speed(rider, others, leavers))
  limit = min(limit, overtaking.speed_without_passing(rider, others))
  if others.first_where(other => rider.is_with(other)) is some(mate) {
    limit = min(limit, companions.pace_with(rider, mate, others, course))
  }

  speed = following.next_speed(rider, limit)
  if farthest is some(end) { (end - rider.front).clamp(0, speed) } else { speed }
}
