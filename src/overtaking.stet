// Decides when a rider may overtake. Without a pass from here, a rider doesn't gain on someone who
// is riding beside them. Those who have slowed to a walk are a queue, which anyone may filter past.

import ./course { Course }
import ./following
import ./rider { Intent, Pass, Rider }
import ./span { Span }
import ./steering { elbow_room }
import ./units { Millimeters, Speed, Tenths }

// Nobody bothers to overtake for less than 0.3 m/s.
const least_gain = 30

// A rider begins to look for a gap this long before they would reach a slower one.
const notice = 40

// The space that's kept to other bikes, in front and behind.
const margin = 1000

// The time that's allowed for pulling out, and again for pulling in.
const swerve_time = 15

// Whether the gap on a line is free of another rider after some time, if both keep their speeds.
spec fn is_free_at(rider: Rider, line: Int, speed: Int, other: Rider, time: Int) -> Bool {
  front = rider.front + speed * time
  other_front = other.front + other.speed * time
  line >= other.right + other.bike.width + 200
    or line + rider.bike.width + 200 <= other.right
    or front + 1000 <= other_front - other.bike.length
    or other_front + 1000 <= front - rider.bike.length
}

// Whether the gap stays free all that time, be the overtaker at their current speed or any higher.
pub spec fn stays_free(rider: Rider, line: Int, duration: Int, other: Rider) -> Bool {
  opaque
  every time in 0..=duration {
    every speed in rider.speed..=rider.cruising {
      other.id == rider.id or is_free_at(rider, line, speed, other, time)
    }
  }
}

pub spec fn gap_lasts(rider: Rider, line: Int, duration: Int, riders: [Rider]) -> Bool {
  every other in riders { stays_free(rider, line, duration, other) }
}

// Whether a rider is wholly past a leader after some time, even if they gain nothing from speeding
// up until they have reached their cruising speed.
spec fn is_past_at(rider: Rider, leader: Rider, time: Int) -> Bool {
  warm_up = (rider.cruising - rider.speed).ceil_div(rider.bike.acceleration)
  ridden = rider.speed * warm_up + rider.cruising * (time - warm_up)
  time >= warm_up and rider.front - rider.bike.length + ridden > leader.front + leader.speed * time
}

spec fn is_within_room(rider: Rider, line: Int, duration: Tenths, course: Course) -> Bool {
  opaque
  end = rider.front + rider.cruising * duration
  if end > Int.max_value() { return false }
  room = course.room(rider.rear(), end)
  room.right <= line and line + rider.bike.width <= room.left
}

// Whether a line stays within the room for the whole of a pass, and the pass is long enough to get
// by.
pub spec fn fits(
  rider: Rider,
  line: Millimeters,
  pass: Pass,
  riders: [Rider],
  course: Course,
) -> Bool {
  rider.speed <= rider.cruising
    and is_within_room(rider, line, pass.time_left, course)
    and any leader in riders {
      leader.id == pass.leader and is_past_at(rider, leader, pass.time_left)
    }
}

// Whether it's the same pass a step later, in the same gap.
pub spec fn continues(before: Intent, after: Intent) -> Bool {
  before.pass is some(was)
    and after.pass is some(pass)
    and after.line == before.line
    and pass.leader == was.leader
    and pass.time_left == was.time_left - 1
}

// Whether a speed gains on no stranger who's riding beside the rider and a little ahead, other than
// those that their pass covers. A rider who's already gaining has to brake as hard as they can.
pub spec fn passes_only_with_leave(
  rider: Rider,
  leave: Pass?,
  speed: Int,
  riders: [Rider],
) -> Bool {
  every other in riders {
    if other.front - other.bike.length < rider.front < other.front
        and other.speed >= 120
        and other.id != rider.id
        and rider.companion != other.id {
      speed <= max(other.speed, rider.speed - 40)
        or (leave is some(pass)
          and any leader in riders { leader.id == pass.leader and other.front <= leader.front })
    }
  }
}

// Returns a pass if the gap on this line fits the bike, and lasts until it's past the leader.
fn try_gap(
  rider: Rider,
  leader: Rider,
  line: Millimeters,
  riders: [Rider],
  course: Course,
) -> Pass? {
  claim if result is some(pass) { gap_lasts(rider, line, pass.time_left, riders) }
  claim if result is some(pass) {
    is_within_room(rider, line, pass.time_left, course) and rider.speed <= rider.cruising
  }

  claim if result is some(pass) {
    pass.leader == leader.id and is_past_at(rider, leader, pass.time_left)
  }

  time = try time_to_pass(rider, leader)
  body = rider.body_at(line)
  if not course.room(rider.rear(), rider.front + rider.cruising * time).contains(body) {
    return none
  }

  berth = course.berth(rider.front, rider.front + rider.cruising * time)
  for other in riders {
    gap = body.widened(steering.gap_abreast(rider, other, berth))
    if other.id == rider.id or not other.strip().overlaps(gap) { continue }
    if not stays_behind(rider, rider.cruising, other, time)
        and not stays_behind(other, other.speed, rider, time) {
      return none
    }
  }

  Pass { leader: leader.id, time_left: time }
}

// The time ends with the rider back in line, and able to stop short of where the gap may end.
fn time_to_pass(rider: Rider, leader: Rider) -> Tenths? {
  claim if result is some(time) { is_past_at(rider, leader, time) }

  gain = rider.cruising - leader.speed
  if gain < least_gain or not leader.speed <= rider.speed <= rider.cruising { return none }

  warm_up = (rider.cruising - rider.speed).ceil_div(rider.bike.acceleration)
  passing = max(leader.front + margin - rider.rear(), 0).ceil_div(gain)
  run_out = following.braking_distance(rider.cruising) / rider.cruising
  time = max(warm_up, swerve_time) + passing + swerve_time + run_out
  prove gain * (time - warm_up) >= gain * passing
  time
}

fn stays_behind(follower: Rider, speed: Speed, leader: Rider, time: Tenths) -> Bool {
  gap = leader.rear() - follower.front
  gap >= margin and gap + (leader.speed - speed) * time >= margin
}

// Returns the intent of a rider who begins to overtake the next slower rider, if there's a gap for
// that in their own line or to the left of it.
pub fn begin(rider: Rider, riders: [Rider], stop: Millimeters?, course: Course) -> Intent? {
  // The gap fits the bike's width, and lasts at current speeds until the rider is past.
  claim if result is some(intent) {
    intent.pass is some(pass)
      and fits(rider, intent.line, pass, riders, course)
      and gap_lasts(rider, intent.line, pass.time_left, riders)
  }

  cleared = cleared_front(rider, riders)
  slower = riders.filter(other => holds_back(other, rider, cleared) and is_closing_on(rider, other))
  leader = try slower.min_by(other => other.front)

  room = course.room(rider.rear(), rider.front)

  // A rider can cross behind anyone that they aren't gaining on, and ease off as they do.
  in_the_way = riders.filter(other => other.rear() <= rider.front or other.speed < rider.speed)
  band = Span {
    right: rider.right,
    left: steering.free_band(rider, in_the_way, room, elbow_room).left,
  }

  berth = course.berth(rider.front, rider.front + rider.cruising * try time_to_pass(rider, leader))
  var lines: List<Millimeters> = [rider.right]
  for other in riders {
    line = other.strip().left + steering.gap_abreast(rider, other, berth)
    if band.contains(rider.body_at(line)) { lines.push_unique(line) }
  }

  for line in lines.sorted() {
    pass = try_gap(rider, leader, line, riders, course) else continue
    if stop is some(end) and end < rider.front + rider.cruising * pass.time_left { return none }
    return Intent { line, pass }
  }

  none
}

fn is_closing_on(rider: Rider, other: Rider) -> Bool {
  gain = rider.cruising - other.speed
  soon = Rider { ..rider, front: min(rider.front + gain * notice, other.front) }
  gain >= least_gain and following.speed_behind(soon, other) < rider.cruising
}

// Returns the intent of a rider who is still overtaking. A pass ends when it's done, or when the
// time that its gap was checked for is up.
pub fn carry_on(rider: Rider, others: [Rider]) -> Intent? {
  claim if result is some(intent) { continues(rider.intent, intent) }

  pass = try rider.intent.pass
  leader = try others.first_where(other => other.id == pass.leader)
  if pass.time_left <= 1 or rider.rear() >= leader.front + margin { return none }
  Intent { line: rider.intent.line, pass: Pass { ..pass, time_left: pass.time_left - 1 } }
}

// Returns the highest speed at which a rider overtakes nobody that they have no pass for.
pub fn speed_without_passing(rider: Rider, others: [Rider]) -> Speed {
  claim passes_only_with_leave(rider, rider.intent.pass, result, others)

  cleared = cleared_front(rider, others)
  var speed = rider.cruising
  for other in others {
    if holds_back(other, rider, cleared) {
      speed = min(speed, following.speed_to_hang_back(rider, other))
    }
  }

  speed
}

// A pass covers its leader, and anyone who is no farther ahead than they are.
fn cleared_front(rider: Rider, others: [Rider]) -> Millimeters {
  pass = rider.intent.pass else return rider.front - 1
  others.first_where(other => other.id == pass.leader)?.front else (rider.front - 1)
}

fn holds_back(other: Rider, rider: Rider, cleared: Millimeters) -> Bool {
  other.is_rolling()
    and rider.is_behind(other)
    and other.front > cleared
    and not rider.is_with(other)
}
