// Gets riders who are going different ways through a fork. Up to it they may be side by side, but
// whoever is behind only goes on once they're wholly behind, as their ways may cross. But
// two who are each on their own side needn't wait for each other.

import ./course { Course }
import ./following
import ./merging
import ./rider { Intent, Rider }
import ./sharing { Fork }
import ./span { Span }
import ./steering
import ./units { Millimeters, Speed, nearer, step_time }

// The two are seldom in one line for long, so the one behind keeps much closer than usual.
const headway = 100

// Riders who are farther apart than this can change lines without slowing each other.
const in_company = 10_000

// Someone who's going another way at a fork.
pub data Leaver {
  rider: Rider,
  fork: Fork,
  // How far a front wheel can go in this step, and be clear of wherever this rider may yet be.
  place_behind: Millimeters,
}

fn Leaver.leads(self, rider: Rider) -> Bool {
  rider.is_behind(@rider)
    and rider.rear() < @fork.own_exit
    and not (@fork.sides is some(sides) and sides.keep_apart(rider, @rider))
}

fn Leaver.is_near(self, rider: Rider) -> Bool {
  @fork.at - rider.front < merging.sight_at_speed(rider)
}

fn Leaver.is_parting_from(self, rider: Rider) -> Bool {
  @is_near(rider) and rider.rear() < @fork.own_exit
}

// Whether a rider is coming to a fork or is in one, where someone goes another way.
pub fn is_at_fork(rider: Rider, leavers: [Leaver]) -> Bool {
  leavers.any(leaver => leaver.is_parting_from(rider))
}

// Returns the part of some room that's on a rider's own side, if their way out of a fork has one.
// A way that leaves between two others has none.
pub fn own_side(rider: Rider, leavers: [Leaver], room: Span) -> Span? {
  var side = room
  for leaver in leavers {
    sides = leaver.fork.sides else continue
    if not leaver.is_parting_from(rider) { continue }
    if sides.is_right {
      side.left = min(side.left, sides.middle - steering.side_gap)
    } else {
      side.right = max(side.right, sides.middle + steering.side_gap)
    }
  }

  if side == room or side.width() <= 0 { none } else { side }
}

// Returns how far a rider may go, if someone who is already in a fork limits that.
pub fn farthest(rider: Rider, leavers: [Leaver]) -> Millimeters? {
  var limit: Millimeters? = none
  for leaver in leavers {
    if leaver.rider.front > leaver.fork.at and leaver.leads(rider) {
      limit = nearer(limit, max(leaver.fork.at, leaver.place_behind))
    }
  }

  limit
}

// Returns the part of some room that a rider can shift in. While both ways of a fork are in use,
// nobody in it strays from the lines that they need, as others may be counting on that.
pub fn room_in_fork(rider: Rider, leavers: [Leaver], room: Span) -> Span {
  claim if room.contains(rider.body()) { result.contains(rider.body()) }

  var allowed = room
  for leaver in leavers {
    fork = leaver.fork
    if min(rider.front, leaver.rider.front) <= fork.at or rider.rear() >= fork.own_exit { continue }
    if fork.sides is some(sides) { allowed = allowed.intersection(sides.way(rider)) }
  }

  allowed
}

// Returns the next fork at which a rider has someone to follow. A pass has to end before that.
pub fn next_fork(rider: Rider, leavers: [Leaver]) -> Millimeters? {
  leavers.filter_map(leaver => if leaver.leads(rider) { leaver.fork.at } else { none }).min()
}

// Returns the intent of a rider who has fallen in with those going another way. They stay in their
// line, since they'd have to leave a longer gap in anyone else's.
pub fn keep_line(rider: Rider, leavers: [Leaver], course: Course) -> Intent? {
  claim result?.pass is none

  is_parting = leavers.any(
    leaver => leaver.is_near(rider)
      and rider.rear() <= leaver.fork.at
      and (leaver.rider.front - rider.front).abs() < in_company
  )
  if not is_parting or not steering.room_ahead(rider, course).contains(rider.body()) { return none }
  Intent { line: rider.right }
}

// Returns the highest speed at which a rider is behind each leaver by the time that they part.
pub fn speed(rider: Rider, others: [Rider], leavers: [Leaver]) -> Speed {
  var limit: Int = rider.cruising
  for leaver in leavers {
    if leaver.leads(rider) and leaver.is_near(rider) {
      limit = min(limit, speed_behind(rider, leaver, others))
    }
  }

  limit
}

fn speed_behind(rider: Rider, leaver: Leaver, others: [Rider]) -> Int {
  (leader, fork, place) = (leaver.rider, leaver.fork.at, leaver.place_behind)
  gap = max(place - rider.front, 0)
  closely = min(following.speed_to_follow(gap, leader.speed, headway), gap)
  if rider.front >= fork { return closely }

  // Anyone may draw up beside a rider who's stopping, or who could be waiting for them to go first.
  remaining = fork - place + headway * leader.speed / step_time
  is_stream_moving = leader.speed > 0
    or others.any(other => other.speed > 0 and rider.is_behind(other) and other.rear() < fork)
  is_stopping = leader.intent.halt is not none or leader.is_giving_way() or not is_stream_moving
  approach = if is_stopping or remaining <= 0 {
    following.speed_before(rider, fork)
  } else {
    speed_to_arrive_in(rider, fork - rider.front, time_to_ride(leader, remaining))
  }

  max(closely, approach)
}

// Returns how long a rider takes over some distance, on a clear path.
fn time_to_ride(rider: Rider, distance: Millimeters) -> F64 {
  (speed, gain) = (F64(rider.speed), F64(rider.bike.acceleration))
  top = min((speed * speed + 2.0 * gain * F64(distance)).sqrt(), F64(rider.cruising))
  (F64(distance) + (top - speed).powi(2) / (2.0 * gain)) / top
}

// Returns the speed that brings a rider to a place no sooner than some time. One who's riding eases
// off over the whole way. One who's standing waits until they can go through without slowing, since
// a crowd that crept up to the fork would each have to start from a stand there.
fn speed_to_arrive_in(rider: Rider, distance: Millimeters, time: F64) -> Int {
  (cruising, gain, steady) =
    (F64(rider.cruising), F64(rider.bike.acceleration), F64(distance) / time)
  if steady >= cruising { return rider.cruising }

  shortfall = (2.0 * gain * (cruising - steady) * time).sqrt()
  setting_off = if shortfall <= gain * time {
    cruising - shortfall
  } else {
    steady - gain * time / 2.0
  }

  max(setting_off, min(F64(rider.speed), steady)).to_int()
    else panic("it's less than their cruising speed")
}
