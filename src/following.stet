// How fast a rider can safely go, given what's ahead.

import ./rider { Rider }
import ./units { Millimeters, Milliseconds, Speed, step_time }

// The speed that's lost in a step. Riders plan for 1.5 m/s², and manage 4 m/s² when surprised.
const easy_braking = 15
pub const hard_braking = 40

// The space that's left to the bike in front when standing, and the time on top of it when riding.
pub const standing_gap = 250
const headway = 700

// A crowd that's leaving a bay keeps closer than that. It closes up by degrees, as the width that
// it has to give up goes from the first of these amounts to the second. If it did so all at once, a
// centimeter of paving could change the flow by a quarter.
const merging_headway = 300
const least_squeeze = 100
const full_squeeze = 500

// How much slower a rider goes than a neighbor, to fall in behind them.
const drop_back = 100

pub fn braking_distance(speed: Speed) -> Millimeters { speed * speed / (2 * easy_braking) }

// Returns the highest speed that can be kept for a while, and then lost within the distance.
fn speed_to_stop_within(distance: Millimeters, delay: Milliseconds) -> Int {
  lag = easy_braking * delay / step_time
  (lag * lag + 2 * easy_braking * max(distance, 0)).isqrt() - lag
}

// Returns the highest speed from which a rider can easily stop at a line, if there is one.
pub fn speed_before(rider: Rider, stop: Millimeters?) -> Speed {
  line = stop else return rider.cruising
  min(speed_to_stop_within(line - rider.front, step_time), rider.cruising)
}

pub fn can_stop_by(rider: Rider, line: Millimeters) -> Bool {
  rider.speed * rider.speed <= 2 * hard_braking * (line - rider.front)
}

// Returns the highest speed at which a rider stays behind a leader, or gets behind them.
pub fn speed_behind(rider: Rider, leader: Rider) -> Int {
  gap = leader.rear() - rider.front
  if gap < 0 {
    return max(leader.speed - if rider.intent.has_run_up { drop_back / 2 } else { drop_back }, 0)
  }

  speed_to_follow(gap - standing_gap, leader.speed, headway_for(rider.intent.squeeze))
}

fn headway_for(squeeze: Millimeters) -> Milliseconds {
  felt = squeeze.clamp(least_squeeze, full_squeeze) - least_squeeze
  headway - (headway - merging_headway) * felt / (full_squeeze - least_squeeze)
}

// Returns the highest speed at which a rider doesn't use up a gap, even if their leader stops.
pub fn speed_to_follow(gap: Millimeters, leader_speed: Speed, delay: Milliseconds) -> Int {
  speed_to_stop_within(gap + braking_distance(leader_speed), delay)
}

// Returns the highest speed at which a rider doesn't draw level with a leader in another line, or
// gain on one who's already beside them.
pub fn speed_to_hang_back(rider: Rider, leader: Rider) -> Int {
  leader.speed + speed_to_stop_within(leader.rear() - rider.front, headway)
}

// Whether two riders could be in the same line without either having to brake hard.
pub fn can_share_line(a: Rider, b: Rider) -> Bool {
  (follower, leader) = if a.is_behind(b) { (a, b) } else { (b, a) }
  not a.is_alongside(b) and speed_behind(follower, leader) >= follower.speed - easy_braking
}

// Returns the highest speed that keeps a rider clear of those ahead, and lets them merge.
pub fn speed_in_traffic(rider: Rider, others: [Rider]) -> Speed {
  // In a queue, a rider who's in a neighbor's way goes first. If they waited to let someone else
  // in, all three could end up waiting for each other. Those leaving a bay have their own order.
  is_in_the_way = others.any(
    other => other.intent.merge is none
      and other.is_alongside(rider)
      and other.strip().overlaps(rider.body())
  )

  var speed: Int = rider.cruising
  for other in others {
    if not rider.is_behind(other) or not rider.strip().overlaps(other.strip()) { continue }

    // So does one who's already too far on for a neighbor to pull clear of them.
    goes_first = is_in_the_way
      or (other.intent.merge is not none
        and other.intent.keep_clear is some(line)
        and rider.front > line)
    if rider.strip().overlaps(other.body()) or other.is_rolling() or not goes_first {
      speed = min(speed, speed_behind(rider, other))
    }
  }

  speed
}

// Returns the speed that's as near to a limit as the rider's legs and brakes allow in one step.
pub fn next_speed(rider: Rider, limit: Speed) -> Speed {
  limit.clamp(rider.speed - hard_braking, rider.speed + rider.bike.acceleration)
}
