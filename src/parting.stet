// Gets riders who are going different ways through a fork. Up to it they may be side by side, but
// whoever is behind only goes on once they're wholly behind, as their ways may cross.

import ./following
import ./rider { Rider }
import ./sharing { Fork }
import ./steering
import ./units { Millimeters, Speed, nearer }

// The two are seldom in one line for long, so the one behind keeps much closer than usual.
const headway = 2

// Someone who's going another way at a fork.
pub data Leaver { rider: Rider, fork: Fork }

fn Leaver.leads(self, rider: Rider) -> Bool {
  rider.is_behind(@rider) and rider.rear() < @fork.own_exit
}

// How far a front wheel can go, and be clear of wherever this rider may yet be.
fn Leaver.place_behind(self) -> Millimeters { @rider.rear() - @fork.lag }

// Returns how far a rider may go, if someone who is already in a fork limits that.
pub fn farthest(rider: Rider, leavers: [Leaver]) -> Millimeters? {
  var limit: Millimeters? = none
  for leaver in leavers {
    if leaver.rider.front > leaver.fork.at and leaver.leads(rider) {
      limit = nearer(limit, max(leaver.fork.at, leaver.place_behind()))
    }
  }

  limit
}

// Returns the next fork at which a rider has someone to follow. A pass has to end before that.
pub fn next_fork(rider: Rider, leavers: [Leaver]) -> Millimeters? {
  leavers.filter_map(leaver => if leaver.leads(rider) { leaver.fork.at } else { none }).min()
}

// Returns the highest speed at which a rider is behind each leaver by the time that they part.
pub fn speed(rider: Rider, leavers: [Leaver]) -> Speed {
  var limit: Int = rider.cruising
  for leaver in leavers {
    if leaver.leads(rider) and leaver.fork.at - rider.front < steering.sight(rider) {
      limit = min(limit, speed_behind(rider, leaver))
    }
  }

  limit
}

fn speed_behind(rider: Rider, leaver: Leaver) -> Int {
  (leader, fork, place) = (leaver.rider, leaver.fork.at, leaver.place_behind())
  closely = following.speed_to_follow(place - rider.front, leader.speed, headway)
  if rider.front >= fork { return closely }

  // Anyone may draw up beside a rider who's stopping.
  to_fork = following.speed_before(rider, fork)
  if not leader.is_rolling() or leader.intent.halt is not none {
    return if place > rider.front { max(closely, to_fork) } else { to_fork }
  }

  // Dropping back over the whole way there costs the crowd least.
  trailing = place - headway * leader.speed
  if trailing >= fork { return max(closely, to_fork) }
  leader.speed * (fork - rider.front) / (fork - trailing)
}
