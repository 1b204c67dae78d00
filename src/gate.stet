// A crossing as the riders of one route see it, and when they stop for it.

import ./crossing { Stretch }
import ./following
import ./rider { Rider }
import ./units { Millimeters, Tenths }

pub type Access = open | free_for(Tenths) | closed

// Returns the access that's left by two streams.
pub fn Access.and_also(self, other: Access) -> Access {
  match (self, other) {
    (:closed, _) | (_, :open) => self
    (:open, _) | (_, :closed) => other
    (:free_for(first), :free_for(second)) => :free_for(min(first, second))
  }
}

pub data Gate { stretch: Stretch, gives_way: Bool, access: Access }

// How far a rider has to go on, at the least, unless they brake hard.
pub fn reach(rider: Rider) -> Millimeters { rider.front + following.braking_distance(rider.speed) }

// A rider holds a crossing from when it's too late to stop for it, until they have left it.
pub fn holds(rider: Rider, stretch: Stretch) -> Bool {
  reach(rider) > stretch.entry and rider.rear() < stretch.exit
}

fn horizon(rider: Rider) -> Millimeters {
  rider.front + following.braking_distance(rider.cruising) + 10 * rider.cruising
}

// Whether a rider is near enough to a crossing to heed its gate, and could still stop for it.
pub fn is_in_sight(rider: Rider, stretch: Stretch) -> Bool {
  reach(rider) <= stretch.entry <= horizon(rider)
}

// Whether a rider could come to hold a crossing in the next step.
pub fn Gate.may_be_entered_by(self, rider: Rider) -> Bool {
  speed = following.next_speed(rider, rider.cruising)
  reach(rider) <= @stretch.entry < reach(Rider { ..rider, front: rider.front + speed, speed })
    and @admits(rider)
}

// Returns the nearest crossing's entry that the rider has to stop at. The gates are in the route's
// order. Nobody checks that the queue beyond has room for them, which is how crossings get blocked.
pub fn next_stop(gates: [Gate], rider: Rider) -> Millimeters? {
  for index, gate in gates {
    if gate.stretch.entry > horizon(rider) { break }
    if reach(rider) <= gate.stretch.entry and not can_cross(rider, gate, gates[index + 1..]) {
      return gate.stretch.entry
    }
  }

  none
}

// Whether a rider who's outside may enter each crossing that they would come on in.
pub fn lets_on(gates: [Gate], rider: Rider) -> Bool {
  for index, gate in gates {
    is_entered = gate.stretch.takes_in_start(rider.bike)
    if is_entered and not can_cross(rider, gate, gates[index + 1..]) { return false }
  }

  true
}

// A rider doesn't enter a crossing only to stand on it while giving way at the next.
fn can_cross(rider: Rider, gate: Gate, later: [Gate]) -> Bool {
  var exit = gate.stretch.exit
  for next in later {
    if next.stretch.entry - exit > rider.bike.length + following.standing_gap { break }
    if next.gives_way and not next.admits(rider) { return false }
    exit = max(exit, next.stretch.exit)
  }

  gate.admits(rider)
}

fn Gate.admits(self, rider: Rider) -> Bool {
  match @access {
    :open => true
    :free_for(time) => rider.rear() + distance_in(rider, time) >= @stretch.exit
    :closed => false
  }
}

// Returns how far a rider gets in some time, on a clear path.
fn distance_in(rider: Rider, time: Tenths) -> Millimeters {
  gaining = min((rider.cruising - rider.speed) / rider.bike.acceleration, time)
  top = rider.speed + gaining * rider.bike.acceleration
  (rider.speed + top) * gaining / 2 + top * (time - gaining)
}
