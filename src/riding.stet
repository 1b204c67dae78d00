// Puts the habits of riders together, to choose each one's line and speed.

import ./course { Course }
import ./following
import ./rider { Intent, Rider }
import ./steering
import ./traffic { Traffic }
import ./units { Speed }

// Riders ignore those who are farther off than this, which is more than the fastest needs to stop.
const awareness = 70_000

// Moves everyone for one step. Those in front go first, so that the rest can react to them.
pub fn ride_all(edit traffic: Traffic) {
  order = List
    .filled_by(traffic.riders.size, index => index)
    .sorted_by(index => -traffic.riders[index].front)
  var speeds = List.filled<Speed>(order.size, 0)
  for index in order { speeds[index] = steer(edit traffic, index) }

  // Nobody rolls until all have chosen, or the gap to a leader would seem a step longer than it is.
  for index in order { traffic.roll(index, speeds[index]) }
}

// Moves a rider sideways, and returns the speed that they choose.
fn steer(edit traffic: Traffic, index: Size) -> Speed {
  others = neighbors(traffic.riders[index], traffic.riders)
  traffic.set_intent(index, choose_intent(traffic.riders[index], others, traffic.course))
  traffic.shift(index, steering.next_right(traffic.riders[index], others))

  rider = traffic.riders[index]
  limit = following.speed_in_traffic(rider, others)
  following.next_speed(rider, limit, traffic.course)
}

fn neighbors(rider: Rider, riders: [Rider]) -> List<Rider> {
  riders.filter(other => other.id != rider.id and (other.front - rider.front).abs() < awareness)
}

fn choose_intent(rider: Rider, others: [Rider], course: Course) -> Intent {
  room = steering.room_ahead(rider, course)
  Intent { line: steering.line_toward(rider, steering.keep_right(rider, room), others, room) }
}
