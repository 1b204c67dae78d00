// Puts the habits of riders together, to choose each one's line and speed.

import ./companions
import ./course { Course }
import ./following
import ./overtaking
import ./packing
import ./rider { Intent, Rider }
import ./steering
import ./traffic { Traffic }
import ./units { Millimeters, Speed }

// Riders ignore those who are farther off than this, which is more than the fastest needs to stop.
const awareness = 70_000

// Moves everyone sideways, and returns the speeds that they choose. `stop_for` gives the line that
// a rider has to stop at, if any.
pub fn steer_all(edit traffic: Traffic, stop_for: fn(Rider) -> Millimeters?) -> List<Speed> {
  var speeds = List.filled<Speed>(traffic.riders.size, 0)
  for index in traffic.front_to_back() {
    speeds[index] = steer(edit traffic, index, stop_for(traffic.riders[index]))
  }

  speeds
}

fn steer(edit traffic: Traffic, index: Size, stop: Millimeters?) -> Speed {
  others = neighbors(traffic.riders[index], traffic.riders)
  traffic.set_intent(index, choose_intent(traffic.riders[index], others, stop, traffic))
  traffic.shift(index, steering.next_right(traffic.riders[index], others, traffic.course))
  choose_speed(traffic.riders[index], others, stop, traffic.course)
}

fn neighbors(rider: Rider, riders: [Rider]) -> List<Rider> {
  riders.filter(other => other.id != rider.id and (other.front - rider.front).abs() < awareness)
}

fn choose_intent(rider: Rider, others: [Rider], stop: Millimeters?, traffic: Traffic) -> Intent {
  packing.choose_slot(rider, others, stop, traffic.course)
    else overtaking.begin(rider, traffic.riders, stop, traffic.course)
    else overtaking.carry_on(rider, others)
    else Intent { line: cruising_line(rider, others, traffic.course) }
}

fn cruising_line(rider: Rider, others: [Rider], course: Course) -> Millimeters {
  match others.first_where(other => rider.is_with(other)) {
    some(mate) => companions.line_with(rider, mate, others, course)
    none => steering.line_alone(rider, others, course)
  }
}

fn choose_speed(rider: Rider, others: [Rider], stop: Millimeters?, course: Course) -> Speed {
  var limit = following.speed_before(rider, stop)
  limit = min(limit, following.speed_in_traffic(rider, others))
  limit = min(limit, overtaking.speed_without_passing(rider, others))
  if others.first_where(other => rider.is_with(other)) is some(mate) {
    limit = min(limit, companions.pace_with(rider, mate, others, course))
  }

  following.next_speed(rider, limit, course)
}
