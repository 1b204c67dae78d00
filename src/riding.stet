// Puts the habits of riders together, to choose each one's line and speed.

import ./companions
import ./course { Course }
import ./dead_end
import ./following
import ./overtaking
import ./packing
import ./rider { Intent, Rider }
import ./steering
import ./traffic { Traffic }
import ./units { Millimeters, Speed, nearer }

// Riders ignore those who are farther off than this, which is more than the fastest needs to stop.
const awareness = 70_000

// Moves everyone sideways, and returns the speeds that they choose. `stop_for` gives the line that
// a rider has to stop at, if any.
pub fn steer_all(edit traffic: Traffic, stop_for: fn(Rider) -> Millimeters?) -> List<Speed> {
  var speeds = List.filled<Speed>(traffic.riders.size, 0)
  for index in traffic.front_to_back() {
    speeds[index] = steer(edit traffic, index, stop_for(traffic.riders[index]))
  }

  speeds
}

fn steer(edit traffic: Traffic, index: Size, stop: Millimeters?) -> Speed {
  var rider = copy traffic.riders[index]
  others = neighbors(rider, traffic.riders)
  rider.intent = choose_intent(rider, others, stop, traffic)

  room = dead_end.room_to_shift(rider, others, traffic.course)
  traffic.shift(index, steering.next_right(rider, others, room))
  rider.right = traffic.riders[index].right

  rider.intent.keep_clear = dead_end.keep_clear(rider, others, traffic.course)
  traffic.set_intent(index, rider.intent)
  choose_speed(rider, others, stop, traffic.course)
}

fn neighbors(rider: Rider, riders: [Rider]) -> List<Rider> {
  riders.filter(other => other.id != rider.id and (other.front - rider.front).abs() < awareness)
}

fn choose_intent(rider: Rider, others: [Rider], stop: Millimeters?, traffic: Traffic) -> Intent {
  packing.choose_slot(rider, others, stop, traffic.course)
    else overtaking.begin(rider, traffic.riders, stop, traffic.course)
    else overtaking.carry_on(rider, others)
    else Intent { line: cruising_line(rider, others, traffic.course) }
}

fn cruising_line(rider: Rider, others: [Rider], course: Course) -> Millimeters {
  match others.first_where(other => rider.is_with(other)) {
    some(mate) => companions.line_with(rider, mate, others, course)
    none => steering.line_alone(rider, others, course)
  }
}

fn choose_speed(rider: Rider, others: [Rider], stop: Millimeters?, course: Course) -> Speed {
  farthest = dead_end.farthest(rider, others, course)
  var limit = following.speed_before(rider, nearer(farthest, rider.intent.halt else stop))
  limit = min(limit, following.speed_in_traffic(rider, others))
  limit = min(limit, overtaking.speed_without_passing(rider, others))
  if others.first_where(other => rider.is_with(other)) is some(mate) {
    limit = min(limit, companions.pace_with(rider, mate, others, course))
  }

  speed = following.next_speed(rider, limit)
  if farthest is some(end) { (end - rider.front).clamp(0, speed) } else { speed }
}
