// Keeps track of who is waiting for a light, and counts the green phases that they miss.

import ./rider { Rider, RiderId }
import ./signal { Light }
import ./units { Millimeters, Tenths }

// A rider who slows to a walk begins waiting if they're this near the stop line, or this near the
// rear wheel of someone who is waiting. Anyone else has stopped for some other reason.
const near_line = 15_000
const near_queue = 5000

pub type Queue {
  pub readonly light: Light,
  // The stop line before this one. Those who haven't passed it are waiting for that light.
  pub readonly previous_line: Millimeters?,
  // A rider stays in here until they pass the line, even if the queue gets rolling.
  pub readonly waiting: Set<RiderId> = Set(),
}

pub fn Queue.new(light: Light, previous_line: Millimeters?) -> Queue {
  Queue { light, previous_line }
}

spec fn has_passed(id: Int, line: Int, riders: [Rider]) -> Bool {
  any rider in riders { rider.id == id and rider.front > line }
}

// Takes in where everyone is after the step that began at `now`. If that was the last step of a
// green phase, returns those who missed it. `outside` has those who have yet to get onto the path.
pub fn Queue.update(
  edit self,
  riders: [Rider],
  outside: Deque<Rider>,
  now: Tenths,
) -> List<RiderId> {
  spec timing = (old @light).signal
  spec is_end_of_green = timing.is_green(now) and not timing.is_green(now + 1)

  // Each waiting rider is counted once as a green phase ends, and nobody at any other time.
  claim every id: RiderId {
    result.count(counted => counted == id)
      == if is_end_of_green and @waiting.has(id) { 1 } else { 0 }
  }

  // Anyone who has slowed to a walk in the last 15 m before the line is waiting.
  claim every rider in riders {
    if rider.speed < 120
        and @light.line - rider.front <= 15_000
        and not has_passed(rider.id, @light.line, riders) {
      @waiting.has(rider.id) or (@previous_line is some(previous) and rider.front <= previous)
    }
  }

  // Nobody who got through is counted, and nobody who didn't is forgotten.
  claim every rider in riders { rider.front <= @light.line or not @waiting.has(rider.id) }
  claim every id in old @waiting { @waiting.has(id) or has_passed(id, @light.line, riders) }

  for rider in riders {
    if not @waiting.has(rider.id) and @is_joined_by(rider, riders) { @waiting.add(rider.id) }
  }

  if outside.first() is some(first) and (@waiting.has(first.id) or @is_joined_by(first, riders)) {
    for index in reverse 0..outside.size {
      if @waiting.has(outside[index].id) { break }
      @waiting.add(outside[index].id)
    }
  }

  for rider in riders {
    if rider.front > @light.line { _ = @waiting.swap_remove(rider.id) }
  }

  if @light.signal.is_green(now) and not @light.signal.is_green(now + 1) {
    @waiting.keys()
  } else {
    []
  }
}

fn Queue.is_joined_by(self, rider: Rider, riders: [Rider]) -> Bool {
  if rider.is_rolling() or rider.front > @light.line { return false }
  if @previous_line is some(previous) and rider.front <= previous { return false }

  @light.line - rider.front <= near_line
    or riders.any(
      other => rider.is_behind(other)
        and other.rear() - rider.front <= near_queue
        and @waiting.has(other.id)
    )
}
