// Keeps track of who is waiting for a light, and counts the green phases that they miss.

import ./rider { Rider, RiderId, are_in_order, has_id }
import ./signal { Light, Signal }
import ./units { Millimeters, Tenths }

// A rider who slows to a walk begins waiting if they're this near the stop line, or this near the
// rear wheel of someone who is waiting. Anyone else has stopped for some other reason.
const near_line = 15_000
pub const near_queue = 5000

pub type Queue {
  pub readonly light: Light,
  // The stop line before this one. Those who haven't passed it are waiting for that light.
  pub readonly previous_line: Millimeters?,
  // A rider stays in here until they pass the line, even if the queue gets rolling.
  pub readonly waiting: Set<RiderId> = Set(),
}

pub fn Queue.new(light: Light, previous_line: Millimeters?) -> Queue {
  Queue { light, previous_line }
}

pub fn Queue.set_signal(edit self, timing: Signal) { @light.signal = timing }

spec fn has_passed(id: Int, line: Int, riders: [Rider]) -> Bool {
  any rider in riders { rider.id == id and rider.front > line }
}

// Whether a rider has slowed to a walk on their way to this light, in the last 15 m or within 5 m
// behind someone who is waiting.
spec fn Queue.is_held_up(self, rider: Rider, riders: [Rider]) -> Bool {
  if rider.speed >= 120 or rider.front > @light.line { return false }
  if @previous_line is some(previous) and rider.front <= previous { return false }
  @light.line - rider.front <= 15_000 or any other in riders {
    @waiting.has(other.id)
      and (rider.front < other.front or (rider.front == other.front and rider.id > other.id))
      and other.front - other.bike.length - rider.front <= 5000
  }
}

// Those outside are in one line, so whoever is ahead of a waiting rider there is waiting too.
pub spec fn Queue.is_unbroken(self, outside: [Rider]) -> Bool {
  every j in 0..outside.size {
    every i in 0..j {
      @waiting.has(outside[i].id) or not @waiting.has(outside[j].id)
    }
  }
}

// Whether this is the queue that follows from an earlier one, now that everyone is where they are.
pub spec fn Queue.follows(self, earlier: Queue, riders: [Rider], outside: [Rider]) -> Bool {
  opaque

  // On the path, a rider waits from when they're held up until they're over the line.
  on_path = every rider in riders {
    @waiting.has(rider.id)
      == (rider.front <= @light.line
        and (earlier.waiting.has(rider.id) or @is_held_up(rider, riders)))
  }

  // Once the queue reaches the first of those outside, it takes in all of them.
  off_start = every rider in outside {
    @waiting.has(rider.id)
      == (earlier.waiting.has(outside[0].id) or @is_held_up(outside[0], riders))
  }

  nobody_else = every id in @waiting {
    earlier.waiting.has(id) or has_id(riders, id) or has_id(outside, id)
  }

  on_path and off_start and nobody_else
}

pub proof fn follows_in_any_order(
  later: Queue,
  earlier: Queue,
  a: [Rider],
  b: [Rider],
  outside: [Rider],
) {
  require later.follows(earlier, a, outside), every rider: Rider { a.has(rider) == b.has(rider) }
  claim later.follows(earlier, b, outside)
}

// Takes in where everyone is after a step. `outside` has those who have yet to get onto the path.
pub fn Queue.update(edit self, riders: [Rider], outside: Deque<Rider>) {
  // Anyone who has slowed to a walk in the last 15 m before the line is waiting.
  claim every rider in riders {
    if rider.speed < 120
        and @light.line - rider.front <= 15_000
        and not has_passed(rider.id, @light.line, riders) {
      @waiting.has(rider.id) or (@previous_line is some(previous) and rider.front <= previous)
    }
  }

  // Nobody who got through is counted, and nobody who didn't is forgotten.
  claim every rider in riders { rider.front <= @light.line or not @waiting.has(rider.id) }
  claim every id in old @waiting { @waiting.has(id) or has_passed(id, @light.line, riders) }

  // Exactly those who are held up begin waiting.
  claim if are_in_order(riders, outside.items()) and (old self).is_unbroken(outside.items()) {
    @follows(old self, riders, outside.items())
  }

  @add_riders(riders)
  spec joined = self
  if outside.first() is some(first) and (@waiting.has(first.id) or @is_joined_by(first, riders)) {
    @add_all(outside)
  }

  @remove_passed(riders)

  // Neither of the last two changes makes a difference to who is held up.
  prove if are_in_order(riders, outside.items()) {
    every rider in riders {
      rider.front > @light.line or @waiting.has(rider.id) == joined.waiting.has(rider.id)
    }
  }

  prove if are_in_order(riders, outside.items()) {
    every rider: Rider {
      @is_held_up(rider, riders) == joined.is_held_up(rider, riders)
    }
  }
}

// Whether a rider has slowed to a walk on their way to this light, within 5 m behind one of some
// others.
spec fn Queue.is_held_up_by(self, rider: Rider, others: [Rider]) -> Bool {
  if rider.speed >= 120 or rider.front > @light.line { return false }
  if @previous_line is some(previous) and rider.front <= previous { return false }
  any other in others {
    (rider.front < other.front or (rider.front == other.front and rider.id > other.id))
      and other.front - other.bike.length - rider.front <= 5000
  }
}

// Takes in those who are held up behind someone of any route who's in this queue.
pub fn Queue.lengthen(edit self, riders: [Rider], outside: Deque<Rider>, queued: [Rider]) {
  spec reaches_outside = outside.size > 0 and (old self).is_held_up_by(outside.items()[0], queued)

  claim every id in old @waiting { @waiting.has(id) }
  claim every rider in riders { @waiting.has(rider.id) or not @is_held_up_by(rider, queued) }
  claim every id in @waiting {
    (old @waiting).has(id)
      or (reaches_outside and has_id(outside.items(), id))
      or any rider in riders { rider.id == id and @is_held_up_by(rider, queued) }
  }

  claim if are_in_order(riders, outside.items()) and (old self).is_unbroken(outside.items()) {
    every rider in outside.items() {
      @waiting.has(rider.id) == (reaches_outside or (old @waiting).has(rider.id))
    }
  }

  if outside.first() is some(first) and @is_joined_behind(first, queued) { @add_all(outside) }
  for rider in riders {
    if @is_joined_behind(rider, queued) { @waiting.add(rider.id) }
  }
}

fn Queue.is_joined_behind(self, rider: Rider, others: [Rider]) -> Bool {
  claim result == @is_held_up_by(rider, others)

  @is_slow_before_line(rider) and others.any(other => is_close_behind(rider, other))
}

// Returns those who missed a green phase, if the step that began at `now` was the last of one.
pub fn Queue.left_behind(self, now: Tenths) -> List<RiderId> {
  spec timing = @light.signal
  spec is_end_of_green = timing.is_green(now) and not timing.is_green(now + 1)

  // Each waiting rider is counted once as a green phase ends, and nobody at any other time.
  claim every id: RiderId {
    result.count_of(id) == if is_end_of_green and @waiting.has(id) { 1 } else { 0 }
  }

  if @light.turns_red(now) { @waiting.keys() } else { [] }
}

// Each rider who joins may bring the queue within reach of others, who can be anywhere in the list.
fn Queue.add_riders(edit self, riders: [Rider]) {
  claim every rider in riders { @waiting.has(rider.id) or not @is_held_up(rider, riders) }
  claim every id in old @waiting { @waiting.has(id) }
  claim every id in @waiting {
    (old @waiting).has(id) or any rider in riders { rider.id == id and @is_held_up(rider, riders) }
  }

  while riders.first_where(rider => not @waiting.has(rider.id) and @is_joined_by(rider, riders))
      is some(next) {
    invariant every id in @waiting {
      (old @waiting).has(id)
        or any rider in riders { rider.id == id and @is_held_up(rider, riders) }
    }

    @waiting.add(next.id)
  }
}

// There may be thousands outside, so this only visits those who have come since the last time.
fn Queue.add_all(edit self, outside: Deque<Rider>) {
  claim if (old self).is_unbroken(outside.items()) {
    every rider in outside.items() { @waiting.has(rider.id) }
  }

  claim every id in old @waiting { @waiting.has(id) }
  claim every id in @waiting { (old @waiting).has(id) or has_id(outside.items(), id) }

  var first_new = outside.size
  while first_new > 0 and not @waiting.has(outside[first_new - 1].id) { first_new -= 1 }
  for index in first_new..outside.size { @waiting.add(outside[index].id) }
}

fn Queue.remove_passed(edit self, riders: [Rider]) {
  claim every id: RiderId {
    @waiting.has(id) == ((old @waiting).has(id) and not has_passed(id, @light.line, riders))
  }

  for rider in riders {
    if rider.front > @light.line { _ = @waiting.swap_remove(rider.id) }
  }
}

fn Queue.is_joined_by(self, rider: Rider, riders: [Rider]) -> Bool {
  claim result == @is_held_up(rider, riders)

  @is_slow_before_line(rider)
    and (@light.line - rider.front <= near_line
      or riders.any(other => is_close_behind(rider, other) and @waiting.has(other.id)))
}

fn Queue.is_slow_before_line(self, rider: Rider) -> Bool {
  if @previous_line is some(previous) and rider.front <= previous { return false }
  not rider.is_rolling() and rider.front <= @light.line
}

fn is_close_behind(rider: Rider, other: Rider) -> Bool {
  rider.is_behind(other) and other.rear() - rider.front <= near_queue
}
