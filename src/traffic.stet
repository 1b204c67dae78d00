// The riders on one route. Other modules decide where riders would like to go, but only this one
// moves them, and it cuts short any move that would hit a bike or an edge, or have companions ride
// abreast in a narrowing. Guests are riders of other routes who are on this one's ground.

import ./bend
import ./companions
import ./company { Crowd }
import ./course { Course }
import ./parting { Leaver }
import ./rider { Intent, Rider, fastest_walk }
import ./settling { Shuffle }
import ./units { Millimeters, Speed }

spec fn are_apart(a: Rider, b: Rider) -> Bool {
  a.front <= b.front - b.bike.length
    or b.front <= a.front - a.bike.length
    or a.right + a.bike.width <= b.right
    or b.right + b.bike.width <= a.right
}

// Whether a move has put a rider over no guest. One who has just joined from another path may seem
// to be over someone who's waiting to, so this doesn't ask that all were apart to begin with.
pub spec fn has_hit_nobody(before: Rider, after: Rider, guests: [Rider]) -> Bool {
  every guest in guests { are_apart(after, guest) or not are_apart(before, guest) }
}

spec fn have_room_to_ride(a: Rider, b: Rider, course: Course) -> Bool {
  if a.companion != b.id or b.companion != a.id or a.speed < 120 or b.speed < 120 { return true }
  (from, to) = (max(a.rear(), b.rear()), min(a.front, b.front))
  to <= from or course.paving(from, to).width() >= a.bike.width + b.bike.width + 400
}

pub spec fn nobody_passed(line: Millimeters, before: [Rider], after: [Rider]) -> Bool {
  before.size == after.size
    and every i in 0..before.size { before[i].front > line or after[i].front <= line }
}

// Whether a rider has only gone straight on, and no faster than they wanted.
pub spec fn has_only_rolled(before: Rider, after: Rider, wanted: Int) -> Bool {
  after == Rider { ..before, front: after.front, speed: after.speed }
    and after.front == before.front + after.speed
    and after.speed <= wanted
}

pub type Traffic { pub readonly course: Course, pub readonly riders: List<Rider> = [] }
  // Nobody rides through another bike, or off the path.
  claim every i in 0..@riders.size {
    every j in 0..@riders.size { i == j or are_apart(@riders[i], @riders[j]) }
  }
  claim every rider in @riders { is_on_path(rider, @course) }
  // Companions only ride side by side where there's 40 cm to spare.
  claim every i in 0..@riders.size {
    every j in 0..@riders.size { i == j or have_room_to_ride(@riders[i], @riders[j], @course) }
  }

fn is_on_path(rider: Rider, course: Course) -> Bool {
  course.room(rider.rear(), rider.front).contains(rider.body())
}

fn collide(a: Rider, b: Rider) -> Bool { a.is_alongside(b) and a.body().overlaps(b.body()) }

fn Traffic.is_squeezed(self, rider: Rider) -> Bool {
  rider.companion is not none
    and @riders.any(other => companions.are_squeezed(rider, other, @course))
}

pub fn Traffic.new(take course: Course) -> Traffic { Traffic { course } }

// Adds a rider if their place is free, and returns whether it was.
pub fn Traffic.admit(edit self, rider: Rider, guests: [Rider] = []) -> Bool {
  claim @riders == if result { old @riders + [rider] } else { old @riders }
  claim if result {
    every guest in guests { are_apart(rider, guest) }
  }

  if not is_on_path(rider, @course) or @riders.any(other => collide(rider, other)) { return false }
  if @is_squeezed(rider) or not bend.has_room(rider, @riders, @course) { return false }
  if guests.any(guest => collide(rider, guest)) { return false }
  if not bend.has_room(rider, guests, @course) { return false }
  @riders.push(rider)
  true
}

pub fn Traffic.set_intent(edit self, index: Size, intent: Intent) {
  require index < @riders.size

  claim @riders == (old @riders).with_item_at(index, Rider { ..(old @riders)[index], intent })

  @riders[index].intent = intent
}

pub fn Traffic.set_shuffle(edit self, index: Size, shuffle: Shuffle) {
  require index < @riders.size

  claim @riders == (old @riders).with_item_at(index, Rider { ..(old @riders)[index], shuffle })

  @riders[index].shuffle = shuffle
}

// Moves a rider sideways, unless a bike or an edge is in the way.
pub fn Traffic.shift(edit self, index: Size, right: Millimeters, guests: [Rider] = []) {
  require index < @riders.size

  claim @riders == old @riders
    or @riders == (old @riders).with_item_at(index, Rider { ..(old @riders)[index], right })

  claim has_hit_nobody((old @riders)[index], @riders[index], guests)

  shifted = Rider { ..@riders[index], right }
  if right == @riders[index].right or not is_on_path(shifted, @course) { return }
  if not bend.can_shift(@riders[index], right, @riders, @course) { return }
  if not guests.is_empty() and not bend.can_shift(@riders[index], right, guests, @course) { return }
  if guests.any(guest => collide(shifted, guest)) { return }
  for at, other in @riders {
    if at != index and collide(shifted, other) { return }
  }

  @riders[index] = shifted
}

// Returns the riders' indexes in the order that lets each react to those ahead.
pub fn Traffic.front_to_back(self) -> List<Size> {
  claim every index in result { index < @riders.size }
  claim every index in 0..@riders.size {
    any turn in 0..result.size { result[turn] == index }
  }

  claim every j in 0..result.size {
    every i in 0..j { result[i] != result[j] }
  }

  List.filled_by<Size>(@riders.size, index => index).sorted_by(index => -@riders[index].front)
}

// Moves everyone forward for one step, but nobody's front wheel over a closed line. They all choose
// their speeds first, or the gap to a leader would seem a step longer than it is.
pub fn Traffic.roll_all(
  edit self,
  speeds: [Speed],
  closed: [Millimeters],
  crowd: Crowd = Crowd {},
) {
  require speeds.size == @riders.size

  claim every line in closed { nobody_passed(line, old @riders, @riders) }
  claim @riders.size == speeds.size
  claim every i in 0..speeds.size { has_only_rolled((old @riders)[i], @riders[i], speeds[i]) }
  claim every i in 0..speeds.size { has_hit_nobody((old @riders)[i], @riders[i], crowd.guests) }

  order = @front_to_back()
  for turn, index in order {
    invariant every later in turn..order.size {
      @riders[order[later]] == (old @riders)[order[later]]
    }

    invariant every done in 0..turn {
      has_only_rolled((old @riders)[order[done]], @riders[order[done]], speeds[order[done]])
    }

    speed = speed_within(@riders[index], speeds[index], closed, crowd.leavers)
    @roll(index, speed, crowd.guests)
  }
}

// Returns as much of a speed as takes a rider over no closed line, and into no fork too soon.
fn speed_within(rider: Rider, wanted: Speed, closed: [Millimeters], leavers: [Leaver]) -> Speed {
  claim result <= wanted
  claim every line in closed { rider.front > line or rider.front + result <= line }

  var speed = wanted
  if parting.farthest(rider, leavers) is some(end) { speed = (end - rider.front).clamp(0, speed) }
  for line in closed {
    if rider.front <= line { speed = min(speed, line - rider.front) }
  }

  speed
}

// Moves a rider forward for one step, at this speed or as near to it as there's room for.
fn Traffic.roll(edit self, index: Size, wanted: Speed, guests: [Rider] = []) {
  require index < @riders.size

  claim @riders.size == (old @riders).size
  claim every i in 0..@riders.size { i == index or @riders[i] == (old @riders)[i] }
  claim has_only_rolled((old @riders)[index], @riders[index], wanted)
  claim has_hit_nobody((old @riders)[index], @riders[index], guests)

  rider = @riders[index]
  var speed = speed_among(rider, @riders, wanted, @course)
  if not guests.is_empty() { speed = speed_among(rider, guests, speed, @course) }
  if @is_squeezed(after_step(rider, speed)) { speed = min(speed, fastest_walk) }
  rolled = after_step(rider, speed)
  @riders[index] = if is_on_path(rolled, @course) { rolled } else { Rider { ..rider, speed: 0 } }
}

// Returns as much of a speed as those ahead leave room for.
fn speed_among(rider: Rider, others: [Rider], wanted: Speed, course: Course) -> Speed {
  claim result <= wanted
  claim every other in others {
    if other.front - other.bike.length >= rider.front and other.body().overlaps(rider.body()) {
      rider.front + result <= other.front - other.bike.length
    }
  }

  var speed = wanted
  if bend.farthest(rider, others, speed, course) is some(end) {
    speed = (end - rider.front).clamp(0, speed)
  }

  for at, other in others {
    invariant every seen in others[..at] {
      if seen.rear() >= rider.front and seen.body().overlaps(rider.body()) {
        rider.front + speed <= seen.rear()
      }
    }

    if other.rear() >= rider.front and other.body().overlaps(rider.body()) {
      speed = min(speed, other.rear() - rider.front)
    }
  }

  speed
}

fn after_step(rider: Rider, speed: Speed) -> Rider {
  Rider { ..rider, front: rider.front + speed, speed }
}

pub spec fn has_finished(rider: Rider, course: Course) -> Bool {
  rider.front - rider.bike.length >= course.length()
}

// Removes the riders who are wholly past the end of the path, and returns how many there were.
pub fn Traffic.release(edit self) -> Size {
  claim @riders == (old @riders).filter(rider => not has_finished(rider, @course))
  claim result == (old @riders).count(rider => has_finished(rider, @course))

  before = @riders.size
  end = @course.length()
  @riders.retain(rider => rider.rear() < end)
  before - @riders.size
}
