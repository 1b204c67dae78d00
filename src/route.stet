// One route as it's being simulated: those who are on it, and those who have yet to get onto it.
// A rider stays with their route from when they arrive, whichever of its paths they're on.

import ./arrivals
import ./company { Company }
import ./crossing { Stretch }
import ./gate { Gate }
import ./itinerary { Itinerary }
import ./overtaking
import ./queue { Queue }
import ./rider { Rider, RiderId, are_in_order, has_id }
import ./riding
import ./signal { Light, LightId, Signal, ends_green, line_before }
import ./traffic { Traffic }
import ./units { Millimeters, Speed, Tenths, nearer }

// Even the fastest rider needn't heed a crossing that's farther on than this, as they come on.
const sight_from_start = 70_000

// A green phase that ended while a rider was waiting for it.
pub data MissedGreen {
  rider: RiderId,
  // The path that has the light, which the rider may not be on yet.
  path: Size,
  signal: Size,
  // When the phase ended.
  time: Tenths,
}

pub fn MissedGreen.light(self) -> LightId {
  claim result.path == @path and result.index == @signal

  LightId { path: @path, index: @signal }
}

pub type Route {
  pub readonly itinerary: Itinerary,
  pub readonly traffic: Traffic,
  pub readonly lights: List<Light>,
  queues: List<Queue>,
  // Those who have arrived and found no room at the start, the earliest first.
  pub readonly backlog: Deque<Rider> = Deque(),
  pub readonly finished: Size = 0,
  pub readonly arrived: ProofOnly<List<RiderId>> = proof_only([]),
  // Each is where they were last seen.
  departed: ProofOnly<List<Rider>> = proof_only([]),
}
  // Nobody vanishes. Whoever has arrived is outside, on the path, or has ridden off the end of it.
  claim every id in @arrived {
    has_id(@backlog.items(), id) or has_id(@traffic.riders, id) or has_id(@departed, id)
  }
  claim every rider in @departed { traffic.has_finished(rider, @traffic.course) }
  claim @finished == @departed.size
  claim @backlog.size + @traffic.riders.size + @finished == @arrived.size
  // Nobody appears from nowhere, or twice.
  claim every rider in @traffic.riders { @arrived.has(rider.id) }
  claim every rider in @backlog.items() { @arrived.has(rider.id) }
  claim are_in_order(@traffic.riders, @backlog.items())
  // Each light has a queue, for those who are past the light before it.
  claim @queues.size == @lights.size and every index, each in @queues {
    each.light == @lights[index] and each.previous_line == line_before(each.light, @lights)
  }
  claim every each in @queues { each.is_unbroken(@backlog.items()) }
  claim every each in @queues {
    every id in each.waiting { @arrived.has(id) }
  }

pub fn Route.new(take itinerary: Itinerary, take lights: List<Light>) -> Route {
  claim result.arrived.size == 0 and result.traffic.riders.size == 0

  queues = lights.map(light => Queue.new(light, line_before(light, lights)))
  Route { traffic: Traffic.new(itinerary.course), itinerary, lights, queues }
}

pub fn Route.is_idle(self) -> Bool { @traffic.riders.is_empty() and @backlog.is_empty() }

// Returns the path that a rider is on.
pub fn Route.path_of(self, rider: Rider) -> Size {
  @itinerary.legs[@itinerary.leg_at(rider.front)].path
}

// Whether the next rider to come on would be on a stretch at once.
pub fn Route.has_rider_outside(self, stretch: Stretch) -> Bool {
  @backlog.first() is some(rider) and stretch.takes_in_start(rider.bike)
}

// Whether anyone will heed the gate of a stretch in the next step.
pub fn Route.has_rider_in_sight_of(self, stretch: Stretch) -> Bool {
  @traffic.riders.any(rider => gate.is_in_sight(rider, stretch))
    or (not @backlog.is_empty() and stretch.entry < sight_from_start)
}

// Whether anyone could come to hold a gate's crossing in the next step.
pub fn Route.may_enter(self, opening: Gate) -> Bool {
  @traffic.riders.any(rider => opening.may_be_entered_by(rider))
    or (@backlog.first() is some(rider)
      and opening.stretch.entry
        < gate.reach(Rider { ..rider, speed: rider.cruising }) + rider.cruising)
}

pub fn Route.add(edit self, rider: Rider) {
  proved require every id in @arrived { id < rider.id }

  claim @arrived == old @arrived + [rider.id]

  @backlog.push_back(rider)
  @arrived = proof_only(@arrived + [rider.id])
}

// Whether this differs from an earlier route in nothing but the times of its lights.
pub spec fn Route.carries_on(self, earlier: Route) -> Bool {
  identical(self, Route { ..earlier, lights: @lights, queues: @queues })
    and @queues.size == earlier.queues.size
    and every at, each in @queues {
      before = earlier.queues[at]
      identical(each.waiting, before.waiting)
        and each.light == Light { ..before.light, signal: each.light.signal }
    }
}

// Gives a light new times, if it's along this route. Those who are waiting for it still are.
pub fn Route.set_signal(edit self, path: Size, index: Size, timing: Signal) {
  claim @lights.size == (old @lights).size and every at, light in old @lights {
    is_named = light.path == path and light.index == index
    @lights[at] == if is_named { Light { ..light, signal: timing } } else { light }
  }

  claim @carries_on(old self)

  for at in 0..@lights.size {
    if @lights[at].path == path and @lights[at].index == index {
      @lights[at].signal = timing
      @queues[at].set_signal(timing)
    }
  }
}

// Whether this names a green phase whose last step began at `now`, and a rider who is still waiting
// for it.
pub spec fn Route.is_missed(self, green: MissedGreen, now: Tenths) -> Bool {
  any index in 0..@queues.size { @is_missed_at(index, green, now) }
}

spec fn Route.is_missed_at(self, index: Int, green: MissedGreen, now: Tenths) -> Bool {
  require 0 <= index < @queues.size

  light = @queues[index].light
  (green.path, green.signal, green.time) == (light.path, light.index, now + 1)
    and ends_green(light, now)
    and @queues[index].waiting.has(green.rider)
}

// Returns the greens that were missed as the step that began at `now` ended.
pub fn Route.missed_greens(self, now: Tenths) -> List<MissedGreen> {
  claim every green: MissedGreen { result.has(green) == @is_missed(green, now) }

  var missed = List<MissedGreen>()
  for index in 0..@queues.size {
    invariant every green: MissedGreen {
      missed.has(green) == any done in 0..index { @is_missed_at(done, green, now) }
    }

    missed.append(@missed_at(index, now))
  }

  missed
}

fn Route.missed_at(self, index: Size, now: Tenths) -> List<MissedGreen> {
  require index < @queues.size

  claim every green: MissedGreen { result.has(green) == @is_missed_at(index, green, now) }

  missed_by(@queues[index].left_behind(now), @queues[index].light, now + 1)
}

// Whether the rider that this names is waiting for the light that it names.
pub spec fn Route.has_waiting(self, green: MissedGreen) -> Bool {
  any each in @queues { is_waiting_in(each, green) }
}

spec fn is_waiting_in(each: Queue, green: MissedGreen) -> Bool {
  green.light() == each.light.id() and each.waiting.has(green.rider)
}

// Returns the greens that would be missed if some lights turned red at this time.
pub fn Route.waiting_for(self, lights: Set<LightId>, time: Tenths) -> List<MissedGreen> {
  claim every green: MissedGreen {
    result.has(green) == (green.time == time and lights.has(green.light()) and @has_waiting(green))
  }

  var missed = List<MissedGreen>()
  for at, each in @queues {
    invariant every green: MissedGreen {
      missed.has(green)
        == (green.time == time
          and lights.has(green.light())
          and any done in @queues[..at] { is_waiting_in(done, green) })
    }

    if lights.has(each.light.id()) {
      missed.append(missed_by(each.waiting.keys(), each.light, time))
    }
  }

  missed
}

fn missed_by(ids: [RiderId], light: Light, time: Tenths) -> List<MissedGreen> {
  claim every green: MissedGreen {
    result.has(green)
      == ((green.path, green.signal, green.time) == (light.path, light.index, time)
        and ids.count_of(green.rider) > 0)
  }

  ids.map(id => MissedGreen { rider: id, path: light.path, signal: light.index, time })
}

pub spec fn Route.is_on(self, stretch: Stretch) -> Bool {
  any rider in @traffic.riders { stretch.has(rider) }
}

// Simulates the tenth of a second that begins at `now`. The gates tell riders when to slow for a
// crossing. Whatever they choose, they're kept off those that others have taken.
pub fn Route.step(edit self, gates: [Gate], taken: [Stretch], company: Company, now: Tenths) {
  claim every stretch in taken { (old self).is_on(stretch) or not @is_on(stretch) }

  // Who is waiting is judged by where the step leaves everyone.
  claim every index, each in @queues {
    each.follows(
      (old @queues)[index],
      @traffic.riders + @departed[old @finished..],
      @backlog.items(),
    )
  }

  @admit(gates, taken, company, now)
  @ride(gates, taken, company, now)
  @update_queues()
  spec moved = @traffic.riders
  @release()
  spec everyone = @traffic.riders + @departed[old @finished..]
  prove every index, each in @queues {
    each.follows((old @queues)[index], everyone, @backlog.items())
  } by {
    queue.follows_in_any_order(each, (old @queues)[index], moved, everyone, @backlog.items())
  }
}

// A bike that comes on lies just short of the outline, and that may be on a crossing.
fn Route.admit(edit self, gates: [Gate], taken: [Stretch], company: Company, now: Tenths) {
  claim every stretch in taken { (old self).is_on(stretch) or not @is_on(stretch) }

  while @backlog.first() is some(rider) {
    if company.first_outside is some(first) and first < rider.id { return }
    if taken.any(stretch => stretch.takes_in_start(rider.bike)) { return }
    if not gate.lets_on(gates, rider) { return }

    light = signal.next_stop(@lights, Rider { ..rider, speed: rider.cruising }, now)
    stop = nearer(light, gate.next_stop(gates, rider))
    if not arrivals.enter(edit @traffic, rider, stop, company) { return }
    _ = @backlog.pop_front()
  }
}

// Moves everyone who's on the path.
fn Route.ride(edit self, gates: [Gate], taken: [Stretch], company: Company, now: Tenths) {
  spec before = old @traffic.riders

  claim @traffic.riders.size == before.size

  // A rider only begins to overtake through a gap that fits and lasts. They steer for that gap, and
  // gain on nobody beside them whom their pass doesn't cover.
  claim every i in 0..before.size {
    riding.has_earned_pass(i, before, @traffic.riders, company.seen.guests, old @traffic.course)
  }

  claim every i, rider in @traffic.riders { riding.has_kept_to_line(before[i], rider) }
  claim every i, rider in @traffic.riders {
    overtaking.passes_only_with_leave(
      before[i],
      rider.intent.pass,
      rider.front - before[i].front,
      before + company.seen.guests,
    )
  }

  // Nobody rides through a red light.
  claim every light in @lights {
    light.signal.is_green(now) or traffic.nobody_passed(light.line, before, @traffic.riders)
  }

  claim every stretch in taken { (old self).is_on(stretch) or not @is_on(stretch) }

  speeds = riding.steer_all(edit @traffic, company, rider => {
    nearer(signal.next_stop(@lights, rider, now), gate.next_stop(gates, rider))
  })

  red = @lights.filter(light => not light.signal.is_green(now))
  at_lights = red.map(light => light.halt) + red.map(light => light.line)
  @traffic.roll_all(speeds, at_lights + taken.map(stretch => stretch.entry), company.now)
}

fn Route.update_queues(edit self) {
  claim @queues.size == (old @queues).size
  claim every index, each in @queues {
    each.follows((old @queues)[index], @traffic.riders, @backlog.items())
  }

  for index in 0..@queues.size { @queues[index].update(@traffic.riders, @backlog) }
}

// Whether a rider is waiting for a light, which may be as another route has it.
pub fn Route.is_waiting(self, id: RiderId, light: Light) -> Bool {
  @queues.any(each => each.light.id() == light.id() and each.waiting.has(id))
}

// Has those who are held up behind any of some riders wait for a light. Returns whether any are
// new.
pub fn Route.lengthen_queue(edit self, index: Size, queued: [Rider]) -> Bool {
  before = @queues[index].waiting.size
  @queues[index].lengthen(@traffic.riders, @backlog, queued)
  @queues[index].waiting.size > before
}

fn Route.release(edit self) {
  claim @finished >= old @finished
  claim every rider: Rider {
    (old @traffic.riders).has(rider) == (@traffic.riders + @departed[old @finished..]).has(rider)
  }

  @departed = proof_only(
    @departed + @traffic.riders.filter(rider => traffic.has_finished(rider, @traffic.course))
  )
  @finished += @traffic.release()
}

// Returns those who are below walking pace on a path's side of a crossing, measured along that
// path. That includes a rider who has left the path and still has their tail on it, unless they're
// now on the path that it crosses. They're then standing on the other side.
pub fn Route.slow_riders_on(self, stretch: Stretch, crossed: Size) -> List<Rider> {
  var slow = List<Rider>()
  for index, leg in @itinerary.legs {
    if leg.path != stretch.path or stretch.entry + leg.offset >= leg.end { continue }
    for rider in @traffic.riders {
      if rider.is_rolling() or not stretch.shifted(leg.offset).is_used_by([rider]) { continue }
      is_trailing = rider.rear() < leg.end < rider.front and @path_of(rider) != crossed
      if is_trailing or @itinerary.leg_at(rider.front) == index {
        slow.push(Rider { ..rider, front: rider.front - leg.offset })
      }
    }
  }

  slow
}
