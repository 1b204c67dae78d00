// Traffic lights that run in cycles, and when riders stop for them.

import ./following
import ./rider { Rider }
import ./units { Millimeters, Tenths }

// A part of the cycle in which riders may pass, in tenths of a second. It may run over into the
// next cycle.
pub data Green { start: Tenths, duration: Tenths }

pub type Cycle = Tenths where it >= 1

pub data Signal {
  // The section of the path's outline that riders stop at.
  stop_line: Size,
  // Tenths of a second. Every signal's first cycle begins at time 0.
  cycle: Cycle,
  // Greens that touch or overlap make one green phase.
  greens: List<Green>,
}

spec fn falls_in(time: Int, green: Green, cycle: Int, cycles_done: Int) -> Bool {
  0 <= time - (green.start + cycles_done * cycle) < green.duration
}

// Whether the signal is green for the step that begins at this time.
pub fn Signal.is_green(self, time: Int) -> Bool {
  claim result == any green in @greens {
    any cycles_done: Int { falls_in(time, green, @cycle, cycles_done) }
  }

  prove every green in @greens {
    falls_in(time, green, @cycle, (time - green.start).floor_div(@cycle))
      == ((time - green.start).floor_mod(@cycle) < green.duration)
  }

  @greens.any(green => (time - green.start).floor_mod(@cycle) < green.duration)
}

// Names a light for the whole junction, by its path and which of that path's signals it is.
pub data LightId { path: Size, index: Size }

// A signal, and where it is along a route.
pub data Light {
  // The stop line. A rider is through once their front wheel is over it.
  line: Millimeters,
  // Where riders aim to stop, so that no corner of a bike is over a line that's askew.
  halt: Millimeters,
  signal: Signal,
  // The path that has the signal, and which of its signals it is.
  path: Size = 0,
  index: Size = 0,
}

pub fn Light.id(self) -> LightId {
  claim result.path == @path and result.index == @index

  LightId { path: @path, index: @index }
}

// Whether the step that begins at this time is the last of a green phase.
pub spec fn ends_green(light: Light, now: Tenths) -> Bool {
  light.signal.is_green(now) and not light.signal.is_green(now + 1)
}

pub fn Light.turns_red(self, now: Tenths) -> Bool {
  claim result == ends_green(self, now)

  @signal.is_green(now) and not @signal.is_green(now + 1)
}

// Returns the stop line before a light's.
pub fn line_before(light: Light, lights: [Light]) -> Millimeters? {
  lights.last_where(other => other.line < light.line)?.line
}

// Returns where the rider next means to stop for a light. The lights are in the route's order.
pub fn next_stop(lights: [Light], rider: Rider, now: Tenths) -> Millimeters? {
  next = try lights.first_where(light => rider.front <= light.line and light.stops(rider, now))
  max(next.halt, rider.front)
}

// Riders want to reach the line with this much green to spare, in case they're slowed.
const spare_green = 5

// As if warned by an amber light, a rider who can still stop doesn't ride at a green that will be
// over when they get there.
fn Light.stops(self, rider: Rider, now: Tenths) -> Bool {
  if not @signal.is_green(now) { return true }
  if not following.can_stop_by(rider, @halt) { return false }
  if rider.is_rolling() {
    return not @signal.is_green(now + (@line - rider.front) / rider.speed + spare_green)
  }

  // A queue sets off for any green, but leaves the last of it if that wouldn't get them from the
  // halt to the line.
  needed = (2 * (@line - @halt) / rider.bike.acceleration).isqrt()
  @signal.is_green(now - needed) and not @signal.is_green(now + needed)
}
