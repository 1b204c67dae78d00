// Has each green phase counted once for a rider, even if a light's new times cut it short or carry
// it on. A phase is an unbroken run of green steps, whichever times each of them was under.

import ./rider { RiderId }
import ./route { MissedGreen, Route }
import ./signal { LightId, Signal }
import ./units { Tenths }

pub type Phases {
  // The lights that were green in the last step.
  green_lights: Set<LightId> = Set(),
  // Each has one of those, and a rider who has been counted as missing that green.
  counted: Set<(LightId, RiderId)> = Set(),
}

pub fn Phases.new() -> Phases { Phases {} }

// Whether a light was green in the last step.
pub spec fn Phases.was_green(self, light: LightId) -> Bool { @green_lights.has(light) }

pub spec fn is_green(signals: [List<Signal>], light: LightId, now: Tenths) -> Bool {
  signals.get(light.path)?.get(light.index) is some(timing) and timing.is_green(now)
}

// Whether this names a green that new times have ended at `now`, and a rider who is waiting for it
// and hasn't been counted.
pub spec fn Phases.is_cut_off(
  self,
  green: MissedGreen,
  signals: [List<Signal>],
  routes: [Route],
  now: Tenths,
) -> Bool {
  green.time == now
    and @was_green(green.light())
    and not is_green(signals, green.light(), now)
    and not @has_counted(green)
    and any route in routes { route.has_waiting(green) }
}

// Whether the rider has already been counted for the green that the light had in the last step.
pub fn Phases.has_counted(self, green: MissedGreen) -> Bool {
  @counted.has((green.light(), green.rider))
}

// Returns those who are waiting for a green that has been cut short since the last step.
pub fn Phases.cut_off(
  self,
  signals: [List<Signal>],
  routes: [Route],
  now: Tenths,
) -> List<MissedGreen> {
  claim every green: MissedGreen {
    result.count_of(green) == if @is_cut_off(green, signals, routes, now) { 1 } else { 0 }
  }

  ended = @green_lights.difference(green_at(signals, now))
  waiting_for(ended, routes, now).filter(green => not @has_counted(green))
}

// Takes in the step that began at `now`, with those who were cut off before it and those whom a
// green left behind as it ended. Returns them all, unless new times carried that green on from an
// earlier end at which they were counted.
pub fn Phases.update(
  edit self,
  signals: [List<Signal>],
  now: Tenths,
  cut_off: [MissedGreen],
  left_behind: [MissedGreen],
) -> List<MissedGreen> {
  proved require every green in cut_off { not is_green(signals, green.light(), now) }
  proved require every green in left_behind { is_green(signals, green.light(), now) }

  claim every green: MissedGreen {
    result.count_of(green)
      == cut_off.count_of(green)
        + if (old self).has_counted(green) { 0 } else { left_behind.count_of(green) }
  }

  // A step of red ends a phase, and nothing else does.
  claim every green: MissedGreen {
    is_on = is_green(signals, green.light(), now)
    @was_green(green.light()) == is_on
      and @has_counted(green)
        == (is_on and ((old self).has_counted(green) or has_repeat(result, green)))
  }

  missed = left_behind.filter(green => not @has_counted(green))
  green_lights = green_at(signals, now)
  @counted.retain(((light, _)) => green_lights.has(light))
  @counted.extend(missed.map(green => (green.light(), green.rider)))
  @green_lights = green_lights
  prove every green: MissedGreen {
    is_still_counted = @green_lights.has(green.light()) and (old self).has_counted(green)
    @has_counted(green) == (is_still_counted or has_repeat(missed, green))
  }

  prove every green in missed { @green_lights.has(green.light()) }
  cut_off + missed
}

// Whether any of some missed greens has the same rider and light as this one.
pub spec fn has_repeat(missed: [MissedGreen], green: MissedGreen) -> Bool {
  any other in missed { (other.light(), other.rider) == (green.light(), green.rider) }
}

fn green_at(signals: [List<Signal>], now: Tenths) -> Set<LightId> {
  claim every light: LightId { result.has(light) == is_green(signals, light, now) }

  var lights = Set<LightId>()
  for path, own in signals {
    for index, timing in own {
      if timing.is_green(now) { lights.add(LightId { path, index }) }
    }
  }

  lights
}

fn waiting_for(lights: Set<LightId>, routes: [Route], now: Tenths) -> List<MissedGreen> {
  claim every green: MissedGreen {
    is_waiting = green.time == now
      and lights.has(green.light())
      and any route in routes { route.has_waiting(green) }
    result.count_of(green) == if is_waiting { 1 } else { 0 }
  }

  var waiting = Set<MissedGreen>()
  for route in routes { waiting.extend(route.waiting_for(lights, now)) }
  waiting.keys().sorted_by(green => (green.path, green.signal, green.rider))
}
