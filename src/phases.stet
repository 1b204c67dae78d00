// Has each green phase counted once for a rider, even if a light's new times cut it short or carry
// it on. A phase is an unbroken run of green steps, whichever times each of them was under.

import ./rider { RiderId }
import ./route { MissedGreen, Route }
import ./signal { Signal }
import ./units { Tenths }

pub type Phases {
  // The lights that were green in the last step, each as a path and one of its signals.
  green_lights: Set<(Size, Size)> = Set(),
  // Each has one of those, and a rider who has been counted as missing that green.
  counted: Set<(Size, Size, RiderId)> = Set(),
}

pub fn Phases.new() -> Phases { Phases {} }

// Whether a light was green in the last step.
pub spec fn Phases.was_green(self, path: Size, index: Size) -> Bool {
  @green_lights.has((path, index))
}

pub spec fn is_green(signals: [List<Signal>], path: Size, index: Size, now: Tenths) -> Bool {
  signals.get(path)?.get(index) is some(timing) and timing.is_green(now)
}

// Whether this names a green that new times have ended at `now`, and a rider who is waiting for it
// and hasn't been counted.
pub spec fn Phases.is_cut_off(
  self,
  green: MissedGreen,
  signals: [List<Signal>],
  routes: [Route],
  now: Tenths,
) -> Bool {
  green.time == now
    and @was_green(green.path, green.signal)
    and not is_green(signals, green.path, green.signal, now)
    and not @has_counted(green)
    and any route in routes { route.has_waiting(green) }
}

// Whether the rider has already been counted for the green that the light had in the last step.
pub fn Phases.has_counted(self, green: MissedGreen) -> Bool {
  @counted.has((green.path, green.signal, green.rider))
}

// Returns those who are waiting for a green that has been cut short since the last step.
pub fn Phases.cut_off(
  self,
  signals: [List<Signal>],
  routes: [Route],
  now: Tenths,
) -> List<MissedGreen> {
  claim every green: MissedGreen {
    result.count_of(green) == if @is_cut_off(green, signals, routes, now) { 1 } else { 0 }
  }

  ended = @green_lights.difference(green_at(signals, now))
  waiting_for(ended, routes, now).filter(green => not @has_counted(green))
}

// Takes in the step that began at `now`, with those who were cut off before it and those whom a
// green left behind as it ended. Returns them all, unless new times carried that green on from an
// earlier end at which they were counted.
pub fn Phases.update(
  edit self,
  signals: [List<Signal>],
  now: Tenths,
  cut_off: [MissedGreen],
  left_behind: [MissedGreen],
) -> List<MissedGreen> {
  proved require every green in cut_off { not is_green(signals, green.path, green.signal, now) }
  proved require every green in left_behind { is_green(signals, green.path, green.signal, now) }

  claim every green: MissedGreen {
    result.count_of(green)
      == cut_off.count_of(green)
        + if (old self).has_counted(green) { 0 } else { left_behind.count_of(green) }
  }

  // A step of red ends a phase, and nothing else does.
  claim every green: MissedGreen {
    is_on = is_green(signals, green.path, green.signal, now)
    @was_green(green.path, green.signal) == is_on
      and @has_counted(green)
        == (is_on and ((old self).has_counted(green) or has_repeat(result, green)))
  }

  missed = left_behind.filter(green => not @has_counted(green))
  green_lights = green_at(signals, now)
  @counted.retain(((path, index, _)) => green_lights.has((path, index)))
  @counted.extend(missed.map(green => (green.path, green.signal, green.rider)))
  @green_lights = green_lights
  cut_off + missed
}

// Whether any of some missed greens has the same rider and light as this one.
pub spec fn has_repeat(missed: [MissedGreen], green: MissedGreen) -> Bool {
  any other in missed {
    (other.path, other.signal, other.rider) == (green.path, green.signal, green.rider)
  }
}

fn green_at(signals: [List<Signal>], now: Tenths) -> Set<(Size, Size)> {
  claim every light: (Size, Size) {
    result.has(light) == is_green(signals, light.0, light.1, now)
  }

  var lights = Set<(Size, Size)>()
  for path, own in signals {
    for index, timing in own {
      if timing.is_green(now) { lights.add((path, index)) }
    }
  }

  lights
}

fn waiting_for(lights: Set<(Size, Size)>, routes: [Route], now: Tenths) -> List<MissedGreen> {
  claim every green: MissedGreen {
    is_waiting = green.time == now
      and lights.has((green.path, green.signal))
      and any route in routes { route.has_waiting(green) }
    result.count_of(green) == if is_waiting { 1 } else { 0 }
  }

  var waiting = Set<MissedGreen>()
  for route in routes { waiting.extend(route.waiting_for(lights, now)) }
  waiting.keys().sorted_by(green => (green.path, green.signal, green.rider))
}
