// Has each green phase counted once for a rider, even if a light's new times cut it short or carry
// it on. A phase is an unbroken run of green steps, whichever times each of them was under.

import ./rider { RiderId }
import ./route { MissedGreen, Route }
import ./signal { Signal }
import ./units { Tenths }

pub type Phases {
  // The lights that were green in the last step, each as a path and one of its signals.
  green_lights: Set<(Size, Size)> = Set(),
  // Each has one of those, and a rider who has been counted as missing that green.
  counted: Set<(Size, Size, RiderId)> = Set(),
}

pub fn Phases.new() -> Phases { Phases {} }

// Whether the rider has already been counted for the green that the light had in the last step.
pub fn Phases.has_counted(self, green: MissedGreen) -> Bool {
  @counted.has((green.path, green.signal, green.rider))
}

// Takes in the lights for the step that begins at `now`. Returns those who are waiting for a green
// that has been cut short since the last step.
pub fn Phases.begin_step(
  edit self,
  signals: [List<Signal>],
  routes: [Route],
  now: Tenths,
) -> List<MissedGreen> {
  green_lights = green_at(signals, now)
  ended = waiting_for(@green_lights.difference(green_lights), routes, now)
  cut_off = ended.filter(green => not @has_counted(green))
  @counted.retain(((path, index, _)) => green_lights.has((path, index)))
  @green_lights = green_lights
  cut_off
}

// Takes in those whom a green has left behind as the step ends. Returns those who haven't been
// counted for it before, which is everyone unless new times carried it on from an earlier end.
pub fn Phases.end_step(edit self, left_behind: [MissedGreen]) -> List<MissedGreen> {
  missed = left_behind.filter(green => not @has_counted(green))
  for green in left_behind { @counted.add((green.path, green.signal, green.rider)) }
  missed
}

fn green_at(signals: [List<Signal>], now: Tenths) -> Set<(Size, Size)> {
  var lights = Set<(Size, Size)>()
  for path, own in signals {
    for index, timing in own {
      if timing.is_green(now) { lights.add((path, index)) }
    }
  }

  lights
}

fn waiting_for(lights: Set<(Size, Size)>, routes: [Route], now: Tenths) -> List<MissedGreen> {
  var waiting = Set<MissedGreen>()
  for route in routes { waiting.extend(route.waiting_for(lights, now)) }
  waiting.keys().sorted_by(green => (green.path, green.signal, green.rider))
}
