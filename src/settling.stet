// Has a rider who stands settle on a line. Each line may look better from the other, and a rider
// who always took the better one would shake. So they rest for longer each time that they turn
// back.

import ./rider { Rider }
import ./span { Span }
import ./units { Millimeters, Tenths }

// They can't stay put for good, since they may be in someone's way. One who has to get out of a bay
// hardly waits at all.
const longest_rest = 200
const longest_in_bay = 20

// How a rider has stepped aside since they came to a stand.
pub data Shuffle {
  // Their last step was this far to the left.
  step: Millimeters = 0,
  time_since: Tenths = 0,
  // How long after it they may step the other way.
  rest: Tenths = 0,
}

// Returns the part of some room that a rider may step into.
pub fn Shuffle.room_while_resting(self, rider: Rider, room: Span) -> Span {
  claim if room.contains(rider.body()) { result.contains(rider.body()) }

  needed = if rider.intent.merge is some(:going | :waiting) {
    min(@rest, longest_in_bay)
  } else {
    @rest
  }

  if rider.speed > 0 or @time_since >= needed { return room }
  if @step > 0 { Span { ..room, right: rider.right } } else { Span { ..room, left: rider.left() } }
}

// Takes in a rider's latest step to the left, which may be 0.
pub fn Shuffle.after(self, rider: Rider, step: Millimeters) -> Shuffle {
  if rider.speed > 0 { return Shuffle { step } }
  if step == 0 { return Shuffle { ..self, time_since: @time_since + 1 } }
  is_back = step.sign() == -@step.sign()
  Shuffle { step, rest: if is_back { min(5 + 8 * @rest, longest_rest) } else { @rest } }
}
