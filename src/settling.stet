// Has a rider who stands settle on a line. Each line may look better from the other, and a rider
// who always took the better one would shake. So they change their mind once, and then only after a
// rest.

import ./rider { Rider }
import ./span { Span }
import ./units { Millimeters, Tenths }

// They can't stay put for good, since they may be in someone's way. One who has to get out of a bay
// hardly waits at all.
const rest = 200
const rest_in_bay = 10

// How a rider has stepped aside since they came to a stand.
pub data Shuffle {
  // Their last step was this far to the left.
  step: Millimeters = 0,
  time_since: Tenths = 0,
  has_turned_back: Bool = false,
}

// Returns the part of some room that a rider may step into.
pub fn Shuffle.room_to_shift(self, rider: Rider, room: Span) -> Span {
  claim if room.contains(rider.body()) { result.contains(rider.body()) }

  needed = if rider.intent.merge is some(:going | :waiting) { rest_in_bay } else { rest }
  if rider.speed > 0 or not @has_turned_back or @time_since >= needed { return room }
  if @step > 0 { Span { ..room, right: rider.right } } else { Span { ..room, left: rider.left() } }
}

// Takes in a rider's latest step to the left, which may be 0.
pub fn Shuffle.after(self, rider: Rider, step: Millimeters) -> Shuffle {
  if rider.speed > 0 { return Shuffle {} }
  if step == 0 { return Shuffle { ..self, time_since: @time_since + 1 } }
  Shuffle { step, has_turned_back: @has_turned_back or step.sign() == -@step.sign() }
}
