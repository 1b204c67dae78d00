// Decides whether riders turn where both edges of a path lean the same way.

// The part of a path between two sections, in meters. The angle is that of the edge that leans
// less, in radians counterclockwise from square to the sections, or 0 if the edges lean apart.
pub data Lean { angle: F64, length: F64, width: F64 }

// Returns the angle at which riders go through one piece of a path. Turning costs them a part of
// the width, and going straight on costs what the edge cuts off. So they take the steepest angle
// that the path keeps up for long enough to be worth it, here and in the pieces on either side.
pub fn followed(leans: [Lean], index: Size) -> F64 {
  own = leans[index]
  side = if own.angle < 0.0 { -1.0 } else { 1.0 }
  var angle = own.angle.abs(), length = own.length, first = index, last = index
  while length * angle.sin() < own.width * (1.0 - angle.cos()) {
    before = side * (leans.get(first - 1)?.angle else 0.0)
    after = side * (leans.get(last + 1)?.angle else 0.0)
    angle = min(angle, max(before, after))
    if angle <= 0.0 { return 0.0 }

    if before > after {
      first -= 1
      length += leans[first].length
    } else {
      last += 1
      length += leans[last].length
    }
  }

  side * angle
}
