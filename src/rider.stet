import ./span { Span }
import ./units { Millimeters, Speed }

// A bike's width includes the rider's elbows. Its acceleration is the speed that it gains in a
// step.
pub table Bike | length: Millimeters | width: Millimeters | acceleration: Speed {
  ordinary     | 1900                | 700                | 10
  electric     | 1900                | 750                | 14
  cargo        | 2600                | 1000               | 7
}

// Riders are numbered from 0, in the order that they arrive.
pub type RiderId = Size

// On the straightened path, a rider is a rectangle that stays parallel to the direction of travel.
pub data Rider {
  id: RiderId,
  bike: Bike,
  // The speed that the rider keeps on an empty path.
  cruising: Speed,
  front: Millimeters = 0,
  right: Millimeters = 0,
  speed: Speed = 0,
}

pub fn Rider.rear(self) -> Millimeters { @front - @bike.length }

pub fn Rider.left(self) -> Millimeters { @right + @bike.width }

// The part of the path's width that the rider would cover with their right side at `line`.
pub fn Rider.body_at(self, line: Millimeters) -> Span {
  Span { right: line, left: line + @bike.width }
}

pub fn Rider.body(self) -> Span { @body_at(@right) }

// Whether some part of one bike is level with some part of the other.
pub fn Rider.is_alongside(self, other: Rider) -> Bool {
  @rear() < other.front and other.rear() < @front
}
