import ./settling { Shuffle }
import ./span { Span }
import ./units { Millimeters, Speed, Tenths }

// A bike's width includes the rider's elbows. Its acceleration is the speed that it gains in a
// step.
pub table Bike | length: Millimeters | width: Millimeters | acceleration: Speed
    | usual_speed: Speed {
  ordinary | 1900 | 700  | 10 | 480
  electric | 1900 | 750  | 14 | 620
  cargo    | 2600 | 1000 | 7  | 430
}

// Riders are numbered from 0, in the order that they arrive.
pub type RiderId = Size

// A rider who's slower than this is queuing.
const walking_pace = 120
pub const fastest_walk = walking_pace - 1

// Leave to overtake a rider, for as long as the gap was found to last.
pub data Pass { leader: RiderId, time_left: Tenths }

// How far a rider has got with leaving a bay.
pub type Merge =
  | holding_back(Tenths)  // They let the stream go by, for at most this long.
  | waiting               // They let a neighbor who's nearer the way out go first.
  | going                 // Those behind have to let them in.
  | in_line

// What a rider means to do, which those nearby can see.
pub data Intent {
  // Where the rider is steering the right side of their bike.
  line: Millimeters = 0,
  // Where the front wheel will come to a stand, if the rider is stopping.
  halt: Millimeters? = none,
  pass: Pass? = none,
  // A line that those behind mustn't pass, because the rider needs the room beyond it to merge.
  keep_clear: Millimeters? = none,
  merge: Merge? = none,
  // Whether a merging rider has so far to go that they can fall in behind a neighbor gradually.
  has_run_up: Bool = false,
  // How much wider the path is where a merging rider is, than on their way out.
  squeeze: Millimeters = 0,
}

// On the straightened path, a rider is a rectangle that stays parallel to the direction of travel.
pub data Rider {
  id: RiderId,
  bike: Bike,
  // The speed that the rider keeps on an empty path.
  cruising: Speed,
  companion: RiderId? = none,
  front: Millimeters = 0,
  right: Millimeters = 0,
  speed: Speed = 0,
  // Their intent is chosen afresh in each step, but they remember how they've stepped aside.
  intent: Intent = Intent {},
  shuffle: Shuffle = Shuffle {},
  // Whether this is someone of another route, measured along the one in question.
  is_guest: Bool = false,
}

pub fn Rider.rear(self) -> Millimeters { @front - @bike.length }

pub fn Rider.left(self) -> Millimeters { @right + @bike.width }

// The part of the path's width that the rider would cover with their right side at `line`.
pub fn Rider.body_at(self, line: Millimeters) -> Span {
  Span { right: line, left: line + @bike.width }
}

pub fn Rider.body(self) -> Span { @body_at(@right) }

// Whether some part of one bike is level with some part of the other.
pub fn Rider.is_alongside(self, other: Rider) -> Bool {
  @rear() < other.front and other.rear() < @front
}

pub fn Rider.destination(self) -> Span { @body_at(@intent.line) }

// The part of the width that the rider covers on the way to their line.
pub fn Rider.strip(self) -> Span { @body().hull(@destination()) }

// The part of the width that the rider covers on their way into a narrowing.
pub fn Rider.way_to(self, exit: Span) -> Span {
  Span { right: min(@right, exit.left - @bike.width), left: max(@left(), exit.right + @bike.width) }
}

// Of two who are level, the one who arrived later counts as behind.
pub fn Rider.is_behind(self, other: Rider) -> Bool {
  @front < other.front or (@front == other.front and @id > other.id)
}

pub fn Rider.is_rolling(self) -> Bool { @speed >= walking_pace }

pub fn Rider.is_giving_way(self) -> Bool { @intent.merge is some(:holding_back(_) | :waiting) }

pub fn Rider.is_with(self, other: Rider) -> Bool { @companion == other.id }

pub spec fn has_id(riders: [Rider], id: Int) -> Bool {
  any rider in riders { rider.id == id }
}

pub spec fn is_in_order(riders: [Rider]) -> Bool {
  every j in 0..riders.size {
    every i in 0..j { riders[i].id < riders[j].id }
  }
}

// Whether those on a path, and then those outside it, are listed in the order that they arrived.
// If so, nobody is listed twice.
pub spec fn are_in_order(riders: [Rider], outside: [Rider]) -> Bool {
  is_in_order(riders) and is_in_order(outside) and every rider in riders {
    every later in outside { rider.id < later.id }
  }
}
