// A path or a route once it has been straightened, so that a place on it is a distance along it and
// a sideways position. This says how much room there is at each place, and where it is on the plan.

import ./berth { Berth, Berths }
import ./plan { Section, Vector, angle_from }
import ./span { Span }
import ./station { Station, piece_at, room_along }
import ./straightening { BadOutline, with_pinch_ends }
import ./units { Millimeters, to_millimeters }

// A bay is at least this much wider than its way in or out.
pub const least_bay = 250

// The narrowest place within this distance before a bay narrows is taken as the way into it.
pub const longest_bay = 30_000

pub type Course {
  // There's one at each of the caller's sections, and one where each corner's pinch ends.
  pub readonly stations: List<Station>,
  // The same with only the width that riders use, once the slivers have been left out.
  used: List<Station>? = none,
  // How far along the path the caller's sections are.
  sections: List<Millimeters>,
  pub readonly berths: Berths = Berths.empty(),
} where stations.size >= 2

pub fn Course.new(outline: [Section]) -> Course fails BadOutline {
  drawn = straightening.straighten(outline)
  sections = drawn.map(station => station.along)
  Course { stations: with_pinch_ends(drawn), sections }.surveyed()
}

// A route's course has no sections of its own. It has yet to be surveyed, which is slow, and isn't
// needed to tell whether a bike fits.
pub fn Course.of_route(take stations: List<Station>) -> Course { Course { stations, sections: [] } }

// Finds the berths that bikes need along it.
pub fn Course.surveyed(take self) -> Course {
  berths = Berths.survey(self)
  Course { ..self, berths }
}

// Returns the part of the width that riders come in by, up to some distance along the path.
pub fn Course.way_in(self, along: Millimeters) -> Span { @room(along - longest_bay, along) }

// Returns the station at each of the caller's sections.
pub fn Course.drawn(self) -> List<Station> {
  @stations.filter(station => @sections.has(station.along))
}

// Takes a new station for each of those.
pub fn Course.redrawn(take self, drawn: [Station]) -> Course {
  if drawn == @drawn() { return self }
  @with_stations(with_pinch_ends(drawn))
}

// Takes a new station for each that it has, including those where a pinch ends.
pub fn Course.with_stations(take self, take stations: List<Station>) -> Course {
  Course { stations, sections: @sections }.surveyed()
}

// Keeps riders to the spans of these stations. The paving and the berths stay as they are.
pub fn Course.using_only(take self, take used: List<Station>) -> Course { Course { ..self, used } }

// Has riders leave room for those who turn onto another course, which is the same up to a fork.
pub fn Course.add_fork(edit self, fork: Millimeters, other: Course) {
  @berths.add_fork(fork, other)
}

pub fn Course.length(self) -> Millimeters { @stations[@stations.size - 1].along }

// Returns how far along the path one of the outline's sections is.
pub fn Course.distance_to(self, section: Size) -> Millimeters? { @sections.get(section) }

// Returns the part of the width that's paved all the way from one distance to another.
pub fn Course.paving(self, from: Millimeters, to: Millimeters) -> Span {
  room_along(@stations, from, to)
}

// Returns as much of that as riders use, which leaves out the slivers.
pub fn Course.room(self, from: Millimeters, to: Millimeters) -> Span {
  if @used is some(used) { room_along(used, from, to) } else { @paving(from, to) }
}

// Returns the middle of the room at one place.
pub fn Course.middle_at(self, along: Millimeters) -> Millimeters { @room(along, along).middle() }

// Returns how much farther left a place is at the end of this path, than at the start of one that
// carries on from it.
pub fn Course.step_to(self, next: Course) -> Millimeters {
  @middle_at(@length()) - next.middle_at(0)
}

// Returns how far a span lies within the room without a break, or none if it does all the way.
pub fn Course.end_of(self, span: Span, from: Millimeters, to: Millimeters) -> Millimeters? {
  if @room(from, to).contains(span) { return none }

  var within = from, beyond = to
  while beyond - within > 1 {
    guess = within + (beyond - within) / 2
    if @room(from, guess).contains(span) { within = guess } else { beyond = guess }
  }

  within
}

// Returns the width of the widest thing of this length that can travel the whole path.
pub fn Course.clearance(self, length: Millimeters) -> Millimeters {
  // The tightest place always has one end of the thing at a station.
  var least = @stations[0].span.width()
  for station in @stations {
    least = min(least, @room(station.along - length, station.along).width())
    least = min(least, @room(station.along, station.along + length).width())
  }

  least
}

// Returns the places where the path turns, or has a section that isn't square to the riders' lines.
pub fn Course.twists(self) -> List<Millimeters> {
  var places = List<Millimeters>()
  for index, station in @stations {
    across = station.left - station.right
    (before, after) = (@stations[max(index - 1, 0)], @stations[min(index + 1, @stations.size - 1)])
    is_askew =
      [before, station].any(each => each.direction.dot(across).abs() > 0.001 * across.length())
    if is_askew or cuts_across(before, station) or cuts_across(station, after) {
      places.push(station.along)
    }
  }

  places
}

// Whether riders' lines slant across a piece by over one in fifty, beyond what rounding explains.
fn cuts_across(from: Station, to: Station) -> Bool {
  step = to.left.mix(to.right, 0.5) - from.left.mix(from.right, 0.5)
  shift = to.span.middle() - from.span.middle() - to_millimeters(from.direction.cross(step))
  shift.abs() > 2 + (to.along - from.along) / 50
}

// Returns the largest angle by which the path turns at one place between two distances, in radians.
pub fn Course.sharpest_turn(self, from: Millimeters, to: Millimeters) -> F64 {
  var most = 0.0
  for index in piece_at(@stations, from) + 1..=piece_at(@stations, to) {
    most = max(most, angle_from(@stations[index - 1].direction, @stations[index].direction).abs())
  }

  most
}

// Returns the most extra space that two bikes need, anywhere from one distance to another.
pub fn Course.berth(self, from: Millimeters, to: Millimeters) -> Berth { @berths.between(from, to) }

// Returns how near the corners of the right edge and of the left edge come to a line on the plan,
// between two distances along the path. They're infinitely far if there are none.
pub fn Course.corners_beside(
  self,
  place: Vector,
  forward: Vector,
  from: Millimeters,
  to: Millimeters,
) -> (F64, F64) {
  var right = F64.infinity(), left = F64.infinity()
  for station in @stations[piece_at(@stations, from)..] {
    if station.along >= to { break }
    if station.along <= from { continue }
    right = min(right, forward.cross(place - station.right))
    left = min(left, forward.cross(station.left - place))
  }

  (right, left)
}

// Returns where a place is on the plan. Beyond its ends, a path goes straight on.
pub fn Course.locate(self, along: Millimeters, sideways: Millimeters) -> Vector {
  station.locate(@stations, along, sideways)
}
