// A path or a route once it has been straightened, so that a place on it is a distance along it and
// a sideways position. This says how much room there is at each place, and where it is on the plan.

part slivers

import ./berth { Berth, Berths }
import ./plan { Section, Vector, angle_from }
import ./span { Span }
import ./station { Station, piece_at, room_along, span_at }
import ./straightening { BadOutline, corner_reach, with_pinch_ends }
import ./units { Millimeters, to_millimeters }

// A bay is at least this much wider than its way in or out.
pub const least_bay = 250

// The narrowest place within this distance before a bay narrows is taken as the way into it.
pub const longest_bay = 30_000

// Riders' lines cut across a bend by no more than this part of their length, or some 30 degrees.
const steepest_percent = 60

// On a straight path they slant by up to half of this part, or some 20 degrees, and not at all if
// they'd need all of it.
const swerve_percent = 75

pub type Course {
  // There's one at each of the caller's sections, and one where each corner's pinch ends.
  pub readonly stations: List<Station>,
  // The same with only the width that riders use, once the slivers have been left out.
  used: List<Station>? = none,
  // How far along the path the caller's sections are.
  sections: List<Millimeters>,
  pub readonly berths: Berths = Berths.empty(),
} where stations.size >= 2

pub fn Course.new(outline: [Section]) -> Course fails BadOutline {
  drawn = straightening.straighten(outline)
  sections = drawn.map(station => station.along)
  Course { stations: with_pinch_ends(drawn), sections }.surveyed()
}

// A route's course has no sections of its own. It has yet to be surveyed, which is slow, and isn't
// needed to tell whether a bike fits.
pub fn Course.of_route(take stations: List<Station>) -> Course { Course { stations, sections: [] } }

// Finds the berths that bikes need along it.
pub fn Course.surveyed(take self) -> Course {
  berths = Berths.survey(self)
  Course { ..self, berths }
}

// Returns the part of the width that riders come in by, up to some distance along the path.
pub fn Course.way_in(self, along: Millimeters) -> Span { @room(along - longest_bay, along) }

// Whether the path has been wider than its way in, shortly before some distance along it.
pub fn Course.has_bay_before(self, along: Millimeters) -> Bool {
  least = @way_in(along).width() + least_bay
  span_at(@stations, along).width() >= least
    or @stations.any(
      station => along - longest_bay / 2 <= station.along <= along and station.span.width() >= least
    )
}

// Where a bay narrows round a bend or to one side, has riders' lines lead from its way in to its
// way out. Otherwise, the whole queue might have to change lines there. The way in is given if the
// bay could have begun on another path, and the way out if it could go on narrowing along one.
pub fn Course.lined_up(take self, way_in: Span?, way_out: Span?) -> Course {
  drawn = @drawn()
  sliver = sliver_limit(drawn)
  var stations: List<Station> = [drawn[0]], shift = 0
  for index in 1..drawn.size {
    (from, to) = (stations[index - 1], drawn[index].shifted(shift))
    way = narrowest(stations, way_in)
    if to.span.width() < from.span.width() and 0 < way.width() < from.span.width() - sliver {
      shift += if is_in_bend(drawn, index - 1) {
        shift_round(way, from, to)
      } else {
        shift_across(way, from, to, end_of_taper(drawn, index, way_out).shifted(shift))
      }
    }

    stations.push(drawn[index].shifted(shift))
  }

  @redrawn(stations)
}

// Takes a new station for each of the caller's sections.
fn Course.redrawn(take self, stations: [Station]) -> Course {
  if stations == @drawn() { return self }
  Course { stations: with_pinch_ends(stations), sections: @sections }.surveyed()
}

fn Course.drawn(self) -> List<Station> { @stations.filter(station => @sections.has(station.along)) }

// Whether a path turns at both ends of a piece. Its own ends may lead on to a bend.
fn is_in_bend(stations: [Station], piece: Size) -> Bool {
  neighbors = [piece - 1, piece + 1].filter(other => 0 <= other < stations.size - 1)
  not neighbors.is_empty()
    and neighbors.all(
      other => angle_from(stations[piece].direction, stations[other].direction).abs() > 0.001
    )
}

// Returns the way in to the last of some stations, given that to the first.
fn narrowest(stations: [Station], way_in: Span?) -> Span {
  last = stations[stations.size - 1]
  var way = if last.along < longest_bay { way_in else last.span } else { last.span }
  for station in reverse stations {
    if last.along - station.along > longest_bay { break }
    way = way.intersection(station.span)
  }

  way
}

// Returns how far to shift the end of a piece, for a bay to lose the same part on each side of its
// way in.
fn shift_round(way: Span, from: Station, to: Station) -> Millimeters {
  (lost, spare) = (from.span.width() - to.span.width(), from.span.width() - way.width())
  wanted = from.span.right + lost * (way.right - from.span.right) / spare
  most = (to.along - from.along) * steepest_percent / 100
  ((wanted - to.span.right) * min(lost, spare) / lost).clamp(-most, most)
}

// Returns a straight piece's part of the least shift that has a bay's way in lie within its way
// out, or the other way round. A swerve costs riders more than changing lines does, so they do less
// of it the sharper it would be, or the more abruptly the bay ends.
fn shift_across(way: Span, from: Station, to: Station, exit: Span) -> Millimeters {
  (lost, length) = (from.span.width() - to.span.width(), to.along - from.along)
  wanted = exit.shift_to(way) * lost / (from.span.width() - exit.width())
  run = min(length, 2 * length - lost)
  most = max(run * swerve_percent / 100 - wanted.abs(), 0)
  wanted.clamp(-most, most)
}

// Returns the width that's left where a path stops narrowing from its start.
pub fn Course.way_out(self, beyond: Span?) -> Span { end_of_taper(@drawn(), 0, beyond) }

// Returns the width that's left where a path stops narrowing, or begins to bend. If it narrows to
// its very end, that may be beyond it.
fn end_of_taper(stations: [Station], from: Size, beyond: Span?) -> Span {
  for index in from..stations.size - 1 {
    span = stations[index].span
    if stations[index + 1].span.width() >= span.width() or is_in_bend(stations, index) {
      return span
    }
  }

  beyond else stations[stations.size - 1].span
}

// Has riders keep farther to the left, or if that's negative the right, for as long as a bay lasts
// beyond some distance. Their lines then slant toward its way out, by no more than one in ten.
pub fn Course.veered(take self, along: Millimeters, leftward: Millimeters) -> Course {
  var stations = copy @stations, shift = 0
  for index in 1..stations.size {
    (from, to) = (@stations[index - 1], @stations[index])
    if along <= from.along < along + longest_bay {
      most = (from.span.width() - to.span.width()).clamp(0, (to.along - from.along) / 5) / 2
      shift += (leftward - shift).clamp(-most, most)
    }

    stations[index].span = to.span.shifted(shift)
  }

  Course { stations, sections: @sections }.surveyed()
}

// Returns the way that a rider goes over the next 5 m, from the middle of the path at some
// distance.
pub fn Course.heading_after(self, along: Millimeters) -> Vector {
  middle = span_at(@stations, along).middle()
  @locate(along + 5000, middle) - @locate(along, middle)
}

// Has riders leave room for those who turn onto another course, which is the same up to a fork.
pub fn Course.add_fork(edit self, fork: Millimeters, other: Course) {
  @berths.add_fork(fork, other)
}

pub fn Course.length(self) -> Millimeters { @stations[@stations.size - 1].along }

// Returns how far along the path one of the outline's sections is.
pub fn Course.distance_to(self, section: Size) -> Millimeters? { @sections.get(section) }

// Returns the part of the width that's paved all the way from one distance to another.
pub fn Course.paving(self, from: Millimeters, to: Millimeters) -> Span {
  room_along(@stations, from, to)
}

// Returns as much of that as riders use.
pub fn Course.room(self, from: Millimeters, to: Millimeters) -> Span {
  if @used is some(used) { room_along(used, from, to) } else { @paving(from, to) }
}

// Returns how far a span is paved without a break, or none if it's paved all the way.
pub fn Course.end_of(self, span: Span, from: Millimeters, to: Millimeters) -> Millimeters? {
  if @room(from, to).contains(span) { return none }

  var paved = from, unpaved = to
  while unpaved - paved > 1 {
    guess = paved + (unpaved - paved) / 2
    if @room(from, guess).contains(span) { paved = guess } else { unpaved = guess }
  }

  paved
}

// Returns the width of the widest thing of this length that can travel the whole path.
pub fn Course.clearance(self, length: Millimeters) -> Millimeters {
  // The tightest place always has one end of the thing at a station.
  var least = @stations[0].span.width()
  for station in @stations {
    least = min(least, @room(station.along - length, station.along).width())
    least = min(least, @room(station.along, station.along + length).width())
  }

  least
}

// Returns the places where the path turns, or has a section that isn't square to the riders' lines.
pub fn Course.twists(self) -> List<Millimeters> {
  var places = List<Millimeters>()
  for index, station in @stations {
    across = station.left - station.right
    (before, after) = (@stations[max(index - 1, 0)], @stations[min(index + 1, @stations.size - 1)])
    is_askew =
      [before, station].any(each => each.direction.dot(across).abs() > 0.001 * across.length())
    if is_askew or cuts_across(before, station) or cuts_across(station, after) {
      places.push(station.along)
    }
  }

  places
}

// Whether riders' lines slant across a piece by over one in fifty, beyond what rounding explains.
fn cuts_across(from: Station, to: Station) -> Bool {
  step = to.left.mix(to.right, 0.5) - from.left.mix(from.right, 0.5)
  shift = to.span.middle() - from.span.middle() - to_millimeters(from.direction.cross(step))
  shift.abs() > 2 + (to.along - from.along) / 50
}

// Returns the largest angle by which the path turns at one place between two distances, in radians.
pub fn Course.sharpest_turn(self, from: Millimeters, to: Millimeters) -> F64 {
  var most = 0.0
  for index in piece_at(@stations, from) + 1..=piece_at(@stations, to) {
    most = max(most, angle_from(@stations[index - 1].direction, @stations[index].direction).abs())
  }

  most
}

// Returns the most extra space that two bikes need, anywhere from one distance to another.
pub fn Course.berth(self, from: Millimeters, to: Millimeters) -> Berth { @berths.between(from, to) }

// Returns how near the corners of the right edge and of the left edge come to a line on the plan,
// between two distances along the path. They're infinitely far if there are none.
pub fn Course.corners_beside(
  self,
  place: Vector,
  forward: Vector,
  from: Millimeters,
  to: Millimeters,
) -> (F64, F64) {
  var right = F64.infinity(), left = F64.infinity()
  for station in @stations[piece_at(@stations, from)..] {
    if station.along >= to { break }
    if station.along <= from { continue }
    right = min(right, forward.cross(place - station.right))
    left = min(left, forward.cross(station.left - place))
  }

  (right, left)
}

// Returns where a place is on the plan. Beyond its ends, a path goes straight on.
pub fn Course.locate(self, along: Millimeters, sideways: Millimeters) -> Vector {
  station.locate(@stations, along, sideways)
}
