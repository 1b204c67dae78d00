// A path or a route once it has been straightened, so that a place on it is a distance along it and
// a sideways position. This says how much room there is at each place, and where it is on the plan.

part slivers

import vectors { vec2 }
import ./berth { Berth, Berths }
import ./plan { Section, Vector, angle_from }
import ./rider { Bike }
import ./span { Span }
import ./station { Station, piece_at, room_along, span_at, span_between }
import ./straightening { BadOutline, corner_reach, with_pinch_ends }
import ./units { Millimeters, to_meters, to_millimeters }

// A linked section is taken from the path that goes on through it. The other path blends into that
// over this distance, as the two needn't match exactly.
const blend = 200

// A bay is at least this much wider than its way in or out.
pub const least_bay = 250

// The narrowest place within this distance before a bay narrows is taken as the way into it.
pub const longest_bay = 30_000

// Riders' lines cut across a bend by no more than this part of their length, or some 30 degrees.
const steepest_percent = 60

// On a straight path they slant by up to half of this part, or some 20 degrees, and not at all if
// they'd need all of it.
const swerve_percent = 75

// Which ends of a path are sections of another.
pub data Ends { at_start: Bool = false, at_end: Bool = false }

// The part of a route that's on one path. A place on the path is `offset` farther along the route,
// and `aside` farther to the left.
pub data Leg {
  path: Size,
  // These are distances along the route.
  start: Millimeters,
  end: Millimeters,
  offset: Millimeters,
  aside: Millimeters,
}

pub type Course {
  // There's one at each of the caller's sections, and one where each corner's pinch ends.
  stations: List<Station>,
  // The same with only the width that riders use, once the slivers have been left out.
  used: List<Station>? = none,
  // How far along the path the caller's sections are.
  sections: List<Millimeters>,
  pub readonly berths: Berths = Berths.empty(),
} where stations.size >= 2

pub fn Course.new(outline: [Section]) -> Course fails BadOutline {
  drawn = straightening.straighten(outline)
  sections = drawn.map(station => station.along)
  Course { stations: with_pinch_ends(drawn), sections }.surveyed()
}

// Joins up the legs of a route, or returns none if they have no length. It has yet to be surveyed.
pub fn Course.splice(legs: [Leg], courses: [Course], ends_of: fn(Size) -> Ends) -> Course? {
  var stations = List<Station>()
  for leg in legs {
    for station in courses[leg.path].stations_within(ends_of(leg.path)) {
      along = station.along + leg.offset
      is_new = stations.last().map(last => last.along < along) else true
      if leg.start <= along <= leg.end and is_new {
        stations.push(Station { ..station, along, span: station.span.shifted(leg.aside) })
      }
    }
  }

  if stations.size < 2 { none } else { Course { stations, sections: [] } }
}

// Returns the stations, with those at linked ends moved in to leave room for the blend.
fn Course.stations_within(self, ends: Ends) -> List<Station> {
  var stations = copy @stations
  last = stations.size - 1
  if ends.at_start { stations[0] = moved_toward(@stations[0], @stations[1]) }
  if ends.at_end {
    stations[last] = moved_toward(@stations[last], @stations[last - 1])
  }

  stations
}

fn moved_toward(end: Station, next: Station) -> Station {
  along = end.along + ((next.along - end.along) / 3).clamp(-blend, blend)
  part = F64(along - end.along) / F64(next.along - end.along)
  span = if end.along < next.along {
    span_between(end, next, along)
  } else {
    span_between(next, end, along)
  }

  Station {
    ..end,
    left: end.left.mix(next.left, part),
    right: end.right.mix(next.right, part),
    along,
    span,
  }
}

pub fn Course.surveyed(take self) -> Course {
  berths = Berths.survey(self)
  Course { ..self, berths }
}

// Returns the part of the width that riders come in by, up to some distance along the path.
pub fn Course.way_in(self, along: Millimeters) -> Span { @room(along - longest_bay, along) }

// Whether the path has been wider than its way in, shortly before some distance along it.
pub fn Course.has_bay_before(self, along: Millimeters) -> Bool {
  least = @way_in(along).width() + least_bay
  span_at(@stations, along).width() >= least
    or @stations.any(
      station => along - longest_bay / 2 <= station.along <= along and station.span.width() >= least
    )
}

// Where a bay narrows round a bend or to one side, has riders' lines lead from its way in to its
// way out. Otherwise, the whole queue might have to change lines there. The way in is given if the
// bay could have begun on another path, and the way out if it could go on narrowing along one.
pub fn Course.lined_up(take self, way_in: Span?, way_out: Span?) -> Course {
  drawn = @drawn()
  sliver = sliver_limit(drawn)
  var stations: List<Station> = [drawn[0]], shift = 0
  for index in 1..drawn.size {
    (from, to) = (stations[index - 1], drawn[index].shifted(shift))
    way = narrowest(stations, way_in)
    if to.span.width() < from.span.width() and 0 < way.width() < from.span.width() - sliver {
      shift += if is_in_bend(drawn, index - 1) {
        shift_round(way, from, to)
      } else {
        shift_across(way, from, to, end_of_taper(drawn, index, way_out).shifted(shift))
      }
    }

    stations.push(drawn[index].shifted(shift))
  }

  @redrawn(stations)
}

// Takes a new station for each of the caller's sections.
fn Course.redrawn(take self, stations: [Station]) -> Course {
  if stations == @drawn() { return self }
  Course { stations: with_pinch_ends(stations), sections: @sections }.surveyed()
}

fn Course.drawn(self) -> List<Station> { @stations.filter(station => @sections.has(station.along)) }

// Whether a path turns at both ends of a piece. Its own ends may lead on to a bend.
fn is_in_bend(stations: [Station], piece: Size) -> Bool {
  neighbors = [piece - 1, piece + 1].filter(other => 0 <= other < stations.size - 1)
  not neighbors.is_empty()
    and neighbors.all(
      other => angle_from(stations[piece].direction, stations[other].direction).abs() > 0.001
    )
}

// Returns the way in to the last of some stations, given that to the first.
fn narrowest(stations: [Station], way_in: Span?) -> Span {
  last = stations[stations.size - 1]
  var way = if last.along < longest_bay { way_in else last.span } else { last.span }
  for station in reverse stations {
    if last.along - station.along > longest_bay { break }
    way = way.intersection(station.span)
  }

  way
}

// Returns how far to shift the end of a piece, for a bay to lose the same part on each side of its
// way in.
fn shift_round(way: Span, from: Station, to: Station) -> Millimeters {
  (lost, spare) = (from.span.width() - to.span.width(), from.span.width() - way.width())
  wanted = from.span.right + lost * (way.right - from.span.right) / spare
  most = (to.along - from.along) * steepest_percent / 100
  ((wanted - to.span.right) * min(lost, spare) / lost).clamp(-most, most)
}

// Returns a straight piece's part of the least shift that has a bay's way in lie within its way
// out, or the other way round. A swerve costs riders more than changing lines does, so they do less
// of it the sharper it would be, or the more abruptly the bay ends.
fn shift_across(way: Span, from: Station, to: Station, exit: Span) -> Millimeters {
  (lost, length) = (from.span.width() - to.span.width(), to.along - from.along)
  wanted = exit.shift_to(way) * lost / (from.span.width() - exit.width())
  run = min(length, 2 * length - lost)
  most = max(run * swerve_percent / 100 - wanted.abs(), 0)
  wanted.clamp(-most, most)
}

// Returns the width that's left where a path stops narrowing from its start.
pub fn Course.way_out(self, beyond: Span?) -> Span { end_of_taper(@drawn(), 0, beyond) }

// Returns the width that's left where a path stops narrowing, or begins to bend. If it narrows to
// its very end, that may be beyond it.
fn end_of_taper(stations: [Station], from: Size, beyond: Span?) -> Span {
  for index in from..stations.size - 1 {
    span = stations[index].span
    if stations[index + 1].span.width() >= span.width() or is_in_bend(stations, index) {
      return span
    }
  }

  beyond else stations[stations.size - 1].span
}

// Has riders keep farther to the left, or if that's negative the right, for as long as a bay lasts
// beyond some distance. Their lines then slant toward its way out, by no more than one in ten.
pub fn Course.veered(take self, along: Millimeters, leftward: Millimeters) -> Course {
  var stations = copy @stations, shift = 0
  for index in 1..stations.size {
    (from, to) = (@stations[index - 1], @stations[index])
    if along <= from.along < along + longest_bay {
      most = (from.span.width() - to.span.width()).clamp(0, (to.along - from.along) / 5) / 2
      shift += (leftward - shift).clamp(-most, most)
    }

    stations[index].span = to.span.shifted(shift)
  }

  Course { stations, sections: @sections }.surveyed()
}

// Returns the way that a rider goes over the next 5 m, from the middle of the path at some
// distance.
pub fn Course.heading_after(self, along: Millimeters) -> Vector {
  middle = span_at(@stations, along).middle()
  @locate(along + 5000, middle) - @locate(along, middle)
}

// Has riders leave room for those who turn onto another course, which is the same up to a fork.
pub fn Course.add_fork(edit self, fork: Millimeters, other: Course) {
  @berths.add_fork(fork, other)
}

pub fn Course.length(self) -> Millimeters { @stations[@stations.size - 1].along }

// Returns how far along the path one of the outline's sections is.
pub fn Course.distance_to(self, section: Size) -> Millimeters? { @sections.get(section) }

// Returns the part of the width that's paved all the way from one distance to another.
pub fn Course.paving(self, from: Millimeters, to: Millimeters) -> Span {
  room_along(@stations, from, to)
}

// Returns as much of that as riders use.
pub fn Course.room(self, from: Millimeters, to: Millimeters) -> Span {
  if @used is some(used) { room_along(used, from, to) } else { @paving(from, to) }
}

// Returns how far a span is paved without a break, or none if it's paved all the way.
pub fn Course.end_of(self, span: Span, from: Millimeters, to: Millimeters) -> Millimeters? {
  if @room(from, to).contains(span) { return none }

  var paved = from, unpaved = to
  while unpaved - paved > 1 {
    guess = paved + (unpaved - paved) / 2
    if @room(from, guess).contains(span) { paved = guess } else { unpaved = guess }
  }

  paved
}

// Returns the width of the widest thing of this length that can travel the whole path.
pub fn Course.clearance(self, length: Millimeters) -> Millimeters {
  // The tightest place always has one end of the thing at a station.
  var least = @stations[0].span.width()
  for station in @stations {
    least = min(least, @room(station.along - length, station.along).width())
    least = min(least, @room(station.along, station.along + length).width())
  }

  least
}

// Returns the places where the path turns, or has a section that isn't square to the riders' lines.
pub fn Course.twists(self) -> List<Millimeters> {
  var places = List<Millimeters>()
  for index, station in @stations {
    across = station.left - station.right
    (before, after) = (@stations[max(index - 1, 0)], @stations[min(index + 1, @stations.size - 1)])
    is_askew =
      [before, station].any(each => each.direction.dot(across).abs() > 0.001 * across.length())
    if is_askew or cuts_across(before, station) or cuts_across(station, after) {
      places.push(station.along)
    }
  }

  places
}

// Whether riders' lines slant across a piece by over one in fifty, beyond what rounding explains.
fn cuts_across(from: Station, to: Station) -> Bool {
  step = to.left.mix(to.right, 0.5) - from.left.mix(from.right, 0.5)
  shift = to.span.middle() - from.span.middle() - to_millimeters(from.direction.cross(step))
  shift.abs() > 2 + (to.along - from.along) / 50
}

// Returns the largest angle by which the path turns at one place between two distances, in radians.
pub fn Course.sharpest_turn(self, from: Millimeters, to: Millimeters) -> F64 {
  var most = 0.0
  for index in piece_at(@stations, from) + 1..=piece_at(@stations, to) {
    most = max(most, angle_from(@stations[index - 1].direction, @stations[index].direction).abs())
  }

  most
}

// Returns the most extra space that two bikes need, anywhere from one distance to another.
pub fn Course.berth(self, from: Millimeters, to: Millimeters) -> Berth { @berths.between(from, to) }

// Returns how near the corners of the right edge and of the left edge come to a line on the plan,
// between two distances along the path. They're infinitely far if there are none.
pub fn Course.corners_beside(
  self,
  place: Vector,
  forward: Vector,
  from: Millimeters,
  to: Millimeters,
) -> (F64, F64) {
  var right = F64.infinity(), left = F64.infinity()
  for station in @stations[piece_at(@stations, from)..] {
    if station.along >= to { break }
    if station.along <= from { continue }
    right = min(right, forward.cross(place - station.right))
    left = min(left, forward.cross(station.left - place))
  }

  (right, left)
}

// Returns where a place is on the plan. Beyond its ends, a path goes straight on.
pub fn Course.locate(self, along: Millimeters, sideways: Millimeters) -> Vector {
  station.locate(@stations, along, sideways)
}

// A convex part of the ground that a path's bikes can cover, and a circle that it lies in.
pub type Piece {
  from: Station,
  to: Station,
  // These go counterclockwise, and so do the edges that aren't shared with another piece.
  pub readonly corners: List<Vector>,
  rim: List<(Vector, Vector)>,
  pub readonly middle: Vector,
  pub readonly radius: F64,
}

fn Piece.new(
  from: Station,
  to: Station,
  take corners: List<Vector>,
  take rim: List<(Vector, Vector)>,
) -> Piece {
  middle = (from.left + from.right + to.left + to.right) / 4.0
  var radius = 0.0
  for corner in corners { radius = max(radius, (corner - middle).length()) }
  Piece { from, to, corners, rim, middle, radius }
}

// Returns the pieces of the outline, and the ground that a bike covers as it comes on and rides
// off. There's none beyond an end where no bike does.
pub fn Course.pieces(self, coming_on: Bike?, riding_off: Bike?) -> List<Piece> {
  var pieces = List<Piece>()
  last = @stations.size - 1
  if coming_on is some(bike) { pieces.push(ground_beyond(@stations[0], -1, bike)) }
  for index in 1..=last {
    (from, to) = (@stations[index - 1], @stations[index])
    var rim: List<(Vector, Vector)> = [(from.right, to.right), (to.left, from.left)]
    if index == 1 and coming_on is none { rim.push((from.left, from.right)) }
    if index == last and riding_off is none { rim.push((to.right, to.left)) }
    pieces.push(Piece.new(from, to, [from.right, to.right, to.left, from.left], rim))
  }

  if riding_off is some(bike) { pieces.push(ground_beyond(@stations[last], 1, bike)) }
  pieces
}

// Returns the ground from one distance to another that's a little farther on.
pub fn Course.slice(self, start: Millimeters, end: Millimeters) -> Piece {
  (from, to) = (@station_at(start), @station_at(end))
  sides: List<(Vector, Vector)> = [(from.right, to.right), (to.left, from.left)]
  Piece.new(from, to, [from.right, to.right, to.left, from.left], sides)
}

fn Course.station_at(self, along: Millimeters) -> Station {
  span = span_at(@stations, along)
  (left, right) = (@locate(along, span.left), @locate(along, span.right))
  Station { ..@stations[piece_at(@stations, along)], left, right, along, span }
}

// The sign is that of the way along the path. A bike is gone once the middle of its tail is over
// the line, so at a slanted line one corner of its nose gets farther than its length, and one less
// far.
fn ground_beyond(end: Station, sign: Int, bike: Bike) -> Piece {
  outward = end.direction * F64(sign)
  (right, left) = if sign > 0 { (end.right, end.left) } else { (end.left, end.right) }
  slope = outward.dot(left - right) / outward.cross(left - right)
  (length, width) =
    (to_meters(bike.length), min(to_meters(bike.width), outward.cross(left - right)))
  (long, short) = (length + slope.abs() * width / 2.0, max(length - slope.abs() * width / 2.0, 0.0))
  across = vec2(-outward.y, outward.x) * width
  far_side = if slope > 0.0 {
    [right + outward * long, left + outward * short - across, left + outward * short]
  } else {
    [right + outward * short, right + outward * short + across, left + outward * long]
  }

  // An edge that only rounding gives a length could point any way.
  var corners: List<Vector> = [right]
  for corner in [far_side[0], far_side[1], far_side[2], left] {
    if (corner - corners[corners.size - 1]).length() > 0.0001 { corners.push(corner) }
  }

  rim = List.filled_by(corners.size - 1, index => (corners[index], corners[index + 1]))
  far = Station {
    ..end,
    left: end.left + outward * long,
    right: end.right + outward * long,
    along: end.along + sign * to_millimeters(long),
  }

  if sign > 0 { Piece.new(end, far, corners, rim) } else { Piece.new(far, end, corners, rim) }
}

pub fn Piece.start(self) -> Millimeters { @from.along }

pub fn Piece.end(self) -> Millimeters { @to.along }

// Returns the length of the shorter of the lines across the path at the piece's ends.
pub fn Piece.least_width(self) -> Millimeters {
  to_millimeters(min((@from.left - @from.right).length(), (@to.left - @to.right).length()))
}

// Returns how far a place is beyond the right edge, and beyond the left edge.
pub fn Piece.beyond_sides(self, place: Vector) -> (Millimeters, Millimeters) {
  (right_of(@from.right, @to.right, place), right_of(@to.left, @from.left, place))
}

fn right_of(start: Vector, end: Vector, place: Vector) -> Millimeters {
  to_millimeters((place - start).cross(end - start) / (end - start).length())
}

// Returns a slice that stands alone, with its two edges moved out.
pub fn Piece.widened(self, right: Millimeters, left: Millimeters) -> Piece {
  corners: List<Vector> = [
    moved_away(@from.right, @from.left, right),
    moved_away(@to.right, @to.left, right),
    moved_away(@to.left, @to.right, left),
    moved_away(@from.left, @from.right, left),
  ]

  Piece.new(@from, @to, corners, List.filled_by(4, at => (corners[at], corners[(at + 1) % 4])))
}

fn moved_away(place: Vector, from: Vector, distance: Millimeters) -> Vector {
  place + (place - from) * (to_meters(distance) / (place - from).length())
}

// Whether a part of this piece lies all within some depth of a side or an end of the path's ground.
pub fn Piece.has_on_rim(self, polygon: [Vector], depth: Millimeters) -> Bool {
  @rim.any(((start, end)) => lies_along(polygon, start, end, depth))
}

// The depth is to the left of the edge, and is judged to the nearest millimeter.
fn lies_along(polygon: [Vector], start: Vector, end: Vector, depth: Millimeters) -> Bool {
  edge = end - start
  polygon.all(corner => edge.cross(corner - start) < (to_meters(depth) + 0.0005) * edge.length())
}

// Returns how far along the path a place in this piece is, to the nearest millimeter.
pub fn Piece.distance_to(self, place: Vector) -> Millimeters {
  var low = @start(), high = @end()
  while low < high {
    guess = low + (high - low) / 2
    part = (F64(guess - @start()) + 0.5) / F64(@end() - @start())
    (left, right) = (@from.left.mix(@to.left, part), @from.right.mix(@to.right, part))
    if (place - right).cross(left - right) > 0.0 { low = guess + 1 } else { high = guess }
  }

  low
}
