// Has riders' lines lead from the way in of each bay to its way out, however many paths those are
// drawn in.

import ../course { Course, longest_bay }
import ../network { Network, Place }
import ../plan { angle_from }
import ../span { Span }
import ../station { Station }
import ../units { Millimeters }
import ./slivers { sliver_limit }

// Riders' lines cut across a bend by no more than this part of their length, or some 30 degrees.
const steepest_percent = 60

// On a straight path they slant by up to half of this part, or some 20 degrees, and not at all if
// they'd need all of it.
const swerve_percent = 75

// A way in is taken to be at least this wide at a fork. That leaves the way out of a narrow turn a
// little to its own side, so that there's room beside it for those who ride straight on.
const two_ways = 2700

// In the order, each path comes before any that it leads into. So a bay's way in has already been
// lined up, and its way out hasn't.
pub fn line_up_all(steady: [Course], order: [Size], network: Network) -> List<Course> {
  var courses = copy steady
  for path in order {
    way_in = way_in_before(path, courses, network)
    courses[path] = lined_up(steady[path], way_in, way_out_beyond(path, steady, network))
  }

  courses
}

// Returns the way in to a path's start, if another path leads there.
fn way_in_before(path: Size, courses: [Course], network: Network) -> Span? {
  before = try network.leading_into(path)
  way = try room_before(path, longest_bay, courses, network)
  if network.sequel(before.path) == path { return way }
  way.widened(max(two_ways - way.width(), 0) / 2)
}

// Returns the room that there is for some distance up to a path's start.
fn room_before(path: Size, distance: Millimeters, courses: [Course], network: Network) -> Span? {
  Place { path: before, section } = try network.leading_into(path)
  along = courses[before].distance_to(section) else panic("the section was checked")
  var room = courses[before].room(along - distance, along)
  if along < distance and room_before(before, distance - along, courses, network) is some(more) {
    room = room.intersection(more)
  }

  room.shifted(courses[path].middle_at(0) - courses[before].middle_at(along))
}

// Returns what's left of the width once the paths beyond a path's end have stopped narrowing.
fn way_out_beyond(path: Size, courses: [Course], network: Network) -> Span? {
  next = try network.sequel(path)
  end_of_taper(courses[next].drawn(), 0, way_out_beyond(next, courses, network))
    .shifted(courses[path].step_to(courses[next]))
}

// Where a bay narrows round a bend or to one side, has riders' lines lead from its way in to its
// way out. Otherwise, the whole queue might have to change lines there. The way in is given if the
// bay could have begun on another path, and the way out if it could go on narrowing along one.
fn lined_up(take course: Course, way_in: Span?, way_out: Span?) -> Course {
  drawn = course.drawn()
  sliver = sliver_limit(drawn)
  var stations: List<Station> = [drawn[0]], shift = 0
  for index in 1..drawn.size {
    (from, to) = (stations[index - 1], drawn[index].shifted(shift))
    way = narrowest(stations, way_in)
    if to.span.width() < from.span.width() and 0 < way.width() < from.span.width() - sliver {
      shift += if is_in_bend(drawn, index - 1) {
        shift_round(way, from, to)
      } else {
        shift_across(way, from, to, end_of_taper(drawn, index, way_out).shifted(shift))
      }
    }

    stations.push(drawn[index].shifted(shift))
  }

  course.redrawn(stations)
}

// Whether a path turns at both ends of a piece. Its own ends may lead on to a bend.
fn is_in_bend(stations: [Station], piece: Size) -> Bool {
  neighbors = [piece - 1, piece + 1].filter(other => 0 <= other < stations.size - 1)
  not neighbors.is_empty()
    and neighbors.all(
      other => angle_from(stations[piece].direction, stations[other].direction).abs() > 0.001
    )
}

// Returns the way in to the last of some stations, given that to the first.
fn narrowest(stations: [Station], way_in: Span?) -> Span {
  last = stations[stations.size - 1]
  var way = if last.along < longest_bay { way_in else last.span } else { last.span }
  for station in reverse stations {
    if last.along - station.along > longest_bay { break }
    way = way.intersection(station.span)
  }

  way
}

// Returns how far to shift the end of a piece, for a bay to lose the same part on each side of its
// way in.
fn shift_round(way: Span, from: Station, to: Station) -> Millimeters {
  (lost, spare) = (from.span.width() - to.span.width(), from.span.width() - way.width())
  wanted = from.span.right + lost * (way.right - from.span.right) / spare
  most = (to.along - from.along) * steepest_percent / 100
  ((wanted - to.span.right) * min(lost, spare) / lost).clamp(-most, most)
}

// Returns a straight piece's part of the least shift that has a bay's way in lie within its way
// out, or the other way round. A swerve costs riders more than changing lines does, so they do less
// of it the sharper it would be, or the more abruptly the bay ends.
fn shift_across(way: Span, from: Station, to: Station, exit: Span) -> Millimeters {
  (lost, length) = (from.span.width() - to.span.width(), to.along - from.along)
  wanted = exit.shift_to(way) * lost / (from.span.width() - exit.width())
  run = min(length, 2 * length - lost)
  most = max(run * swerve_percent / 100 - wanted.abs(), 0)
  wanted.clamp(-most, most)
}

// Returns the width that's left where a path stops narrowing, or begins to bend. If it narrows to
// its very end, that may be beyond it.
fn end_of_taper(stations: [Station], from: Size, beyond: Span?) -> Span {
  for index in from..stations.size - 1 {
    span = stations[index].span
    if stations[index + 1].span.width() >= span.width() or is_in_bend(stations, index) {
      return span
    }
  }

  beyond else stations[stations.size - 1].span
}
