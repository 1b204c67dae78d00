// Keeps riders off the slivers of width that a path has where its edges stray. Any line that ran
// out, by however little, would have a whole queue merge as if it were leaving a bay.

import ../course { Course }
import ../network { Network }
import ../rider { Bike }
import ../span { Span }
import ../station { Station, locate }
import ../steering
import ../straightening { corner_reach }
import ../units { Millimeters, to_millimeters }

// A sliver is up to 5 cm wide on each side, or 10 cm on one, with a little over for rounding.
const widest_sliver = 105

// Rounding a plan to centimeters changes its width by less than this, from one section to the next.
const rounding = 30

// Edges that only stray can't take riders this far off a straight line.
const least_swerve = 250

// Each round takes about half of the wobble out of riders' lines, as seen this far to either side.
const stride = 2000
const smoothing_rounds = 8

// Whether the width keeps going up and down by a few centimeters. The edges are then taken to stray
// both ways, which leaves slivers that are twice as wide.
fn is_ragged(stations: [Station]) -> Bool {
  var peaks = 0
  for index in 1..stations.size - 1 {
    width = stations[index].span.width()
    rises = [index - 1, index + 1].map(other => width - stations[other].span.width())
    if rises.all(rise => 0 < rise <= 2 * widest_sliver) and rises.any(rise => rise > rounding) {
      peaks += 1
    }
  }

  peaks > 1
}

// Returns how wide a sliver can be on a path.
pub fn sliver_limit(stations: [Station]) -> Millimeters {
  if is_ragged(stations) { 2 * widest_sliver } else { widest_sliver }
}

// Whether a piece is part of a taper or a sideways step that takes more than a sliver, together
// with the pieces around it that narrow at a like rate.
fn is_in_taper(stations: [Station], piece: Size, limit: Millimeters) -> Bool {
  var first = piece, last = piece
  while first > 0 and narrow_alike(stations, piece, first - 1) { first -= 1 }
  while last < stations.size - 2 and narrow_alike(stations, piece, last + 1) { last += 1 }
  stations[first].span.lost_to(stations[last + 1].span) > limit
}

fn narrow_alike(stations: [Station], piece: Size, other: Size) -> Bool {
  [a, b] = [piece, other].map(index => {
    (from, to) = (stations[index], stations[index + 1])
    F64(from.span.lost_to(to.span)) / F64(to.along - from.along)
  }) else panic("there are two")

  max(a, b) < 2.0 * min(a, b)
}

// Returns what riders use of a span, given what they use just beyond it.
fn trimmed(span: Span, ahead: Span, limit: Millimeters) -> Span {
  if span.lost_to(ahead) <= limit { span.intersection(ahead) } else { span }
}

// In the order, each path comes before any that carries on from it, so this works back from the
// last.
pub fn steady_all(drawn: [Course], order: [Size], network: Network) -> List<Course> {
  var courses = copy drawn, starts = drawn.map(course => course.room(0, 0))
  for path in reverse order {
    beyond =
      network.sequel(path).map(next => starts[next].shifted(drawn[path].step_to(courses[next])))
    (courses[path], starts[path]) = steadied(drawn[path], beyond)
  }

  courses
}

// Has riders' lines sway with edges that stray, as little as keeps the narrowest width open all the
// way. Otherwise small errors would add up, and a long path would lose more than a sliver. Also
// returns the width that's used at the start, given that on a path which carries on from the end.
fn steadied(take course: Course, beyond: Span?) -> (Course, Span) {
  drawn = course.drawn()
  (limit, last) = (sliver_limit(drawn), drawn.size - 1)
  var stations = copy drawn, used = drawn.map(station => station.span), shift = 0
  if beyond is some(ahead) { used[last] = trimmed(used[last], ahead, limit) }
  for index in reverse 0..last {
    sway = drawn[index].span.shifted(shift).shift_to(used[index + 1])
    is_even = not is_in_taper(drawn, index, limit)
    if is_even and sway.abs() <= limit { shift += sway }
    stations[index] = drawn[index].shifted(shift)
    span = stations[index].span
    used[index] = if is_even { trimmed(span, used[index + 1], limit) } else { span }
  }

  if is_ragged(drawn) { stations = smoothed(stations, used) }
  (course.redrawn(stations), used[0])
}

// Straightens riders' lines on the plan, as far as the slivers beside the used width leave room.
// Bikes that wobbled along ragged edges would each need a berth, so fewer would fit abreast.
fn smoothed(take stations: List<Station>, used: [Span]) -> List<Station> {
  length = stations[stations.size - 1].along
  for _ in 0..smoothing_rounds {
    for index, part in used {
      Station { along, direction, span, .. } = stations[index]
      (reach, line) = (min(stride, min(along, length - along)), part.middle())
      aim = locate(stations, along - reach, line).mix(locate(stations, along + reach, line), 0.5)
      astray = to_millimeters(direction.cross(locate(stations, along, line) - aim))
      stations[index].span =
        span.shifted(astray.clamp(part.left - span.left, part.right - span.right))
    }
  }

  stations
}

// Whether a short piece leads into a bend. A path is often a little narrower there, and that has
// its queue sort itself into files, which gets more of them round.
fn leads_into_bend(piece: Size, course: Course) -> Bool {
  (start, end) = (course.stations[piece].along, course.stations[piece + 1].along)
  end - start <= corner_reach
    and swerve_at(end, course) > least_swerve + swerve_at(end - 5000, course)
}

// Returns about how far the next 5 m of a path take riders off the line of the last 5 m.
fn swerve_at(along: Millimeters, course: Course) -> Millimeters {
  line = course.middle_at(along)
  [behind, here, ahead] = [-5000, 0, 5000].map(
    offset => course.locate((along + offset).clamp(0, course.length()), line)
  ) else panic("there are three")
  to_millimeters((here - behind).cross(ahead - here).abs() / 5.0)
}

// Leaves out of a route's room each sliver that ends farther on. Where places are on the plan
// doesn't change, so routes that share a path still agree on that.
fn without_slivers(take course: Course) -> Course {
  limit = sliver_limit(course.stations)
  var used = copy course.stations
  for index in reverse 0..used.size - 1 {
    if is_in_taper(course.stations, index, limit) or leads_into_bend(index, course) { continue }
    used[index].span = trimmed(used[index].span, used[index + 1].span, limit)
  }

  course.using_only(used)
}

// A route keeps its slivers if some bike needs them to get through, as it might in a chicane.
pub fn left_out_unless_needed(course: Course) -> Course {
  even = without_slivers(course)
  are_needed = Bike.all.any(
    bike => steering.can_get_through(bike, course) and not steering.can_get_through(bike, even)
  )
  if are_needed { course } else { even }
}
