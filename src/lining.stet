// Has riders' lines lead along edges that stray, and from the way in of each bay to its way out,
// however many paths those are drawn in. Links never lead back, so each walk along them ends.

import ./course { Course, longest_bay }
import ./network { Network, Place }
import ./span { Span }
import ./units { Millimeters }

// A way in is taken to be at least this wide at a fork. That leaves the way out of a narrow turn a
// little to its own side, so that there's room beside it for those who ride straight on.
const two_ways = 2700

pub fn line_up(drawn: [Course], network: Network) -> List<Course> {
  order =
    List.filled_by<Size>(drawn.size, path => path).sorted_by(path => paths_before(path, network))
  steady = steadied(drawn, order, network)
  var courses = copy steady
  for path in order {
    courses[path] =
      steady[path].lined_up(way_in(path, courses, network), way_out(path, steady, network))
  }

  courses
}

// In the order, each path comes before any that carries on from it.
fn steadied(drawn: [Course], order: [Size], network: Network) -> List<Course> {
  var courses = copy drawn, starts = drawn.map(course => course.room(0, 0))
  for path in reverse order {
    beyond = network.sequel(path).map(next => starts[next].shifted(seam(path, next, courses)))
    (courses[path], starts[path]) = drawn[path].steadied(beyond)
  }

  courses
}

fn paths_before(path: Size, network: Network) -> Size {
  place = network.leading_into(path) else return 0
  paths_before(place.path, network) + 1
}

// Returns the way in to a path's start, if another path leads there.
fn way_in(path: Size, courses: [Course], network: Network) -> Span? {
  before = try network.leading_into(path)
  way = try room_before(path, longest_bay, courses, network)
  if network.sequel(before.path) == path { return way }
  way.widened(max(two_ways - way.width(), 0) / 2)
}

// Returns the part of the width that's paved for some distance up to a path's start.
fn room_before(path: Size, distance: Millimeters, courses: [Course], network: Network) -> Span? {
  Place { path: before, section } = try network.leading_into(path)
  along = courses[before].distance_to(section) else panic("the section was checked")
  var room = courses[before].room(along - distance, along)
  if along < distance and room_before(before, distance - along, courses, network) is some(more) {
    room = room.intersection(more)
  }

  room.shifted(middle_at(0, courses[path]) - middle_at(along, courses[before]))
}

// Returns what's left of the width once the paths beyond a path's end have stopped narrowing.
fn way_out(path: Size, drawn: [Course], network: Network) -> Span? {
  next = try network.sequel(path)
  drawn[next].way_out(way_out(next, drawn, network)).shifted(seam(path, next, drawn))
}

// Returns how much farther left a place is at the end of one path, than at the start of the next.
fn seam(path: Size, next: Size, courses: [Course]) -> Millimeters {
  middle_at(courses[path].length(), courses[path]) - middle_at(0, courses[next])
}

fn middle_at(along: Millimeters, course: Course) -> Millimeters {
  course.room(along, along).middle()
}
