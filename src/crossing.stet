// Finds the places where two paths overlap. A path takes in the ground that its bikes cover as they
// come onto its outline and ride off it, except at an end that's taken to be linked.

import ./course { Course }
import ./network { Ends, Network }
import ./piece { Piece }
import ./plan { Vector }
import ./pose
import ./rider { Bike, Rider }
import ./spill
import ./steering
import ./units { Millimeters }

// Paths that are drawn edge to edge seldom meet exactly, so this much overlap isn't taken for a
// crossing.
const tolerance = 40

// Bikes that stick out of their paths take turns if they could be farther than this into another.
const spill_tolerance = 95

// A piece of a path's ground, and how much overlap with it is ignored.
type Ground { piece: Piece, ignored: Millimeters }

// The part of a path's length that lies on a crossing. It may reach beyond either end.
pub data Stretch { path: Size, entry: Millimeters, exit: Millimeters }

pub data Crossing {
  first: Stretch,
  second: Stretch,
  // Where each piece of the first path overlaps one of the second, with no margin for a bike's
  // corners. A route that turns within the crossing only goes over some of these.
  parts: List<(Stretch, Stretch)>,
} where first.path != second.path

// Returns the crossings, ordered by their paths. The first path of each has the lower number.
pub fn find_all(courses: [Course], network: Network, ends_of: fn(Size) -> Ends) -> List<Crossing> {
  grounds = List.filled_by(courses.size, path => {
    ground_of(courses[path], network.is_linked(path), ends_of(path))
        .map(piece => Ground { piece, ignored: tolerance })
      + spill.find_all(courses[path]).map(piece => Ground { piece, ignored: spill_tolerance })
  })

  var crossings = List<Crossing>()
  for first in 0..courses.size {
    for second in first + 1..courses.size { crossings.append(find_between(first, second, grounds)) }
  }

  crossings.map(found => Crossing {
    ..found,
    first: found.first.with_overhang(courses[found.first.path]),
    second: found.second.with_overhang(courses[found.second.path]),
  })
}

fn ground_of(course: Course, is_linked: Bool, ends: Ends) -> List<Piece> {
  if not is_linked {
    bike = largest_bike(bike => steering.can_get_through(bike, course))
    return piece.all_of(course, bike, bike)
  }

  // A bike can use one end of this path, and never get to the other.
  [at_start, at_end] = [0, course.length()].map(
    end => largest_bike(bike => bike.width <= course.room(end, end).width())
  ) else panic("there are two")
  piece.all_of(
    course,
    if ends.at_start { none } else { at_start },
    if ends.at_end { none } else { at_end },
  )
}

fn largest_bike(fits: fn(Bike) -> Bool) -> Bike {
  Bike.all.filter(fits).max_by(bike => (bike.length, bike.width)) else :ordinary
}

fn find_between(first: Size, second: Size, grounds: [List<Ground>]) -> List<Crossing> {
  var crossings = List<Crossing>()
  for a in grounds[first] {
    for b in grounds[second] {
      overlap = overlap_of(a.piece, b.piece, max(a.ignored, b.ignored)) else continue
      part = (stretch_of(first, a.piece, overlap), stretch_of(second, b.piece, overlap))
      absorb(edit crossings, Crossing { first: part.0, second: part.1, parts: [part] })
    }
  }

  crossings.retain(found => min(found.first.length(), found.second.length()) > tolerance)
  crossings.sorted_by(found => found.first.entry)
}

fn overlap_of(a: Piece, b: Piece, ignored: Millimeters) -> List<Vector>? {
  if not may_overlap(a, b) { return none }
  overlap = clip(a.corners, b.corners)
  if a.has_on_rim(overlap, ignored) or b.has_on_rim(overlap, ignored) { none } else { overlap }
}

// Returns how far along its path a piece first overlaps another, if it does.
pub fn first_overlap(piece: Piece, other: Piece) -> Millimeters? {
  (try overlap_of(piece, other, tolerance)).map(corner => piece.distance_to(corner)).min()
}

// A quick test, which spares most pairs of pieces the exact one.
fn may_overlap(a: Piece, b: Piece) -> Bool {
  (a.middle - b.middle).length_squared() <= (a.radius + b.radius).powi(2)
}

// Returns the polygon that two convex ones have in common. Their corners go counterclockwise.
pub fn clip(subject: [Vector], window: [Vector]) -> List<Vector> {
  var polygon = copy subject
  for index, start in window {
    edge = window[(index + 1) % window.size] - start
    var kept = List<Vector>()
    for at, from in polygon {
      to = polygon[(at + 1) % polygon.size]
      (from_depth, to_depth) = (edge.cross(from - start), edge.cross(to - start))
      if from_depth >= 0.0 { kept.push(from) }
      if (from_depth >= 0.0) != (to_depth >= 0.0) {
        kept.push(from.mix(to, from_depth / (from_depth - to_depth)))
      }
    }

    polygon = kept
  }

  polygon
}

fn stretch_of(path: Size, piece: Piece, polygon: [Vector]) -> Stretch {
  var entry = piece.end(), exit = piece.start()
  for corner in polygon {
    along = piece.distance_to(corner)
    (entry, exit) = (min(entry, along), max(exit, along))
  }

  Stretch { path, entry, exit }
}

// Adds a crossing, and joins it with those that it touches on both of its paths.
fn absorb(edit crossings: List<Crossing>, found: Crossing) {
  var joined = found
  while crossings.find_where(
    other => other.first.touches(joined.first) and other.second.touches(joined.second)
  ) is some(at) {
    other = crossings.remove(at)
    joined = Crossing {
      first: joined.first.hull(other.first),
      second: joined.second.hull(other.second),
      parts: take other.parts + joined.parts,
    }
  }

  crossings.push(joined)
}

// Whether any part of anyone's bike is on this stretch.
pub fn Stretch.is_used_by(self, riders: [Rider]) -> Bool {
  claim result == any rider in riders { @has(rider) }

  riders.any(rider => rider.front > @entry and rider.rear() < @exit)
}

pub spec fn Stretch.has(self, rider: Rider) -> Bool {
  rider.front > @entry and rider.front - rider.bike.length < @exit
}

// Whether a bike is on this stretch as it comes onto the path.
pub fn Stretch.takes_in_start(self, bike: Bike) -> Bool { @entry < 0 and -bike.length < @exit }

pub fn Stretch.middle(self) -> Millimeters { @entry + @length() / 2 }

pub fn Stretch.shifted(self, offset: Millimeters) -> Stretch {
  Stretch { path: @path, entry: @entry + offset, exit: @exit + offset }
}

pub fn Stretch.with_overhang(self, course: Course) -> Stretch {
  Stretch { path: @path, entry: pose.short_of(@entry, course), exit: pose.clear_of(@exit, course) }
}

fn Stretch.length(self) -> Millimeters { @exit - @entry }

pub fn Stretch.touches(self, other: Stretch) -> Bool {
  @entry <= other.exit + tolerance and other.entry <= @exit + tolerance
}

pub fn Stretch.hull(self, other: Stretch) -> Stretch {
  Stretch { path: @path, entry: min(@entry, other.entry), exit: max(@exit, other.exit) }
}
