// Has those who ride on along a narrow path leave room for those who take a branch out of its bay.

import ../course { Course, least_bay, longest_bay }
import ../network { Network }
import ../plan { Vector }
import ../station { span_at }
import ../units { Millimeters, to_meters, to_millimeters }

// This much is enough for two ordinary bikes to part. A path that has less gets up to the second
// amount from its bay, since more would put its way out too far out of line.
const two_files = 1800
const most_aside = 300

// A branch with at least this share is worth all of that.
const many = 0.2

// Which side a branch leaves from is judged by how it was drawn.
pub fn make_way_for_all(edit courses: List<Course>, drawn: [Course], network: Network) {
  for path, branch in drawn {
    fork = network.leading_into(path) else continue
    share = network.share_of(path) else continue
    make_way(edit courses[fork.path], fork.section, branch, share)
  }
}

// If a narrow path has no bay on the side where a branch leaves, the branch can't keep to its own
// side. Those who ride on then do, though less so if few turn, since it slows their own merging.
fn make_way(edit course: Course, section: Size, branch: Course, share: F64) {
  along = course.distance_to(section) else panic("the section was checked")
  (way, bay) = (course.way_in(along), course.room(along, along))
  is_right = heading_after(along, course).cross(heading_after(0, branch)) < 0.0
  spare = if is_right { way.right - bay.right } else { bay.left - way.left }
  worthwhile = to_millimeters(to_meters(most_aside) * min(share / many, 1.0))
  needed = min(two_files - way.width(), worthwhile) - spare
  if needed > 0 and has_bay_before(along, course) {
    course = veered(course, along, if is_right { needed } else { -needed })
  }
}

// Whether the path has been wider than its way in, shortly before some distance along it.
fn has_bay_before(along: Millimeters, course: Course) -> Bool {
  least = course.way_in(along).width() + least_bay
  span_at(course.stations, along).width() >= least
    or course.stations.any(
      station => along - longest_bay / 2 <= station.along <= along and station.span.width() >= least
    )
}

// Has riders keep farther to the left, or if that's negative the right, for as long as a bay lasts
// beyond some distance. Their lines then slant toward its way out, by no more than one in ten.
fn veered(take course: Course, along: Millimeters, leftward: Millimeters) -> Course {
  var stations = copy course.stations, shift = 0
  for index in 1..stations.size {
    (from, to) = (course.stations[index - 1], course.stations[index])
    if along <= from.along < along + longest_bay {
      most = (from.span.width() - to.span.width()).clamp(0, (to.along - from.along) / 5) / 2
      shift += (leftward - shift).clamp(-most, most)
    }

    stations[index].span = to.span.shifted(shift)
  }

  course.with_stations(stations)
}

// Returns the way that a rider goes over the next 5 m, from the middle of the path at some
// distance.
fn heading_after(along: Millimeters, course: Course) -> Vector {
  middle = course.middle_at(along)
  course.locate(along + 5000, middle) - course.locate(along, middle)
}
