// Joins the parts of several paths into the course of one route.

import ./course { Course }
import ./network { Ends, Network }
import ./station { Station, span_between }
import ./units { Millimeters }

// A linked section is taken from the path that goes on through it. The other path blends into that
// over this distance, as the two needn't match exactly.
const blend = 200

// The part of a route that's on one path. A place on the path is `offset` farther along the route,
// and `aside` farther to the left.
pub data Leg {
  path: Size,
  // These are distances along the route.
  start: Millimeters,
  end: Millimeters,
  offset: Millimeters,
  aside: Millimeters,
}

// Joins up the legs of a route, or returns none if they have no length. It has yet to be surveyed.
pub fn splice(legs: [Leg], courses: [Course], network: Network) -> Course? {
  var stations = List<Station>()
  for leg in legs {
    for station in within_blends(courses[leg.path].stations, network.ends_with_own_link(leg.path)) {
      along = station.along + leg.offset
      is_new = stations.last().map(last => last.along < along) else true
      if leg.start <= along <= leg.end and is_new {
        stations.push(Station { ..station, along, span: station.span.shifted(leg.aside) })
      }
    }
  }

  if stations.size < 2 { none } else { Course.of_route(stations) }
}

// Returns the stations, with those at linked ends moved in to leave room for the blend.
fn within_blends(whole: [Station], ends: Ends) -> List<Station> {
  var stations = copy whole
  last = stations.size - 1
  if ends.at_start { stations[0] = moved_toward(whole[0], whole[1]) }
  if ends.at_end { stations[last] = moved_toward(whole[last], whole[last - 1]) }

  stations
}

fn moved_toward(end: Station, next: Station) -> Station {
  along = end.along + ((next.along - end.along) / 3).clamp(-blend, blend)
  part = F64(along - end.along) / F64(next.along - end.along)
  span = if end.along < next.along {
    span_between(end, next, along)
  } else {
    span_between(next, end, along)
  }

  Station {
    ..end,
    left: end.left.mix(next.left, part),
    right: end.right.mix(next.right, part),
    along,
    span,
  }
}
