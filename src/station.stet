// The lines across a straightened path, and what lies between them.

import ./plan { Vector }
import ./span { Span }
import ./units { Millimeters, to_meters, to_millimeters }

// A line across the path, both on the plan and on the straightened path.
pub data Station { left: Vector, right: Vector, direction: Vector, along: Millimeters, span: Span }

pub fn Station.shifted(self, leftward: Millimeters) -> Station {
  Station { ..self, span: @span.shifted(leftward) }
}

// Returns the station that begins the piece of the path that's nearest to a distance along it.
pub fn piece_at(stations: [Station], along: Millimeters) -> Size {
  (stations.partition_point(station => station.along <= along) - 1).clamp(0, stations.size - 2)
}

// Beyond its ends, a path keeps the width that it has there.
pub fn span_at(stations: [Station], along: Millimeters) -> Span {
  piece = piece_at(stations, along)
  span_between(stations[piece], stations[piece + 1], along)
}

pub fn span_between(from: Station, to: Station, along: Millimeters) -> Span {
  length = to.along - from.along
  part = F64((along - from.along).clamp(0, length)) / F64(length)
  Span {
    right: from.span.right + to_millimeters(to_meters(to.span.right - from.span.right) * part),
    left: from.span.left + to_millimeters(to_meters(to.span.left - from.span.left) * part),
  }
}

// Returns the part of the width that's open all the way from one distance to another.
pub fn room_along(stations: [Station], from: Millimeters, to: Millimeters) -> Span {
  var room = span_at(stations, from).intersection(span_at(stations, to))
  for station in stations[piece_at(stations, from) + 1..] {
    if station.along >= to { break }
    room = room.intersection(station.span)
  }

  room
}

// Returns where a place is on the plan. Beyond its ends, a path goes straight on.
pub fn locate(stations: [Station], along: Millimeters, sideways: Millimeters) -> Vector {
  piece = piece_at(stations, along)
  (from, to) = (stations[piece], stations[piece + 1])
  inside = along.clamp(from.along, to.along)
  part = F64(inside - from.along) / F64(to.along - from.along)
  span = span_at(stations, inside)
  leftward = F64(sideways - span.right) / F64(span.width())
  place = from.right.mix(to.right, part).mix(from.left.mix(to.left, part), leftward)
  place + (if along > inside { to } else { from }).direction * to_meters(along - inside)
}
