// Where a rider can go sideways. A line is a sideways position for the right side of a bike.

import ./berth { Berth }
import ./course { Course }
import ./following
import ./rider { Bike, Rider }
import ./span { Span }
import ./units { Millimeters }

// The space that riders like to have beside them, to another bike and to an edge.
pub const elbow_room = 200
pub const edge_room = 100

// The space between riders who stand side by side.
pub const side_gap = 50

// A bike has to fit a path with this much length to spare, or it couldn't find its way through.
pub const least_sight = 500

pub fn can_get_through(bike: Bike, course: Course) -> Bool {
  course.clearance(bike.length + least_sight) >= bike.width
}

// Returns the space that two riders leave between them, to ride side by side.
pub fn gap_abreast(a: Rider, b: Rider, berth: Berth) -> Millimeters {
  max(elbow_room, berth.beside(a, b))
}

// Returns how far ahead a rider looks for a narrowing. Even from a standstill, that leaves the
// longest bike room to pull clear of a neighbor before it has to merge.
pub fn sight(rider: Rider) -> Millimeters {
  3500 + 30 * rider.speed + following.braking_distance(rider.speed)
}

// Returns the part of the width that's open for as far as the rider looks. Where the path winds too
// much for any one line to last that long, the rider looks less far.
pub fn room_ahead(rider: Rider, course: Course, at_least: Millimeters = 0) -> Span {
  var distance = max(sight(rider), at_least)
  loop {
    room = course.room(rider.rear(), rider.front + distance)
    if room.width() >= rider.bike.width or distance <= least_sight { return room }
    distance /= 2
  }
}

// Returns the line that's nearest to a wanted one, of those that keep the bike within a span.
pub fn nearest_line(rider: Rider, wanted: Millimeters, span: Span) -> Millimeters {
  require span.width() >= rider.bike.width

  wanted.clamp(span.right, span.left - rider.bike.width)
}

pub fn keep_right(rider: Rider, room: Span) -> Millimeters {
  room.right + min(edge_room, (room.width() - rider.bike.width) / 2)
}

// Returns the part of the room that a rider can move into without cutting anyone off.
pub fn free_band(rider: Rider, others: [Rider], room: Span, clearance: Millimeters) -> Span {
  var band = room
  for other in others {
    if other.body().overlaps(rider.body()) or following.can_share_line(rider, other) { continue }
    if other.right < rider.right {
      band.right = max(band.right, other.strip().left + clearance)
    } else {
      band.left = min(band.left, other.strip().right - clearance)
    }
  }

  band
}

// Returns the line to aim for, given the one that a rider would like. A rider whose own line runs
// out aims for the open room even if it's taken, which tells the others to let them in.
pub fn line_toward(rider: Rider, wanted: Millimeters, others: [Rider], room: Span) -> Millimeters {
  band = free_band(rider, others, room, elbow_room)
  if room.contains(rider.body()) and band.width() >= rider.bike.width {
    nearest_line(rider, wanted, band)
  } else {
    nearest_line(rider, rider.right, room)
  }
}

// Returns the line of a rider who has no reason to leave the right side of the path.
pub fn line_alone(rider: Rider, others: [Rider], course: Course) -> Millimeters {
  room = room_ahead(rider, course)
  line_toward(rider, keep_right(rider, room), others, room)
}

// Returns how far toward a line a rider can move without crossing any of some spans beside them.
pub fn line_short_of(rider: Rider, wanted: Millimeters, taken: [Span]) -> Millimeters {
  claim min(rider.right, wanted) <= result <= max(rider.right, wanted)

  width = rider.bike.width
  var line = wanted
  for span in taken {
    if line < rider.right and span.overlaps(Span { right: line, left: rider.right }) {
      line = min(span.left + side_gap, rider.right)
    } else if line > rider.right
        and span.overlaps(Span { right: rider.left(), left: line + width }) {
      line = max(span.right - side_gap - width, rider.right)
    }
  }

  line
}

// Returns the rider's sideways position after one step toward their line. They wait until the whole
// way there is clear, so as not to crowd a neighbor. But a row that's leaving a bay closes up
// briskly, though not into the way of those ahead.
pub fn next_right(rider: Rider, others: [Rider], room: Span) -> Millimeters {
  claim if room.right <= rider.right and rider.right + rider.bike.width <= room.left {
    min(rider.right, rider.intent.line) <= result <= max(rider.right, rider.intent.line)
  }

  beside = others.filter(other => other.is_alongside(rider))
  var line = rider.intent.line, most = 70 + rider.speed / 20  // A rider who's standing can shuffle.
  if rider.intent.merge is not none {
    taken = beside.map(other => if rider.is_behind(other) { other.strip() } else { other.body() })
    (line, most) = (line_short_of(rider, line, taken), most + 50)
  } else if beside.any(other => other.body().overlaps(rider.strip())) {
    return rider.right
  }

  wanted = rider.right + (line - rider.right).clamp(-most, most)
  nearest_line(rider, wanted, room)
}
