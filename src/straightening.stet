// Straightens a path's outline, by finding how far along it each section is and what it spans.

import vectors { vec2 }
import ./lean { Lean }
import ./plan { Section, Vector, angle_from }
import ./span { Span }
import ./station { Station, span_between }
import ./units { Millimeters, to_millimeters }

// The part of an outline between this section and the next is folded, backward or missing.
pub data BadOutline { section: Size }

// A corner is as narrow as the narrower of its two pieces, and pinches the other for this far.
pub const corner_reach = 3000

// Returns a station for each of an outline's sections.
pub fn straighten(outline: [Section]) -> List<Station> fails BadOutline {
  if outline.size < 2 { fail BadOutline { section: 0 } }

  directions = travel_directions(outline)
  var stations = List<Station>(), distance = 0.0, middle = 0.0
  for index, section in outline {
    arriving = directions[max(index - 1, 0)]
    leaving = directions[min(index, directions.size - 1)]
    if index > 0 {
      step = section.middle() - outline[index - 1].middle()
      distance += arriving.dot(step)
      middle += arriving.cross(step)
    }

    along = to_millimeters(distance)
    if index > 0 and along <= stations[index - 1].along { fail BadOutline { section: index - 1 } }

    // A section may be askew, as at a corner, so the width is measured square to the riders.
    half = min(arriving.cross(section.across()), leaving.cross(section.across())) / 2.0
    span = Span { right: to_millimeters(middle - half), left: to_millimeters(middle + half) }
    if span.width() <= 0 { fail BadOutline { section: min(index, outline.size - 2) } }

    (left, right) = (section.left.vector(), section.right.vector())
    stations.push(Station { left, right, direction: leaving, along, span })
  }

  stations
}

// Adds a station where each corner's pinch ends. Without these, a piece would taper toward a narrow
// corner over the whole of its length.
pub fn with_pinch_ends(stations: [Station]) -> List<Station> {
  var all: List<Station> = [stations[0]]
  for index in 1..stations.size {
    (from, to) = (stations[index - 1], stations[index])
    if to.along - from.along > corner_reach {
      reach = min(corner_reach, (to.along - from.along) / 3)
      all.append([from.along + reach, to.along - reach].filter_map(at => unpinched(from, to, at)))
    }

    all.push(to)
  }

  all
}

// Returns a station that has the path's full width, if the taper between two others would lose
// more of it than rounding does.
fn unpinched(from: Station, to: Station, along: Millimeters) -> Station? {
  part = F64(along - from.along) / F64(to.along - from.along)
  (left, right) = (from.left.mix(to.left, part), from.right.mix(to.right, part))
  tapered = span_between(from, to, along)
  lost = to_millimeters(from.direction.cross(left - right)) - tapered.width()
  if lost <= 2 { return none }
  Station { left, right, direction: from.direction, along, span: tapered.widened(lost.ceil_div(2)) }
}

// Returns the direction of travel from each section to the next. Riders go square to the sections
// unless both edges lean the same way, so a bay on one side doesn't pull them toward it.
fn travel_directions(outline: [Section]) -> List<Vector> fails BadOutline {
  var squares = List<Vector>(), leans = List<Lean>()
  for index in 0..outline.size - 1 {
    (square, found) = square_and_lean(outline[index], outline[index + 1])
      else fail BadOutline { section: index }
    squares.push(square)
    leans.push(found)
  }

  directions = List.filled_by(squares.size, index => {
    angle = lean.followed(leans, index)
    squares[index].rotate(vec2(angle.cos(), angle.sin()))
  })

  straight_through_flares(directions, outline)
}

// Where a straight path only widens or narrows, riders keep their direction, however the sections
// there are slanted.
fn straight_through_flares(take directions: List<Vector>, outline: [Section]) -> List<Vector> {
  var before: Size? = none
  for index in 0..directions.size {
    (left, right) = edges(outline[index], outline[index + 1])
    if angle_from(left, right).abs() > 0.01 { continue }

    direction = directions[index]
    if before is some(start) and angle_from(directions[start], direction).abs() < 0.001 {
      for flare in start + 1..index {
        (flare_left, flare_right) = edges(outline[flare], outline[flare + 1])
        is_between = direction.cross(flare_left) * direction.cross(flare_right) <= 1e-6
        across = [outline[flare].across(), outline[flare + 1].across()]
        leads_on = direction.dot(flare_left + flare_right) > 0.01
          and across.all(line => direction.cross(line) > 0.0)
        if is_between and leads_on { directions[flare] = direction }
      }
    }

    before = index
  }

  directions
}

// Returns the left edge and the right edge from one section to the next.
fn edges(from: Section, to: Section) -> (Vector, Vector) {
  (to.left.vector() - from.left.vector(), to.right.vector() - from.right.vector())
}

// Returns the direction that's square to two sections and how the edges lean from it, or none if
// they don't lead forward.
fn square_and_lean(from: Section, to: Section) -> (Vector, Lean)? {
  (left, right) = edges(from, to)
  for edge in [left, right] {
    if edge.cross(from.across()) <= 0.0 or edge.cross(to.across()) <= 0.0 { return none }
  }

  across = try (from.across() + to.across()).normalize()
  square = vec2(across.y, -across.x)
  (left_angle, right_angle) = (angle_from(square, left), angle_from(square, right))
  (angle, edge) = if left_angle.abs() < right_angle.abs() {
    (left_angle, left)
  } else {
    (right_angle, right)
  }

  (
    square,
    Lean {
      angle: if left_angle * right_angle > 0.0 { angle } else { 0.0 },
      length: edge.length(),
      width: min(from.across().length(), to.across().length()),
    },
  )
}
