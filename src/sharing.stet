// Works out how the riders of two routes have to do with each other. Where the routes run together,
// they're one crowd. From where they part until they're clear of each other, they follow one
// another. Anywhere else that they overlap, including where they join, they take turns.

import ./crossing { Crossing, Stretch }
import ./itinerary { Itinerary, part_on }
import ./piece { Piece }
import ./pose
import ./rider { Bike, Rider }
import ./sides { Arm, Sides }
import ./units { Millimeters }

// Overlaps that are this near each other are taken as one, as linked sections needn't match
// exactly.
pub const slack = 250

// The ground where routes part is measured in slices of this length.
const slice = 50

// Nobody can take turns between two places that are this near along their way, since one bike could
// be on both.
const too_near = Bike.cargo.length + 500

// Ground that a route has in common with another, measured along the first. A place on the other
// is `offset` farther along the first, and `aside` farther to the left.
pub data Run {
  start: Millimeters,
  end: Millimeters,
  offset: Millimeters,
  aside: Millimeters,
  // This is none if the routes end together.
  fork: Fork? = none,
}

// Whether both routes begin with this run, so that their riders come on at the same place.
pub fn Run.is_from_start(self) -> Bool { @start < 0 }

// Whether a rider of the other route is on this run, or has yet to get clear of its fork.
pub fn Run.is_used_by(self, rider: Rider) -> Bool {
  @start <= rider.front and rider.rear() <= (@fork?.other_exit else @end)
}

// Where two routes part, as the riders of one see it. The other is measured as if it went the same
// way.
pub data Fork {
  at: Millimeters,
  // How far a rear wheel has to go to be clear of the other route, on each of the two.
  own_exit: Millimeters,
  other_exit: Millimeters,
  // How far a front wheel has to stay behind a rear wheel on the other route, on whatever lines.
  lag: Millimeters,
  // This is none if riders have to follow one another, whichever side they're on.
  sides: Sides? = none,
}

// Where a piece of one route overlaps a piece of another, with each one's passage there.
type Overlap { passages: (Size, Size), own: Stretch, other: Stretch }

// Returns the ground that a route has in common with another, in order.
pub fn runs(own: Itinerary, other: Itinerary, crossings: [Crossing]) -> List<Run> {
  found = overlaps(own, other, crossings)
  common_legs(own, other).map(run => Run { ..run, fork: fork_after(run, own, other, found) })
}

// Returns each pair of passages at which the riders of two routes take turns. The two may be the
// same route, if it comes round and crosses a path that it was on before.
pub fn conflicts(own: Itinerary, other: Itinerary, crossings: [Crossing]) -> List<(Size, Size)> {
  var found = overlaps(own, other, crossings)
  for run in common_legs(own, other) {
    exits = exits_after(run, found)
    found.retain(overlap => {
      (own_way, other_way) = (own.passages[overlap.passages.0], other.passages[overlap.passages.1])
      is_too_near = overlap.is_along(run)
        and gap_between(own_way.stretch, other_way.stretch.shifted(run.offset)) < too_near
      not is_too_near and not overlap.is_in_fork(run, exits)
    })
  }

  Set.of(found.map(overlap => overlap.passages)).keys()
}

fn common_legs(own: Itinerary, other: Itinerary) -> List<Run> {
  var found = List<Run>()
  for leg in own.legs {
    for theirs in other.legs {
      offset = leg.offset - theirs.offset
      (start, end) = (max(leg.start, theirs.start + offset), min(leg.end, theirs.end + offset))
      if leg.path != theirs.path or start > end { continue }
      if edit found.last() is some(last) and last.end == start and last.offset == offset {
        last.end = end
      } else {
        found.push(Run { start, end, offset, aside: leg.aside - theirs.aside })
      }
    }
  }

  found
}

fn overlaps(own: Itinerary, other: Itinerary, crossings: [Crossing]) -> List<Overlap> {
  var found = List<Overlap>()
  for i, a in own.passages {
    for j, b in other.passages {
      if a.crossing != b.crossing or a.leg.path == b.leg.path { continue }
      for part in crossings[a.crossing].parts {
        if part_on(a.leg, part) is some(on_own) and part_on(b.leg, part) is some(on_other) {
          found.push(Overlap { passages: (i, j), own: on_own, other: on_other })
        }
      }
    }
  }

  found
}

fn gap_between(a: Stretch, b: Stretch) -> Millimeters { max(a.entry - b.exit, b.entry - a.exit) }

// Whether both routes come to this by way of a run, and no later than just after it.
fn Overlap.is_along(self, run: Run) -> Bool {
  [@own, @other.shifted(run.offset)].all(
    side => run.start < side.exit and side.entry <= run.end + slack
  )
}

// Whether this is after a run, and begins before either route has reached its exit.
fn Overlap.is_in_fork(self, run: Run, exits: (Millimeters, Millimeters)) -> Bool {
  other = @other.shifted(run.offset)
  min(@own.exit, other.exit) > run.end
    and @own.entry <= exits.0 + slack
    and other.entry <= exits.1 + slack
}

// Returns how far each route goes after a run before the two stop overlapping.
fn exits_after(run: Run, found: [Overlap]) -> (Millimeters, Millimeters) {
  var exits = (run.end, run.end)
  loop {
    before = exits
    for overlap in found {
      if overlap.is_in_fork(run, exits) {
        exits = (max(exits.0, overlap.own.exit), max(exits.1, overlap.other.exit + run.offset))
      }
    }

    if exits == before { return exits }
  }
}

fn fork_after(run: Run, own: Itinerary, other: Itinerary, found: [Overlap]) -> Fork? {
  if run.end > own.course.length() { return none }

  (own_exit, other_exit) = exits_after(run, found)
  ground = piece.all_of(own.course, none, :cargo)
    .filter(piece => piece.end() > run.end and piece.start() < own_exit)
  var lag = 0
  for start in run.end - run.offset..other_exit - run.offset by slice {
    theirs = Piece.slice(other.course, start, start + slice)
    entry = ground.filter_map(piece => crossing.first_overlap(piece, theirs)).min() else continue
    rear = pose.clear_of(start, other.course) + run.offset
    lag = max(lag, rear - pose.short_of(entry, own.course))
  }

  arm = Arm { course: own.course, at: run.end, exit: pose.clear_of(own_exit, own.course) }
  other_arm = Arm {
    course: other.course,
    at: run.end - run.offset,
    exit: pose.clear_of(other_exit - run.offset, other.course),
  }

  Fork {
    at: run.end,
    own_exit: arm.exit,
    other_exit: other_arm.exit + run.offset,
    lag,
    sides: Sides.survey(arm, other_arm, run.aside),
  }
}
