// The junctions and the judges that several of the other files here use.

import math { pi }
import ../junction { CyclePath, Frame, Junction, Position, bike_size }
import ../src/network { Branch, Join }
import ../src/rider { RiderId }
import ../src/route { MissedGreen }
import ../src/samples { along_axis, between, eastward, quarter_turn, section }
import ../src/signal { Cycle, Green, Signal }
import ../src/units { Tenths }

pub fn is_near(a: F64, b: F64) -> Bool { (a - b).abs() < 0.002 }

// The times are in tenths of a second, from the start of the cycle.
pub fn green_between(start: Tenths, end: Tenths) -> List<Green> {
  [Green { start, duration: end - start }]
}

pub fn signal_at(stop_line: Size, start: Tenths, end: Tenths, cycle: Cycle = 600) -> Signal {
  Signal { stop_line, cycle, greens: green_between(start, end) }
}

// A path with a stop line at x = 40, whose light turns green halfway through each minute.
pub fn signaled(width: F64, green: Tenths) -> CyclePath {
  outline = eastward([(0.0, 0.0, width), (40.0, 0.0, width), (60.0, 0.0, width)])
  CyclePath { outline, signals: [signal_at(1, 300, 300 + green)] }
}

pub fn widening(narrow: F64, wide: F64) -> Junction {
  outline =
    eastward([(0.0, 0.0, narrow), (50.0, 0.0, narrow), (51.0, 0.0, wide), (2000.0, 0.0, wide)])
  Junction.new([CyclePath { outline }])
}

pub fn path_between(from: (F64, F64), to: (F64, F64), priority: Int = 0) -> CyclePath {
  CyclePath { outline: between(from, to), priority }
}

// Half of a bike's extent in some direction.
pub fn half_extent(seen: Position, direction: F64) -> F64 {
  (length, width) = bike_size(seen.bike)
  angle = seen.heading - direction
  (length * angle.cos().abs() + width * angle.sin().abs()) / 2.0
}

// How far two bikes are into each other, which is negative if they're apart.
pub fn overlap(a: Position, b: Position) -> F64 {
  var least = F64.infinity()
  for direction in [a.heading, a.heading + pi / 2.0, b.heading, b.heading + pi / 2.0] {
    apart = (a.x - b.x) * direction.cos() + (a.y - b.y) * direction.sin()
    least = min(least, half_extent(a, direction) + half_extent(b, direction) - apart.abs())
  }

  least
}

// Takes one step, in which no two bikes may overlap by more than some distance.
pub fn checked_step(edit junction: Junction, most_overlap: F64 = 0.1) -> Frame {
  frame = junction.advance(1)
  for index, seen in frame.positions {
    for other in frame.positions[..index] {
      if (seen.x - other.x).abs() < 3.0 { expect overlap(seen, other) <= most_overlap }
    }
  }

  frame
}

// Runs until everyone has finished, and returns the paths of those who had to slow down.
pub fn ride_out(edit junction: Junction, most_overlap: F64 = 0.0) -> List<Size> {
  var slowed = List<Size>()
  while junction.path_totals().any(totals => totals.outside + totals.riding > 0) {
    frame = checked_step(edit junction, most_overlap)
    expect frame.time < 2400
    for seen in frame.positions {
      if seen.speed < 5.0 { slowed.push_unique(seen.path) }
    }
  }

  slowed
}

// Path 0 runs east, and path 1 turns south off it at x = 2. This is how wide path 1 ends.
pub fn fork_paths(width: F64 = 2.0) -> List<CyclePath> {
  end = section(7.0 + width / 2.0, -45.0, 7.0 - width / 2.0, -45.0)
  [
    CyclePath { outline: along_axis([-80.0, 0.0, 2.0, 50.0]) },
    CyclePath { outline: quarter_turn(:right, (2.0, -5.0), 4.0) + [end] },
  ]
}

pub fn fork_branch(share: F64 = 0.5) -> Branch { Branch { path: 1, off: 0, section: 2, share } }

pub fn fork(paths: [CyclePath], share: F64 = 0.5) -> Junction {
  Junction.with_links(paths, [fork_branch(share)], [], 1)
}

pub fn with_light(take paths: List<CyclePath>, path: Size, light: Signal) -> List<CyclePath> {
  paths[path].signals.push(light)
  paths
}

// For each path, how many turned onto it, turned off it and finished on it.
pub fn turns(junction: Junction) -> List<(Size, Size, Size)> {
  junction.path_totals().map(totals => (totals.turned_on, totals.turned_off, totals.finished))
}

// Path 2 turns off a track that runs north, and into the waiting area of path 0.
pub fn turn_into_waiting_area() -> Junction {
  paths: List<CyclePath> = [
    CyclePath { outline: along_axis([-80.0, 5.0, 12.0, 60.0]) },
    CyclePath { outline: [-60.0, -4.0, 60.0].map(y => section(0.0, y, 2.0, y)), priority: 1 },
    CyclePath { outline: quarter_turn(:right, (5.0, -4.0), 3.0, heading: 90) },
  ]
  Junction.with_links(
    with_light(paths, 0, signal_at(2, 450, 600)),
    [Branch { path: 2, off: 1, section: 1, share: 0.5 }],
    [Join { path: 2, onto: 0, section: 1 }],
  )
}

pub fn missed_by(riders: [RiderId], path: Size, time: Tenths) -> List<MissedGreen> {
  riders.map(rider => MissedGreen { rider, path, signal: 0, time })
}

// A fork 20 m from the start, with a light 7 m along the branch that's green for too short a time
// to use.
pub fn short_fork() -> List<CyclePath> {
  var paths = with_light(fork_paths(), 1, signal_at(6, 599, 600))
  paths[0].outline = along_axis([-18.0, 0.0, 2.0, 12.0, 50.0])
  paths
}
