// Decides who may enter each crossing. Only the riders of one path hold a crossing at a time.

import ./crossing { Crossing, Stretch }
import ./gate { Access, Gate }
import ./pose { Pose }
import ./rider { Bike, Rider, RiderId }
import ./route { Route }
import ./signal
import ./units { Tenths }

// Riders who stand this near a crossing are waiting to get over it.
const near_crossing = 10_000

// About this many of those who are outside a path would fit in that distance.
const near_outside = 5

// If two paths meet at less than this, in radians, neither comes from the right. The first of them
// then goes first, and rounding doesn't decide it.
const least_angle = 0.01

// One path's side of a crossing.
type Approach { crossing: Size, own: Stretch, other: Stretch, gives_way: Bool }

pub type RightOfWay {
  pub readonly crossings: List<Crossing>,
  // For each path, in the order that its riders come to them.
  approaches: List<List<Approach>>,
  // For each crossing, whether the path that has priority is letting the other through.
  is_waived: List<Bool>,
  // For each crossing, the last of the riders outside whom that is for.
  last_let_on: List<RiderId>,
}

pub fn RightOfWay.new(crossings: [Crossing], routes: [Route], priorities: [Int]) -> RightOfWay {
  var approaches = List.filled(routes.size, List<Approach>())
  for index, found in crossings {
    (first, second) = (found.first, found.second)
    gives_way = first_gives_way(found, routes, priorities)
    approaches[first.path].push(Approach { crossing: index, own: first, other: second, gives_way })
    approaches[second.path].push(Approach {
      crossing: index,
      own: second,
      other: first,
      gives_way: not gives_way,
    })
  }

  for edit list in approaches { list.sort_by(approach => approach.own.entry) }
  RightOfWay {
    crossings,
    approaches,
    is_waived: List.filled(crossings.size, false),
    last_let_on: List.filled(crossings.size, 0),
  }
}

// Between equals, the Dutch rule applies: those who come from the right go first.
fn first_gives_way(found: Crossing, routes: [Route], priorities: [Int]) -> Bool {
  (first, second) = (found.first, found.second)
  if priorities[first.path] != priorities[second.path] {
    return priorities[first.path] < priorities[second.path]
  }

  (heading_onto(second, routes) - heading_onto(first, routes)).sin() > least_angle
}

// Returns the heading of a bike that has just come onto a crossing. Farther on, paths that join
// would be parallel.
fn heading_onto(stretch: Stretch, routes: [Route]) -> F64 {
  course = routes[stretch.path].traffic.course
  bike = Bike.cargo
  right = course.room(stretch.entry, stretch.entry).middle() - bike.width / 2
  Pose.new(bike, stretch.entry + bike.length, right, course).heading
}

// A queue that stands across another path gives up its priority until those it held up are moving.
// Otherwise, one that never cleared would shut that path for good.
pub fn RightOfWay.update_waivers(edit self, routes: [Route]) {
  for approaches in @approaches {
    for approach in approaches {
      if not approach.gives_way { continue }
      (own, other) = (approach.own, approach.other)
      var is_held_up = routes[own.path].traffic.riders.any(
        rider => not rider.is_rolling() and 0 <= own.entry - rider.front < near_crossing
      )
      is_blocked = routes[other.path].traffic.riders.any(
        rider => rider.speed == 0 and gate.holds(rider, other)
      )
      if routes[own.path].has_rider_outside(own) {
        outside = routes[own.path].backlog
        edit last = @last_let_on[approach.crossing]
        if is_blocked { last = outside[min(outside.size, near_outside) - 1].id }
        is_held_up = is_held_up or outside[0].id <= last
      }

      @is_waived[approach.crossing] = is_held_up and (is_blocked or @is_waived[approach.crossing])
    }
  }
}

// Returns a path's gates. They stay true until the riders of another path move.
pub fn RightOfWay.gates(self, path: Size, routes: [Route], now: Tenths) -> List<Gate> {
  var holders = @crossings.map(found => holder(found, routes)), gates = List<Gate>()

  // Every gate that opens may be entered in this step, so each is judged as if those beyond it
  // were.
  for _, approach in reverse @approaches[path] {
    held_by = holders[approach.crossing]
    holders[approach.crossing] = held_by else path
    is_available = if held_by is none {
      not @could_gridlock(path, holders)
    } else {
      held_by == path
    }

    if not is_available { holders[approach.crossing] = held_by }

    gives_way = approach.gives_way != @is_waived[approach.crossing]
    other = approach.other
    access: Access = if not is_available {
      :closed
    } else if not gives_way {
      :open
    } else if routes[other.path].has_rider_outside(other)
        and (held_by == path or @is_start_being_cleared(other.path, routes)) {
      :closed
    } else {
      gap_in(routes[other.path], other, held_by == path, now)
    }

    gates.push(Gate { stretch: approach.own, gives_way, access })
  }

  gates.reversed()
}

// Whether a rider who's outside is waiting for someone to ride off a crossing that they have
// priority at. They need all of those at their start at once, so the others are kept free
// meanwhile.
fn RightOfWay.is_start_being_cleared(self, path: Size, routes: [Route]) -> Bool {
  @approaches[path].any(approach => {
    approach.gives_way == @is_waived[approach.crossing]
      and routes[path].has_rider_outside(approach.own)
      and routes[approach.other.path].traffic.riders.any(
        rider => rider.speed > 0 and gate.holds(rider, approach.other)
      )
  })
}

// Whether the riders of a crossing's two paths are on it together.
pub spec fn is_shared(found: Crossing, routes: [Route]) -> Bool {
  is_in_use(found.first, routes) and is_in_use(found.second, routes)
}

spec fn is_in_use(stretch: Stretch, routes: [Route]) -> Bool {
  stretch.path < routes.size and routes[stretch.path].is_on(stretch)
}

// Returns the parts of a path that other paths' riders are crossing.
pub fn RightOfWay.taken_from(self, path: Size, routes: [Route]) -> List<Stretch> {
  claim every found in @crossings {
    if found.first.path == path and is_in_use(found.second, routes) { result.has(found.first) }
  }

  claim every found in @crossings {
    if found.second.path == path and is_in_use(found.first, routes) { result.has(found.second) }
  }

  @crossings.filter_map(found => {
    (own, other) = if found.first.path == path {
      (found.first, found.second)
    } else {
      (found.second, found.first)
    }

    if own.path == path and other.is_used_by(routes[other.path].traffic.riders) {
      own
    } else {
      none
    }
  })
}

fn holder(found: Crossing, routes: [Route]) -> Size? {
  for stretch in [found.first, found.second] {
    if routes[stretch.path].traffic.riders.any(rider => gate.holds(rider, stretch)) {
      return stretch.path
    }
  }

  none
}

// A path that holds a crossing may be unable to clear it until it gets each one beyond. If that
// leads in a ring back to the same path, the queues could lock for good.
fn RightOfWay.could_gridlock(self, path: Size, holders: [Size?]) -> Bool {
  var seen = Set<Size>(), pending: List<Size> = [path]
  while pending.pop() is some(waiter) {
    approaches = @approaches[waiter]
    first_held =
      approaches.find_where(approach => holders[approach.crossing] == waiter) else continue
    for approach in approaches[first_held..] {
      awaited = holders[approach.crossing] else continue
      if awaited == waiter or seen.has(awaited) { continue }
      if awaited == path { return true }
      seen.add(awaited)
      pending.push(awaited)
    }
  }

  false
}

// Returns how long the riders who have priority leave a crossing free.
fn gap_in(route: Route, stretch: Stretch, is_kept_from_them: Bool, now: Tenths) -> Access {
  coming = route.traffic.riders.filter(rider => is_coming(rider, route, stretch, now))

  // Someone who stands at a free crossing has another reason to, and needn't be waited for.
  if is_kept_from_them and coming.any(rider => stretch.entry - rider.front < 1000) {
    return :closed
  }

  times = coming
    .filter(rider => rider.speed > 0)
    .map(rider => (stretch.entry - gate.reach(rider)) / rider.speed)
  if times.min() is some(time) { :free_for(time) } else { :open }
}

fn is_coming(rider: Rider, route: Route, stretch: Stretch, now: Tenths) -> Bool {
  if gate.reach(rider) > stretch.entry { return false }
  stop = signal.next_stop(route.lights, rider, now) else return true
  stop > stretch.entry
}
