// Decides who may enter each crossing. Only the riders of one of its paths hold it at a time,
// unless they're following one another through a fork.

part admission, clearing, gridlock

import ./company
import ./course { Course }
import ./crossing { Crossing, Stretch }
import ./gate { Access, Gate }
import ./itinerary { Itinerary, Layout }
import ./neighbors { Lead, Neighbors }
import ./pose { Pose }
import ./queue { near_queue }
import ./rider { Bike, Rider, RiderId }
import ./route { Route }
import ./seams
import ./signal
import ./units { Millimeters, Tenths }

// Riders who stand this near a crossing are waiting to get over it.
const near_crossing = 10_000

// One who is this near is next to go.
const at_crossing = 1000

// About this many of those who are outside a path would fit in the first of those distances.
const near_outside = 5

// If two paths meet at less than this, in radians, neither comes from the right. The first of them
// then goes first, and rounding doesn't decide it.
const least_angle = 0.01

// A route's way over a whole crossing, which is several of its passages if links have cut that up.
// Its riders have to take turns with those of its rivals.
type Approach { crossing: Size, own: Stretch, gives_way: Bool, rivals: List<Side> = [] }

// Names one of a route's approaches.
pub data Side { route: Size, approach: Size }

// Two routes, and the stretches of them that their riders mustn't be on together.
pub data Conflict { routes: (Size, Size), first: Stretch, second: Stretch }

pub type RightOfWay {
  pub readonly conflicts: List<Conflict> = [],
  // For each route, in the order that its riders come to them.
  approaches: List<List<Approach>> = [],
  // For each route, which of those each passage of its itinerary is part of.
  parts: List<List<Size>> = [],
  // For each route, how its riders are let onto crossings.
  policies: List<Policy> = [],
  // For each crossing, the path that gives way.
  yielding: List<Size>,
  // For each crossing, the one that stands for the whole, if links have cut it up.
  wholes: List<Size>,
  // For each crossing, whether the path that has priority is letting the other through.
  is_waived: List<Bool>,
  // For each crossing, the last of the riders outside whom that is for.
  last_let_on: List<RiderId>,
}

pub fn RightOfWay.new(layout: Layout, priorities: [Int]) -> RightOfWay {
  yielding = layout.crossings_to_heed.map(found => {
    if first_gives_way(found, layout.courses, priorities) {
      found.first.path
    } else {
      found.second.path
    }
  })

  wholes = seams.mend(layout, yielding)
  RightOfWay {
    yielding,
    wholes,
    is_waived: List.filled(layout.crossings_to_heed.size, false),
    last_let_on: List.filled(layout.crossings_to_heed.size, 0),
  }
}

// Between equals, the Dutch rule applies: those who come from the right go first.
fn first_gives_way(found: Crossing, courses: [Course], priorities: [Int]) -> Bool {
  (first, second) = (found.first, found.second)
  if priorities[first.path] != priorities[second.path] {
    return priorities[first.path] < priorities[second.path]
  }

  (heading_onto(second, courses) - heading_onto(first, courses)).sin() > least_angle
}

// Returns the heading of a bike that has just come onto a crossing. Farther on, paths that join
// would be parallel.
fn heading_onto(stretch: Stretch, courses: [Course]) -> F64 {
  course = courses[stretch.path]
  bike = Bike.cargo
  right = course.middle_at(stretch.entry) - bike.width / 2
  Pose.new(bike, stretch.entry + bike.length, right, course).heading
}

pub fn RightOfWay.add_route(edit self, itinerary: Itinerary) {
  var approaches = List<Approach>(), parts = List<Size>()
  for passage in itinerary.passages {
    (crossing, own) = (@wholes[passage.crossing], passage.stretch)
    gives_way = @yielding[passage.crossing] == own.path
    begun = approaches.find_where(
      each => each.crossing == crossing and each.gives_way == gives_way and each.own.touches(own)
    )
    parts.push(begun else approaches.size)
    if begun is some(at) {
      approaches[at].own = approaches[at].own.hull(own)
    } else {
      approaches.push(Approach { crossing, own, gives_way })
    }
  }

  @approaches.push(approaches)
  @parts.push(parts)
  @policies.push(policy_for(itinerary))
}

// Returns the side that has one of the passages in a route's itinerary.
pub fn RightOfWay.side(self, route: Size, passage: Size) -> Side {
  claim result.route == route

  Side { route, approach: @parts[route][passage] }
}

// Has the riders of two approaches take turns from now on.
pub fn RightOfWay.add_conflict(edit self, a: Side, b: Side) {
  if @at(a).rivals.has(b) { return }
  @approaches[a.route][a.approach].rivals.push(b)
  @approaches[b.route][b.approach].rivals.push(a)
  @conflicts.push(Conflict { routes: (a.route, b.route), first: @at(a).own, second: @at(b).own })
}

fn RightOfWay.at(self, side: Side) -> read Approach { @approaches[side.route][side.approach] }

// Whether anyone who holds an approach is of some kind.
fn RightOfWay.is_held_by(self, side: Side, routes: [Route], kind: fn(Rider) -> Bool) -> Bool {
  stretch = @at(side).own
  routes[side.route].traffic.riders.any(rider => kind(rider) and gate.holds(rider, stretch))
}

// A queue that stands across another path gives up its priority until those it held up are moving.
// Otherwise, one that never cleared would shut that path for good.
pub fn RightOfWay.update_waivers(edit self, routes: [Route]) {
  var is_held_up = List.filled(@is_waived.size, false), had_turn = List<Size>()
  for route_index, route in routes {
    for index, approach in @approaches[route_index] {
      if not approach.gives_way or route.is_idle() or approach.rivals.is_empty() { continue }
      (crossing, own) = (approach.crossing, approach.own)
      is_blocked =
        approach.rivals.any(rival => @is_held_by(rival, routes, rider => rider.speed == 0))
      if is_blocked { @is_waived[crossing] = true }
      if route.traffic.riders.any(
        rider => not rider.is_rolling() and 0 <= own.entry - rider.front < near_crossing
      ) {
        is_held_up[crossing] = true
      }

      // Where two queues meet, neither may ever get moving, so they take turns.
      if @is_held_by(
        Side { route: route_index, approach: index },
        routes,
        rider => rider.speed == 0,
      ) {
        had_turn.push(crossing)
      }

      if route.has_rider_outside(own) {
        outside = route.backlog
        edit last = @last_let_on[crossing]
        if is_blocked {
          last = max(last, outside[min(outside.size, near_outside) - 1].id)
        }

        if outside[0].id <= last { is_held_up[crossing] = true }
      }
    }
  }

  for crossing, has_reason in is_held_up {
    if not has_reason or had_turn.has(crossing) { @is_waived[crossing] = false }
  }
}

// Returns the gate of an approach. Even if it's free, those who give way still have to find a gap.
fn RightOfWay.gate_at(
  self,
  side: Side,
  is_free: Bool,
  held: Set<Side>,
  routes: [Route],
  neighbors: Neighbors,
  now: Tenths,
) -> Gate {
  approach = @at(side)
  gives_way = approach.gives_way != @is_waived[approach.crossing]
  var access: Access = if is_free { :open } else { :closed }
  if is_free and gives_way {
    for rival in approach.rivals {
      access = access.and_also(@access_past(rival, side, held, routes, neighbors, now))
    }
  }

  Gate { stretch: approach.own, gives_way, access }
}

// Returns what the riders of an approach that has priority leave to those of one that gives way.
fn RightOfWay.access_past(
  self,
  side: Side,
  yielder: Side,
  held: Set<Side>,
  routes: [Route],
  neighbors: Neighbors,
  now: Tenths,
) -> Access {
  (route, approach) = (routes[side.route], @at(side))

  // Anyone else who's standing on the crossing may be unable to leave it until the yielder goes.
  is_kept_from_them = approach.rivals.any(
    rival => held.has(rival)
      and (rival == yielder or @is_held_by(rival, routes, rider => rider.speed > 0))
  )
  if is_kept_from_them and route.has_rider_outside(approach.own) { return :closed }
  if @is_being_cleared(side, yielder, routes, neighbors, now) { return :closed }

  gap_in(route, approach.own, is_kept_from_them, now)
}

// Whether riders of two routes that have to take turns are on their crossing together.
pub spec fn is_shared(conflict: Conflict, routes: [Route]) -> Bool {
  conflict.routes.0 != conflict.routes.1
    and is_in_use(conflict.routes.0, conflict.first, routes)
    and is_in_use(conflict.routes.1, conflict.second, routes)
}

spec fn is_in_use(route: Size, stretch: Stretch, routes: [Route]) -> Bool {
  route < routes.size and routes[route].is_on(stretch)
}

// Returns the parts of a route that others are crossing.
pub fn RightOfWay.taken_from(self, route: Size, routes: [Route]) -> List<Stretch> {
  claim every found in @conflicts {
    if found.routes.0 == route and is_in_use(found.routes.1, found.second, routes) {
      result.has(found.first)
    }
  }

  claim every found in @conflicts {
    if found.routes.1 == route and is_in_use(found.routes.0, found.first, routes) {
      result.has(found.second)
    }
  }

  var taken = List<Stretch>()
  for found in @conflicts {
    (first, second) = found.routes
    if first == route and found.second.is_used_by(routes[second].traffic.riders) {
      taken.push(found.first)
    }

    if second == route and found.first.is_used_by(routes[first].traffic.riders) {
      taken.push(found.second)
    }
  }

  taken
}

// If the riders of both paths are too near a crossing to stop, it goes to the one that's listed
// first.
fn RightOfWay.held_sides(self, routes: [Route]) -> Set<Side> {
  var held = Set<Side>()
  for route, approaches in @approaches {
    if routes[route].is_idle() { continue }
    for index, approach in approaches {
      side = Side { route, approach: index }
      if approach.rivals.is_empty() or not @is_held_by(side, routes, _ => true) { continue }
      is_lost = approach.rivals.any(
        rival => @at(rival).own.path < approach.own.path and @is_held_by(rival, routes, _ => true)
      )
      if not is_lost { held.add(side) }
    }
  }

  held
}

// Returns how long the riders who have priority leave a crossing free.
fn gap_in(route: Route, stretch: Stretch, is_kept_from_them: Bool, now: Tenths) -> Access {
  coming = route.traffic.riders.filter(rider => is_coming(rider, route, stretch, now))

  // Someone who stands at a free crossing has another reason to, and needn't be waited for.
  if is_kept_from_them and coming.any(rider => stretch.entry - rider.front < at_crossing) {
    return :closed
  }

  times = coming
    .filter(rider => rider.speed > 0)
    .map(rider => (stretch.entry - gate.reach(rider)) / rider.speed)
  if times.min() is some(time) { :free_for(time) } else { :open }
}

fn is_coming(rider: Rider, route: Route, stretch: Stretch, now: Tenths) -> Bool {
  if gate.reach(rider) > stretch.entry { return false }
  stop = signal.next_stop(route.lights, rider, now) else return true
  stop > stretch.entry
}
