// Simulates cyclists at a junction, without fixed lanes. The caller describes the paths, advances
// the time, and draws what comes back.

// This file has the public calls and what they promise. These parts have the work behind them.
part src/junction/checks
part src/junction/missed_greens
part src/junction/positions
part src/junction/routes
part src/junction/stepping
part src/junction/totals

import random
import ./src/blockage { Blockage, Watch }
import ./src/course { Course }
import ./src/demand { Arrival, Demand, Mix }
import ./src/itinerary { Itinerary, Layout }
import ./src/neighbors { Neighbors }
import ./src/network { Branch, Join, Network, Place }
import ./src/phases { Phases }
import ./src/plan { Section }
import ./src/pose { Pose }
import ./src/problem
import ./src/rider { Bike, Rider, RiderId }
import ./src/right_of_way { RightOfWay, is_shared }
import ./src/route { MissedGreen, Route }
import ./src/sharing
import ./src/signal { Cycle, Green, Signal }
import ./src/steering
import ./src/tailback { Tailbacks }
import ./src/units { Tenths }

// A one-way path. A two-way track is two of these, side by side.
pub data CyclePath {
  // Lines across the path, in the order that riders pass them. The edges run straight between them.
  outline: List<Section>,
  // These too are in the order that riders pass them.
  signals: List<Signal> = [],
  // Where two paths cross, the lower number gives way. Equals give way to the right.
  priority: Int = 0,
  mix: Mix = Mix {},
}

// Meters per second, from 7.2 to 45 km/h.
pub type CruisingSpeed = F64 where 2.0 <= it <= 12.5

pub type Problem = problem.Problem

pub data Position {
  rider: RiderId,
  path: Size,
  bike: Bike,
  // The middle of the bike on the caller's plan, in meters.
  x: F64,
  y: F64,
  // Radians, counterclockwise from east.
  heading: F64,
  // Meters per second.
  speed: F64,
  is_overtaking: Bool,
}

// How things stand after a call of `advance`.
pub data Frame {
  time: Tenths,
  positions: List<Position>,
  // For each path, whether each of its signals is green now.
  is_green: List<List<Bool>>,
  // Those that were missed during this call. No other call reports them. A green that new times cut
  // short is in the next call that simulates any time.
  missed_greens: List<MissedGreen>,
  // Those that ended during this call, and then those that still last.
  blockages: List<Blockage>,
}

// What has happened on one path since the start.
pub data PathTotals {
  // Riders who have arrived, and are waiting for room or for a crossing at the start of the
  // outline.
  outside: Size,
  riding: Size,
  // Those whose route ended on this path.
  finished: Size,
  // Those at this path's lights, wherever the riders were waiting.
  missed_greens: Size,
  // Riders who came onto this path from another, and who left it for another.
  turned_on: Size = 0,
  turned_off: Size = 0,
}

// A place where two paths overlap, and what has happened there since the start. A path takes in the
// ground that a bike covers as it comes onto the outline, and as it rides off.
pub data CrossingTotals {
  paths: (Size, Size),
  // The middle of the first path where it crosses, on the caller's plan.
  x: F64,
  y: F64,
  blockages: Size,
  // For how long it has been blocked, by either path or by both.
  blocked_time: Tenths,
}

pub type Junction {
  layout: Layout,
  // These have an entry for each path.
  signals: List<List<Signal>>,
  demands: List<Demand>,
  missed_greens: List<Size>,
  // Routes have their own random numbers, so that links don't change who arrives. Each mix has its
  // own too, so that adding a rider changes nobody else's route.
  mix_routes: List<random.Rng>,
  added_routes: random.Rng,
  // The links may allow millions of routes, so one with a branch is only opened for its first
  // rider.
  routes: List<Route> = [],
  neighbors: Neighbors = Neighbors.new(),
  tailbacks: Tailbacks = Tailbacks.new(),
  phases: Phases = Phases.new(),
  right_of_way: RightOfWay,
  watches: List<Watch>,
  now: Tenths = 0,
  next_rider: RiderId = 0,
  // Every green that has been missed since the start.
  missed: ProofOnly<List<MissedGreen>> = proof_only([]),
}
  // Each rider has been given one route, which keeps track of them from then on.
  claim every id in 0..@next_rider {
    any route in @routes { route.arrived.has(id) }
  }
  claim every route in @routes {
    every id in route.arrived { id < @next_rider }
  }
  claim @routes.sum(route => route.arrived.size) == @next_rider
  // The riders of every route go by each light's latest times.
  claim every route in @routes { goes_by(route, @signals) }
  // Riders who have to take turns are never on the same crossing.
  claim every found in @right_of_way.conflicts { not is_shared(found, @routes) }
  // No green is counted twice for the same rider, and each path's total has them all.
  claim every green: MissedGreen { @missed.count_of(green) <= 1 }
  claim every green in @missed { green.time <= @now and green.path < @missed_greens.size }
  claim every path, total in @missed_greens { total == @missed.count(green => green.path == path) }
  claim every green in @missed { green.time < @now or @phases.has_counted(green) }

spec fn goes_by(route: Route, signals: [List<Signal>]) -> Bool {
  every light in route.lights { signals.get(light.path)?.get(light.index) == light.signal }
}

// Begins with empty paths, at time 0. The same seed and mixes bring the same riders at the same
// times, whatever the layout.
export fn Junction.new(paths: [CyclePath], seed: Int = 0) -> Junction fails Problem {
  Junction.with_links(paths, [], [], seed)
}

// The same, for paths that branch off and join each other. The same seed and shares give each rider
// the same route, whatever the widths, lights and priorities.
export fn Junction.with_links(
  paths: [CyclePath],
  branches: [Branch],
  joins: [Join],
  seed: Int = 0,
) -> Junction fails Problem {
  layout = layout_of(paths, branches, joins)
  var junction = Junction {
    signals: paths.map(path => path.signals),
    demands: List.filled_by(paths.size, index => Demand.new(paths[index].mix, seed, index)),
    missed_greens: List.filled(paths.size, 0),
    mix_routes: List.filled_by(paths.size, index => random.stream(seed, -2 - index)),
    added_routes: random.stream(seed, -1),
    right_of_way: RightOfWay.new(layout, paths.map(path => path.priority)),
    watches: blockage.watches(layout.crossings_to_report),
    layout,
  }

  junction.open_plain_routes()
  junction
}

// Has one rider arrive at the start of a path now. Their route is left to the shares.
export fn Junction.add_rider(edit self, path: Size, bike: Bike, speed: CruisingSpeed) -> RiderId
    fails Problem {
  claim if fails { identical(self, old self) }
  claim if succeeds { @is_sent(result, path) }

  places = @drawn_route(path, [bike])
  @receive(@route_along(places), Arrival { bike, cruising: units.to_speed(speed) })
}

// The same, for a rider who takes just these branches, which are paths.
export fn Junction.add_rider_via(
  edit self,
  path: Size,
  branches: [Size],
  bike: Bike,
  speed: CruisingSpeed,
) -> RiderId fails Problem {
  claim if fails { identical(self, old self) }
  claim if succeeds { @is_sent(result, path) }

  places = @named_route(path, branches, [bike])
  @receive(@route_along(places), Arrival { bike, cruising: units.to_speed(speed) })
}

// Has two companions arrive at the start of a path now. The shares give them one route.
export fn Junction.add_companions(
  edit self,
  path: Size,
  first: Bike,
  second: Bike,
  speed: CruisingSpeed,
) -> (RiderId, RiderId) fails Problem {
  claim if fails { identical(self, old self) }
  claim if succeeds { @is_sent(result.0, path) and @is_sent(result.1, path) }

  places = @drawn_route(path, [first, second])
  cruising = units.to_speed(speed)
  @receive_pair(
    @route_along(places),
    Arrival { bike: first, cruising },
    Arrival { bike: second, cruising },
  )
}

// The same, for companions who take just these branches.
export fn Junction.add_companions_via(
  edit self,
  path: Size,
  branches: [Size],
  first: Bike,
  second: Bike,
  speed: CruisingSpeed,
) -> (RiderId, RiderId) fails Problem {
  claim if fails { identical(self, old self) }
  claim if succeeds { @is_sent(result.0, path) and @is_sent(result.1, path) }

  places = @named_route(path, branches, [first, second])
  cruising = units.to_speed(speed)
  @receive_pair(
    @route_along(places),
    Arrival { bike: first, cruising },
    Arrival { bike: second, cruising },
  )
}

// Gives one of a path's lights a new cycle and new greens, from now until it's given others. Their
// cycles count from time 0. With no greens, the light stays red.
export fn Junction.set_signal_times(
  edit self,
  path: Size,
  signal: Size,
  cycle: Cycle,
  greens: [Green],
) fails Problem {
  claim fails == ((old @signals).get(path)?.get(signal) is none)
  claim if fails { identical(self, old self) }

  // Only this light's times change, and its stop line stays where it is.
  claim if succeeds {
    own = (old @signals)[path]
    changed = Signal { stop_line: own[signal].stop_line, cycle, greens }
    @signals == (old @signals).with_item_at(path, own.with_item_at(signal, changed))
  }

  // The riders and totals carry on.
  claim identical(self, Junction { ..old self, signals: @signals, routes: @routes })
  claim @routes.size == (old @routes).size
    and every index, route in @routes { route.carries_on((old @routes)[index]) }

  if path >= @signals.size { fail :no_such_path(path) }
  if signal >= @signals[path].size { fail :no_such_signal(path, signal) }

  retimed = Signal { ..@signals[path][signal], cycle, greens }
  @signals[path][signal] = retimed
  for edit route in @routes { route.set_signal(path, signal, retimed) }
}

// Simulates some tenths of a second. One long call does just the same as many short ones.
export fn Junction.advance(edit self, tenths: Tenths) -> Frame {
  claim shows_everyone(result.positions, @routes)
  claim result.time == @now == old @now + tenths

  // Each light shows its latest times.
  claim result.is_green.size == @signals.size and every path, own in @signals {
    result.is_green[path].size == own.size
      and every index, signal in own { result.is_green[path][index] == signal.is_green(@now) }
  }

  // So the frames of a run, put together, have each missed green once.
  claim @missed == old @missed + result.missed_greens

  var missed_greens = List<MissedGreen>(), blockages = List<Blockage>()
  for _ in 0..tenths { missed_greens.append(@step(edit blockages)) }
  blockages.append(@watches.flat_map(watch => watch.lookouts.filter_map(each => each.current)))
  is_green = @signals.map(own => own.map(signal => signal.is_green(@now)))
  Frame { time: @now, positions: @positions(), is_green, missed_greens, blockages }
}

// Returns the totals for each path, in the order that the paths were given.
export fn Junction.path_totals(self) -> List<PathTotals> {
  claim result.sum(totals => totals.outside + totals.riding + totals.finished) == @next_rider
  claim result.size == @missed_greens.size
  claim every path, totals in result {
    totals.missed_greens == @missed.count(green => green.path == path)
  }

  var totals = @missed_greens.map(missed_greens => PathTotals {
    outside: 0,
    riding: 0,
    finished: 0,
    missed_greens,
  })

  for index, route in @routes {
    invariant riders_in(totals) == @routes[..index].sum(each => each.arrived.size)

    add_riders(route, edit totals)
  }

  totals
}

// Returns the crossings. A blockage names one by its position in this list.
export fn Junction.crossing_totals(self) -> List<CrossingTotals> {
  var totals = List<CrossingTotals>()
  for index, found in @layout.crossings_to_report {
    course = @layout.courses[found.first.path]
    along = found.first.middle()
    place = course.locate(along, course.middle_at(along))
    totals.push(CrossingTotals {
      paths: (found.first.path, found.second.path),
      x: place.x,
      y: place.y,
      blockages: @watches[index].lookouts.sum(each => each.blockages),
      blocked_time: @watches[index].blocked_time,
    })
  }

  totals
}

// Returns a bike's length and width in meters, for drawing it.
export fn bike_size(bike: Bike) -> (F64, F64) {
  (units.to_meters(bike.length), units.to_meters(bike.width))
}
