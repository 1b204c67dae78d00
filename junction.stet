// Simulates cyclists at a junction, without fixed lanes. The caller describes the paths, advances
// the time, and draws what comes back.

import ./src/blockage { Blockage, Watch }
import ./src/company { Company }
import ./src/course { Course, Section }
import ./src/crossing
import ./src/demand { Arrival, Demand, Mix }
import ./src/network { Network }
import ./src/pose { Pose }
import ./src/rider { Bike, Rider, RiderId }
import ./src/right_of_way { RightOfWay, is_shared }
import ./src/route { MissedGreen, Route }
import ./src/signal { Light, Signal }
import ./src/units { Tenths }

// A one-way path. A two-way track is two of these, side by side.
pub data CyclePath {
  // Lines across the path, in the order that riders pass them. The edges run straight between them.
  outline: List<Section>,
  // These too are in the order that riders pass them.
  signals: List<Signal> = [],
  // Where two paths cross, the lower number gives way. Equals give way to the right.
  priority: Int = 0,
  mix: Mix = Mix {},
}

// Meters per second, from 7.2 to 45 km/h.
pub type CruisingSpeed = F64 where 2.0 <= it <= 12.5

// Paths and their parts are named by their positions in the caller's lists.
pub type Problem =
  | bad_outline(path: Size, section: Size)
  | bad_stop_line(path: Size, signal: Size)
  | too_narrow(path: Size, bike: Bike)
  | no_such_path(Size)

Problem is Shown {
  fn text(self) -> Text {
    match self {
      :bad_outline(path, section) =>
        "path {path} has to lead forward from section {section}, with its left edge on the left"
      :bad_stop_line(path, index) =>
        "signal {index} of path {path} has to be at one of its sections, after earlier signals"
      :too_narrow(path, bike) => "path {path} is too narrow for {bike.name} bikes"
      :no_such_path(path) => "there's no path {path}"
    }
  }
}

pub data Position {
  rider: RiderId,
  path: Size,
  bike: Bike,
  // The middle of the bike on the caller's plan, in meters.
  x: F64,
  y: F64,
  // Radians, counterclockwise from east.
  heading: F64,
  // Meters per second.
  speed: F64,
  is_overtaking: Bool,
}

// How things stand after a call of `advance`.
pub data Frame {
  time: Tenths,
  positions: List<Position>,
  // For each path, whether each of its signals is green now.
  is_green: List<List<Bool>>,
  // Those that were missed during this call. No other call reports them.
  missed_greens: List<MissedGreen>,
  // Those that ended during this call, and then those that still last.
  blockages: List<Blockage>,
}

// What has happened on one path since the start.
pub data PathTotals {
  // Riders who have arrived, and are waiting for room or for a crossing at the start of the
  // outline.
  outside: Size,
  riding: Size,
  finished: Size,
  missed_greens: Size,
}

// A place where two paths overlap, and what has happened there since the start. A path takes in the
// ground that a bike covers as it comes onto the outline, and as it rides off.
pub data CrossingTotals {
  paths: (Size, Size),
  // The middle of the first path where it crosses, on the caller's plan.
  x: F64,
  y: F64,
  blockages: Size,
  blocked_time: Tenths,
}

pub type Junction {
  routes: List<Route>,
  demands: List<Demand>,
  right_of_way: RightOfWay,
  watches: List<Watch>,
  now: Tenths = 0,
  next_rider: RiderId = 0,
  // Every green that has been missed since the start.
  missed: ProofOnly<List<MissedGreen>> = proof_only([]),
}
  // Each rider has arrived at one path, which keeps track of them from then on.
  claim every id in 0..@next_rider {
    any route in @routes { route.arrived.has(id) }
  }
  claim every route in @routes {
    every id in route.arrived { id < @next_rider }
  }
  claim @routes.sum(route => route.arrived.size) == @next_rider
  // Riders of two paths are never on the same crossing.
  claim every found in @right_of_way.crossings { not is_shared(found, @routes) }
  // No green is counted twice for the same rider, and each path's total has them all.
  claim every green: MissedGreen { @missed.count_of(green) <= 1 }
  claim every green in @missed { green.time <= @now }
  claim every path, route in @routes {
    route.path == path and route.missed_greens == @missed.count(green => green.path == path)
  }

// Begins with empty paths, at time 0. The same seed and mixes bring the same riders at the same
// times, whatever the layout.
export fn Junction.new(paths: [CyclePath], seed: Int = 0) -> Junction fails Problem {
  var routes = List<Route>()
  for index, path in paths { routes.push(build_route(index, path)) }
  demands = List.filled_by(paths.size, index => Demand.new(paths[index].mix, seed, index))
  network = Network.new(paths.map(path => path.outline), [], []) catch _ {
    panic("there are no links")
  }

  crossings = crossing.find_all(routes.map(route => route.traffic.course), network)
  right_of_way = RightOfWay.new(crossings, routes, paths.map(path => path.priority))
  Junction { routes, demands, right_of_way, watches: blockage.watches(crossings) }
}

fn build_route(index: Size, path: CyclePath) -> Route fails Problem {
  claim if succeeds {
    result.path == index and result.arrived.size == 0 and result.missed_greens == 0
  }

  claim if succeeds { result.lights.map(light => light.signal) == path.signals }

  // Red lights and missed greens are judged at the very sections that the caller named.
  claim if succeeds {
    every light in result.lights {
      result.traffic.course.distance_to(light.signal.stop_line) == light.line
    }
  }

  course = Course.new(path.outline) catch e { fail :bad_outline(index, e.section) }
  var lights = List<Light>()
  for at, signal in path.signals {
    line = course.distance_to(signal.stop_line) else fail :bad_stop_line(index, at)
    var halt = max(pose.short_of(line, course), 0)
    if lights.last() is some(previous) {
      if previous.signal.stop_line >= signal.stop_line { fail :bad_stop_line(index, at) }

      // Riders need somewhere to wait between two lights.
      halt = max(halt, (previous.line + line).ceil_div(2))
    }

    lights.push(Light { line, halt, signal })
  }

  route = Route.new(index, course, lights)
  for bike in Bike.all {
    if path.mix.per_hour(bike) > 0.0 and not route.fits(bike) { fail :too_narrow(index, bike) }
  }

  route
}

// Has one rider arrive at the start of a path now.
export fn Junction.add_rider(edit self, path: Size, bike: Bike, speed: CruisingSpeed) -> RiderId
    fails Problem {
  claim if fails { identical(self, old self) }
  claim if succeeds { @routes[path].arrived.has(result) }

  @check_fit(path, bike)
  @receive(path, Arrival { bike, cruising: units.to_speed(speed) })
}

// Has two companions arrive at the start of a path now.
export fn Junction.add_companions(
  edit self,
  path: Size,
  first: Bike,
  second: Bike,
  speed: CruisingSpeed,
) -> (RiderId, RiderId) fails Problem {
  claim if fails { identical(self, old self) }
  claim if succeeds {
    @routes[path].arrived.has(result.0) and @routes[path].arrived.has(result.1)
  }

  @check_fit(path, first)
  @check_fit(path, second)
  cruising = units.to_speed(speed)
  @receive_pair(path, Arrival { bike: first, cruising }, Arrival { bike: second, cruising })
}

// Companions ride at the speed of the slower one.
fn Junction.receive_pair(
  edit self,
  path: Size,
  first: Arrival,
  second: Arrival,
) -> (RiderId, RiderId) {
  cruising = min(first.cruising, second.cruising)
  id = @receive(path, Arrival { ..first, cruising }, companion: @next_rider + 1)
  (id, @receive(path, Arrival { ..second, cruising }, companion: id))
}

fn Junction.receive(
  edit self,
  path: Size,
  arrival: Arrival,
  companion: RiderId? = none,
) -> RiderId {
  id = @next_rider
  @routes[path].add(Rider { id, bike: arrival.bike, cruising: arrival.cruising, companion })
  @next_rider += 1
  id
}

fn Junction.check_fit(self, path: Size, bike: Bike) fails Problem {
  route = @routes.get(path) else fail :no_such_path(path)
  if not route.fits(bike) { fail :too_narrow(path, bike) }
}

// Simulates some tenths of a second. One long call does just the same as many short ones.
export fn Junction.advance(edit self, tenths: Tenths) -> Frame {
  claim shows_everyone(result.positions, @routes)
  claim result.time == @now == old @now + tenths

  // So the frames of a run, put together, have each missed green once.
  claim @missed == old @missed + result.missed_greens

  var missed_greens = List<MissedGreen>(), blockages = List<Blockage>()
  for _ in 0..tenths { missed_greens.append(@step(edit blockages)) }
  blockages.append(@watches.filter_map(watch => watch.current))
  is_green = @routes.map(route => route.lights.map(light => light.signal.is_green(@now)))
  Frame { time: @now, positions: @positions(), is_green, missed_greens, blockages }
}

fn Junction.step(edit self, edit blockages: List<Blockage>) -> List<MissedGreen> {
  // Each green phase that a waiting rider fails to use is counted exactly once, as it ends.
  claim every green: MissedGreen {
    result.count_of(green) == if is_missed(green, @routes, old @now) { 1 } else { 0 }
  }

  claim @missed == old @missed + result
  claim @now == old @now + 1

  @receive_from_mixes()
  @right_of_way.update_waivers(@routes)
  missed = step_routes(edit @routes, @right_of_way, @now)
  @missed = proof_only(@missed + missed)
  @now += 1
  for edit watch in @watches {
    riders = @routes[watch.stretch.path].traffic.riders
    if watch.update(riders, @now) is some(ended) { blockages.push(ended) }
  }

  missed
}

fn Junction.receive_from_mixes(edit self) {
  for path in 0..@routes.size {
    match @demands[path].draw() {
      some(:alone(arrival)) => _ = @receive(path, arrival)
      some(:pair(first, second)) => _ = @receive_pair(path, first, second)
      none => {}
    }
  }
}

spec fn is_missed(green: MissedGreen, routes: [Route], now: Tenths) -> Bool {
  green.path < routes.size and routes[green.path].is_missed(green, now)
}

// The paths take turns, so that each sees which crossings the others have just taken.
fn step_routes(
  edit routes: List<Route>,
  right_of_way: RightOfWay,
  now: Tenths,
) -> List<MissedGreen> {
  proved require every path, route in routes { route.path == path }

  claim routes.size == (old routes).size
  claim every found in right_of_way.crossings {
    is_shared(found, old routes) or not is_shared(found, routes)
  }

  claim every green: MissedGreen {
    result.count_of(green) == if is_missed(green, routes, now) { 1 } else { 0 }
  }

  claim every path, route in routes {
    route.path == path
      and route.arrived == (old routes)[path].arrived
      and route.missed_greens
        == (old routes)[path].missed_greens + result.count(green => green.path == path)
  }

  var missed = List<MissedGreen>()
  for path in 0..routes.size {
    invariant every green: MissedGreen {
      missed.count_of(green)
        == if green.path < path and is_missed(green, routes, now) { 1 } else { 0 }
    }

    gates = right_of_way.gates(path, routes, now)
    missed_here = routes[path].step(gates, right_of_way.taken_from(path, routes), Company {}, now)
    prove every green in missed_here { missed_here.count_of(green) > 0 and green.path == path }

    missed.append(missed_here)
  }

  missed
}

// Whether there's one position for each rider who's on a path.
spec fn shows_everyone(positions: [Position], routes: [Route]) -> Bool {
  positions.size == routes.sum(route => route.traffic.riders.size) and every path, route in routes {
    every rider in route.traffic.riders {
      any seen in positions { shows(seen, rider, path) }
    }
  }
}

spec fn shows(seen: Position, rider: Rider, path: Int) -> Bool {
  seen.rider == rider.id
    and seen.path == path
    and seen.bike == rider.bike
    and seen.is_overtaking == (rider.intent.pass is not none)
}

fn Junction.positions(self) -> List<Position> {
  claim shows_everyone(result, @routes)

  var positions = List<Position>()
  for path, route in @routes {
    for rider in route.traffic.riders {
      positions.push(position(rider, path, route.traffic.course))
    }
  }

  positions
}

fn position(rider: Rider, path: Size, course: Course) -> Position {
  claim shows(result, rider, path)

  Pose { middle, heading, .. } = Pose.new(rider.bike, rider.front, rider.right, course)
  Position {
    rider: rider.id,
    path,
    bike: rider.bike,
    x: middle.x,
    y: middle.y,
    heading,
    speed: units.to_meters_per_second(rider.speed),
    is_overtaking: rider.intent.pass is not none,
  }
}

// Returns the totals for each path, in the order that the paths were given.
export fn Junction.path_totals(self) -> List<PathTotals> {
  claim result.sum(totals => totals.outside + totals.riding + totals.finished) == @next_rider
  claim result.size == @routes.size
  claim every path, totals in result {
    totals.missed_greens == @missed.count(green => green.path == path)
  }

  @routes.map(route => PathTotals {
    outside: route.backlog.size,
    riding: route.traffic.riders.size,
    finished: route.finished,
    missed_greens: route.missed_greens,
  })
}

// Returns the crossings. A blockage names one by its position in this list.
export fn Junction.crossing_totals(self) -> List<CrossingTotals> {
  var totals = List<CrossingTotals>()
  for index, found in @right_of_way.crossings {
    course = @routes[found.first.path].traffic.course
    along = found.first.middle()
    place = course.locate(along, course.room(along, along).middle())
    watches = @watches.filter(watch => watch.crossing == index)
    totals.push(CrossingTotals {
      paths: (found.first.path, found.second.path),
      x: place.x,
      y: place.y,
      blockages: watches.sum(watch => watch.blockages),
      blocked_time: watches.sum(watch => watch.blocked_time),
    })
  }

  totals
}

// Returns a bike's length and width in meters, for drawing it.
export fn bike_size(bike: Bike) -> (F64, F64) {
  (units.to_meters(bike.length), units.to_meters(bike.width))
}
