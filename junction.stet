// Simulates cyclists at a junction, without fixed lanes. The caller describes the paths, advances
// the time, and draws what comes back.

import random
import ./src/blockage { Blockage, Watch }
import ./src/course { Course }
import ./src/demand { Arrival, Demand, Mix }
import ./src/itinerary { Itinerary, Layout }
import ./src/neighbors { Neighbors }
import ./src/network { Branch, Join, Network, Place }
import ./src/phases { Phases }
import ./src/plan { Section }
import ./src/pose { Pose }
import ./src/problem
import ./src/rider { Bike, Rider, RiderId }
import ./src/right_of_way { RightOfWay, is_shared }
import ./src/route { MissedGreen, Route }
import ./src/sharing
import ./src/signal { Cycle, Green, Signal }
import ./src/steering
import ./src/tailback { Tailbacks }
import ./src/units { Tenths }

// A one-way path. A two-way track is two of these, side by side.
pub data CyclePath {
  // Lines across the path, in the order that riders pass them. The edges run straight between them.
  outline: List<Section>,
  // These too are in the order that riders pass them.
  signals: List<Signal> = [],
  // Where two paths cross, the lower number gives way. Equals give way to the right.
  priority: Int = 0,
  mix: Mix = Mix {},
}

// Meters per second, from 7.2 to 45 km/h.
pub type CruisingSpeed = F64 where 2.0 <= it <= 12.5

pub type Problem = problem.Problem

pub data Position {
  rider: RiderId,
  path: Size,
  bike: Bike,
  // The middle of the bike on the caller's plan, in meters.
  x: F64,
  y: F64,
  // Radians, counterclockwise from east.
  heading: F64,
  // Meters per second.
  speed: F64,
  is_overtaking: Bool,
}

// How things stand after a call of `advance`.
pub data Frame {
  time: Tenths,
  positions: List<Position>,
  // For each path, whether each of its signals is green now.
  is_green: List<List<Bool>>,
  // Those that were missed during this call. No other call reports them. A green that new times cut
  // short is in the next call that simulates any time.
  missed_greens: List<MissedGreen>,
  // Those that ended during this call, and then those that still last.
  blockages: List<Blockage>,
}

// What has happened on one path since the start.
pub data PathTotals {
  // Riders who have arrived, and are waiting for room or for a crossing at the start of the
  // outline.
  outside: Size,
  riding: Size,
  // Those whose route ended on this path.
  finished: Size,
  // Those at this path's lights, wherever the riders were waiting.
  missed_greens: Size,
  // Riders who came onto this path from another, and who left it for another.
  turned_on: Size = 0,
  turned_off: Size = 0,
}

// A place where two paths overlap, and what has happened there since the start. A path takes in the
// ground that a bike covers as it comes onto the outline, and as it rides off.
pub data CrossingTotals {
  paths: (Size, Size),
  // The middle of the first path where it crosses, on the caller's plan.
  x: F64,
  y: F64,
  blockages: Size,
  // For how long it has been blocked, by either path or by both.
  blocked_time: Tenths,
}

pub type Junction {
  layout: Layout,
  // These have an entry for each path.
  signals: List<List<Signal>>,
  demands: List<Demand>,
  missed_greens: List<Size>,
  // Routes have their own random numbers, so that links don't change who arrives. Each mix has its
  // own too, so that adding a rider changes nobody else's route.
  mix_routes: List<random.Rng>,
  added_routes: random.Rng,
  // The links may allow millions of routes, so one with a branch is only opened for its first
  // rider.
  routes: List<Route> = [],
  neighbors: Neighbors = Neighbors.new(),
  tailbacks: Tailbacks = Tailbacks.new(),
  phases: Phases = Phases.new(),
  right_of_way: RightOfWay,
  watches: List<Watch>,
  now: Tenths = 0,
  next_rider: RiderId = 0,
  // Every green that has been missed since the start.
  missed: ProofOnly<List<MissedGreen>> = proof_only([]),
}
  // Each rider has been given one route, which keeps track of them from then on.
  claim every id in 0..@next_rider {
    any route in @routes { route.arrived.has(id) }
  }
  claim every route in @routes {
    every id in route.arrived { id < @next_rider }
  }
  claim @routes.sum(route => route.arrived.size) == @next_rider
  // The riders of every route go by each light's latest times.
  claim every route in @routes { goes_by(route, @signals) }
  // Riders who have to take turns are never on the same crossing.
  claim every found in @right_of_way.conflicts { not is_shared(found, @routes) }
  // No green is counted twice for the same rider, and each path's total has them all.
  claim every green: MissedGreen { @missed.count_of(green) <= 1 }
  claim every green in @missed { green.time <= @now and green.path < @missed_greens.size }
  claim every path, total in @missed_greens { total == @missed.count(green => green.path == path) }
  claim every green in @missed { green.time < @now or @phases.has_counted(green) }

spec fn goes_by(route: Route, signals: [List<Signal>]) -> Bool {
  every light in route.lights { signals.get(light.path)?.get(light.index) == light.signal }
}

// Begins with empty paths, at time 0. The same seed and mixes bring the same riders at the same
// times, whatever the layout.
export fn Junction.new(paths: [CyclePath], seed: Int = 0) -> Junction fails Problem {
  Junction.with_links(paths, [], [], seed)
}

// The same, for paths that branch off and join each other. The same seed and shares give each rider
// the same route, whatever the widths, lights and priorities.
export fn Junction.with_links(
  paths: [CyclePath],
  branches: [Branch],
  joins: [Join],
  seed: Int = 0,
) -> Junction fails Problem {
  layout = layout_of(paths, branches, joins)
  var junction = Junction {
    signals: paths.map(path => path.signals),
    demands: List.filled_by(paths.size, index => Demand.new(paths[index].mix, seed, index)),
    missed_greens: List.filled(paths.size, 0),
    mix_routes: List.filled_by(paths.size, index => random.stream(seed, -2 - index)),
    added_routes: random.stream(seed, -1),
    right_of_way: RightOfWay.new(layout, paths.map(path => path.priority)),
    watches: blockage.watches(layout.crossings_to_report),
    layout,
  }

  // A route that begins or ends at a link waits for its first rider. Until then, nobody has to keep
  // the ground beyond that link clear.
  for path in 0..paths.size {
    if junction.layout.network.ends_with_any_link(path).at_start { continue }
    places = junction.named_route(path, [])
    if junction.layout.network.ends_with_any_link(places[places.size - 1].path).at_end { continue }
    route = junction.open_route(places)
    for other in 0..=route { junction.introduce(route, other) }
  }

  junction
}

fn layout_of(paths: [CyclePath], branches: [Branch], joins: [Join]) -> Layout fails Problem {
  var courses = List<Course>()
  for index, path in paths {
    course = course_of(index, path)

    // With no links, the path that's named is the first to have any fault.
    if branches.is_empty() and joins.is_empty() {
      for bike in path.mix.bikes() {
        if not steering.can_get_through(bike, course) { fail :too_narrow(index, bike) }
      }
    }

    courses.push(course)
  }

  network = Network.new(paths.map(path => path.outline), branches, joins)
  check_lights(paths, network)
  layout = Layout.new(courses, network)
  for index, path in paths {
    for bike in path.mix.bikes() { check_drawn(index, bike, layout) }
  }

  layout
}

fn course_of(index: Size, path: CyclePath) -> Course fails Problem {
  course = Course.new(path.outline) catch e { fail :bad_outline(index, e.section) }
  for at, signal in path.signals {
    is_in_order = at == 0 or path.signals[at - 1].stop_line < signal.stop_line
    if signal.stop_line >= path.outline.size or not is_in_order { fail :bad_stop_line(index, at) }
  }

  course
}

// Everyone on a shared section would need all of its lights to be green, which they might never be.
fn check_lights(paths: [CyclePath], network: Network) fails Problem {
  for index, path in reverse paths {
    for signal in path.signals {
      for other in network.same_section(Place { path: index, section: signal.stop_line }) {
        has_light = paths[other.path].signals.any(theirs => theirs.stop_line == other.section)
        if other.path != index and has_light { fail :lights_on_shared_section(index) }
      }
    }
  }
}

fn check_start(path: Size, layout: Layout) fails Problem {
  if path >= layout.courses.size { fail :no_such_path(path) }
  if layout.network.is_branch(path) { fail :starts_on_branch(path) }
}

// Checks that a bike can start on a path, and go wherever the shares send it.
fn check_drawn(path: Size, bike: Bike, layout: Layout) fails Problem {
  check_start(path, layout)
  if layout.too_narrow_from(path, bike) is some(narrow) { fail :too_narrow(narrow, bike) }
}

fn Junction.named_route(self, path: Size, branches: [Size], bikes: [Bike] = []) -> List<Place>
    fails Problem {
  check_start(path, @layout)
  places = @layout.network.named_route(path, branches)
  for bike in bikes {
    if @layout.too_narrow_along(places, bike) is some(narrow) { fail :too_narrow(narrow, bike) }
  }

  places
}

fn Junction.drawn_route(edit self, path: Size, bikes: [Bike]) -> List<Place> fails Problem {
  claim if fails { identical(self, old self) }

  for bike in bikes { check_drawn(path, bike, @layout) }
  @layout.network.draw_route(path, edit @added_routes)
}

// Has one rider arrive at the start of a path now. Their route is left to the shares.
export fn Junction.add_rider(edit self, path: Size, bike: Bike, speed: CruisingSpeed) -> RiderId
    fails Problem {
  claim if fails { identical(self, old self) }
  claim if succeeds { @is_sent(result, path) }

  places = @drawn_route(path, [bike])
  @receive(@route_along(places), Arrival { bike, cruising: units.to_speed(speed) })
}

// The same, for a rider who takes just these branches, which are paths.
export fn Junction.add_rider_via(
  edit self,
  path: Size,
  branches: [Size],
  bike: Bike,
  speed: CruisingSpeed,
) -> RiderId fails Problem {
  claim if fails { identical(self, old self) }
  claim if succeeds { @is_sent(result, path) }

  places = @named_route(path, branches, [bike])
  @receive(@route_along(places), Arrival { bike, cruising: units.to_speed(speed) })
}

// Has two companions arrive at the start of a path now. The shares give them one route.
export fn Junction.add_companions(
  edit self,
  path: Size,
  first: Bike,
  second: Bike,
  speed: CruisingSpeed,
) -> (RiderId, RiderId) fails Problem {
  claim if fails { identical(self, old self) }
  claim if succeeds { @is_sent(result.0, path) and @is_sent(result.1, path) }

  places = @drawn_route(path, [first, second])
  cruising = units.to_speed(speed)
  @receive_pair(
    @route_along(places),
    Arrival { bike: first, cruising },
    Arrival { bike: second, cruising },
  )
}

// The same, for companions who take just these branches.
export fn Junction.add_companions_via(
  edit self,
  path: Size,
  branches: [Size],
  first: Bike,
  second: Bike,
  speed: CruisingSpeed,
) -> (RiderId, RiderId) fails Problem {
  claim if fails { identical(self, old self) }
  claim if succeeds { @is_sent(result.0, path) and @is_sent(result.1, path) }

  places = @named_route(path, branches, [first, second])
  cruising = units.to_speed(speed)
  @receive_pair(
    @route_along(places),
    Arrival { bike: first, cruising },
    Arrival { bike: second, cruising },
  )
}

// Whether a rider has been given a route that begins on this path.
spec fn Junction.is_sent(self, id: RiderId, path: Size) -> Bool {
  any route in @routes {
    route.arrived.has(id) and route.itinerary.places.first()?.path == path
  }
}

// Returns the route that goes by some places, ready for a rider.
fn Junction.route_along(edit self, places: [Place]) -> Size {
  claim result < @routes.size and @routes[result].itinerary.places == places

  route = @routes.find_where(each => each.itinerary.places == places) else @open_route(places)
  if @routes[route].is_idle() {
    for other in 0..@routes.size {
      if other == route or not @routes[other].is_idle() { @introduce(route, other) }
    }
  }

  route
}

fn Junction.open_route(edit self, places: [Place]) -> Size {
  itinerary = Itinerary.new(places, @layout)
  @right_of_way.add_route(itinerary)
  @neighbors.add_route()
  lights = itinerary.lights(@signals, @layout)
  @routes.push(Route.new(itinerary, lights))
  @routes.size - 1
}

// Has the riders of a route that's still empty heed those of another, and the other way round.
fn Junction.introduce(edit self, route: Size, other: Size) {
  proved require route < @routes.size and @routes[route].traffic.riders.size == 0

  if not @neighbors.introduce(route, other, @routes, @layout.crossings_to_heed) { return }
  passages =
    sharing.conflicts(@routes[route].itinerary, @routes[other].itinerary, @layout.crossings_to_heed)
  for (own, theirs) in passages {
    if other != route or own < theirs {
      @right_of_way.add_conflict(@right_of_way.side(route, own), @right_of_way.side(other, theirs))
    }
  }
}

// Companions ride at the speed of the slower one.
fn Junction.receive_pair(
  edit self,
  route: Size,
  first: Arrival,
  second: Arrival,
) -> (RiderId, RiderId) {
  cruising = min(first.cruising, second.cruising)
  id = @receive(route, Arrival { ..first, cruising }, companion: @next_rider + 1)
  (id, @receive(route, Arrival { ..second, cruising }, companion: id))
}

fn Junction.receive(
  edit self,
  route: Size,
  arrival: Arrival,
  companion: RiderId? = none,
) -> RiderId {
  id = @next_rider
  @routes[route].add(Rider { id, bike: arrival.bike, cruising: arrival.cruising, companion })
  @next_rider += 1
  id
}

// Gives one of a path's lights a new cycle and new greens, from now until it's given others. Their
// cycles count from time 0. With no greens, the light stays red.
export fn Junction.set_signal_times(
  edit self,
  path: Size,
  signal: Size,
  cycle: Cycle,
  greens: [Green],
) fails Problem {
  claim fails == ((old @signals).get(path)?.get(signal) is none)
  claim if fails { identical(self, old self) }

  // Only this light's times change, and its stop line stays where it is.
  claim if succeeds {
    own = (old @signals)[path]
    changed = Signal { stop_line: own[signal].stop_line, cycle, greens }
    @signals == (old @signals).with_item_at(path, own.with_item_at(signal, changed))
  }

  // The riders and totals carry on.
  claim identical(self, Junction { ..old self, signals: @signals, routes: @routes })
  claim @routes.size == (old @routes).size
    and every index, route in @routes { route.carries_on((old @routes)[index]) }

  if path >= @signals.size { fail :no_such_path(path) }
  if signal >= @signals[path].size { fail :no_such_signal(path, signal) }

  retimed = Signal { ..@signals[path][signal], cycle, greens }
  @signals[path][signal] = retimed
  for edit route in @routes { route.set_signal(path, signal, retimed) }
}

// Simulates some tenths of a second. One long call does just the same as many short ones.
export fn Junction.advance(edit self, tenths: Tenths) -> Frame {
  claim shows_everyone(result.positions, @routes)
  claim result.time == @now == old @now + tenths

  // Each light shows its latest times.
  claim result.is_green.size == @signals.size and every path, own in @signals {
    result.is_green[path].size == own.size
      and every index, signal in own { result.is_green[path][index] == signal.is_green(@now) }
  }

  // So the frames of a run, put together, have each missed green once.
  claim @missed == old @missed + result.missed_greens

  var missed_greens = List<MissedGreen>(), blockages = List<Blockage>()
  for _ in 0..tenths { missed_greens.append(@step(edit blockages)) }
  blockages.append(@watches.flat_map(watch => watch.lookouts.filter_map(each => each.current)))
  is_green = @signals.map(own => own.map(signal => signal.is_green(@now)))
  Frame { time: @now, positions: @positions(), is_green, missed_greens, blockages }
}

fn Junction.step(edit self, edit blockages: List<Blockage>) -> List<MissedGreen> {
  // Each green phase that a waiting rider fails to use is counted exactly once, as it ends, whether
  // new times cut it short or it runs out.
  claim every green: MissedGreen {
    is_cut_off = (old @phases).is_cut_off(green, @signals, old @routes, old @now)
    is_left = is_missed(green, @routes, old @now) and not (old @phases).has_counted(green)
    result.count_of(green) == if is_cut_off or is_left { 1 } else { 0 }
  }

  // Those who have been counted are remembered for just as long as the light stays green.
  claim every green: MissedGreen {
    is_green = phases.is_green(@signals, green.path, green.signal, old @now)
    @phases.was_green(green.path, green.signal) == is_green
      and @phases.has_counted(green)
        == (is_green and ((old @phases).has_counted(green) or phases.has_repeat(result, green)))
  }

  claim @missed == old @missed + result
  claim @now == old @now + 1

  cut_off = @phases.cut_off(@signals, @routes, @now)
  @receive_from_mixes()
  @right_of_way.update_waivers(@routes)
  step_routes(edit @routes, @right_of_way, @neighbors, @now)
  @tailbacks.update(edit @routes, @neighbors)
  missed = @phases.update(@signals, @now, cut_off, missed_on(@routes, @now))
  add_up(missed, edit @missed_greens)
  @missed = proof_only(@missed + missed)
  @now += 1
  for edit watch in @watches {
    seen = watch.lookouts.map(
      each => @routes.flat_map(route => route.slow_riders_on(each.stretch, each.blocked_path))
    )
    blockages.append(watch.update(seen, @now))
  }

  missed
}

fn Junction.receive_from_mixes(edit self) {
  for path in 0..@demands.size {
    party = @demands[path].draw() else continue
    places = @layout.network.draw_route(path, edit @mix_routes[path])
    route = @route_along(places)
    match party {
      :alone(arrival) => _ = @receive(route, arrival)
      :pair(first, second) => _ = @receive_pair(route, first, second)
    }
  }
}

spec fn is_missed(green: MissedGreen, routes: [Route], now: Tenths) -> Bool {
  any route in routes { route.is_missed(green, now) }
}

fn missed_on(routes: [Route], now: Tenths) -> List<MissedGreen> {
  claim every green: MissedGreen {
    result.count_of(green) == if is_missed(green, routes, now) { 1 } else { 0 }
  }

  var missed = Set<MissedGreen>()
  for index, route in routes {
    invariant every green: MissedGreen {
      missed.has(green) == any done in 0..index { routes[done].is_missed(green, now) }
    }

    missed.extend(route.missed_greens(now))
  }

  missed.keys().sorted_by(green => (green.path, green.signal, green.rider))
}

fn add_up(missed: [MissedGreen], edit totals: List<Size>) {
  claim totals.size == (old totals).size
  claim every green in missed { green.path < totals.size }
  claim every path, total in totals {
    total == (old totals)[path] + missed.count(green => green.path == path)
  }

  for green in missed { totals[green.path] += 1 }
}

// The routes take turns, so that each sees which crossings the others have just taken.
fn step_routes(
  edit routes: List<Route>,
  right_of_way: RightOfWay,
  neighbors: Neighbors,
  now: Tenths,
) {
  claim routes.size == (old routes).size
  claim every found in right_of_way.conflicts {
    is_shared(found, old routes) or not is_shared(found, routes)
  }

  claim every index, route in routes { route.arrived == (old routes)[index].arrived }
  claim every index, route in routes { route.lights == (old routes)[index].lights }

  for route in 0..routes.size {
    if routes[route].is_idle() { continue }
    gates = right_of_way.gates(route, routes, neighbors, now)
    company = neighbors.company(route, routes)
    routes[route].step(gates, right_of_way.taken_from(route, routes), company, now)
  }
}

// Whether there's one position for each rider who's on a path.
spec fn shows_everyone(positions: [Position], routes: [Route]) -> Bool {
  positions.size == routes.sum(route => route.traffic.riders.size) and every route in routes {
    every rider in route.traffic.riders {
      any seen in positions { shows(seen, rider, route.path_of(rider)) }
    }
  }
}

spec fn shows(seen: Position, rider: Rider, path: Int) -> Bool {
  seen.rider == rider.id
    and seen.path == path
    and seen.bike == rider.bike
    and seen.is_overtaking == (rider.intent.pass is not none)
}

fn Junction.positions(self) -> List<Position> {
  claim shows_everyone(result, @routes)

  var positions = List<Position>()
  for index, route in @routes {
    invariant shows_everyone(positions, @routes[..index])

    positions.append(positions_on(route))
  }

  positions.sorted_by(seen => (seen.path, seen.rider))
}

fn positions_on(route: Route) -> List<Position> {
  claim result.size == route.traffic.riders.size
  claim every at, rider in route.traffic.riders { shows(result[at], rider, route.path_of(rider)) }

  route.traffic.riders.map(rider => position(rider, route.path_of(rider), route.traffic.course))
}

fn position(rider: Rider, path: Size, course: Course) -> Position {
  claim shows(result, rider, path)

  Pose { middle, heading, .. } = Pose.new(rider.bike, rider.front, rider.right, course)
  Position {
    rider: rider.id,
    path,
    bike: rider.bike,
    x: middle.x,
    y: middle.y,
    heading,
    speed: units.to_meters_per_second(rider.speed),
    is_overtaking: rider.intent.pass is not none,
  }
}

// Returns the totals for each path, in the order that the paths were given.
export fn Junction.path_totals(self) -> List<PathTotals> {
  claim result.sum(totals => totals.outside + totals.riding + totals.finished) == @next_rider
  claim result.size == @missed_greens.size
  claim every path, totals in result {
    totals.missed_greens == @missed.count(green => green.path == path)
  }

  var totals = @missed_greens.map(missed_greens => PathTotals {
    outside: 0,
    riding: 0,
    finished: 0,
    missed_greens,
  })

  for index, route in @routes {
    invariant riders_in(totals) == @routes[..index].sum(each => each.arrived.size)

    add_riders(route, edit totals)
  }

  totals
}

spec fn riders_in(totals: [PathTotals]) -> Int {
  totals.sum(each => each.outside + each.riding + each.finished)
}

fn add_riders(route: Route, edit totals: List<PathTotals>) {
  claim riders_in(totals) == riders_in(old totals) + route.arrived.size
  claim totals.size == (old totals).size
  claim every path, each in totals { each.missed_greens == (old totals)[path].missed_greens }

  legs = route.itinerary.legs
  for at, rider in route.traffic.riders {
    invariant riders_in(totals) == riders_in(old totals) + at

    totals[route.path_of(rider)].riding += 1
  }

  for index in 1..legs.size {
    invariant riders_in(totals) == riders_in(old totals) + route.traffic.riders.size

    turned = route.finished + route.traffic.riders.count(rider => rider.front > legs[index].start)
    totals[legs[index - 1].path].turned_off += turned
    totals[legs[index].path].turned_on += turned
  }

  totals[legs[0].path].outside += route.backlog.size
  totals[legs[legs.size - 1].path].finished += route.finished
}

// Returns the crossings. A blockage names one by its position in this list.
export fn Junction.crossing_totals(self) -> List<CrossingTotals> {
  var totals = List<CrossingTotals>()
  for index, found in @layout.crossings_to_report {
    course = @layout.courses[found.first.path]
    along = found.first.middle()
    place = course.locate(along, course.middle_at(along))
    totals.push(CrossingTotals {
      paths: (found.first.path, found.second.path),
      x: place.x,
      y: place.y,
      blockages: @watches[index].lookouts.sum(each => each.blockages),
      blocked_time: @watches[index].blocked_time,
    })
  }

  totals
}

// Returns a bike's length and width in meters, for drawing it.
export fn bike_size(bike: Bike) -> (F64, F64) {
  (units.to_meters(bike.length), units.to_meters(bike.width))
}
