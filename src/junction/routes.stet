// Finds each rider's route as they arrive, and opens it if they're the first to take it.

part of junction

fn Junction.named_route(self, path: Size, branches: [Size], bikes: [Bike] = []) -> List<Place>
    fails Problem {
  check_start(path, @layout)
  places = @layout.network.named_route(path, branches)
  for bike in bikes {
    if @layout.too_narrow_along(places, bike) is some(narrow) { fail :too_narrow(narrow, bike) }
  }

  places
}

fn Junction.drawn_route(edit self, path: Size, bikes: [Bike]) -> List<Place> fails Problem {
  claim if fails { identical(self, old self) }

  for bike in bikes { check_drawn(path, bike, @layout) }
  @layout.network.draw_route(path, edit @added_routes)
}

// Whether a rider has been given a route that begins on this path.
spec fn Junction.is_sent(self, id: RiderId, path: Size) -> Bool {
  any route in @routes {
    route.arrived.has(id) and route.itinerary.places.first()?.path == path
  }
}

// Opens the route from each start that takes no branch. One that begins or ends at a link waits for
// its first rider. Until then, nobody has to keep the ground beyond that link clear.
fn Junction.open_plain_routes(edit self) fails Problem {
  for path in 0..@signals.size {
    if @layout.network.ends_with_any_link(path).at_start { continue }
    places = @named_route(path, [])
    if @layout.network.ends_with_any_link(places[places.size - 1].path).at_end { continue }
    route = @open_route(places)
    for other in 0..=route { @introduce(route, other) }
  }
}

// Returns the route that goes by some places, ready for a rider.
fn Junction.route_along(edit self, places: [Place]) -> Size {
  claim result < @routes.size and @routes[result].itinerary.places == places

  route = @routes.find_where(each => each.itinerary.places == places) else @open_route(places)
  if @routes[route].is_idle() {
    for other in 0..@routes.size {
      if other == route or not @routes[other].is_idle() { @introduce(route, other) }
    }
  }

  route
}

fn Junction.open_route(edit self, places: [Place]) -> Size {
  itinerary = Itinerary.new(places, @layout)
  @right_of_way.add_route(itinerary)
  @neighbors.add_route()
  lights = itinerary.lights(@signals, @layout)
  @routes.push(Route.new(itinerary, lights))
  @routes.size - 1
}

// Has the riders of a route that's still empty heed those of another, and the other way round.
fn Junction.introduce(edit self, route: Size, other: Size) {
  proved require route < @routes.size and @routes[route].traffic.riders.size == 0

  if not @neighbors.introduce(route, other, @routes, @layout.crossings_to_heed) { return }
  passages =
    sharing.conflicts(@routes[route].itinerary, @routes[other].itinerary, @layout.crossings_to_heed)
  for (own, theirs) in passages {
    if other != route or own < theirs {
      @right_of_way.add_conflict(@right_of_way.side(route, own), @right_of_way.side(other, theirs))
    }
  }
}

// Companions ride at the speed of the slower one.
fn Junction.receive_pair(
  edit self,
  route: Size,
  first: Arrival,
  second: Arrival,
) -> (RiderId, RiderId) {
  cruising = min(first.cruising, second.cruising)
  id = @receive(route, Arrival { ..first, cruising }, companion: @next_rider + 1)
  (id, @receive(route, Arrival { ..second, cruising }, companion: id))
}

fn Junction.receive(
  edit self,
  route: Size,
  arrival: Arrival,
  companion: RiderId? = none,
) -> RiderId {
  id = @next_rider
  @routes[route].add(Rider { id, bike: arrival.bike, cruising: arrival.cruising, companion })
  @next_rider += 1
  id
}

fn Junction.receive_from_mixes(edit self) {
  for path in 0..@demands.size {
    party = @demands[path].draw() else continue
    places = @layout.network.draw_route(path, edit @mix_routes[path])
    route = @route_along(places)
    match party {
      :alone(arrival) => _ = @receive(route, arrival)
      :pair(first, second) => _ = @receive_pair(route, first, second)
    }
  }
}
