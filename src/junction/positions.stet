// Shows every rider on the caller's plan.

part of junction

// Whether there's one position for each rider who's on a path.
spec fn shows_everyone(positions: [Position], routes: [Route]) -> Bool {
  positions.size == routes.sum(route => route.traffic.riders.size) and every route in routes {
    every rider in route.traffic.riders {
      any seen in positions { shows(seen, rider, route.path_of(rider)) }
    }
  }
}

spec fn shows(seen: Position, rider: Rider, path: Int) -> Bool {
  seen.rider == rider.id
    and seen.path == path
    and seen.bike == rider.bike
    and seen.is_overtaking == (rider.intent.pass is not none)
}

fn Junction.positions(self) -> List<Position> {
  claim shows_everyone(result, @routes)

  var positions = List<Position>()
  for index, route in @routes {
    invariant shows_everyone(positions, @routes[..index])

    positions.append(positions_on(route))
  }

  positions.sorted_by(seen => (seen.path, seen.rider))
}

fn positions_on(route: Route) -> List<Position> {
  claim result.size == route.traffic.riders.size
  claim every at, rider in route.traffic.riders { shows(result[at], rider, route.path_of(rider)) }

  route.traffic.riders.map(rider => position(rider, route.path_of(rider), route.traffic.course))
}

fn position(rider: Rider, path: Size, course: Course) -> Position {
  claim shows(result, rider, path)

  Pose { middle, heading, .. } = Pose.new(rider.bike, rider.front, rider.right, course)
  Position {
    rider: rider.id,
    path,
    bike: rider.bike,
    x: middle.x,
    y: middle.y,
    heading,
    speed: units.to_meters_per_second(rider.speed),
    is_overtaking: rider.intent.pass is not none,
  }
}
