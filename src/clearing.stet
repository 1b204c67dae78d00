// Clears the way for a rider whom several queues hold up. They may need all of those out of the way
// at once, so a queue that has left the crossing stays back until the others have too.

part of right_of_way

// A queue has this long after its light turns green, before it counts as having stalled.
const setting_off = 10

// Whether those who give way to an approach's riders have to stay back, while others get clear.
fn RightOfWay.is_being_cleared(
  self,
  side: Side,
  yielder: Side,
  routes: [Route],
  neighbors: Neighbors,
  now: Tenths,
) -> Bool {
  // Someone on the path can take separate queues one by one, but not those that share a route.
  is_outside = routes[side.route].has_rider_outside(@at(side).own)
  fellows = neighbors.of(yielder.route)
  if not is_outside and fellows.is_empty() { return false }

  @needed_with(side, routes[side.route], now).any(index => {
    approach = @approaches[side.route][index]
    approach.gives_way == @is_waived[approach.crossing] and approach.rivals.any(rival => {
      (is_outside
          or rival.route == yielder.route
          or fellows.any(fellow => fellow.route == rival.route))
        and @is_being_left(rival, routes, neighbors, now)
    })
  })
}

// Returns the approaches that a rider who is waiting for one has to cross in one go, if anyone is.
fn RightOfWay.needed_with(self, side: Side, route: Route, now: Tenths) -> List<Size> {
  var needed = List<Size>(), exit = Int.min_value()
  for index, approach in @approaches[side.route] {
    own = approach.own
    if own.entry > exit + Bike.cargo.length {
      if index > side.approach { break }
      needed.clear()
    }

    is_waited_at = route.has_rider_outside(own)
      or route.traffic.riders.any(
        rider => not rider.is_rolling()
          and 0 <= own.entry - rider.front < at_crossing
          and is_coming(rider, route, @at(side).own, now)
      )
    if is_waited_at or not needed.is_empty() {
      needed.push(index)
      exit = max(exit, own.exit)
    }
  }

  if needed.has(side.approach) { needed } else { [] }
}

// Whether someone is on an approach, and will leave it with no help. Their queue is then moving
// somewhere, or has a red light at its head. One that has stalled may be waiting for those who are
// staying back for it.
fn RightOfWay.is_being_left(
  self,
  side: Side,
  routes: [Route],
  neighbors: Neighbors,
  now: Tenths,
) -> Bool {
  (route, own) = (routes[side.route], @at(side).own)

  // Someone who left in the last step still counts, since the rider who waits may not have seen it.
  last = route.traffic.riders
      .filter(rider => gate.reach(rider) > own.entry and rider.rear() - rider.speed < own.exit)
      .min_by(rider => rider.front)
    else return false

  var ahead = route.traffic.riders.map(rider => (rider, is_at_red(rider, route, now)))
  for neighbor in neighbors.of(side.route) {
    for theirs in routes[neighbor.route].traffic.riders {
      rider = company.placed(theirs, neighbor.run)
      if neighbor.run.is_used_by(rider) {
        ahead.push((rider, is_at_red(theirs, routes[neighbor.route], now)))
      }
    }
  }

  var head = last.front, is_held_by_light = false
  for (rider, is_held) in ahead.sorted_by(each => each.0.front) {
    if rider.front < last.front or rider.rear() > head + near_queue { continue }
    if rider.speed > 0 { return true }
    (head, is_held_by_light) = (rider.front, is_held)
  }

  is_held_by_light
}

fn is_at_red(rider: Rider, route: Route, now: Tenths) -> Bool {
  light =
    route.lights.first_where(each => 0 <= each.line - rider.front <= near_queue) else return false
  [now, max(now - setting_off, 0)].any(time => not light.signal.is_green(time))
}
