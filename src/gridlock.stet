// Keeps queues from locking each other in. Someone who holds a crossing may be unable to clear it
// until those ahead of them get each one beyond, and if that leads round in a ring, it's for good.

part of right_of_way

// What a standing rider is taken to need of a loop's length, besides that of their bike.
const spacing = 1000

// An approach that someone could be waiting at, and how they could be keeping a rider from moving
// on.
type Wait { side: Side, lead: Lead }

// What a search for a ring of queues finds. Someone who's stuck is behind the very approach that's
// to be taken, so holding back from it would keep them there.
type Finding = clear | ring | someone_stuck

// Whether taking an approach could close a ring.
fn RightOfWay.could_gridlock(
  self,
  side: Side,
  held: Set<Side>,
  routes: [Route],
  neighbors: Neighbors,
) -> Bool {
  found = @find_ring(side, held, routes, neighbors, behind_others: true)
  if found != :someone_stuck { return found == :ring }

  // Riders may well get by another route's queue, but they have to go over their own crossings. A
  // ring of just those would keep everyone there, so it comes first.
  @find_ring(side, held, routes, neighbors, behind_others: false) == :ring
}

// Follows whom an approach's riders could have to wait for, and whom those could, and so on. Waits
// behind the riders of other routes can be left out.
fn RightOfWay.find_ring(
  self,
  side: Side,
  held: Set<Side>,
  routes: [Route],
  neighbors: Neighbors,
  behind_others: Bool,
) -> Finding {
  start = @queue_of(side, held)
  var seen = Set<Side>(), pending: List<Side> = [start], found: Finding = :clear
  while pending.pop() is some(holder) {
    var waits = @blocking_waits(holder, routes, neighbors)
    is_stuck_behind = holder != start
      and waits.any(wait => wait.side == side and @is_stuck_behind(holder, wait, routes, neighbors))
    if is_stuck_behind { return :someone_stuck }

    if not behind_others { waits.retain(wait => wait.side.route == holder.route) }
    for wait in waits {
      for rival in @at(wait.side).rivals {
        if not held.has(rival) and rival != side { continue }
        next = @queue_of(rival, held)
        if next == start {
          found = :ring
        } else if not seen.has(next) {
          seen.add(next)
          pending.push(next)
        }
      }
    }
  }

  found
}

// Whether someone is standing on an approach, with no room to leave it short of a wait.
fn RightOfWay.is_stuck_behind(
  self,
  side: Side,
  wait: Wait,
  routes: [Route],
  neighbors: Neighbors,
) -> Bool {
  entry = @at(side).own.entry
  distance = @at(wait.side).own.entry - wait.lead.behind

  // Someone who has left the ground of the wait's route is no longer behind its queue.
  parted = neighbors.last_shared(side.route, wait.side.route) else Int.max_value()
  @is_held_by(
    side,
    routes,
    rider => rider.speed == 0 and 0 < rider.front - entry <= distance and rider.rear() < parted,
  )
    and @queue_before(wait, routes, neighbors) + Bike.cargo.length + spacing
      > @room_before(wait, side)
}

// Returns the waits that could keep someone on an approach. Nobody enters a loop unless there's
// room in it, so they needn't wait for its end.
fn RightOfWay.blocking_waits(
  self,
  side: Side,
  routes: [Route],
  neighbors: Neighbors,
) -> List<Wait> {
  waits = @waits_ahead(side, routes, neighbors)
  if not @is_in_loop(side, waits) { return waits }
  waits.filter(wait => {
    has_room = @room_before(wait, side) >= Bike.cargo.length + spacing
    not (@is_in_loop(side, [wait]) or (has_room and @ends_loop(wait.side, routes, neighbors)))
  })
}

// Returns where an approach's riders could have to wait, themselves or behind someone else.
fn RightOfWay.waits_ahead(self, side: Side, routes: [Route], neighbors: Neighbors) -> List<Wait> {
  var waits = List<Wait>()
  own = @at(side).own
  last = last_to_take(own, routes[side.route])
  for route, lead in neighbors.ahead_of(
    side.route,
    Lead { behind: own.entry, from: own.entry, last },
    routes,
  ) {
    for index, approach in @approaches[route] {
      is_ahead = if route == side.route {
        index >= side.approach
      } else {
        approach.own.entry >= lead.from
      }

      if is_ahead and not approach.rivals.is_empty() {
        waits.push(Wait { side: Side { route, approach: index }, lead })
      }
    }
  }

  waits
}

// Returns where the last rider is who holds a stretch, or will be next to.
fn last_to_take(stretch: Stretch, route: Route) -> Millimeters {
  var last = stretch.entry, next: Millimeters? = route.backlog.first()?.front
  for rider in route.traffic.riders {
    if gate.reach(rider) > stretch.entry {
      last = min(last, rider.front)
    } else {
      next = max(next else rider.front, rider.front)
    }
  }

  min(last, next else last)
}

// Whether those ahead of an approach's riders come round, and have to wait for them.
fn RightOfWay.is_in_loop(self, side: Side, waits: [Wait]) -> Bool {
  waits.any(wait => @at(wait.side).rivals.has(side))
}

// Whether an approach's riders may have to wait for those behind them.
fn RightOfWay.ends_loop(self, side: Side, routes: [Route], neighbors: Neighbors) -> Bool {
  @at(side).rivals
    .any(rival => @waits_ahead(rival, routes, neighbors).any(wait => wait.side == side))
}

// Whether the queue in a loop could come back as far as an approach, if one more rider went in.
// They would then be standing in its way. An empty loop always takes someone.
fn RightOfWay.is_loop_full(self, side: Side, routes: [Route], neighbors: Neighbors) -> Bool {
  // It's too late for someone who would have to wait on the loop's crossing before this one.
  for index, earlier in @approaches[side.route][..side.approach] {
    before = Side { ..side, approach: index }
    if earlier.own.exit + Bike.cargo.length > @at(side).own.entry
        and @is_held_by(before, routes, _ => true)
        and @is_in_loop(before, @waits_ahead(before, routes, neighbors)) {
      return false
    }
  }

  waits = @waits_ahead(side, routes, neighbors)
  @is_in_loop(side, waits) and waits.any(wait => {
    if not @ends_loop(wait.side, routes, neighbors) { return false }
    queue = @queue_before(wait, routes, neighbors)
    queue > 0 and queue + Bike.cargo.length + spacing > @room_before(wait, side)
  })
}

// Returns how long the queue at a wait would be in single file, if all who are on their way joined
// it.
fn RightOfWay.queue_before(self, wait: Wait, routes: [Route], neighbors: Neighbors) -> Millimeters {
  (route, end) = (wait.side.route, @at(wait.side).own.entry)
  (routes[route].traffic.riders + neighbors.in_the_way(route, routes))
    .filter(rider => gate.reach(rider) > wait.lead.from and rider.front <= end)
    .sum(rider => rider.bike.length + spacing)
}

// Returns how far it is from the exit of an approach to a place where its riders could have to
// wait.
fn RightOfWay.room_before(self, wait: Wait, side: Side) -> Millimeters {
  own = @at(side).own
  @at(wait.side).own.entry - wait.lead.behind - (own.exit - own.entry)
}
