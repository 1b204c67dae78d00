// Keeps queues from locking each other in. Someone who holds a crossing may be unable to clear it
// until those ahead of them get each one beyond, and if that leads round in a ring, it's for good.

part of right_of_way

// What a standing rider is taken to need of a loop's length, besides that of their bike.
const spacing = 1000

// A passage that someone could be waiting at, and how they could be keeping a rider from moving on.
type Wait { side: Side, lead: Lead }

// Whether taking a passage could close a ring. It's one of those that are held.
fn RightOfWay.could_gridlock(
  self,
  side: Side,
  held: Set<Side>,
  routes: [Route],
  neighbors: Neighbors,
) -> Bool {
  start = anchor(side, held, routes)
  var seen = Set<Side>(), pending: List<Side> = [start]
  while pending.pop() is some(holder) {
    var waits = @waits_ahead(holder, routes, neighbors)

    // Someone who's queuing behind this very passage would only be kept there by holding back.
    if holder != start and waits.any(wait => wait.side == side) { continue }

    // Nobody enters a loop unless there's room in it, so they needn't wait for its end.
    if @is_in_loop(holder, waits) {
      waits.retain(wait => {
        has_room = @room_before(wait, holder) >= Bike.cargo.length + spacing
        not (@is_in_loop(holder, [wait]) or (has_room and @ends_loop(wait.side, routes, neighbors)))
      })
    }

    for wait in waits {
      for rival in @at(wait.side).rivals {
        if not held.has(rival) { continue }
        next = anchor(rival, held, routes)
        if next == start { return true }
        if not seen.has(next) { pending.push(next) }
        seen.add(next)
      }
    }
  }

  false
}

// A path without links counts as one queue, from the first crossing that it holds. With links that
// would be too coarse, as a queue could then seem to be waiting for those behind it.
fn anchor(side: Side, held: Set<Side>, routes: [Route]) -> Side {
  if routes[side.route].itinerary.is_linked { return side }
  var first = Side { ..side, passage: 0 }
  while not held.has(first) { first.passage += 1 }
  first
}

// Returns where a passage's riders could have to wait, themselves or behind someone else.
fn RightOfWay.waits_ahead(self, side: Side, routes: [Route], neighbors: Neighbors) -> List<Wait> {
  var waits = List<Wait>()
  for route, lead in neighbors.ahead_of(side.route, @at(side).own.entry, routes) {
    for passage, approach in @approaches[route] {
      is_ahead = if route == side.route {
        passage >= side.passage
      } else {
        approach.own.entry >= lead.from
      }

      if is_ahead and not approach.rivals.is_empty() {
        waits.push(Wait { side: Side { route, passage }, lead })
      }
    }
  }

  waits
}

// Whether those ahead of a passage's riders come round, and have to wait for them.
fn RightOfWay.is_in_loop(self, side: Side, waits: [Wait]) -> Bool {
  waits.any(wait => @at(wait.side).rivals.has(side))
}

// Whether a passage's riders may have to wait for those behind them.
fn RightOfWay.ends_loop(self, side: Side, routes: [Route], neighbors: Neighbors) -> Bool {
  @at(side).rivals
    .any(rival => @waits_ahead(rival, routes, neighbors).any(wait => wait.side == side))
}

// Whether the queue in a loop could come back as far as a passage, if one more rider went in. They
// would then be standing in its way. An empty loop always takes someone.
fn RightOfWay.is_loop_full(self, side: Side, routes: [Route], neighbors: Neighbors) -> Bool {
  waits = @waits_ahead(side, routes, neighbors)
  @is_in_loop(side, waits) and waits.any(wait => {
    if not @ends_loop(wait.side, routes, neighbors) { return false }
    (route, end) = (wait.side.route, @at(wait.side).own.entry)
    inside = (routes[route].traffic.riders + neighbors.in_the_way(route, routes)).filter(
      rider => gate.reach(rider) > wait.lead.from and rider.front <= end
    )
    needed = inside.sum(rider => rider.bike.length + spacing) + Bike.cargo.length + spacing
    not inside.is_empty() and needed > @room_before(wait, side)
  })
}

// Returns how far it is from the exit of a passage to a place where its riders could have to wait.
fn RightOfWay.room_before(self, wait: Wait, side: Side) -> Millimeters {
  own = @at(side).own
  @at(wait.side).own.entry - wait.lead.behind - (own.exit - own.entry)
}
