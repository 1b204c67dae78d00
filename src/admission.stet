// Decides which of a route's crossings are free to enter. There are two policies.
//
// A path without links counts as one queue. It claims every crossing that's free, and those that it
// already holds stay open to all of its riders.
//
// With links that would be too coarse. A route may cross itself, and a queue could then seem to be
// waiting for those behind it. So each approach has a queue of its own, each rider is judged
// afresh, and a route only claims what someone is really about to take.
//
// Both work back from the last gate. Every gate that opens may be entered in this step, so each is
// judged as if the claims beyond it had been taken up.

part of right_of_way

type Policy = one_queue | rider_by_rider

fn policy_for(itinerary: Itinerary) -> Policy {
  if itinerary.is_linked { :rider_by_rider } else { :one_queue }
}

// Returns a route's gates. They stay true until the riders of another route move.
pub fn RightOfWay.gates(
  self,
  route: Size,
  routes: [Route],
  neighbors: Neighbors,
  now: Tenths,
) -> List<Gate> {
  match @policies[route] {
    :one_queue => @gates_for_one_queue(route, routes, neighbors, now)
    :rider_by_rider => @gates_rider_by_rider(route, routes, neighbors, now)
  }
}

// Returns the side that stands for a side's whole queue, in the search for a ring.
fn RightOfWay.queue_of(self, side: Side, held: Set<Side>) -> Side {
  match @policies[side.route] {
    :one_queue => first_held(side.route, held)
    :rider_by_rider => side
  }
}

fn first_held(route: Size, held: Set<Side>) -> Side {
  var first = Side { route, approach: 0 }
  while not held.has(first) { first.approach += 1 }
  first
}

fn RightOfWay.gates_for_one_queue(
  self,
  route: Size,
  routes: [Route],
  neighbors: Neighbors,
  now: Tenths,
) -> List<Gate> {
  held = @held_sides(routes)
  var claimed = copy held, gates = List<Gate>()
  for index, approach in reverse @approaches[route] {
    if approach.rivals.is_empty() { continue }
    side = Side { route, approach: index }
    claimed.add(side)
    is_free = held.has(side)
      or not (approach.is_lost_to(claimed) or @could_gridlock(side, claimed, routes, neighbors))
    if not is_free { _ = claimed.swap_remove(side) }
    gates.push(@gate_at(side, is_free, held, routes, neighbors, now))
  }

  gates.reversed()
}

fn RightOfWay.gates_rider_by_rider(
  self,
  route: Size,
  routes: [Route],
  neighbors: Neighbors,
  now: Tenths,
) -> List<Gate> {
  held = @held_sides(routes)
  var claimed = copy held, gates = List<Gate>()
  for index, approach in reverse @approaches[route] {
    if approach.rivals.is_empty() { continue }
    side = Side { route, approach: index }
    claimed.add(side)
    var is_free = held.has(side) or not approach.is_lost_to(claimed)

    // Even if it's held, others may have got in since the last rider was judged.
    if is_free and routes[route].has_rider_in_sight_of(approach.own) {
      is_free = not @could_gridlock(side, held, routes, neighbors)
        and not @is_loop_full(side, routes, neighbors)
    }

    opening = @gate_at(side, is_free, held, routes, neighbors, now)
    is_wanted = held.has(side) or (is_free and routes[route].may_enter(opening))
    if not is_wanted { _ = claimed.swap_remove(side) }
    gates.push(opening)
  }

  gates.reversed()
}

fn Approach.is_lost_to(self, claimed: Set<Side>) -> Bool {
  @rivals.any(rival => claimed.has(rival))
}
