// Carries the queue for a light back through riders of other routes. Each route keeps track of its
// own riders who are waiting, but they may be behind someone else's.

import ./company
import ./neighbors { Neighbor, Neighbors }
import ./queue { near_queue }
import ./rider { Rider, RiderId }
import ./route { Route }
import ./signal { Light }

// Names a route's queue for a light, by how many lights that route has before it.
type QueueId { route: Size, lights_before: Size }

pub type Tailbacks {
  // For each queue, those who are in it and bound elsewhere.
  stuck: Map<QueueId, Set<RiderId>> = Map(),
}

pub fn Tailbacks.new() -> Tailbacks { Tailbacks {} }

// Takes in where everyone is after a step. Each rider who joins a queue may bring it within reach
// of others, who can be on any route.
pub fn Tailbacks.update(edit self, edit routes: List<Route>, neighbors: Neighbors) {
  claim routes.size == (old routes).size
  claim every index, route in routes {
    route.arrived == (old routes)[index].arrived
      and route.traffic.riders == (old routes)[index].traffic.riders
      and route.lights == (old routes)[index].lights
  }

  before = replace(edit @stuck, Map())
  var has_grown = true
  while has_grown {
    has_grown = false
    for route in 0..routes.size {
      if routes[route].is_idle() or neighbors.of(route).is_empty() { continue }
      for index in 0..routes[route].lights.size {
        light = routes[route].lights[index]
        id = QueueId { route, lights_before: index }
        riders = lined_up(light, routes[route], neighbors.of(route), routes)
        queued = in_queue(riders, before.get(id) else Set())
        @stuck[id] = Set.of(queued.filter(each => not each.is_waiting).map(each => each.rider.id))
        if routes[route].lengthen_queue(index, queued.map(each => each.rider)) { has_grown = true }
      }
    }
  }
}

// A rider, measured along the route in question, and whether they're waiting for the light.
type Candidate { rider: Rider, is_waiting: Bool }

// Returns those who could be in a route's queue for a light, from the front to the back.
fn lined_up(light: Light, route: Route, neighbors: [Neighbor], routes: [Route]) -> List<Candidate> {
  var found = route.traffic.riders
    .filter(rider => route.is_waiting(rider.id, light))
    .map(rider => Candidate { rider, is_waiting: true })
  for neighbor in neighbors {
    (other, run) = (routes[neighbor.route], neighbor.run)
    var riders = copy other.traffic.riders
    if run.is_from_start() and other.backlog.first() is some(first) { riders.push(first) }
    for theirs in riders {
      rider = company.placed(theirs, run)
      if run.is_used_by(rider) and rider.front <= light.line {
        found.push(Candidate { rider, is_waiting: other.is_waiting(rider.id, light) })
      }
    }
  }

  found.sorted_by(each => (-each.rider.front, each.rider.id))
}

// Someone who's bound elsewhere is stuck in the queue if they've slowed to a walk close behind it.
// They stay part of it as it gets rolling, but not if they then stop for some other reason.
fn in_queue(riders: [Candidate], were_stuck: Set<RiderId>) -> List<Candidate> {
  var queued = List<Candidate>(), end = Int.max_value()
  for each in riders {
    rider = each.rider
    is_stuck = if rider.is_rolling() {
      were_stuck.has(rider.id)
    } else {
      end <= rider.front + near_queue
    }

    if each.is_waiting or is_stuck {
      queued.push(each)
      end = min(end, rider.rear())
    }
  }

  queued
}
