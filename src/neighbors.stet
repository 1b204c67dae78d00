// Keeps track of which routes run together, so that their riders can see each other.

import ./company { Company, placed }
import ./crossing { Crossing }
import ./rider { Bike, Rider }
import ./route { Route }
import ./sharing { Run }
import ./units { Millimeters }

pub data Neighbor { route: Size, run: Run }

pub type Neighbors {
  // For each route, the runs that it has in common with others.
  lists: List<List<Neighbor>> = [],
  met: Set<(Size, Size)> = Set(),
}

pub fn Neighbors.new() -> Neighbors { Neighbors {} }

pub fn Neighbors.add_route(edit self) { @lists.push([]) }

// Returns false if the two have met before.
pub fn Neighbors.introduce(
  edit self,
  a: Size,
  b: Size,
  routes: [Route],
  crossings: [Crossing],
) -> Bool {
  if @met.has((a, b)) { return false }
  @met.extend([(a, b), (b, a)])
  if a == b { return true }

  for (own, other) in [(a, b), (b, a)] {
    runs = sharing.runs(routes[own].itinerary, routes[other].itinerary, crossings)
    @lists[own].append(runs.map(run => Neighbor { route: other, run }))
  }

  true
}

pub fn Neighbors.of(self, route: Size) -> [Neighbor] { @lists[route] }

// Returns whom a route's riders share it with, when the routes before it have taken their step.
pub fn Neighbors.company(self, route: Size, routes: [Route]) -> Company {
  var company = Company {}
  for neighbor in @lists[route] {
    other = routes[neighbor.route]
    company.add(other.traffic.riders, neighbor.run, has_moved: neighbor.route < route)
    if neighbor.run.is_from_start() and other.backlog.first() is some(rider) {
      company.first_outside = min(company.first_outside else rider.id, rider.id)
    }
  }

  company
}

// Returns the riders of other routes whom those of this one may have to stay behind.
pub fn Neighbors.in_the_way(self, route: Size, routes: [Route]) -> List<Rider> {
  @lists[route].flat_map(neighbor => {
    riders = routes[neighbor.route].traffic.riders.map(rider => placed(rider, neighbor.run))
    riders.filter(rider => neighbor.run.is_used_by(rider))
  })
}

// Returns each route whose riders could hold up someone at a place, through any number of others
// in between, and from how far along it they could.
pub fn Neighbors.ahead_of(
  self,
  route: Size,
  along: Millimeters,
  routes: [Route],
) -> Map<Size, Millimeters> {
  var found = Map<Size, Millimeters>(), pending: List<(Size, Millimeters)> = [(route, along)]
  found[route] = along
  while pending.pop() is some((behind, from)) {
    for neighbor in @lists[behind] {
      run = neighbor.run
      end = run.fork.map(fork => min(fork.own_exit, fork.other_exit)) else run.end
      if routes[neighbor.route].is_idle() or from - Bike.cargo.length >= end { continue }
      theirs = max(from, run.start) - run.offset
      if theirs < (found.get(neighbor.route) else Int.max_value()) {
        found[neighbor.route] = theirs
        pending.push((neighbor.route, theirs))
      }
    }
  }

  found
}
