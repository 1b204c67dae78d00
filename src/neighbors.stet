// Keeps track of which routes run together, so that their riders can see each other.

import ./company { Company }
import ./crossing { Crossing }
import ./route { Route }
import ./sharing { Run }

pub data Neighbor { route: Size, run: Run }

pub type Neighbors {
  // For each route, the runs that it has in common with others.
  lists: List<List<Neighbor>> = [],
  met: Set<(Size, Size)> = Set(),
}

pub fn Neighbors.new() -> Neighbors { Neighbors {} }

pub fn Neighbors.add_route(edit self) { @lists.push([]) }

// Returns false if the two have met before.
pub fn Neighbors.introduce(
  edit self,
  a: Size,
  b: Size,
  routes: [Route],
  crossings: [Crossing],
) -> Bool {
  if @met.has((a, b)) { return false }
  @met.extend([(a, b), (b, a)])
  if a == b { return true }

  for (own, other) in [(a, b), (b, a)] {
    runs = sharing.runs(routes[own].itinerary, routes[other].itinerary, crossings)
    @lists[own].append(runs.map(run => Neighbor { route: other, run }))
  }

  true
}

pub fn Neighbors.of(self, route: Size) -> [Neighbor] { @lists[route] }

// Returns whom a route's riders share it with, when the routes before it have taken their step.
pub fn Neighbors.company(self, route: Size, routes: [Route]) -> Company {
  var company = Company {}
  for neighbor in @lists[route] {
    other = routes[neighbor.route]
    company.add(other.traffic.riders, neighbor.run, has_moved: neighbor.route < route)
    if neighbor.run.is_from_start() and other.backlog.first() is some(rider) {
      company.first_outside = min(company.first_outside else rider.id, rider.id)
    }
  }

  company
}
