// Keeps track of which routes run together, so that their riders can see each other.

import ./company { Company, placed }
import ./crossing { Crossing }
import ./rider { Bike, Rider }
import ./route { Route }
import ./sharing { Run }
import ./units { Millimeters }

pub data Neighbor { route: Size, run: Run }

pub type Neighbors {
  // For each route, the runs that it has in common with others.
  lists: List<List<Neighbor>> = [],
  met: Set<(Size, Size)> = Set(),
}

pub fn Neighbors.new() -> Neighbors { Neighbors {} }

pub fn Neighbors.add_route(edit self) { @lists.push([]) }

// Returns false if the two have met before.
pub fn Neighbors.introduce(
  edit self,
  a: Size,
  b: Size,
  routes: [Route],
  crossings: [Crossing],
) -> Bool {
  if @met.has((a, b)) { return false }
  @met.extend([(a, b), (b, a)])
  if a == b { return true }

  for (own, other) in [(a, b), (b, a)] {
    runs = sharing.runs(routes[own].itinerary, routes[other].itinerary, crossings)
    @lists[own].append(runs.map(run => Neighbor { route: other, run }))
  }

  true
}

pub fn Neighbors.of(self, route: Size) -> [Neighbor] { @lists[route] }

// Returns how far a rear wheel has to go on a route to be clear of another for good, if the two
// run together anywhere.
pub fn Neighbors.last_shared(self, route: Size, other: Size) -> Millimeters? {
  runs = @lists[route].filter(neighbor => neighbor.route == other).map(neighbor => neighbor.run)
  runs.map(run => run.fork?.own_exit else run.end).max()
}

// Returns whom a route's riders share it with, when the routes before it have taken their step.
pub fn Neighbors.company(self, route: Size, routes: [Route]) -> Company {
  var company = Company {}
  for neighbor in @lists[route] {
    other = routes[neighbor.route]
    company.add(other.traffic.riders, neighbor.run, has_moved: neighbor.route < route)
    if neighbor.run.is_from_start() and other.backlog.first() is some(rider) {
      company.first_outside = min(company.first_outside else rider.id, rider.id)
    }
  }

  company
}

// Returns the riders of other routes whom those of this one may have to stay behind.
pub fn Neighbors.in_the_way(self, route: Size, routes: [Route]) -> List<Rider> {
  @lists[route].flat_map(neighbor => {
    riders = routes[neighbor.route].traffic.riders.map(rider => placed(rider, neighbor.run))
    riders.filter(rider => neighbor.run.is_used_by(rider))
  })
}

// How the riders of a route could hold up those at a crossing, measured along that route.
pub data Lead {
  // Where the crossing begins. That's short of `from` if the routes have yet to join.
  behind: Millimeters,
  from: Millimeters,
  // Where the last of those at the crossing is. Nobody who's behind them can hold them up.
  last: Millimeters,
}

// Returns each route whose riders could hold up some of those on a route, through any number of
// others in between.
pub fn Neighbors.ahead_of(self, route: Size, own: Lead, routes: [Route]) -> Map<Size, Lead> {
  var found = Map<Size, Lead>(), pending: List<(Size, Lead)> = [(route, own)]
  while pending.pop() is some((next, lead)) {
    // Where routes part and join again without getting clear, they differ a little in length.
    if found.get(next) is some(known) and known.from <= lead.from + sharing.slack { continue }
    found[next] = lead
    for neighbor in @lists[next] {
      run = neighbor.run
      end = run.fork.map(fork => min(fork.own_exit, fork.other_exit)) else run.end
      if lead.from - Bike.cargo.length >= end { continue }
      theirs = Lead {
        behind: lead.behind - run.offset,
        from: max(lead.from, run.start) - run.offset,
        last: lead.last - run.offset,
      }

      // Those who have yet to join may get in ahead, wherever they are now.
      other = routes[neighbor.route]
      is_ahead = if lead.last < run.start {
        not other.is_idle()
      } else {
        other.traffic.riders.any(rider => rider.front >= theirs.last)
      }

      if is_ahead { pending.push((neighbor.route, theirs)) }
    }
  }

  found
}
