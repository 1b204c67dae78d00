// Counts each route's riders toward the paths that they're on, or have been on.

part of junction

spec fn riders_in(totals: [PathTotals]) -> Int {
  totals.sum(each => each.outside + each.riding + each.finished)
}

fn add_riders(route: Route, edit totals: List<PathTotals>) {
  claim riders_in(totals) == riders_in(old totals) + route.arrived.size
  claim totals.size == (old totals).size
  claim every path, each in totals { each.missed_greens == (old totals)[path].missed_greens }

  legs = route.itinerary.legs
  for at, rider in route.traffic.riders {
    invariant riders_in(totals) == riders_in(old totals) + at

    totals[route.path_of(rider)].riding += 1
  }

  for index in 1..legs.size {
    invariant riders_in(totals) == riders_in(old totals) + route.traffic.riders.size

    turned = route.finished + route.traffic.riders.count(rider => rider.front > legs[index].start)
    totals[legs[index - 1].path].turned_off += turned
    totals[legs[index].path].turned_on += turned
  }

  totals[legs[0].path].outside += route.backlog.size
  totals[legs[legs.size - 1].path].finished += route.finished
}
