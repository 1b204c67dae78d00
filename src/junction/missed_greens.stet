// Gathers the greens that were missed on all of the routes, and adds them to each path's total.

part of junction

spec fn is_missed(green: MissedGreen, routes: [Route], now: Tenths) -> Bool {
  any route in routes { route.is_missed(green, now) }
}

fn missed_on(routes: [Route], now: Tenths) -> List<MissedGreen> {
  claim every green: MissedGreen {
    result.count_of(green) == if is_missed(green, routes, now) { 1 } else { 0 }
  }

  var missed = Set<MissedGreen>()
  for index, route in routes {
    invariant every green: MissedGreen {
      missed.has(green) == any done in 0..index { routes[done].is_missed(green, now) }
    }

    missed.extend(route.missed_greens(now))
  }

  missed.keys().sorted_by(green => (green.path, green.signal, green.rider))
}

fn add_up(missed: [MissedGreen], edit totals: List<Size>) {
  claim totals.size == (old totals).size
  claim every green in missed { green.path < totals.size }
  claim every path, total in totals {
    total == (old totals)[path] + missed.count(green => green.path == path)
  }

  for green in missed { totals[green.path] += 1 }
}
