// Simulates one tenth of a second, for the whole junction.

part of junction

fn Junction.step(edit self, edit blockages: List<Blockage>) -> List<MissedGreen> {
  // Each green phase that a waiting rider fails to use is counted exactly once, as it ends, whether
  // new times cut it short or it runs out.
  claim every green: MissedGreen {
    is_cut_off = (old @phases).is_cut_off(green, @signals, old @routes, old @now)
    is_left = is_missed(green, @routes, old @now) and not (old @phases).has_counted(green)
    result.count_of(green) == if is_cut_off or is_left { 1 } else { 0 }
  }

  // Those who have been counted are remembered for just as long as the light stays green.
  claim every green: MissedGreen {
    is_green = phases.is_green(@signals, green.light(), old @now)
    @phases.was_green(green.light()) == is_green
      and @phases.has_counted(green)
        == (is_green and ((old @phases).has_counted(green) or phases.has_repeat(result, green)))
  }

  claim @missed == old @missed + result
  claim @now == old @now + 1

  cut_off = @phases.cut_off(@signals, @routes, @now)
  @receive_from_mixes()
  @right_of_way.update_waivers(@routes)
  step_routes(edit @routes, @right_of_way, @neighbors, @now)
  @tailbacks.update(edit @routes, @neighbors)
  missed = @phases.update(@signals, @now, cut_off, missed_on(@routes, @now))
  add_up(missed, edit @missed_greens)
  @missed = proof_only(@missed + missed)
  @now += 1
  for edit watch in @watches {
    seen = watch.lookouts.map(
      each => @routes.flat_map(route => route.slow_riders_on(each.stretch, each.blocked_path))
    )
    blockages.append(watch.update(seen, @now))
  }

  missed
}

// The routes take turns, so that each sees which crossings the others have just taken.
fn step_routes(
  edit routes: List<Route>,
  right_of_way: RightOfWay,
  neighbors: Neighbors,
  now: Tenths,
) {
  claim routes.size == (old routes).size
  claim every found in right_of_way.conflicts {
    is_shared(found, old routes) or not is_shared(found, routes)
  }

  claim every index, route in routes { route.arrived == (old routes)[index].arrived }
  claim every index, route in routes { route.lights == (old routes)[index].lights }

  for route in 0..routes.size {
    if routes[route].is_idle() { continue }
    gates = right_of_way.gates(route, routes, neighbors, now)
    company = neighbors.company(route, routes)
    routes[route].step(gates, right_of_way.taken_from(route, routes), company, now)
  }
}
