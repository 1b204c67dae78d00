import random
import ./samples { eastward }

// Has riders arrive about every two seconds, half of them in pairs, on a path that narrows to 1.7 m
// from 60 m to 90 m. Shows them to a judge after each step.
fn watch_busy_path(seed: Int, judge: fn([Rider])) {
  outline = eastward([
    (0.0, 0.0, 3.0),
    (57.0, 0.0, 3.0),
    (60.0, 0.5, 2.2),
    (90.0, 0.5, 2.2),
    (93.0, 0.0, 3.0),
    (150.0, 0.0, 3.0),
  ])
  var route = Route.new(0, Course.new(outline), []), rng = random.new(seed), id = 0
  for now in 0..900 {
    if rng.below(25) == 0 {
      rider = Rider { id, bike: Bike.all[rng.below(3)], cruising: 350 + rng.below(400) }
      if rng.below(3) == 0 {
        route.add(Rider { ..rider, companion: id + 1 })
        route.add(Rider { ..rider, id: id + 1, companion: id })
      } else {
        route.add(rider)
      }

      id += 2
    }

    _ = route.step([], now)
    judge(route.traffic.riders)
  }
}

test "in traffic too, companions never ride abreast where the path is narrow" (seed: u16) {
  watch_busy_path(seed, riders => {
    for rider in riders {
      if rider.rear() > 60_000 and rider.front < 90_000 and rider.is_rolling() {
        expect not riders.any(
          other => rider.is_with(other) and other.is_rolling() and rider.is_alongside(other)
        )
      }
    }
  })
}

test "nobody gets past a stranger who keeps riding, except by overtaking" (seed: u16) {
  // Each has a rider who was wholly behind another, and has had no leave to pass them since.
  var held_back = Set<(RiderId, RiderId)>()
  watch_busy_path(seed, riders => {
    for rider in riders {
      for other in riders {
        both = (rider.id, other.id)
        if rider.intent.pass is not none or not other.is_rolling() or rider.is_with(other) {
          _ = held_back.swap_remove(both)
        } else if rider.front <= other.rear() {
          held_back.add(both)
        } else if held_back.has(both) {
          expect rider.rear() < other.front
        }
      }
    }
  })
}
