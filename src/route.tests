import random
import ./rider { Bike }
import ./samples { eastward, layout_of }
import ./signal { Green, Signal }

// Each path is 1.7 m wide from 60 m to 90 m, which is too narrow for any two to ride abreast. These
// are its edges before that, and its light.
table Layout             | right: F64 | left: F64 | stop_line: Millimeters? {
  open_road              | 0.0        | 3.0       | none
  narrow_start           | 0.3        | 2.3       | none
  light_before_narrowing | 0.0        | 3.0       | 57_000
  light_in_narrowing     | 0.5        | 2.2       | 75_000
}

// Has riders arrive about every two seconds, half of them in pairs. Shows the traffic to a judge
// after each step.
fn watch_busy_path(layout: Layout, seed: Int, judge: fn(Traffic)) {
  outline = eastward([
    (0.0, layout.right, layout.left),
    (57.0, layout.right, layout.left),
    (60.0, 0.5, 2.2),
    (90.0, 0.5, 2.2),
    (93.0, 0.0, 3.0),
    (150.0, 0.0, 3.0),
  ])
  timing = Signal { stop_line: 0, cycle: 300, greens: [Green { start: 0, duration: 200 }] }
  lights: List<Light> = if layout.stop_line is some(line) {
    [Light { line, halt: line, signal: timing }]
  } else {
    []
  }

  plan = layout_of([outline], [])
  var route = Route.new(Itinerary.new(plan.network.named_route(0, []), plan), lights)
  var rng = random.new(seed)
  var id = 0
  for now in 0..900 {
    if rng.below(25) == 0 {
      rider = Rider { id, bike: Bike.all[rng.below(3)], cruising: 350 + rng.below(400) }
      if rng.below(3) == 0 {
        route.add(Rider { ..rider, companion: id + 1 })
        route.add(Rider { ..rider, id: id + 1, companion: id })
      } else {
        route.add(rider)
      }

      id += 2
    }

    route.step([], [], Company {}, now)
    judge(route.traffic)
  }
}

test "in traffic too, companions never ride abreast where the path is narrow" (
  layout: Layout,
  seed: u16,
) {
  set_time_limit(120s)
  watch_busy_path(layout, seed, seen => {
    for rider in seen.riders {
      mate = seen.riders.first_where(other => rider.is_with(other)) else continue
      if rider.is_rolling() and mate.is_rolling() and rider.is_alongside(mate) {
        room = seen.course.room(max(rider.rear(), mate.rear()), min(rider.front, mate.front))
        expect room.width() >= rider.bike.width + mate.bike.width + 400
      }
    }
  })
}

// Whether a rider has leave to pass this other one, or someone who's ahead of them.
fn may_pass(rider: Rider, other: Rider, riders: [Rider]) -> Bool {
  riders.any(leader => rider.intent.pass?.leader == leader.id and leader.front >= other.front)
}

test "nobody gets ahead of a stranger who keeps riding, without leave to pass that stranger" (
  layout: Layout,
  seed: u16,
) {
  set_time_limit(120s)

  // Each has a rider who was wholly behind another, and has had no leave to pass them since.
  var held_back = Set<(RiderId, RiderId)>()
  watch_busy_path(layout, seed, seen => {
    for rider in seen.riders {
      for other in seen.riders {
        both = (rider.id, other.id)
        has_leave = rider.intent.pass is not none and may_pass(rider, other, seen.riders)
        if has_leave or not other.is_rolling() or rider.is_with(other) {
          _ = held_back.swap_remove(both)
        } else if rider.front <= other.rear() {
          held_back.add(both)
        } else if held_back.has(both) {
          expect rider.front <= other.front
        }
      }
    }
  })
}
