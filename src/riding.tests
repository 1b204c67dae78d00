import ./rider { Bike }
import ./sharing { Fork, Run }
import ./samples { cruiser, eastward, straight, traffic_on }

// Rides for some steps, in which nobody may lose speed faster than brakes allow.
fn ride_for(edit traffic: Traffic, steps: Size, stop: Millimeters? = none) {
  for _ in 0..steps {
    speeds = traffic.riders.map(rider => rider.speed)
    chosen = steer_all(edit traffic, Company {}, _ => stop)
    traffic.roll_all(chosen, [])
    for index, rider in traffic.riders {
      expect rider.speed >= speeds[index] - following.hard_braking
    }
  }
}

test "a lone rider speeds up to their cruising speed, and keeps right" {
  var traffic = traffic_on(straight(100.0, 2.0), [Rider { ..cruiser(0, 0, 300, 500), speed: 0 }])
  ride_for(edit traffic, 10)
  expect traffic.riders[0].speed == 100
  ride_for(edit traffic, 90)
  expect traffic.riders[0].speed == 500 and traffic.riders[0].right == -900
}

test "a fast rider settles in behind a slow one on a narrow path" {
  riders = [cruiser(0, 60_000, -400, 300), cruiser(1, 0, -400, each(600, 1250))]
  var traffic = traffic_on(straight(500.0, 1.0), riders)
  ride_for(edit traffic, 600)
  expect traffic.riders[1].speed == 300
  expect 1500 < traffic.riders[0].rear() - traffic.riders[1].front < 2500
}

test "two riders who are level merge for a narrowing without stopping" {
  right = each(0.0, 0.5, 1.0)
  outline = eastward([(0.0, 0.0, 2.0), (40.0, 0.0, 2.0), (each(40.1, 50.0), right, right + 1.0)])
  var traffic = traffic_on(outline, [cruiser(0, 0, -900, 500), cruiser(1, 0, 0, 500)])
  for _ in 0..150 {
    ride_for(edit traffic, 1)
    expect traffic.riders.all(rider => rider.speed >= 300)
  }

  expect traffic.riders.all(rider => rider.rear() > 50_000)
}

test "a rider brakes to a stand at the line" {
  var traffic = traffic_on(straight(100.0, 2.0), [cruiser(0, 0, -900, each(200, 500, 1250))])
  ride_for(edit traffic, 350, stop: 60_000)
  expect traffic.riders[0].speed == 0 and 59_990 <= traffic.riders[0].front <= 60_000
}

test "a fast rider pulls out, passes with room to spare and pulls in, and nobody slows down" {
  var traffic =
    traffic_on(straight(500.0, 2.0), [cruiser(0, 25_000, -900, 400), cruiser(1, 0, -900, 650)])
  for _ in 0..200 {
    ride_for(edit traffic, 1)
    (slow, fast) = (traffic.riders[0], traffic.riders[1])
    expect slow.speed == 400 and fast.speed == 650
    if fast.is_alongside(slow) {
      expect fast.right >= slow.left() + 200 and fast.intent.pass is not none
    }
  }

  expect traffic.riders[1].rear() > traffic.riders[0].front and traffic.riders[1].right == -900
}

test "a fast rider whose own line is free still hangs back if it's about to run out" {
  outline = eastward([
    (0.0, 0.0, 2.0),
    (40.0, 0.0, 2.0),
    (41.0, 0.0, 1.0),
    (60.0, 0.0, 1.0),
    (61.0, 0.0, 2.0),
  ])
  var traffic = traffic_on(outline, [cruiser(0, 4000, -900, 400), cruiser(1, 0, 200, 550)])
  while traffic.riders[1].front < 60_000 {
    ride_for(edit traffic, 1)
    expect traffic.riders[1].front <= traffic.riders[0].rear()
  }

  // They get past once the path is wide again.
  ride_for(edit traffic, 150)
  expect traffic.riders[1].rear() > traffic.riders[0].front
}

test "a slow crowd drains through a funnel, without two riders wedging each other in" {
  outline = eastward([(0.0, 0.0, 3.2), (20.0, 0.0, 3.2), (each(20.5, 23.0, 28.0, 45.0), 1.1, 2.1)])
  speed = each(200, 500)
  crowd = List.filled_by(
    15,
    id => cruiser(
      id,
      16_000 - 2900 * (id / 3),
      1050 * (id % 3) - 1600,
      speed,
      Bike.all[id % 4 % 3],
    ),
  )
  var traffic = traffic_on(outline, crowd.map(rider => Rider { ..rider, speed: 0 }))
  ride_for(edit traffic, 300, stop: 30_000)
  ride_for(edit traffic, 600)
  expect traffic.riders.all(rider => rider.rear() > 45_000)
}

// Has the riders of two routes take turns to move, as if both went along one straight path.
fn ride_together(edit routes: List<Traffic>, run: Run) {
  for index in 0..2 {
    var company = Company {}
    company.add(routes[1 - index].riders, run, has_moved: index == 1)
    speeds = steer_all(edit routes[index], company, _ => none)
    routes[index].roll_all(speeds, [], company.now)
  }
}

test "a rider overtakes someone of another route just as they would one of their own" {
  riders = [cruiser(0, 25_000, -900, 400), cruiser(1, 0, -900, 650)]
  var together = traffic_on(straight(500.0, 2.0), riders)
  var routes = riders.map(rider => traffic_on(straight(500.0, 2.0), [rider]))
  for _ in 0..200 {
    ride_for(edit together, 1)
    ride_together(edit routes, Run { start: 0, end: 500_000, offset: 0, aside: 0 })
    expect routes.map(route => route.riders[0]) == together.riders
  }
}

test "of two riders who are level and going different ways, one drops back gently before the fork" {
  first = each(0, 1)
  riders = [cruiser(first, 0, -900, 500), cruiser(1 - first, 0, 0, 500)]
  var routes = riders.map(rider => traffic_on(straight(500.0, 2.0), [rider]))
  fork = Fork { at: 40_000, own_exit: 45_000, other_exit: 45_000, lag: 600 }
  while routes[first].riders[0].rear() < 45_000 {
    ride_together(edit routes, Run { start: 0, end: 40_000, offset: 0, aside: 0, fork })
    (leader, follower) = (routes[first].riders[0], routes[1 - first].riders[0])
    expect leader.speed == 500 and follower.speed >= 400
    expect follower.front <= max(40_000, leader.rear() - 600)
  }
}
