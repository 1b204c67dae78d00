import ./company { Company }
import ./rider { Bike }
import ./riding
import ./samples { cruiser, eastward, standing, straight, traffic_on }
import ./traffic { Traffic }

fn formation_on(width: F64, bike: Bike) -> Formation {
  formation(cruiser(0, 0, 0, 500), cruiser(1, 0, 0, 500, bike), Course.new(straight(99.0, width)))
}

test formation_on {
  1.798, :ordinary => :single_file
  1.8, :ordinary   => :abreast
  2.098, :cargo    => :single_file
  2.1, :cargo      => :abreast
}

fn pair(a: Rider, b: Rider) -> List<Rider> {
  [Rider { ..a, companion: b.id }, Rider { ..b, companion: a.id }]
}

fn step(edit traffic: Traffic, stop: Millimeters? = none) {
  speeds = riding.steer_all(edit traffic, Company {}, _ => stop)
  traffic.roll_all(speeds, [])
}

fn are_side_by_side(a: Rider, b: Rider) -> Bool {
  (a.front - b.front).abs() < 300 and a.body().widened(201).overlaps(b.body())
}

test "companions are in single file all through a narrowing, and side by side before and after" {
  speed = each(200, 500, 900)
  right = each(0.0, 0.4, 0.8)
  left = right + each(1.1, 1.7)  // At 1.7 m two bikes would fit, but not with room to ride.
  outline = eastward([
    (0.0, 0.0, 2.5),
    (79.0, 0.0, 2.5),
    (80.0, right, left),
    (110.0, right, left),
    (111.0, 0.0, 2.5),
  ])
  var traffic = traffic_on(
    outline,
    pair(cruiser(0, 0, -1150, speed), cruiser(1, 0, -250, speed, each(Bike.all))),
  )
  for _ in 0..250_000 / speed {
    step(edit traffic)
    (a, b) = (traffic.riders[0], traffic.riders[1])
    expect a.speed > 0 and b.speed > 0 and (a.front - b.front).abs() < 12_000
    if a.front < 20_000 or a.front > 190_000 { expect are_side_by_side(a, b) }
    if 80_000 < a.front < 110_000 { expect not a.is_alongside(b) and a.body().overlaps(b.body()) }
  }

  expect traffic.riders[0].front > 190_000
}

test "a companion who has got ahead eases off until the other is back beside them" {
  var traffic =
    traffic_on(straight(500.0, 2.0), pair(cruiser(0, 30_000, -900, 500), cruiser(1, 0, -900, 500)))
  for _ in 0..350 { step(edit traffic) }
  expect are_side_by_side(traffic.riders[0], traffic.riders[1])
  expect traffic.riders.all(rider => rider.speed == 500)
}

test "companions overtake a slow rider, and come together again" {
  riders = pair(cruiser(0, 0, -900, 550), cruiser(1, 0, 0, 550)) + [cruiser(2, 20_000, -900, 300)]
  var traffic = traffic_on(straight(500.0, 2.0), riders)
  for _ in 0..450 { step(edit traffic) }
  expect are_side_by_side(traffic.riders[0], traffic.riders[1])
  expect traffic.riders[0].rear() > traffic.riders[2].front
}

test "companions wait next to each other, even where strangers would spread out" {
  var traffic =
    traffic_on(straight(99.0, 5.0), pair(cruiser(0, 0, -2400, 500), cruiser(1, 0, -1500, 500)))
  for _ in 0..200 { step(edit traffic, stop: 50_000) }
  expect traffic.riders[0].speed == 0 and are_side_by_side(traffic.riders[0], traffic.riders[1])
}

test "companions who stand level where it's narrow set off one after the other" {
  riders =
    pair(standing(0, 0, -800), Rider { ..standing(1, 0, 0), bike: each(Bike.ordinary, :electric) })
  var traffic = traffic_on(straight(99.0, 1.7), riders)
  while traffic.riders[0].is_alongside(traffic.riders[1]) {
    speeds = traffic.riders.map(rider => rider.speed)
    step(edit traffic)
    expect traffic.riders[0].speed > speeds[0] and not traffic.riders[1].is_rolling()
  }

  expect traffic.riders[1].is_behind(traffic.riders[0])
}
