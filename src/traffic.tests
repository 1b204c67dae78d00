import ./samples { eastward, straight, traffic_on }

fn rider_at(front: Millimeters, right: Millimeters) -> Rider {
  Rider { id: 0, bike: :ordinary, cruising: 500, front, right }
}

// The path's edges are at -1000 and 1000.
fn traffic_of(riders: [Rider]) -> Traffic { traffic_on(straight(20.0, 2.0), riders) }

test "a rider is only admitted to a free place on the path" {
  var traffic = traffic_of([rider_at(0, -1000)])
  expect not traffic.admit(rider_at(0, -301))
  expect not traffic.admit(rider_at(0, 301))
  expect not traffic.admit(rider_at(1899, -1000))
  expect traffic.admit(rider_at(0, -300))
}

test "a rider rolls up to the bike in front, and past one that's to the side" {
  var traffic = traffic_of([rider_at(2200, -1000), rider_at(0, -1000), rider_at(0, -300)])
  traffic.roll(1, 500)
  traffic.roll(2, 500)
  expect traffic.riders.map(rider => (rider.front, rider.speed))
    == [(2200, 0), (300, 300), (500, 500)]
}

test "a rider doesn't shift into a neighbor or over the edge" {
  var traffic = traffic_of([rider_at(0, -1000), rider_at(0, 0)])
  traffic.shift(1, each(-301, 301))
  expect traffic.riders[1].right == 0
  traffic.shift(1, -300)
  expect traffic.riders[1].right == -300
}

test "a rider stops where their line runs off the path" {
  var traffic = Traffic.new(Course.new(eastward([(0.0, 0.0, 2.0), (1.0, 0.0, 1.0)])))
  expect traffic.admit(rider_at(0, 0))
  traffic.roll(0, 300)
  traffic.roll(0, 300)
  expect traffic.riders[0].front == 300 and traffic.riders[0].speed == 0
}

test "a rider leaves once their rear wheel is past the end" {
  var traffic = traffic_of([rider_at(21_900, -1000), rider_at(21_899, 0)])
  expect traffic.release() == 1
  expect traffic.riders == [rider_at(21_899, 0)]
}

test "a closed line holds those who haven't passed it, whatever speed they ask for" {
  var traffic = traffic_of([rider_at(4900, -1000), rider_at(5001, 0)])
  traffic.roll_all([500, 500], [9000, 5000])
  expect traffic.riders.map(rider => rider.front) == [5000, 5501]
}

test "of two companions who ask to ride abreast where it's narrow, one is held to a walk" {
  (width, speeds) = each((1.798, [500, 119]), (1.8, [500, 500]))
  riders = [
    Rider { ..rider_at(0, -800), companion: 1 },
    Rider { ..rider_at(0, 0), id: 1, companion: 0 },
  ]
  var traffic = traffic_on(straight(20.0, width), riders)
  traffic.roll_all([500, 500], [])
  expect traffic.riders.map(rider => Int(rider.speed)) == speeds
}

test "nobody comes on, shifts or rolls into a rider of another route" {
  guests = [rider_at(2200, -1000), rider_at(0, 0)]
  var traffic = traffic_of([])
  expect not traffic.admit(rider_at(0, -699), guests)
  expect traffic.admit(rider_at(0, -1000), guests)
  traffic.shift(0, -699, guests)
  traffic.roll(0, 500, guests)
  expect (traffic.riders[0].front, traffic.riders[0].right) == (300, -1000)
}
