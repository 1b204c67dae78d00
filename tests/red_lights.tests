// Nobody rides through a red light, and everyone gets past it in the end.

import ../junction { CyclePath, Junction, bike_size }
import ../src/rider { Bike }
import ../src/samples { eastward, section }
import ./scenes { is_near, signal_at, signaled }

test "a rider waits at the line while the light is red, and sets off when it turns green" {
  var junction = Junction.new([signaled(2.0, 100)])
  _ = junction.add_rider(0, :ordinary, 5.0)
  red = junction.advance(299)
  expect red.is_green == [[false]]
  expect is_near(red.positions[0].x, 39.05) and red.positions[0].speed == 0.0

  expect junction.advance(1).is_green == [[true]]
  expect junction.advance(10).positions[0].speed == 1.0
}

test "a rider gets past two lights that are close together and never green at once" {
  outline = eastward([(0.0, 0.0, 3.0), (30.0, 0.0, 3.0), (30.5, 1.0, 2.0), (40.0, 1.0, 2.0)])
  var junction =
    Junction.new([CyclePath { outline, signals: [signal_at(1, 200, 300), signal_at(2, 400, 500)] }])
  _ = junction.add_rider(0, each(Bike.all), 5.0)
  expect junction.advance(600).positions.is_empty()
}

test "a rider gets past two slanted stop lines at the very start of a path" {
  outline = [0.0, 0.4, 20.0].map(x => section(x + 2.0, 2.0, x, 0.0))
  var junction =
    Junction.new([CyclePath { outline, signals: [signal_at(0, 200, 300), signal_at(1, 400, 500)] }])
  _ = junction.add_rider(0, :cargo, 5.0)
  expect junction.advance(600).positions.is_empty()
}

test "at a slanted stop line on the edge of another path, all of a bike waits short of both" {
  outline = [0.0, 40.0, 60.0].map(x => section(x + 2.0, 2.0, x, 0.0))
  slanted = [section(20.0, -20.0, 23.0, -20.0), section(60.0, 20.0, 63.0, 20.0)]
  var junction =
    Junction.new([CyclePath { ..signaled(2.0, 100), outline }, CyclePath { outline: slanted }])
  bike = each(Bike.all)
  _ = junction.add_rider(0, bike, 5.0)

  red = junction.advance(299)
  (seen, (length, width)) = (red.positions[0], bike_size(bike))
  over_the_line = (seen.x + length / 2.0) - (40.0 + seen.y - width / 2.0)
  expect -0.2 < over_the_line < 0.01 and red.blockages.is_empty()
}
