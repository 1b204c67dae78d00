// Companions ride together where there's room, and in single file where there isn't.

import ../junction { CyclePath, Junction }
import ../src/demand { Mix }
import ../src/samples { eastward, straight }
import ./scenes { is_near, widening }

// Whether two companions are level, when they have been on a path for a second.
fn enter_abreast(width: F64) -> Bool {
  var junction = Junction.new([CyclePath { outline: straight(50.0, width) }])
  expect junction.add_companions(0, :ordinary, :electric, 5.0) == (0, 1)
  [first, second] = junction.advance(10).positions else return false
  (first.x - second.x).abs() < 1.9
}

test enter_abreast {
  1.0  => false
  1.8  => false
  1.85 => true
}

test "companions stay abreast on a long straight that has a slant at its far end" {
  outline = eastward([(0.0, 0.0, 2.0), (200.0, 0.0, 2.0), (205.0, 5.0, 7.0)])
  var junction = Junction.new([CyclePath { outline }])
  _ = junction.add_companions(0, :ordinary, :ordinary, 5.0)
  expect junction.advance(300).positions.map(seen => is_near(seen.x, 149.05)) == [true, true]
}

test "companions who come onto a narrow path behind slower riders stay in single file" {
  var junction = Junction.new([CyclePath { outline: straight(150.0, 2.0) }])
  for speed in [3.0, 6.0] {
    _ = junction.add_rider(0, :ordinary, speed)
    _ = junction.advance(5)
  }

  _ = junction.add_companions(0, :ordinary, :cargo, 7.0)
  for _ in 0..150 {
    if junction.advance(1).positions is [_, _, first, second] { expect first.x - second.x >= 2.25 }
  }
}

test "companions ride abreast where there's just room, though the path loses a sliver farther on" {
  outline = eastward([(0.0, 0.0, 1.8), (100.0, 0.0, 1.8), (101.0, 0.0, 1.75), (200.0, 0.0, 1.75)])
  var junction = Junction.new([CyclePath { outline }])
  _ = junction.add_companions(0, :ordinary, :ordinary, 5.0)
  expect junction.advance(100).positions is [first, second] and (first.x - second.x).abs() < 1.0
  expect junction.advance(200).positions is [ahead, behind] and (ahead.x - behind.x).abs() > 1.9
}

test "companions from a mix ride at one speed, whatever their bikes" {
  mix = Mix { electric: 30.0, cargo: 30.0, in_pairs: 1.0 }
  var junction = Junction.new([CyclePath { outline: straight(50.0, 3.0), mix }], each(0..4))
  while junction.advance(1).positions.is_empty() {}
  positions = junction.advance(30).positions
  expect positions[0].speed == positions[1].speed and (positions[0].x - positions[1].x).abs() < 0.5
}

test "companions get past a slower pair one at a time, and come together again" {
  var junction = widening(2.2, 3.0)
  for speed in [4.0, 5.0] {
    _ = junction.add_companions(0, :ordinary, :ordinary, speed)
    _ = junction.advance(30)
  }

  [slow, _, first, second] = junction.advance(1200).positions else panic("all are on the path")
  expect first.x > slow.x + 10.0 and (first.x - second.x).abs() < 0.5
}

test "companions who have got far apart come together again" {
  var junction = widening(2.2, 4.0)
  _ = junction.add_companions(0, :cargo, :cargo, 2.0)
  _ = junction.advance(30)
  _ = junction.add_companions(0, :cargo, :ordinary, 5.0)
  [_, _, first, second] = junction.advance(1200).positions else panic("all are on the path")
  expect (first.x - second.x).abs() < 0.5
}
