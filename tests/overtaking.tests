// A rider only overtakes through a gap that fits and lasts.

import ../junction { CyclePath, Junction }
import ../src/rider { Bike }
import ../src/samples { eastward, straight }
import ./scenes { is_near, signaled, widening }

test "a fast rider doesn't get by a slow one on the speed that they arrive with" {
  // There's room for two at the start, but not for as long as a pass would take.
  outline = eastward([(0.0, 0.0, 2.0), (70.0, 0.0, 2.0), (71.0, 0.0, 1.0), (99.0, 0.0, 1.0)])
  var junction = Junction.new([CyclePath { outline }])
  _ = junction.add_rider(0, :ordinary, 2.0)
  _ = junction.advance(each(0, 5, 15))
  _ = junction.add_rider(0, :ordinary, 10.0)
  for _ in 0..50 {
    if junction.advance(1).positions is [slow, fast] { expect fast.x <= slow.x }
  }
}

test "a viewer sees a rider overtake from before they pull out until they're past, and nobody else" {
  (width, has_room) = each((2.0, true), (1.6, false))
  var junction = Junction.new([CyclePath { outline: straight(300.0, width) }])
  _ = junction.add_rider(0, :ordinary, 4.0)
  _ = junction.advance(80)
  _ = junction.add_rider(0, :ordinary, 6.5)

  var shown = List<Bool>()
  for _ in 0..250 {
    [slow, fast] = junction.advance(1).positions else panic("both are on the path")
    expect not slow.is_overtaking
    shown.push(fast.is_overtaking)
    lead = fast.x - slow.x
    if not is_near(fast.y, slow.y) and lead < 1.9 { expect fast.is_overtaking }
    if lead > 4.0 { expect not fast.is_overtaking }
  }

  shown.dedup()
  expect shown == if has_room { [false, true, false] } else { [false] }
  last = junction.advance(0).positions
  expect (last[1].x > last[0].x) == has_room
}

test "filtering past a queue isn't shown as overtaking" {
  var junction = Junction.new([signaled(2.0, 100)])
  _ = junction.add_rider(0, :ordinary, 5.0)
  _ = junction.advance(150)
  _ = junction.add_rider(0, :ordinary, 7.0)
  for _ in 0..149 { expect not junction.advance(1).positions[1].is_overtaking }
  expect junction.advance(0).positions.all(seen => is_near(seen.x, 39.05))
}

test "a rider who has followed a bike and a cargo bike overtakes them where the path widens" {
  var junction = widening(2.2, 6.0)
  _ = junction.add_companions(0, :ordinary, :cargo, 3.0)
  _ = junction.advance(30)
  _ = junction.add_rider(0, :ordinary, 6.0)
  positions = junction.advance(600).positions
  expect positions[2].x > positions[0].x
}

fn add_party(edit junction: Junction, party: (Bike, Bike?), speed: F64) {
  match party.1 {
    some(second) => _ = junction.add_companions(0, party.0, second, speed)
    none => _ = junction.add_rider(0, party.0, speed)
  }
}

test "where there's room to pass, the faster get by, and companions end up together" (
  slower: (Bike, Bike?),
  faster: (Bike, Bike?),
  drawn: [u8; 4],
) {
  set_time_limit(120s)
  var junction = widening([1.2, 2.2, 3.0][drawn[0] % 3], [3.6, 4.0, 6.0][drawn[1] % 3])
  slow = 2.0 + F64(drawn[2] % 5)
  fast = slow + 1.0 + F64(drawn[3] % 3)
  add_party(edit junction, slower, slow)
  _ = junction.advance(30)
  add_party(edit junction, faster, fast)

  positions = junction.advance(1200).positions
  count = if slower.1 is none { 1 } else { 2 }
  expect positions[count].x > positions[0].x
  for index, seen in positions {
    (first, speed) = if index < count { (positions[0], slow) } else { (positions[count], fast) }
    expect seen.speed == speed and (seen.x - first.x).abs() < 0.5
  }
}
