import ./samples { cruiser, eastward, layout_of, narrowing_turn, standing, straight, with_bay }

test "a stopping rider takes a gap between two others only if the bike fits it" {
  course = Course.new(straight(50.0, 2.4))
  front_row = [standing(0, 30_000, -1200), standing(1, 30_000, 500)]
  ordinary = choose_slot(cruiser(2, 15_000, -1100, 400), front_row, 30_000, [], course)
  expect ordinary == Intent { line: -450, halt: 30_000 }

  cargo = choose_slot(cruiser(2, 15_000, -1100, 400, :cargo), front_row, 30_000, [], course)
  expect cargo == Intent { line: -1200, halt: 27_850 }
}

test "a rider with nothing to stop for, or who is still far from it, takes no slot" {
  course = Course.new(straight(100.0, 2.4))
  expect choose_slot(cruiser(0, 0, 0, 500), [], each(none, 90_000), [], course) is none
}

test "nobody waits in a bay that ends before the queue begins" {
  course =
    Course.new(eastward([(0.0, 0.0, 3.0), (20.0, 0.0, 3.0), (21.0, 0.0, 1.0), (50.0, 0.0, 1.0)]))
  intent = choose_slot(cruiser(0, 10_000, 500, 500), [], 30_000, [], course)
  expect intent is some(slot) and slot.line + 700 <= -500
}

test "before a turn, the first row stands in the files of the way out, and farther back beside them" {
  course = layout_of([with_bay(-3.0, 3.0)[..3] + narrowing_turn(-3.0, 3.0)], []).courses[0]
  var row = List<Rider>()
  for id in 0..4 {
    rider = cruiser(id, 25_000, -350, 400)
    slot = choose_slot(rider, row, 40_000, [], course) else panic("they have to stop")
    row.push(standing(id, slot.halt else panic("it's a slot"), slot.line))
  }

  [right, inner_right, inner_left, left] = row.sorted_by(rider => rider.right) else panic("four")
  needed = course.berth(40_000, 45_000).beside_short
  expect needed > side_gap and inner_right.left() < 0 < inner_left.right
  for (a, b) in [(right, inner_right), (inner_right, inner_left), (inner_left, left)] {
    expect b.right - a.left() >= needed
  }

  expect row.all(rider => rider.front > 39_900)
  expect right.front < inner_right.front and left.front < inner_left.front
}
