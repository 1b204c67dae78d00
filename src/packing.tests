import ./samples { cruiser, eastward, standing, straight }

test "a stopping rider takes a gap between two others only if the bike fits it" {
  course = Course.new(straight(50.0, 2.4))
  front_row = [standing(0, 30_000, -1200), standing(1, 30_000, 500)]
  ordinary = choose_slot(cruiser(2, 15_000, -1100, 400), front_row, 30_000, course)
  expect ordinary == Intent { line: -450, halt: 30_000 }

  cargo = choose_slot(cruiser(2, 15_000, -1100, 400, :cargo), front_row, 30_000, course)
  expect cargo == Intent { line: -1200, halt: 27_850 }
}

test "a rider with nothing to stop for, or who is still far from it, takes no slot" {
  course = Course.new(straight(100.0, 2.4))
  expect choose_slot(cruiser(0, 0, 0, 500), [], each(none, 90_000), course) is none
}

test "nobody waits in a bay that ends before the queue begins" {
  course =
    Course.new(eastward([(0.0, 0.0, 3.0), (20.0, 0.0, 3.0), (21.0, 0.0, 1.0), (50.0, 0.0, 1.0)]))
  intent = choose_slot(cruiser(0, 10_000, 500, 500), [], 30_000, course)
  expect intent is some(slot) and slot.line + 700 <= -500
}
