import ./samples { eastward, section }

test "on a straight path, with or without a bay, a wheel can go right up to a line" {
  course =
    Course.new(eastward([(0.0, 0.0, 2.0), (10.0, 0.0, 2.0), (10.5, -1.0, 5.0), (20.0, 0.0, 2.0)]))
  line = each(0, 5000, 10_500, 12_000, 20_000)
  expect short_of(line, course) == line and clear_of(line, course) == line
}

test "at a line that's at 45 degrees, a wheel keeps back by half the width of a cargo bike" {
  course = Course.new([section(2.0, 2.0, 0.0, 0.0), section(22.0, 2.0, 20.0, 0.0)])
  expect short_of(10_000, course) == 9507 and clear_of(10_000, course) == 10_493
  expect short_of(0, course) == -493
}
