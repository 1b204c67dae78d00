import ./samples { cruiser, standing }

test "a green begins at its start, ends after its duration, and runs over the end of the cycle" {
  signal = Signal { stop_line: 0, cycle: 10, greens: [Green { start: 8, duration: 4 }] }
  times = List.filled_by(20, time => time)
  expect times.filter(time => signal.is_green(time)) == [0, 1, 8, 9, 10, 11, 18, 19]
}

test "a rider stops for a red light, and for a green that will be over, but not for one behind them" {
  signal = Signal { stop_line: 0, cycle: 600, greens: [Green { start: 0, duration: 100 }] }
  lights = [Light { line: 10_000, halt: 10_000, signal }]
  expect next_stop(lights, cruiser(0, 0, 0, 500), 70) is none
  expect next_stop(lights, cruiser(0, 0, 0, 500), 80) == 10_000
  expect next_stop(lights, cruiser(0, 9000, 0, 500), 96) is none
  expect next_stop(lights, cruiser(0, 10_000, 0, 500), 100) == 10_000
  expect next_stop(lights, cruiser(0, 10_001, 0, 500), 100) is none
}

// From a stand, it takes a second to get from the halt to the line.
fn stop_for_slanted_line(front: Millimeters, duration: Tenths, now: Tenths) -> Millimeters? {
  signal = Signal { stop_line: 0, cycle: 600, greens: [Green { start: 0, duration }] }
  next_stop([Light { line: 10_000, halt: 9500, signal }], standing(0, front), now)
}

test stop_for_slanted_line {
  9500, 100, 89    => none
  9500, 100, 90    => 9500
  9500, 5, 0       => none
  9700, 100, 99    => none
  9700, 100, 100   => 9700
  10_001, 100, 100 => none
}
