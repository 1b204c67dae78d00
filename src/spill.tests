import ./samples { around_bend }

fn sticks_out(inside: F64, width: F64) -> Bool {
  not find_all(Course.new(around_bend(inside, width, -30.0, 30.0))).is_empty()
}

test sticks_out {
  1.5, 1.2  => true
  2.7, 1.2  => true
  12.0, 1.2 => false
  1.5, 1.49 => false
}

test "a path that's narrower than 1.2 m is left to stick out" { expect not sticks_out(1.5, 1.19) }
