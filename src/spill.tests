import ./plan { Section }
import ./samples { section }

// A quarter turn to the left about the origin, between two straights.
fn bend(inside: F64, outside: F64) -> List<Section> {
  turn = List.filled_by(7, index => {
    angle = F64(15 * index).to_radians()
    (dx, dy) = (angle.sin(), -angle.cos())
    section(inside * dx, inside * dy, outside * dx, outside * dy)
  })

  [section(-30.0, -inside, -30.0, -outside)] + turn + [section(inside, 30.0, outside, 30.0)]
}

fn sticks_out(inside: F64, width: F64) -> Bool {
  not find_all(Course.new(bend(inside, inside + width))).is_empty()
}

test sticks_out {
  1.5, 1.2  => true
  2.7, 1.2  => true
  12.0, 1.2 => false
  1.5, 1.49 => false
}

test "a path that's narrower than 1.2 m is left to stick out" { expect not sticks_out(1.5, 1.19) }
