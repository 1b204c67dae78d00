import ./rider { Intent }
import ./samples { layout_of, narrowing_turn, standing, with_bay }

test "on a bend, nobody draws up beside a rider who will need their line to pull clear" {
  course = layout_of([with_bay(-3.0, 3.0)[..3] + narrowing_turn(-3.0, 3.0)], []).courses[0]

  // The light is red, so this rider doesn't look as far as the end of their line.
  var ahead = Rider {
    ..standing(0, 41_000, 800),
    bike: :cargo,
    intent: Intent { line: 800, merge: :in_line },
  }

  expect steering.room_ahead(ahead, course).contains(ahead.body())
  line = keep_clear(ahead, [], course) else panic("they're using their reserve")
  ahead.intent.keep_clear = line
  expect line < ahead.front and farthest(standing(1, 38_000, -500), [ahead], course) == line
}
