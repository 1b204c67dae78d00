import ./itinerary { Layout }
import ./network { Branch, Join }
import ./plan { Section }
import ./samples {
  along_axis, between, eastward, layout_of, narrowing_turn, quarter_turn, section, standing,
  with_bay,
}

fn way(layout: Layout, path: Size, branches: [Size] = []) -> Itinerary {
  Itinerary.new(layout.network.named_route(path, branches), layout)
}

// Path 2 turns off path 1, which runs north, and onto path 0, which runs east.
fn turn() -> Layout {
  layout_of(
    [
      along_axis([-80.0, 5.0, 60.0]),
      [-60.0, -4.0, 60.0].map(y => section(0.0, y, 2.0, y)),
      quarter_turn(:right, (5.0, -4.0), 3.0, heading: 90),
    ],
    [Branch { path: 2, off: 1, section: 1, share: 0.5 }],
    [Join { path: 2, onto: 0, section: 1 }],
  )
}

test "riders who part follow one another until their paths are clear, and never take turns" {
  layout = turn()
  (straight_on, turning) = (way(layout, 1), way(layout, 1, [2]))
  [run] = runs(straight_on, turning, layout.crossings_to_heed) else panic("there's one")
  fork = run.fork else panic("they part")
  expect run.start < 0 and run.end == 56_000 and run.offset == 0 and fork.at == 56_000
  expect 59_900 < fork.own_exit < 60_100 and 59_700 < fork.other_exit < 60_100
  expect 300 < fork.lag < 800
  expect conflicts(straight_on, turning, layout.crossings_to_heed) == []
}

test "riders who join take turns until they have" {
  layout = turn()
  (main, turning) = (way(layout, 0), way(layout, 1, [2]))
  [run] = runs(main, turning, layout.crossings_to_heed) else panic("there's one")
  expect run.start == 85_000 and run.fork is none
  expect turning.course.length() + run.offset == main.course.length()
  [(own, other)] = conflicts(main, turning, layout.crossings_to_heed) else panic("there's one")
  expect main.passages[own].stretch.exit == 85_000 and turning.passages[other].stretch.path == 2
}

test "a rider who changes paths inside a crossing doesn't take turns with those behind them" {
  layout = layout_of(
    [
      along_axis([-30.0, -2.0, 30.0]),
      eastward([(-30.0, -7.0, -5.0), (2.0, -0.6, 1.4), (30.0, 5.0, 7.0)]),
      eastward([(-2.0, -1.0, 1.0), (2.0, -0.6, 1.4)]),
    ],
    [Branch { path: 2, off: 0, section: 1, share: 0.5 }],
    [Join { path: 2, onto: 1, section: 1 }],
  )
  changing = way(layout, 0, [2])
  expect conflicts(changing, changing, layout.crossings_to_heed) == []
  expect conflicts(changing, way(layout, 0), layout.crossings_to_heed) == []
  expect conflicts(changing, way(layout, 1), layout.crossings_to_heed).size > 0
}

test "a route that comes round and crosses its first path takes turns with itself" {
  round = quarter_turn(:right, (0.0, -5.0), 4.0)
    + quarter_turn(:right, (0.0, -5.0), 4.0, heading: -90)[1..]
    + quarter_turn(:right, (-10.0, -5.0), 4.0, heading: 180)
    + between((-15.0, 10.0), (-15.0, 20.0))
  layout = layout_of(
    [along_axis([-40.0, 0.0, 40.0]), round],
    [Branch { path: 1, off: 0, section: 1, share: 0.5 }],
  )
  looping = way(layout, 0, [1])
  expect conflicts(looping, looping, layout.crossings_to_heed).sorted() == [(0, 2), (2, 0)]
  expect conflicts(way(layout, 0), looping, layout.crossings_to_heed) == [(0, 2)]
}

// Returns the fork as those who ride straight on see it, and then as those who turn do.
fn forks(main: List<Section>, turn: List<Section>) -> List<Fork> {
  layout = layout_of([main, turn], [Branch { path: 1, off: 0, section: 3, share: 0.5 }])
  ways = [way(layout, 0), way(layout, 0, [1])]
  [(0, 1), (1, 0)].filter_map(
    ((own, other)) => runs(ways[own], ways[other], layout.crossings_to_heed)[0].fork
  )
}

test "out of a bay, riders who are each on their own side go side by side, and nobody else does" {
  [Fork { sides: some(straight_on), .. }, Fork { sides: some(turning), .. }] =
    forks(with_bay(-2.0, 2.0), narrowing_turn(-2.0, 2.0)) else panic("it has sides")
  expect turning.is_right and not straight_on.is_right and turning.gaps == straight_on.gaps

  // The last turner is to the right of the other rider, but has to move left to get out.
  (turner, other, are_apart) = each(
    (-1000, 300, true),
    (-1800, 1200, true),
    (300, -1000, false),
    (-1000, -290, false),
    (-2000, -900, false),
  )

  (a, b) = (standing(0, 40_000, turner), standing(1, 40_000, other))
  expect turning.keep_apart(a, b) == are_apart and straight_on.keep_apart(b, a) == are_apart
}

test "a fork has sides even if there's no bay, but not if its ways cross back over each other" {
  expect forks(with_bay(-1.0, 1.0), narrowing_turn(-1.0, 1.0)).map(fork => fork.sides is none)
    == [false, false]

  weaving = eastward([(0.0, -2.0, 2.0), (8.0, -3.5, 0.5), (24.0, 1.0, 5.0), (40.0, 6.0, 10.0)])
  expect forks(with_bay(-2.0, 2.0), weaving).map(fork => fork.sides is none) == [true, true]
}
