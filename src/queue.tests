import ./samples { cruiser, standing }
import ./signal { Green, Signal }

fn queue_with(greens: [Green], previous_line: Millimeters? = none) -> Queue {
  Queue.new(
    Light { line: 30_000, halt: 30_000, signal: Signal { stop_line: 0, cycle: 10, greens } },
    previous_line,
  )
}

fn Queue.step(edit self, riders: [Rider], outside: Deque<Rider>, now: Tenths) -> List<RiderId> {
  @update(riders, outside)
  @left_behind(now)
}

// The steps in two cycles at which a rider who never moves is counted.
fn counted_at(greens: [(Tenths, Tenths)]) -> List<Int> {
  var queue = queue_with(greens.map(((start, duration)) => Green { start, duration }))
  var steps = List<Int>()
  for now in 0..20 {
    for _ in queue.step([standing(7, 29_000)], Deque(), now) { steps.push(now) }
  }

  steps
}

test counted_at {
  [(2, 3)]         => [4, 14]
  [(2, 1), (4, 1)] => [2, 4, 12, 14]
  [(4, 2), (2, 2)] => [5, 15]
  [(2, 3), (2, 3)] => [4, 14]
  [(8, 2), (0, 2)] => [1, 11]
  [(0, 10)]        => []
  [(3, 0)]         => []
  []               => []
}

test "a queue reaches back as far as it's unbroken" {
  var queue = queue_with([Green { start: 0, duration: 1 }])
  riders = [standing(0, 15_000), standing(1, 8100), standing(2, 1199), cruiser(3, 29_000, 0, 500)]
  expect queue.step(riders, Deque(), 0) == [0, 1]
}

test "a rider who has set off is counted, unless they got over the line" {
  var queue = queue_with([Green { start: 0, duration: 2 }])
  expect queue.step([standing(0, 29_600), standing(1, 29_600)], Deque(), 0) == []
  expect queue.step([cruiser(0, 30_001, 0, 401), cruiser(1, 30_000, 0, 400)], Deque(), 1) == [1]
}

test "a rider at an earlier light isn't waiting for this one" {
  var queue = queue_with([Green { start: 0, duration: 1 }], previous_line: 25_000)
  expect queue.step([standing(0, 25_001), standing(1, 25_000)], Deque(), 0) == [0]
}

test "the whole of a queue is counted as soon as it forms, whoever overtook whom on the way" {
  var queue = queue_with([Green { start: 0, duration: 1 }])
  riders = [standing(0, 5000), standing(1, 10_000), standing(2, 15_000)]
  expect queue.step(riders, Deque.of([standing(3, 0), standing(4, 0)]), 0).sorted()
    == [0, 1, 2, 3, 4]
}

test "those outside aren't waiting for a light whose queue doesn't reach them" {
  var queue = queue_with([Green { start: 0, duration: 1 }])
  expect queue.step([standing(0, 15_000)], Deque.of([standing(1, 0)]), 0) == [0]
}
