fn an_hour_of(mix: Mix, seed: Int = 1, path: Size = 0) -> List<Arrival> {
  var demand = Demand.new(mix, seed, path), arrivals = List<Arrival>()
  for _ in 0..36_000 {
    match demand.draw() {
      some(:alone(rider)) => arrivals.push(rider)
      some(:pair(first, second)) => arrivals.extend([first, second])
      none => {}
    }
  }

  arrivals
}

test "an hour brings about as many of each kind as the mix says" {
  arrivals = an_hour_of(Mix { ordinary: 3000.0, electric: 1000.0 })
  expect 2850 < arrivals.count(arrival => arrival.bike == :ordinary) < 3150
  expect 900 < arrivals.count(arrival => arrival.bike == :electric) < 1100
  expect arrivals.all(arrival => arrival.bike != :cargo)
  expect an_hour_of(Mix {}).is_empty()
}

test "a seed repeats a path's arrivals, and another seed or path has its own" {
  mix = Mix { ordinary: 100.0, cargo: 20.0 }
  expect an_hour_of(mix) == an_hour_of(mix)
  expect an_hour_of(mix) != an_hour_of(mix, seed: 2)
  expect an_hour_of(mix) != an_hour_of(mix, path: 1)
}

test "companions are a share of the mix, and don't come on top of it" {
  var demand = Demand.new(Mix { ordinary: 4000.0, in_pairs: 0.5 }, 1, 0), alone = 0, paired = 0
  for _ in 0..36_000 {
    match demand.draw() {
      some(:alone(_)) => alone += 1
      some(:pair(_, _)) => paired += 2
      none => {}
    }
  }

  expect 1850 < alone < 2150 and 1850 < paired < 2150
}
