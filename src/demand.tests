fn an_hour_of(mix: Mix, seed: Int = 1, path: Size = 0) -> List<Arrival> {
  var demand = Demand.new(mix, seed, path), arrivals = List<Arrival>()
  for _ in 0..36_000 {
    if demand.draw() is some(arrival) { arrivals.push(arrival) }
  }

  arrivals
}

test "an hour brings about as many of each kind as the mix says" {
  arrivals = an_hour_of(Mix { ordinary: 3000.0, electric: 1000.0 })
  expect 2850 < arrivals.count(arrival => arrival.bike == :ordinary) < 3150
  expect 900 < arrivals.count(arrival => arrival.bike == :electric) < 1100
  expect arrivals.all(arrival => arrival.bike != :cargo)
  expect an_hour_of(Mix {}).is_empty()
}

test "a seed repeats a path's arrivals, and another seed or path has its own" {
  mix = Mix { ordinary: 100.0, cargo: 20.0 }
  expect an_hour_of(mix) == an_hour_of(mix)
  expect an_hour_of(mix) != an_hour_of(mix, seed: 2)
  expect an_hour_of(mix) != an_hour_of(mix, path: 1)
}
