// Draws the riders who arrive at a path by themselves.

import random
import ./rider { Bike }
import ./units { Speed }

const steps_per_hour = 36_000.0

// With all three kinds at the top of this range, there's a rider for every step.
pub type PerHour = F64 where 0.0 <= it <= 12_000.0

pub type Share = F64 where 0.0 <= it <= 1.0

// How many riders arrive in an hour on each kind of bike, on average.
pub data Mix {
  ordinary: PerHour = 0.0,
  electric: PerHour = 0.0,
  cargo: PerHour = 0.0,
  // The part of those riders who come with a companion.
  in_pairs: Share = 0.0,
}

pub fn Mix.per_hour(self, bike: Bike) -> F64 {
  match bike {
    :ordinary => @ordinary
    :electric => @electric
    :cargo => @cargo
  }
}

pub fn Mix.bikes(self) -> List<Bike> { Bike.all.filter(bike => @per_hour(bike) > 0.0) }

pub data Arrival { bike: Bike, cruising: Speed }

pub type Party = alone(Arrival) | pair(Arrival, Arrival)

// Each path has its own random numbers, which nothing else draws from. So two layouts that are
// given the same seed get the same riders at the same times, and can be compared fairly.
pub type Demand { mix: Mix, rng: random.Rng }

pub fn Demand.new(mix: Mix, seed: Int, path: Size) -> Demand {
  Demand { mix, rng: random.stream(seed, path) }
}

// Returns who arrives in the next step.
pub fn Demand.draw(edit self) -> Party? {
  per_hour = @mix.ordinary + @mix.electric + @mix.cargo
  pairs = per_hour * @mix.in_pairs / 2.0
  parties = per_hour - pairs
  if not @rng.chance(parties / steps_per_hour) { return none }

  first = @draw_rider()
  if @rng.chance(pairs / parties) { :pair(first, @draw_rider()) } else { :alone(first) }
}

fn Demand.draw_rider(edit self) -> Arrival {
  kind = @rng.weighted(Bike.all.map(bike => @mix.per_hour(bike)))
    else panic("nobody arrives from an empty mix")
  bike = Bike.all[kind]

  // Speeds lie within 30% of the usual one, and most are near it.
  percent = 70 + @rng.below(31) + @rng.below(31)
  Arrival { bike, cruising: bike.usual_speed * percent / 100 }
}
