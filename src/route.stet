// One path as it's being simulated: those who are on it, and those who have yet to get onto it.

import ./arrivals
import ./course { Course }
import ./rider { Bike, Rider }
import ./riding
import ./steering
import ./traffic { Traffic }

pub type Route {
  pub readonly traffic: Traffic,
  // Those who have arrived and found no room at the start, the earliest first.
  pub readonly backlog: Deque<Rider> = Deque(),
  pub readonly finished: Size = 0,
}

pub fn Route.new(take course: Course) -> Route { Route { traffic: Traffic.new(course) } }

pub fn Route.fits(self, bike: Bike) -> Bool {
  @traffic.course.clearance(bike.length + steering.least_sight) >= bike.width
}

pub fn Route.add(edit self, rider: Rider) { @backlog.push_back(rider) }

pub fn Route.step(edit self) {
  while @backlog.first() is some(rider) and arrivals.enter(edit @traffic, rider) {
    _ = @backlog.pop_front()
  }

  riding.ride_all(edit @traffic)
  @finished += @traffic.release()
}
