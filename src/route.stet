// One path as it's being simulated: those who are on it, and those who have yet to get onto it.

import ./arrivals
import ./course { Course }
import ./rider { Bike, Rider }
import ./riding
import ./signal { Light }
import ./steering
import ./traffic { Traffic }
import ./units { Speed, Tenths }

pub type Route {
  pub readonly traffic: Traffic,
  pub readonly lights: List<Light>,
  // Those who have arrived and found no room at the start, the earliest first.
  pub readonly backlog: Deque<Rider> = Deque(),
  pub readonly finished: Size = 0,
}

pub fn Route.new(take course: Course, take lights: List<Light>) -> Route {
  Route { traffic: Traffic.new(course), lights }
}

pub fn Route.fits(self, bike: Bike) -> Bool {
  @traffic.course.clearance(bike.length + steering.least_sight) >= bike.width
}

pub fn Route.add(edit self, rider: Rider) { @backlog.push_back(rider) }

// Simulates the tenth of a second that begins at `now`.
pub fn Route.step(edit self, now: Tenths) {
  @admit(now)
  speeds = riding.steer_all(edit @traffic, rider => signal.next_stop(@lights, rider, now))
  @roll(speeds, now)
  @finished += @traffic.release()
}

fn Route.admit(edit self, now: Tenths) {
  while @backlog.first() is some(rider) {
    stop = signal.next_stop(@lights, Rider { ..rider, speed: rider.cruising }, now)
    if not arrivals.enter(edit @traffic, rider, stop) { return }
    _ = @backlog.pop_front()
  }
}

fn Route.roll(edit self, speeds: [Speed], now: Tenths) {
  // Nobody rides through a red light.
  claim every light in @lights {
    light.signal.is_green(now)
      or traffic.nobody_passed(light.line, old @traffic.riders, @traffic.riders)
  }

  red = @lights.filter(light => not light.signal.is_green(now))
  @traffic.roll_all(speeds, red.map(light => light.line))
}
