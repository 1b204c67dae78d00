// Lays the parts of the paths along a route end to end, so that its riders have one course to ride,
// and one distance along it.

import ./course { Course, Leg }
import ./network { Network, Place }
import ./rider { Bike }
import ./steering
import ./units { Millimeters }

// The first leg of a route is taken to begin this far back, and the last to end this far on, since
// bikes cover the ground beyond its ends.
const endless = 1 << 60

// The paths, and the links between them.
pub data Layout { courses: List<Course>, network: Network }

pub type Itinerary { pub readonly places: List<Place>, pub readonly legs: List<Leg> }
  where legs.size >= 1

pub fn Itinerary.new(places: [Place], layout: Layout) -> Itinerary {
  var legs = layout.legs(places)
  legs[0].start = -endless
  legs[legs.size - 1].end = endless
  Itinerary { places, legs }
}

// Returns the leg that a front wheel is on. It's on the next as soon as it's over their section.
pub fn Itinerary.leg_at(self, front: Millimeters) -> Size {
  @legs.find_where(leg => front <= leg.end) else (@legs.size - 1)
}

pub fn Layout.distance_to(self, place: Place) -> Millimeters {
  @courses[place.path].distance_to(place.section) else panic("the section was checked")
}

fn Layout.middle_at(self, place: Place) -> Millimeters {
  along = @distance_to(place)
  @courses[place.path].room(along, along).middle()
}

fn Layout.legs(self, places: [Place]) -> List<Leg> {
  start = @distance_to(places[0])
  var legs: List<Leg> = [Leg { path: places[0].path, start, end: start, offset: 0, aside: 0 }]
  for index in 1..places.size {
    (before, place, leg) = (places[index - 1], places[index], legs[legs.size - 1])
    if place.path == leg.path {
      legs[legs.size - 1].end = leg.offset + @distance_to(place)
    } else {
      legs.push(Leg {
        path: place.path,
        start: leg.end,
        end: leg.end,
        offset: leg.end - @distance_to(place),
        aside: leg.aside + @middle_at(before) - @middle_at(place),
      })
    }
  }

  legs
}

// Returns none if the legs have no length.
fn Layout.splice(self, legs: [Leg]) -> Course? {
  Course.splice(legs, @courses, path => @network.ends(path))
}

// Returns the course that a route's riders ride.
pub fn Layout.course_along(self, itinerary: Itinerary) -> Course {
  path = itinerary.legs[0].path
  if not @network.is_linked(path) { return @courses[path] }
  (@splice(itinerary.legs) else panic("a route has some length")).surveyed()
}

// Returns the first path that keeps a bike from getting along some places, if one does.
pub fn Layout.too_narrow_along(self, places: [Place], bike: Bike) -> Size? {
  legs = @legs(places)
  if @fits(legs, bike) { return none }
  var last = 0
  while @fits(legs[..last + 1], bike) { last += 1 }
  legs[last].path
}

fn Layout.fits(self, legs: [Leg], bike: Bike) -> Bool {
  steering.can_get_through(bike, @splice(legs) else return true)
}

// Returns a path that's too narrow for a bike, on any route that the shares could send it along.
// There can be millions of routes, so this tries each part once, with what can come just after it.
pub fn Layout.too_narrow_from(self, path: Size, bike: Bike) -> Size? {
  var reached: List<Place> = [Place { path, section: 0 }], done = 0
  while reached.get(done) is some(place) {
    done += 1
    for next in @next_places(place, by_shares: true) {
      reached.push_unique(next)
      for way in @ways_on([place, next], bike.length + steering.least_sight, by_shares: true) {
        if @too_narrow_along(way, bike) is some(narrow) { return narrow }
      }
    }
  }

  none
}

fn Layout.next_places(self, place: Place, by_shares: Bool) -> List<Place> {
  choices = @network.choices(place).filter(choice => choice.share > 0.0 or not by_shares)
  choices.filter_map(choice => choice.to)
}

// Returns each way that some places can be continued, for at least a distance if it goes that far.
fn Layout.ways_on(
  self,
  places: [Place],
  distance: Millimeters,
  by_shares: Bool,
) -> List<List<Place>> {
  var ways = List<List<Place>>(), pending: List<(List<Place>, Millimeters)> = [(copy places, 0)]
  while pending.pop() is some((way, gone)) {
    last = way[way.size - 1]
    onward = @next_places(last, by_shares)
    if gone >= distance or onward.is_empty() {
      ways.push(way)
      continue
    }

    for next in onward {
      step = if next.path == last.path { @distance_to(next) - @distance_to(last) } else { 0 }
      pending.push((way + [next], gone + step))
    }
  }

  ways
}
