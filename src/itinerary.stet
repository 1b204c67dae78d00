// Lays the parts of the paths along a route end to end, so that its riders have one course to ride,
// and one distance along it.

import ./course { Course }
import ./crossing { Crossing, Stretch }
import ./lining
import ./network { Network, Place }
import ./pose
import ./rider { Bike }
import ./signal { Light, Signal, line_before }
import ./splicing { Leg, splice }
import ./steering
import ./units { Millimeters }

// The first leg of a route is taken to begin this far back, and the last to end this far on, since
// bikes cover the ground beyond its ends.
const endless = 1 << 60

// The paths, the links between them and the places where they overlap.
pub type Layout {
  pub readonly courses: List<Course>,
  pub readonly network: Network,
  // Riders take turns at these. They take in the ground beyond any end where someone could come on
  // or ride off, even if another path carries on from it.
  pub readonly crossings_to_heed: List<Crossing>,
  // The caller is told of these, for which no linked end reaches farther than its section.
  pub readonly crossings_to_report: List<Crossing>,
}

pub fn Layout.new(drawn: [Course], take network: Network) -> Layout {
  courses = lining.line_up(drawn, network)
  crossings_to_heed = crossing.find_all(courses, network, path => network.ends_with_own_link(path))
  crossings_to_report =
    crossing.find_all(courses, network, path => network.ends_with_any_link(path))
  Layout { courses, network, crossings_to_heed, crossings_to_report }
}

// Where a route goes over a crossing. The stretch names the path that the route is on there, but
// like every distance here, it's measured along the route.
pub data Passage { crossing: Size, leg: Leg, stretch: Stretch }

pub type Itinerary {
  pub readonly places: List<Place>,
  pub readonly legs: List<Leg>,
  pub readonly course: Course,
  // Whether any of its paths has a link, even one that it doesn't take.
  pub readonly is_linked: Bool,
  // In the order that riders come to them.
  pub readonly passages: List<Passage>,
} where legs.size >= 1

pub fn Itinerary.new(places: [Place], layout: Layout) -> Itinerary {
  claim result.places == places

  var legs = layout.legs(places), passages = List<Passage>()
  legs[0].start = -endless
  legs[legs.size - 1].end = endless
  course = lining.finish_route(layout.course_along(places, legs))
  for index, found in layout.crossings_to_heed {
    for leg in legs {
      stretch = stretch_on(leg, found) else continue
      passages.push(Passage { crossing: index, leg, stretch: stretch.with_overhang(course) })
    }
  }

  passages.sort_by(passage => passage.stretch.entry)
  Itinerary { places, legs, course, is_linked: layout.network.is_linked(legs[0].path), passages }
}

fn stretch_on(leg: Leg, found: Crossing) -> Stretch? {
  var whole: Stretch? = none
  for part in found.parts {
    stretch = part_on(leg, part) else continue
    whole = (whole else stretch).hull(stretch)
  }

  whole
}

// Returns where a leg goes over a part of a crossing, if it does.
pub fn part_on(leg: Leg, part: (Stretch, Stretch)) -> Stretch? {
  stretch = (if part.0.path == leg.path { part.0 } else { part.1 }).shifted(leg.offset)
  is_on = stretch.path == leg.path and leg.start < stretch.exit and stretch.entry < leg.end
  if is_on { stretch } else { none }
}

// Returns the leg that a front wheel is on. It's on the next as soon as it's over their section.
pub fn Itinerary.leg_at(self, front: Millimeters) -> Size {
  @legs.find_where(leg => front <= leg.end) else (@legs.size - 1)
}

// Returns how far along a route a section is, if the route goes over it by any of its names.
pub fn Itinerary.distance_to(self, place: Place, layout: Layout) -> Millimeters? {
  // On a path that the route takes, it's where that path has the section.
  claim if @along_own_path(place, layout) is some(along) { result == along }

  @along_own_path(place, layout)
    else layout.network.same_section(place)
      .filter_map(name => @along_own_path(name, layout))
      .first()
}

fn Itinerary.along_own_path(self, place: Place, layout: Layout) -> Millimeters? {
  claim if result is some(along) {
    any leg in @legs {
      leg.path == place.path
        and layout.courses[place.path].distance_to(place.section) == along - leg.offset
    }
  }

  along = layout.distance_to(place)
  leg = try @legs.first_where(
    leg => leg.path == place.path and leg.start <= along + leg.offset <= leg.end
  )
  along + leg.offset
}

// Returns the lights that a route's riders come to, in order, given the signals of each path.
pub fn Itinerary.lights(self, signals: [List<Signal>], layout: Layout) -> List<Light> {
  // Red lights and missed greens are judged at the very sections that the caller named.
  claim every light in result {
    signals.get(light.path)?.get(light.index) == light.signal
      and @distance_to(Place { path: light.path, section: light.signal.stop_line }, layout)
        == light.line
  }

  // None is left out.
  claim every path, own in signals {
    every index, signal in own {
      @distance_to(Place { path, section: signal.stop_line }, layout) is none
        or any light in result { light.path == path and light.index == index }
    }
  }

  var lights = List<Light>()
  for path, own in signals {
    for index, signal in own {
      line = @distance_to(Place { path, section: signal.stop_line }, layout) else continue
      lights.push(Light { line, halt: max(pose.short_of(line, @course), 0), signal, path, index })
    }
  }

  lights.sort_by(light => light.line)

  // Riders need somewhere to wait between two lights.
  lights.map(light => {
    previous = line_before(light, lights) else return light
    Light { ..light, halt: max(light.halt, (previous + light.line).ceil_div(2)) }
  })
}

pub fn Layout.distance_to(self, place: Place) -> Millimeters {
  @courses[place.path].distance_to(place.section) else panic("the section was checked")
}

fn Layout.legs(self, places: [Place]) -> List<Leg> {
  start = @distance_to(places[0])
  var legs: List<Leg> = [Leg { path: places[0].path, start, end: start, offset: 0, aside: 0 }]
  for index in 1..places.size {
    (before, place, leg) = (places[index - 1], places[index], legs[legs.size - 1])
    if place.path == leg.path {
      legs[legs.size - 1].end = leg.offset + @distance_to(place)
    } else {
      (leaving, entering) = (@distance_to(before), @distance_to(place))
      step = @courses[before.path].middle_at(leaving) - @courses[place.path].middle_at(entering)
      legs.push(Leg {
        path: place.path,
        start: leg.end,
        end: leg.end,
        offset: leg.end - entering,
        aside: leg.aside + step,
      })
    }
  }

  legs
}

fn Layout.course_along(self, places: [Place], legs: [Leg]) -> Course {
  if not @network.is_linked(legs[0].path) { return @courses[legs[0].path] }

  var course = (splice(legs, @courses, @network) else panic("a route has some length")).surveyed()
  for index, place in places {
    if @network.choices(place).size == 1 { continue }
    so_far = places[..index + 1]
    fork = @legs(so_far).last()?.end else panic("there's a leg")
    for way in @ways_on(so_far, 2 * Bike.cargo.length, by_shares: false) {
      if way != places.first_items(way.size)
          and splice(@legs(way), @courses, @network) is some(other) {
        course.add_fork(fork, other)
      }
    }
  }

  course
}

// Returns the first path that keeps a bike from getting along some places, if one does.
pub fn Layout.too_narrow_along(self, places: [Place], bike: Bike) -> Size? {
  legs = @legs(places)
  if @fits(legs, bike) { return none }
  var last = 0
  while @fits(legs[..last + 1], bike) { last += 1 }
  legs[last].path
}

fn Layout.fits(self, legs: [Leg], bike: Bike) -> Bool {
  steering.can_get_through(bike, splice(legs, @courses, @network) else return true)
}

// Returns a path that's too narrow for a bike, on any route that the shares could send it along.
// There can be millions of routes, so this tries each part once, with what can come just after it.
pub fn Layout.too_narrow_from(self, path: Size, bike: Bike) -> Size? {
  var reached: List<Place> = [Place { path, section: 0 }], done = 0
  while reached.get(done) is some(place) {
    done += 1
    for next in @next_places(place, by_shares: true) {
      reached.push_unique(next)
      for way in @ways_on([place, next], bike.length + steering.least_sight, by_shares: true) {
        if @too_narrow_along(way, bike) is some(narrow) { return narrow }
      }
    }
  }

  none
}

fn Layout.next_places(self, place: Place, by_shares: Bool) -> List<Place> {
  choices = @network.choices(place).filter(choice => choice.share > 0.0 or not by_shares)
  choices.filter_map(choice => choice.to)
}

// Returns each way that some places can be continued, for at least a distance if it goes that far.
fn Layout.ways_on(
  self,
  places: [Place],
  distance: Millimeters,
  by_shares: Bool,
) -> List<List<Place>> {
  var ways = List<List<Place>>(), pending: List<(List<Place>, Millimeters)> = [(copy places, 0)]
  while pending.pop() is some((way, gone)) {
    last = way[way.size - 1]
    onward = @next_places(last, by_shares)
    if gone >= distance or onward.is_empty() {
      ways.push(way)
      continue
    }

    for next in onward {
      step = if next.path == last.path { @distance_to(next) - @distance_to(last) } else { 0 }
      pending.push((way + [next], gone + step))
    }
  }

  ways
}
