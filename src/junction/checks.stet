// Checks what the caller gives, and says which path is at fault.

part of junction

// The order of these steps decides which fault is named, if there are several.
fn layout_of(paths: [CyclePath], branches: [Branch], joins: [Join]) -> Layout fails Problem {
  courses = courses_of(paths, has_links: not branches.is_empty() or not joins.is_empty())
  network = Network.new(paths.map(path => path.outline), branches, joins)
  check_lights(paths, network)
  layout = Layout.new(courses, network)
  for index, path in paths {
    for bike in path.mix.bikes() { check_drawn(index, bike, layout) }
  }

  layout
}

// Checks each path by itself, in order. If there are no links, that takes in its mix, so the path
// that's named is the first to have any fault. Otherwise a mix is only judged by its routes.
fn courses_of(paths: [CyclePath], has_links: Bool) -> List<Course> fails Problem {
  var courses = List<Course>()
  for index, path in paths {
    course = Course.new(path.outline) catch e { fail :bad_outline(index, e.section) }
    check_stop_lines(index, path)
    if not has_links { check_mix(index, path.mix, course) }
    courses.push(course)
  }

  courses
}

fn check_stop_lines(index: Size, path: CyclePath) fails Problem {
  for at, signal in path.signals {
    is_in_order = at == 0 or path.signals[at - 1].stop_line < signal.stop_line
    if signal.stop_line >= path.outline.size or not is_in_order { fail :bad_stop_line(index, at) }
  }
}

fn check_mix(path: Size, mix: Mix, course: Course) fails Problem {
  for bike in mix.bikes() {
    if not steering.can_get_through(bike, course) { fail :too_narrow(path, bike) }
  }
}

// Everyone on a shared section would need all of its lights to be green, which they might never be.
fn check_lights(paths: [CyclePath], network: Network) fails Problem {
  for index, path in reverse paths {
    for signal in path.signals {
      for other in network.same_section(Place { path: index, section: signal.stop_line }) {
        has_light = paths[other.path].signals.any(theirs => theirs.stop_line == other.section)
        if other.path != index and has_light { fail :lights_on_shared_section(index) }
      }
    }
  }
}

fn check_start(path: Size, layout: Layout) fails Problem {
  if path >= layout.courses.size { fail :no_such_path(path) }
  if layout.network.is_branch(path) { fail :starts_on_branch(path) }
}

// Checks that a bike can start on a path, and go wherever the shares send it.
fn check_drawn(path: Size, bike: Bike, layout: Layout) fails Problem {
  check_start(path, layout)
  if layout.too_narrow_from(path, bike) is some(narrow) { fail :too_narrow(narrow, bike) }
}
