// Decides where riders' lines lead on the plan, by shifting the spans of a straightened path
// sideways, and how much of its width they use. The steps are in lining/, and each works on what
// the one before it left.

import ./course { Course }
import ./lining/bays
import ./lining/forks
import ./lining/slivers
import ./network { Network }

// Takes the first three steps, for all the paths together. Crossings are found on the result, and
// routes are spliced from it.
pub fn line_up(drawn: [Course], network: Network) -> List<Course> {
  order =
    List.filled_by<Size>(drawn.size, path => path).sorted_by(path => paths_before(path, network))

  // 1. Lines sway with edges that stray, so that small errors don't add up.
  steady = slivers.steady_all(drawn, order, network)

  // 2. Lines lead from the way in of each bay to its way out.
  var courses = bays.line_up_all(steady, order, network)

  // 3. On a narrow path, those who ride on keep aside for those who take a branch.
  forks.make_way_for_all(edit courses, drawn, network)
  courses
}

// Takes the last step, for one route, since each route may lose different slivers farther on.
pub fn finish_route(course: Course) -> Course {
  // 4. Riders keep off the slivers.
  slivers.left_out_unless_needed(course)
}

// Sorting by this puts each path before any that it leads into. Links never lead back, so each walk
// along them ends, here and in the steps.
fn paths_before(path: Size, network: Network) -> Size {
  place = network.leading_into(path) else return 0
  paths_before(place.path, network) + 1
}
