// Finds the crossings that a link cuts in two. Riders take the parts as one, or someone who gave
// way at the second would be standing on the first.

import ./crossing { Crossing, Stretch }
import ./itinerary { Layout }
import ./network { Place }

// Returns a number for each crossing, which is the same for the parts of one. `yielding` has the
// path that gives way at each. If the priority changes at a link, the parts stay apart.
pub fn mend(layout: Layout, yielding: [Size]) -> List<Size> {
  var wholes = List.filled_by<Size>(layout.crossings_to_heed.size, index => index)
  for place in layout.network.shared_sections() {
    names = layout.network.same_section(place)
    across = layout.crossings_to_heed.map(found => passing_over(names, found, layout))
    for i in 0..across.size {
      first = across[i] else continue
      for j in i + 1..across.size {
        second = across[j] else continue
        is_alike = (yielding[i] == first.path) == (yielding[j] == second.path)
        if first.path == second.path and first.touches(second) and is_alike {
          (kept, dropped) = (wholes[i], wholes[j])
          wholes = wholes.map(whole => if whole == dropped { kept } else { whole })
        }
      }
    }
  }

  wholes
}

// If a shared section is on a crossing with a path that doesn't share it, returns that path's side.
fn passing_over(names: [Place], found: Crossing, layout: Layout) -> Stretch? {
  [name] =
    names.filter(each => [found.first.path, found.second.path].has(each.path)) else return none
  (own, other) = if name.path == found.first.path {
    (found.first, found.second)
  } else {
    (found.second, found.first)
  }

  along = layout.distance_to(name)
  if own.touches(Stretch { path: name.path, entry: along, exit: along }) { other } else { none }
}
