// The reasons why a call is refused.

import ./rider { Bike }

// Paths and their parts are named by their positions in the caller's lists.
pub type Problem =
  | bad_outline(path: Size, section: Size)
  | bad_stop_line(path: Size, signal: Size)
  | too_narrow(path: Size, bike: Bike)
  | no_such_path(Size)
  | bad_link(Size)
  | linked_twice(Size)
  | shares_over_one(Size)
  | leads_back(Size)
  | starts_on_branch(Size)
  | off_route(Size)
  | lights_on_shared_section(Size)
  | no_such_signal(path: Size, signal: Size)

Problem is Shown {
  fn text(self) -> Text {
    match self {
      :bad_outline(path, section) =>
        "path {path} has to lead forward from section {section}, with its left edge on the left"
      :bad_stop_line(path, index) =>
        "signal {index} of path {path} has to be at one of its sections, after earlier signals"
      :too_narrow(path, bike) => "path {path} is too narrow for {bike.name} bikes"
      :no_such_path(path) => "there's no path {path}"
      :bad_link(path) =>
        "path {path} has to be linked to a section of another path, within 4 cm of its own"
      :linked_twice(path) => "path {path} can only branch off one path, and only join one"
      :shares_over_one(path) =>
        "the share of path {path} brings those at its section to more than 1"
      :leads_back(path) => "path {path} could bring a rider back to a section that they've passed"
      :starts_on_branch(path) => "path {path} is a branch, so nobody can start on it"
      :off_route(path) => "path {path} isn't a branch along the rider's route"
      :lights_on_shared_section(path) =>
        "path {path} has a light on the same section as another path, "
          + "but a light for those who turn needs a section of its own"
      :no_such_signal(path, index) => "light {index} of path {path} doesn't exist"
    }
  }
}
