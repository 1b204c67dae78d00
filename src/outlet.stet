// The way out of a bay or through a fork, and the files that riders go through it in.

import ./berth { Berth }
import ./course { least_bay }
import ./rider { Bike, Rider }
import ./span { Span }
import ./steering { side_gap }
import ./units { Millimeters }

pub data Outlet {
  span: Span,
  // Whether any of the riders turn as they leave, and what they need for that.
  is_turn: Bool = false,
  berth: Berth = Berth {},
}

// The berth is the most that's needed on the way out. At a fork, it may be others who turn.
pub fn Outlet.new(span: Span, bay: Span, berth: Berth, is_at_fork: Bool) -> Outlet {
  is_turn = is_at_fork or (bay.width() - span.width() >= least_bay and berth.beside_short > 0)
  if is_turn { Outlet { span, is_turn, berth } } else { Outlet { span } }
}

// The width that one file of riders takes up.
fn Outlet.file(self) -> Millimeters { Bike.ordinary.width + max(side_gap, @berth.beside_short) }

// Returns the lines that leave room for whole files, on one side or the other. For a turn, they're
// as far apart as they can be.
pub fn Outlet.files(self, rider: Rider) -> List<Millimeters> {
  spare = @span.width() - rider.bike.width
  if @is_turn {
    gaps = max((@span.width() - Bike.ordinary.width) / @file(), 1)
    return List.filled_by(gaps + 1, index => @span.right + spare * index / gaps)
  }

  var lines = List<Millimeters>()
  for index in 0..@span.width() / @file() {
    lines.extend([@span.right + index * @file(), @span.right + spare - index * @file()])
  }

  lines
}

// Whether it leads straight on, and nobody can get by a cargo bike that's waiting in it.
pub fn Outlet.is_bottleneck(self) -> Bool {
  not @is_turn and @span.width() < Bike.cargo.width + @file()
}

// Whether a bike would leave room for fewer files than it could.
pub fn Outlet.is_astride(self, body: Span) -> Bool {
  @span.contains(body) and @files_beside(body) < (@span.width() - body.width()) / @file()
}

pub fn Outlet.files_beside(self, body: Span) -> Int {
  (body.right - @span.right) / @file() + (@span.left - body.left) / @file()
}
