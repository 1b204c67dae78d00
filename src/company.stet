// The riders of other routes, as those of one route see them.

import ./parting { Leaver }
import ./rider { Intent, Rider, RiderId }
import ./sharing { Run }
import ./units { Millimeters }

pub data Crowd {
  // Those who are on this route's ground.
  guests: List<Rider> = [],
  // Those who go another way at a fork, until they're clear of this route.
  leavers: List<Leaver> = [],
}

// Routes take turns to move. Riders choose by where everyone was as the step began, or two who are
// level would each think the other ahead. But their moves have to fit where everyone is by now.
pub data Company {
  seen: Crowd = Crowd {},
  now: Crowd = Crowd {},
  // The first of those who are outside at the same start.
  first_outside: RiderId? = none,
}

// Adds the riders of a route that has a run in common with this one.
pub fn Company.add(edit self, riders: [Rider], run: Run, has_moved: Bool) {
  for rider in riders {
    guest = placed(rider, run)
    before = if has_moved { Rider { ..guest, front: guest.front - guest.speed } } else { guest }
    @now.add(guest, guest.rear(), run)
    @seen.add(before, guest.rear(), run)
  }
}

fn Crowd.add(edit self, rider: Rider, rear_now: Millimeters, run: Run) {
  if rider.front < run.start { return }

  // Someone who has only just turned off is still near those who are waiting at the fork.
  if rider.rear() <= run.end + (run.fork?.lag else 0) { @guests.push(rider) }
  if run.fork is some(fork) and rear_now < fork.other_exit {
    @leavers.push(Leaver { rider, fork, place_behind: rear_now - fork.lag })
  }
}

// Returns a rider of another route, measured along this one.
pub fn placed(rider: Rider, run: Run) -> Rider {
  Rider {
    ..rider,
    front: rider.front + run.offset,
    right: rider.right + run.aside,
    is_guest: true,
    intent: Intent {
      ..rider.intent,
      line: rider.intent.line + run.aside,
      halt: rider.intent.halt.map(at => at + run.offset),
      keep_clear: rider.intent.keep_clear.map(at => at + run.offset),
    },
  }
}
