// Watches a crossing for a queue that spills across it.

import ./crossing { Crossing, Stretch }
import ./rider { Rider }
import ./units { Tenths }

// A spell in which riders of one path stood across another.
pub data Blockage {
  crossing: Size,
  queuing_path: Size,
  blocked_path: Size,
  since: Tenths,
  // This is none while the blockage lasts.
  until: Tenths?,
}

// Watches the riders of one of a crossing's two paths.
pub type Watch {
  pub readonly crossing: Size,
  pub readonly stretch: Stretch,
  pub readonly blocked_path: Size,
  pub readonly current: Blockage? = none,
  pub readonly blockages: Size = 0,
  pub readonly blocked_time: Tenths = 0,
}

pub fn watches(crossings: [Crossing]) -> List<Watch> {
  var list = List<Watch>()
  for index, found in crossings {
    list.push(Watch { crossing: index, stretch: found.first, blocked_path: found.second.path })
    list.push(Watch { crossing: index, stretch: found.second, blocked_path: found.first.path })
  }

  list
}

// Takes in where the riders are at this time, and returns the blockage that has just ended, if any.
// A queue that only shuffles forward is still the same blockage.
pub fn Watch.update(edit self, riders: [Rider], now: Tenths) -> Blockage? {
  spec stretch = old @stretch
  spec is_stood_on = any rider in riders { stretch.has(rider) and rider.speed == 0 }
  spec is_crept_on = any rider in riders { stretch.has(rider) and rider.speed < 120 }

  // A blockage begins exactly when someone stands on the crossing, and lasts until they roll.
  claim (@current is not none) == if old @current is none { is_stood_on } else { is_crept_on }
  claim (result is not none) == (old @current is not none and @current is none)
  claim @blocked_time == old @blocked_time + if @current is none { 0 } else { 1 }

  is_blocked = riders.any(rider => @is_blocked_by(rider))
  if not is_blocked { return Blockage { ..try @current.take(), until: now } }

  @blocked_time += 1
  if @current is none {
    @blockages += 1
    @current = Blockage {
      crossing: @crossing,
      queuing_path: @stretch.path,
      blocked_path: @blocked_path,
      since: now,
      until: none,
    }
  }

  none
}

fn Watch.is_blocked_by(self, rider: Rider) -> Bool {
  is_slow = if @current is none { rider.speed == 0 } else { not rider.is_rolling() }
  is_slow and rider.front > @stretch.entry and rider.rear() < @stretch.exit
}
