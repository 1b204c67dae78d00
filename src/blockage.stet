// Watches a crossing for a queue that spills across it.

import ./crossing { Crossing, Stretch }
import ./rider { Rider }
import ./units { Tenths }

// A spell in which riders of one path stood across another.
pub data Blockage {
  crossing: Size,
  queuing_path: Size,
  blocked_path: Size,
  since: Tenths,
  // This is none while the blockage lasts.
  until: Tenths?,
}

pub type Watch {
  // There's one for each of the crossing's two paths.
  pub readonly lookouts: List<Lookout>,
  pub readonly blocked_time: Tenths = 0,
}

// Watches the riders of one path.
pub type Lookout {
  crossing: Size,
  pub readonly stretch: Stretch,
  pub readonly blocked_path: Size,
  pub readonly current: Blockage? = none,
  pub readonly blockages: Size = 0,
}

pub fn watches(crossings: [Crossing]) -> List<Watch> {
  List.filled_by(crossings.size, crossing => {
    (first, second) = (crossings[crossing].first, crossings[crossing].second)
    Watch {
      lookouts: [
        Lookout { crossing, stretch: first, blocked_path: second.path },
        Lookout { crossing, stretch: second, blocked_path: first.path },
      ],
    }
  })
}

// Takes in the riders that each lookout sees after a step, and returns the blockages that have just
// ended.
pub fn Watch.update(edit self, seen: [List<Rider>], now: Tenths) -> List<Blockage> {
  // Each moment at which the crossing is blocked counts once, whether by one path or by both.
  claim @blocked_time
    == old @blocked_time + if @lookouts.all(each => each.current is none) { 0 } else { 1 }

  var ended = List<Blockage>()
  for index in 0..@lookouts.size {
    if @lookouts[index].update(seen[index], now) is some(spell) { ended.push(spell) }
  }

  if @lookouts.any(each => each.current is not none) { @blocked_time += 1 }
  ended
}

// Takes in where the riders are at this time, and returns the blockage that has just ended, if any.
// A queue that only shuffles forward is still the same blockage.
fn Lookout.update(edit self, riders: [Rider], now: Tenths) -> Blockage? {
  spec stretch = old @stretch
  spec is_stood_on = any rider in riders { stretch.has(rider) and rider.speed == 0 }
  spec is_crept_on = any rider in riders { stretch.has(rider) and rider.speed < 120 }

  // A blockage begins exactly when someone stands on the crossing, and lasts until they roll.
  claim (@current is not none) == if old @current is none { is_stood_on } else { is_crept_on }
  claim (result is not none) == (old @current is not none and @current is none)

  is_blocked = riders.any(rider => @is_blocked_by(rider))
  if not is_blocked { return Blockage { ..try @current.take(), until: now } }

  if @current is none {
    @blockages += 1
    @current = Blockage {
      crossing: @crossing,
      queuing_path: @stretch.path,
      blocked_path: @blocked_path,
      since: now,
      until: none,
    }
  }

  none
}

fn Lookout.is_blocked_by(self, rider: Rider) -> Bool {
  is_slow = if @current is none { rider.speed == 0 } else { not rider.is_rolling() }
  is_slow and rider.front > @stretch.entry and rider.rear() < @stretch.exit
}
