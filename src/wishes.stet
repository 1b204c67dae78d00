// Weighs one place in a queue against another. Riders mostly want to be far forward, so each of
// their other wishes is worth the ground that they'd give up for it. A row of ordinary bikes takes
// up a little over 2 m, and one of cargo bikes nearly 3 m.

import ./outlet { Outlet }
import ./rider { Rider }
import ./span { Span }
import ./steering
import ./units { Millimeters }

// They give up a row of any bikes to be beside a companion.
const beside_companion = 3000

// They give up a row of ordinary bikes to be in one file before a turn, and not astride two. Where
// the way out leads straight on, that's worth much less than a row.
const in_file_before_turn = 2500
const in_file = 500

// They give up such a row to be on their own side of a fork, and more the farther off it they'd be.
const on_own_side = 2500

// Someone who stands farther than this from a narrow way out takes long to reach it, and may hold
// up the whole queue meanwhile.
const within_reach = 2250

// Each millimeter that a bike is off its own side, or out of reach, is worth this many of ground.
const out_of_place = 2

// Ground counts for most. Between places that are about as far forward, riders fill the area from
// the sides, which leaves the way in open for others. That counts for more than the effort of
// steering there, or nobody would leave their line.
const ground_weight = 8
const aside_weight = 2
const effort_weight = 1

// A place to stand.
pub data Slot { line: Millimeters, front: Millimeters }

// What a stopping rider judges places by.
pub data Wishes {
  way_in: Span,
  // The way out, if the queue has to sort itself into files for it.
  narrowing: Outlet?,
  // The rider's own side of a fork.
  side: Span?,
  mate: Rider?,
}

// Riders take the place for which this is highest.
pub fn Wishes.merit(self, rider: Rider, slot: Slot) -> Int {
  body = rider.body_at(slot.line)
  ground = slot.front + @gain_in_company(rider, slot) - @cost_of_exit(body) - @cost_of_side(body)
  aside = (body.middle() - @way_in.middle()).abs()
  effort = (slot.line - rider.right).abs()
  ground_weight * ground + aside_weight * aside - effort_weight * effort
}

fn Wishes.gain_in_company(self, rider: Rider, slot: Slot) -> Millimeters {
  if @mate is some(other) and is_beside(rider, slot, other) { beside_companion } else { 0 }
}

fn is_beside(rider: Rider, slot: Slot, other: Rider) -> Bool {
  halt = other.intent.halt else return false
  (halt - slot.front).abs() < rider.bike.length / 2
    and rider.body_at(slot.line).widened(steering.elbow_room).overlaps(other.destination())
}

fn Wishes.cost_of_exit(self, body: Span) -> Millimeters {
  way = @narrowing else return 0
  cost_astride(way, body) + cost_out_of_reach(way, body)
}

fn cost_astride(way: Outlet, body: Span) -> Millimeters {
  if not way.is_astride(body) { return 0 }
  if way.is_turn { in_file_before_turn } else { in_file }
}

fn cost_out_of_reach(way: Outlet, body: Span) -> Millimeters {
  if not way.is_bottleneck() { return 0 }
  out_of_place * max(way.span.overhang(body) - within_reach, 0)
}

fn Wishes.cost_of_side(self, body: Span) -> Millimeters {
  own = @side else return 0
  if own.contains(body) { 0 } else { on_own_side + out_of_place * own.overhang(body) }
}
