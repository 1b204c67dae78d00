// Brings riders onto the start of a path.

import ./bend
import ./companions
import ./company { Company }
import ./dead_end
import ./following
import ./parting
import ./rider { Intent, Rider }
import ./steering
import ./traffic { Traffic }
import ./units { Millimeters, nearer }

// Puts a rider at the start of the path, as far right as there's a safe gap. Returns false if there
// is none.
pub fn enter(edit traffic: Traffic, arrival: Rider, stop: Millimeters?, company: Company) -> Bool {
  spec before = old traffic.riders

  claim if result {
    traffic.riders.last() is some(rider)
      and traffic.riders == before + [rider]
      and rider.id == arrival.id
      and rider.bike == arrival.bike
      and rider.front == 0
      and rider.intent.pass is none
  } else {
    traffic.riders == before
  }

  room = steering.room_ahead(Rider { ..arrival, speed: arrival.cruising }, traffic.course)
  if traffic.riders.first_where(other => arrival.is_with(other)) is some(mate) {
    is_narrow = companions.formation(arrival, mate, traffic.course) == :single_file
    if is_narrow and mate.is_alongside(arrival) { return false }
  }

  others = traffic.riders + company.seen.guests
  var lines = others.map(other => other.strip().left + steering.elbow_room)
  lines.push(steering.keep_right(arrival, room))
  lines.retain(line => room.contains(arrival.body_at(line)))
  lines.sort()
  lines.dedup()
  for line in lines {
    var placed = Rider { ..arrival, front: 0, right: line, intent: Intent { line } }
    placed.intent.keep_clear = dead_end.keep_clear(placed, others, traffic.course)
    farthest = dead_end.farthest(placed, others, traffic.course)
    if farthest is some(end) and end < placed.front { return false }
    if not bend.has_room(placed, others, traffic.course) { continue }
    if at_safe_speed(placed, others, nearer(stop, farthest)) is some(rider) {
      speed = min(
        min(rider.speed, bend.speed(rider, others, stop, traffic.course)),
        parting.speed(rider, others, company.seen.leavers),
      )
      return traffic.admit(Rider { ..rider, speed }, company.now.guests)
    }
  }

  false
}

// Returns none if the rider would have to be slower than someone they're following. Letting them in
// would slow the next even more, and start a queue that the path didn't cause.
fn at_safe_speed(rider: Rider, others: [Rider], stop: Millimeters?) -> Rider? {
  var speed = following.speed_before(rider, stop)
  for other in others {
    // A rider who came in any faster would draw level with those in other lines, whatever the gap.
    if other.is_rolling() {
      speed = min(speed, following.speed_to_hang_back(rider, other))
    }

    if not other.strip().overlaps(rider.body()) { continue }
    safe = following.speed_behind(rider, other)
    if other.is_alongside(rider) or safe < min(other.speed, rider.cruising) { return none }
    speed = min(speed, safe)
  }

  Rider { ..rider, speed }
}
