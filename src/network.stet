// The links between paths, and where they can take a rider.

import random
import ./demand { Share }
import ./plan { Section }
import ./problem { Problem }

// A path whose first section is also a section of the path that it branches off.
pub data Branch {
  path: Size,
  off: Size,
  section: Size,
  // The part of the riders who reach that section who take the branch.
  share: Share,
}

// A path whose last section is also a section of the path that its riders go on along.
pub data Join { path: Size, onto: Size, section: Size }

// Shares that were meant to add up to 1 may be off by this much, even if they were rounded to F32.
const rounding = 1e-6

// Which ends of a path are sections of another.
pub data Ends { at_start: Bool = false, at_end: Bool = false }

// One of a path's sections.
pub data Place { path: Size, section: Size }

// A link as riders take it. It belongs to the branch or the joining path, and a join has no share.
type Link { owner: Size, from: Place, to: Place, share: Share? }

// Somewhere that a rider can go next, and the share who do. Those who go nowhere have finished.
pub data Choice { to: Place?, share: F64, is_branch: Bool = false }

pub type Network { last_sections: List<Size>, links: List<Link> = [] }

pub fn Network.new(outlines: [List<Section>], branches: [Branch], joins: [Join]) -> Network
    fails Problem {
  var network = Network { last_sections: outlines.map(outline => outline.size - 1) }
  for branch in branches {
    if branch.path >= outlines.size { fail :no_such_path(branch.path) }
    if network.is_branch(branch.path) { fail :linked_twice(branch.path) }
    from = Place { path: branch.off, section: branch.section }
    to = Place { path: branch.path, section: 0 }
    network.add(Link { owner: branch.path, from, to, share: branch.share }, outlines)
    if network.share_turning(from) > 1.0 + rounding { fail :shares_over_one(branch.path) }
  }

  for join in joins {
    if join.path >= outlines.size { fail :no_such_path(join.path) }
    if network.joined_by(join.path) is not none { fail :linked_twice(join.path) }
    from = Place { path: join.path, section: network.last_sections[join.path] }
    to = Place { path: join.onto, section: join.section }
    network.add(Link { owner: join.path, from, to, share: none }, outlines)
  }

  ring = network.links.first_where(link => network.leads_to(link.to, link.from))
    else network.links.first_where(link => network.comes_round_to(link))
  if ring is some(link) { fail :leads_back(link.owner) }
  network
}

fn Network.add(edit self, link: Link, outlines: [List<Section>]) fails Problem {
  from = outlines.get(link.from.path)?.get(link.from.section) else fail :bad_link(link.owner)
  to = outlines.get(link.to.path)?.get(link.to.section) else fail :bad_link(link.owner)
  if link.from.path == link.to.path or not from.matches(to) { fail :bad_link(link.owner) }
  @links.push(link)
}

pub fn Network.is_linked(self, path: Size) -> Bool {
  @links.any(link => link.from.path == path or link.to.path == path)
}

// Returns the ends at which a path itself branches off or joins. No route begins or ends there.
pub fn Network.ends_with_own_link(self, path: Size) -> Ends {
  Ends { at_start: @is_branch(path), at_end: @joined_by(path) is not none }
}

// The same, along with a start that another path joins, and an end that another branches off. A
// route may still begin or end at those.
pub fn Network.ends_with_any_link(self, path: Size) -> Ends {
  last = Place { path, section: @last_sections[path] }
  Ends { at_start: @leading_into(path) is not none, at_end: @links.any(link => link.from == last) }
}

// Returns a name for each section that paths share, with repeats where several links meet.
pub fn Network.shared_sections(self) -> List<Place> { @links.map(link => link.from) }

pub fn Network.is_branch(self, path: Size) -> Bool { @share_of(path) is not none }

// Returns the share of a path, if it's a branch.
pub fn Network.share_of(self, path: Size) -> Share? {
  @links.first_where(link => link.owner == path and link.share is not none)?.share
}

// Returns where a path joins another, if it does.
fn Network.joined_by(self, path: Size) -> Place? {
  @links.first_where(link => link.owner == path and link.share is none)?.to
}

// Returns a section of another path that leads into the start of this one, if there is one.
pub fn Network.leading_into(self, path: Size) -> Place? {
  @links.first_where(link => link.to == Place { path, section: 0 })?.from
}

// Returns the path that carries on from the end of this one, if it's the only way on.
pub fn Network.sequel(self, path: Size) -> Size? {
  last = Place { path, section: @last_sections[path] }
  [next] = @choices(last).filter_map(choice => choice.to) else return none
  if next.section == 0 and @leading_into(next.path) == last { next.path } else { none }
}

fn Network.share_turning(self, place: Place) -> F64 {
  var total = 0.0
  for link in @links {
    if link.from == place and link.share is some(share) { total += share }
  }

  total
}

// Returns every name that the links give a section, beginning with this one.
pub fn Network.same_section(self, place: Place) -> List<Place> {
  var places: List<Place> = [place]
  while @links.first_where(link => places.has(link.from) != places.has(link.to)) is some(link) {
    places.push(if places.has(link.from) { link.to } else { link.from })
  }

  places
}

// Whether a rider can get from one place to another. They can be sent along a branch whatever its
// share.
fn Network.leads_to(self, from: Place, to: Place) -> Bool {
  // For each path, the first of its sections that can be reached.
  var reached = @last_sections.map(last => last + 1), pending: List<Place> = [from]
  while pending.pop() is some(place) {
    for link in @links {
      if link.from.path == place.path and place.section <= link.from.section < reached[place.path] {
        pending.push(link.to)
      }
    }

    reached[place.path] = min(reached[place.path], place.section)
  }

  reached[to.path] <= to.section
}

// Whether a rider can leave a link's section and come back to it, though by another of its names.
fn Network.comes_round_to(self, link: Link) -> Bool {
  @same_section(link.from).any(place => {
    beyond = Place { ..place, section: place.section + 1 }
    @leads_to(beyond, link.from) or @leads_to(beyond, link.to)
  })
}

// Returns the ways on from a section, each as far as the next place where there's a choice or a
// link. The last is for those who take no branch.
pub fn Network.choices(self, place: Place) -> List<Choice> {
  var choices = List<Choice>(), next = @last_sections[place.path]
  for link in @links {
    if link.from == place and link.share is some(share) {
      choices.push(Choice { to: link.to, share, is_branch: true })
    } else if link.from.path == place.path and link.from.section > place.section {
      next = min(next, link.from.section)
    }
  }

  to = if next > place.section {
    some(Place { ..place, section: next })
  } else {
    @joined_by(place.path)
  }

  rest = 1.0 - @share_turning(place)
  choices.push(Choice { to, share: if rest > rounding { rest } else { 0.0 } })
  choices
}

// Returns the places along a route from the start of a path, as the shares send a rider.
pub fn Network.draw_route(self, path: Size, edit rng: random.Rng) -> List<Place> {
  claim result.first()?.path == path

  var places = List<Place>(), next: Place? = Place { path, section: 0 }
  while next is some(place) {
    invariant (places.first() else next)?.path == path

    places.push(place)
    choices = @choices(place)
    drawn = rng.weighted(choices.map(choice => choice.share)) else panic("the shares add up to 1")
    next = choices[drawn].to
  }

  places
}

// Returns the places along the route from the start of a path that takes just these branches. If
// they don't lie along one route, it names one that's left over.
pub fn Network.named_route(self, path: Size, branches: [Size]) -> List<Place> fails Problem {
  claim if succeeds { result.first()?.path == path }

  var places = List<Place>(), next: Place? = Place { path, section: 0 }, unused = copy branches
  while next is some(place) {
    invariant (places.first() else next)?.path == path

    places.push(place)
    for choice in @choices(place) {
      next = choice.to
      if choice.is_branch and choice.to is some(start) and unused.find(start.path) is some(at) {
        _ = unused.remove(at)
        break
      }
    }
  }

  if unused.first() is some(branch) { fail :off_route(branch) }
  places
}
