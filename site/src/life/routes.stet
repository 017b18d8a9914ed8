// Where hikers choose to go.
import random { Rng }
import ../land/trails { is_on, places }
import ../rules/bridge { Bridge, building_time }
import ../rules/gate { Pass }
import ../rules/hiker { Spot }
import ../rules/walker { Walker }
import ./tour { Tour }
import ./track { Track }

// Returns none for a visitor who has reached an inn at the end of their tour. `detouring` has the
// ids of those who have given up on the shortest way there.
pub fn next_spot(
  walker: Walker,
  now: Int,
  edit bridges: [Bridge],
  edit tours: [Tour],
  edit detouring: Set<Int>,
  edit rng: Rng,
) -> Spot? {
  claim if result is some(way) { is_way_from(walker.at, way, bridges) }

  // Guides and tourists use up nobody's turn at a gate.
  claim if walker.hiker.role != :local { identical(bridges, old bridges) }

  id = walker.hiker.tour() else return locals_way(walker, now, edit bridges, edit rng)
  index = tours.find_where(tour => tour.id == id) else panic("a tour outlasts its members")
  if tours[index].is_over() { return way_to_bed(walker, bridges, edit detouring) }
  if walker.hiker.role is :guide(_) {
    guides_way(edit tours[index], walker, bridges, edit rng)
  } else {
    tourists_way(edit tours[index], walker, bridges, edit rng)
  }
}

// ## Locals

// Only locals heed the gates, and only to step onto a bridge.
fn locals_way(walker: Walker, now: Int, edit bridges: [Bridge], edit rng: Rng) -> Spot {
  // A local who turns onto a gated bridge has its only pass.
  claim if places[walker.at].ground is :valley(_)
      and places[result].ground is :bridge(crossing)
      and bridges[crossing].gate is some(gate) {
    gate.pass == Pass { local: walker.hiker.id, given: now }
  }

  id = walker.hiker.id
  for crossing, edit bridge in bridges { bridge.watch(id, is_on(crossing, walker.at), now) }

  way = wander(walker, bridges, edit rng)
  (:valley(_), :bridge(crossing)) = (places[walker.at].ground, places[way].ground) else return way
  if bridges[crossing].admit(id, now) { way } else { along_the_rim(walker, bridges) }
}

// The way on for someone who is refused at a gate.
fn along_the_rim(walker: Walker, bridges: [Bridge]) -> Spot {
  ways_on(walker, bridges).first_where(spot => places[spot].ground is :valley(_))
    else panic("the rim runs both ways from a bridge")
}

// ## Visitors

// A guide sets off along the landing, and then wanders, leaving a track for the others.
fn guides_way(edit tour: Tour, walker: Walker, bridges: [Bridge], edit rng: Rng) -> Spot {
  way = if walker.has_just_landed() {
    follow(tour.track, walker, bridges, edit rng)
  } else {
    wander(walker, bridges, edit rng)
  }

  tour.track.extend(walker.from, walker.at, way)
  way
}

// A straggler has to find the guide's track before they can follow it.
fn tourists_way(edit tour: Tour, walker: Walker, bridges: [Bridge], edit rng: Rng) -> Spot {
  if stragglers_way(edit tour, walker) is some(way) and ways_from(walker.at, bridges).has(way) {
    return way
  }

  follow(tour.track, walker, bridges, edit rng)
}

// A tourist who landed out of line makes for the spot where the guide came down. At the first of
// the guide's footprints they fall in, and turn round if need be. Returns none for any other
// tourist.
fn stragglers_way(edit tour: Tour, walker: Walker) -> Spot? {
  id = walker.hiker.id
  if walker.has_just_landed() and not tour.line().has(walker.at) { tour.track.stragglers.add(id) }
  if walker.has_given_up() { _ = tour.track.stragglers.swap_remove(id) }
  if not tour.track.stragglers.has(id) { return none }

  if tour.track.footprint(walker.at) is some(way) {
    _ = tour.track.stragglers.swap_remove(id)
    return way
  }

  strides = tour.strides_to_guides_spot()
  places[walker.at].neighbors.min_by(spot => strides[spot])
}

// A tourist goes the way that the guide went, unless that bridge has closed since.
fn follow(track: Track, walker: Walker, bridges: [Bridge], edit rng: Rng) -> Spot {
  if track.turning(walker.from, walker.at) is some(way) and ways_on(walker, bridges).has(way) {
    return way
  }

  wander(walker, bridges, edit rng)
}

fn way_to_bed(walker: Walker, bridges: [Bridge], edit detouring: Set<Int>) -> Spot? {
  if trails.inns.has(walker.at) { return none }
  if walker.has_given_up() { detouring.add(walker.hiker.id) }

  // A detour never turns back, since the shortest way would lead into the same queue again.
  if detouring.has(walker.hiker.id) { return nearest_an_inn(ways_on(walker, bridges)) }
  nearest_an_inn(ways_from(walker.at, bridges))
}

fn nearest_an_inn(ways: [Spot]) -> Spot {
  ways.min_by(spot => trails.strides_to_inn[spot]) else panic("every spot has a way out")
}

// ## The ways that are open to anyone

fn wander(walker: Walker, bridges: [Bridge], edit rng: Rng) -> Spot {
  ways = ways_on(walker, bridges)
  ways[rng.below(ways.size)]
}

// The spots that a walker could go on to. They don't turn back except at a dead end.
fn ways_on(walker: Walker, bridges: [Bridge]) -> List<Spot> {
  claim every way in result { is_way_from(walker.at, way, bridges) }

  ways = ways_from(walker.at, bridges)
  if ways.size == 1 { ways } else { ways.filter(spot => spot != walker.from) }
}

fn ways_from(at: Spot, bridges: [Bridge]) -> List<Spot> {
  claim every way in result { is_way_from(at, way, bridges) }

  places[at].neighbors.filter(spot => may_step(at, spot, bridges))
}

// Someone who is already on a bridge may go on along it, even if it has been closed.
fn may_step(at: Spot, next: Spot, bridges: [Bridge]) -> Bool {
  :bridge(crossing) = places[next].ground else return true
  bridges[crossing].is_open() or places[at].ground == :bridge(crossing)
}

// ## The words that the claims use

// Whether there's something to stand on there, which is anything but an unfinished bridge.
pub spec fn is_firm(spot: Spot, bridges: [Bridge]) -> Bool {
  if spot >= places.size { return false }
  :bridge(crossing) = places[spot].ground else return true
  crossing < bridges.size and bridges[crossing].work_done == building_time
}

// A way leads to a neighboring spot, and never from firm footing onto thin air.
pub spec fn is_way_from(at: Spot, next: Spot, bridges: [Bridge]) -> Bool {
  at < places.size
    and places[at].neighbors.has(next)
    and (if is_firm(at, bridges) { is_firm(next, bridges) })
}
