// Where hikers choose to go.
import random { Rng }
import ../land/trails { places }
import ../rules/bridge { Bridge, building_time }
import ../rules/hiker { Spot }
import ../rules/walker { Walker }
import ./tour { Tour }

// Whether there's something to stand on there, which is anything but an unfinished bridge.
pub spec fn is_firm(spot: Spot, bridges: [Bridge]) -> Bool {
  if spot >= places.size { return false }
  :bridge(crossing) = places[spot].ground else return true
  crossing < bridges.size and bridges[crossing].work_done == building_time
}

// Someone who is already on a bridge may go on along it, even if it has been closed.
fn may_step(at: Spot, next: Spot, bridges: [Bridge]) -> Bool {
  :bridge(crossing) = places[next].ground else return true
  bridges[crossing].is_open() or places[at].ground == :bridge(crossing)
}

// A way leads to a neighboring spot, and never from firm footing onto thin air.
pub spec fn is_way_from(at: Spot, next: Spot, bridges: [Bridge]) -> Bool {
  at < places.size
    and places[at].neighbors.has(next)
    and (if is_firm(at, bridges) { is_firm(next, bridges) })
}

fn ways_from(at: Spot, bridges: [Bridge]) -> List<Spot> {
  claim every way in result { is_way_from(at, way, bridges) }

  places[at].neighbors.filter(spot => may_step(at, spot, bridges))
}

// The spots that a walker could go on to. They don't turn back except at a dead end.
fn ways_on(walker: Walker, bridges: [Bridge]) -> List<Spot> {
  claim every way in result { is_way_from(walker.at, way, bridges) }

  ways = ways_from(walker.at, bridges)
  if ways.size == 1 { ways } else { ways.filter(spot => spot != walker.from) }
}

pub fn wander(walker: Walker, bridges: [Bridge], edit rng: Rng) -> Spot {
  ways = ways_on(walker, bridges)
  ways[rng.below(ways.size)]
}

// The way on for someone who is refused at a gate.
pub fn along_the_rim(walker: Walker, bridges: [Bridge]) -> Spot {
  ways_on(walker, bridges).first_where(spot => places[spot].ground is :valley(_))
    else panic("the rim runs both ways from a bridge")
}

// A tourist goes the way that the guide went, unless that bridge has closed since.
pub fn follow(tour: Tour, walker: Walker, bridges: [Bridge], edit rng: Rng) -> Spot {
  if tour.guides_way(walker.from, walker.at) is some(way) and ways_on(walker, bridges).has(way) {
    return way
  }

  wander(walker, bridges, edit rng)
}

// A straggler has to find the guide's track before they can follow it.
pub fn keep_up(edit tour: Tour, walker: Walker, bridges: [Bridge], edit rng: Rng) -> Spot {
  if tour.stragglers_way(walker) is some(way) and ways_from(walker.at, bridges).has(way) {
    return way
  }

  follow(tour, walker, bridges, edit rng)
}

pub fn toward_inn(at: Spot, bridges: [Bridge]) -> Spot { nearest_an_inn(ways_from(at, bridges)) }

// This never turns back, since the shortest way would lead straight into the same queue again.
pub fn detour_to_inn(walker: Walker, bridges: [Bridge]) -> Spot {
  nearest_an_inn(ways_on(walker, bridges))
}

fn nearest_an_inn(ways: [Spot]) -> Spot {
  ways.min_by(spot => trails.strides_to_inn[spot]) else panic("every spot has a way out")
}
