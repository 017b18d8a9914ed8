// Where hikers choose to go.
import random { Rng }
import ../land/trails { places }
import ../rules/bridge { Bridge }
import ../rules/hiker { Spot }
import ../rules/walker { Walker }
import ./tour { Tour }

// Someone who is already on a bridge may go on along it, even if it has been closed.
fn may_step(at: Spot, next: Spot, bridges: [Bridge]) -> Bool {
  :bridge(crossing) = places[next].ground else return true
  bridges[crossing].is_open() or places[at].ground is :bridge(_)
}

// The spots that a walker could go on to. Nobody turns back except at a dead end.
fn ways_on(walker: Walker, bridges: [Bridge]) -> List<Spot> {
  ways = places[walker.at].neighbors.filter(
    spot => spot != walker.from and may_step(walker.at, spot, bridges)
  )
  if ways.is_empty() { [walker.from] } else { ways }
}

pub fn wander(walker: Walker, bridges: [Bridge], edit rng: Rng) -> Spot {
  ways = ways_on(walker, bridges)
  ways[rng.below(ways.size)]
}

// A tourist goes the way that the guide went, unless that bridge has closed since.
pub fn follow(tour: Tour, walker: Walker, bridges: [Bridge], edit rng: Rng) -> Spot {
  if tour.guides_way(walker.from, walker.at) is some(way) and ways_on(walker, bridges).has(way) {
    return way
  }

  wander(walker, bridges, edit rng)
}

pub fn toward_inn(at: Spot, bridges: [Bridge]) -> Spot {
  nearest_an_inn(places[at].neighbors.filter(spot => may_step(at, spot, bridges)))
}

// This never turns back, since the shortest way would lead straight into the same queue again.
pub fn detour_to_inn(walker: Walker, bridges: [Bridge]) -> Spot {
  nearest_an_inn(ways_on(walker, bridges))
}

fn nearest_an_inn(ways: [Spot]) -> Spot {
  ways.min_by(spot => trails.strides_to_inn[spot]) else panic("every spot has a way out")
}
