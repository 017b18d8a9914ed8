// Where hikers choose to go.
import random { Rng }
import ../land/trails { places }
import ../rules/bridge { Bridge }
import ../rules/hiker { Spot }
import ../rules/walker { Walker }
import ./tour { Tour }

// The spots that a walker could go on to. Nobody turns back except at a dead end.
fn ways_on(walker: Walker, bridges: [Bridge]) -> List<Spot> {
  here = places[walker.at]
  ways = here.neighbors.filter(
    spot => spot != walker.from and match places[spot].ground {
      :valley(_) => true
      :bridge(crossing) => bridges[crossing].is_open() or here.ground is :bridge(_)
    }
  )

  if ways.is_empty() { [walker.from] } else { ways }
}

pub fn wander(walker: Walker, bridges: [Bridge], edit rng: Rng) -> Spot {
  ways = ways_on(walker, bridges)
  ways[rng.below(ways.size)]
}

// A tourist goes the way that the guide went, unless that bridge has closed since.
pub fn follow(tour: Tour, walker: Walker, bridges: [Bridge], edit rng: Rng) -> Spot {
  if tour.guides_way(walker.from, walker.at) is some(way) and ways_on(walker, bridges).has(way) {
    return way
  }

  wander(walker, bridges, edit rng)
}

pub fn toward_inn(at: Spot) -> Spot {
  places[at].neighbors.min_by(spot => trails.strides_to_inn[spot])
    else panic("every spot has a neighbor")
}
