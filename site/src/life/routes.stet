// Where hikers choose to go.
import random { Rng }
import ../land/trails { places }
import ../rules/bridge { Bridge }
import ../rules/hiker { Spot }
import ../rules/walker { Walker }

// The spots that a walker could go on to. Nobody turns back except at a dead end.
fn ways_on(walker: Walker, bridges: [Bridge]) -> List<Spot> {
  here = places[walker.at]
  ways = here.neighbors.filter(
    spot => spot != walker.from and match places[spot].ground {
      :valley(_) => true
      :bridge(crossing) => bridges[crossing].is_open() or here.ground is :bridge(_)
    }
  )

  if ways.is_empty() { [walker.from] } else { ways }
}

pub fn wander(walker: Walker, bridges: [Bridge], edit rng: Rng) -> Spot {
  ways = ways_on(walker, bridges)
  ways[rng.below(ways.size)]
}
