// Where hikers choose to go.
import random { Rng }
import ../land/trails { inns, places }
import ../rules/hiker { Spot }
import ../rules/walker { Walker }

// A local takes any turning, but only turns back at a dead end.
pub fn wander(walker: Walker, edit rng: Rng) -> Spot {
  open = places[walker.at].neighbors.filter(spot => places[spot].ground is :valley(_))
  rng.choice(open.filter(spot => spot != walker.from)) else open[0]
}
