// Stands in for a restless viewer, in the tests of rules that have to hold whatever is clicked.
import random { Rng }
import ../land/trails
import ../land/valley { Valley }
import ../rules/notebook { Side }
import ./world { World }

// Runs one tick of any length. Before it, the viewer may toggle a bridge or send a tour, which
// happen about every two seconds and every five.
pub fn meddle(edit world: World, edit whim: Rng) {
  if whim.below(80) == 0 { world.toggle_bridge(whim.below(trails.crossings.size)) }
  if whim.below(200) == 0 {
    world.send_tour(Valley.all[whim.below(Valley.all.size)], Side.all[whim.below(2)])
  }

  world.run(whim.between(1, 50))
}
