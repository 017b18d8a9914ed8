// Stands in for the viewer in the world's tests, above all for a restless one, where a rule has to
// hold whatever is clicked.
import random { Rng }
import ../land/trails
import ../land/valley { Valley }
import ../rules/notebook { Side }
import ./world { World }

pub fn toggle_every_bridge(edit world: World) {
  for crossing in 0..trails.crossings.size { world.toggle_bridge(crossing) }
}

// Runs one tick of any length. Before it, the viewer may toggle a bridge or send a tour, which
// happen about every two seconds and every five.
pub fn meddle(edit world: World, edit whim: Rng) {
  if whim.below(80) == 0 { world.toggle_bridge(whim.below(trails.crossings.size)) }
  if whim.below(200) == 0 {
    world.send_tour(Valley.all[whim.below(Valley.all.size)], Side.all[whim.below(2)])
  }

  world.run(whim.between(1, 50))
}

// This viewer also tries to send one of the tours home, about every four seconds.
pub fn meddle_with_tours(edit world: World, edit whim: Rng) {
  if whim.below(160) == 0 and whim.choice(world.tours) is some(tour) { world.send_home(tour.id) }
  meddle(edit world, edit whim)
}

// This viewer also reopens and gates most of the bridges, and now and then takes a gate away.
pub fn meddle_with_gates(edit world: World, edit whim: Rng) {
  crossing = whim.below(trails.crossings.size)
  if not world.bridges[crossing].is_wanted {
    world.toggle_bridge(crossing)
  } else if world.bridges[crossing].gate is none or whim.below(200) == 0 {
    world.toggle_gate(crossing)
  }

  meddle(edit world, edit whim)
}
