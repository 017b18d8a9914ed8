// Where the picture has each hiker. That's where the world has them, except for a visitor who is
// still in the air. The viewer's taps and the view go by this too.
import shading { sqrt, vec2 }
import ../life/poses { Pose }
import ../life/tour { Tour }
import ../life/world { World }
import ./balloons { Balloon }

pub fn poses_as_drawn(world: World) -> List<Pose> {
  var everyone = poses.of_crowd(world.crowd)
  for edit pose in everyone {
    lift_if_landing(edit pose, world.tours, F32(world.crowd.now) / 1000)
  }

  everyone
}

// Moves a visitor who is still arriving to somewhere between the basket and the walkway.
pub fn lift_if_landing(edit pose: Pose, tours: [Tour], seconds: F32) {
  if pose.doing != :arriving { return }
  id = pose.hiker.tour() else return
  own_tour = tours.first_where(tour => tour.id == id) else return
  basket = Balloon.of(own_tour, seconds).basket
  pose.at = basket + (pose.at - basket) * vec2(sqrt(pose.progress), pose.progress)
}
