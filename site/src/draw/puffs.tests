import ../land/valley { Valley }
import ../life/world { World }
import ./balloons { Balloon }

test "one who is sent home on the way down vanishes in the air, and the balloon flies on" {
  var world = World(1)
  world.send_tour(each(Valley.all), :left)
  while not world.can_send_home(0) { world.run(50) }
  world.run(300)
  var last =
    copy poses.of_crowd(world.crowd).max_by(pose => pose.hiker.id) else panic("there are hikers")
  ground = last.at
  placement.lift_if_landing(edit last, world.tours, 0)
  expect last.at.y < ground.y - 1

  var staying = copy world
  world.send_home(0)
  world.run(50)
  puff = world.puffs.first_where(puff => puff.walker.hiker == last.hiker) else panic("no puff")
  expect (middle_of(puff, world.tours, 0) + vec2(0, 0.85) - last.at).length() < 0.1

  world.run(20_000)
  staying.run(20_050)
  expect world.tours[0].has_gone(world.crowd)
  expect Balloon.of(world.tours[0], 0) == Balloon.of(staying.tours[0], 0)

  world.run(40_000)
  expect world.tours.is_empty()
}
