import ../land/valley { Valley }
import ../life/poses
import ../life/world { World }

// A spot that's far up the shortcut is higher on the screen than the basket's usual place.
test "wherever visitors land, they leave from the basket and only go down, and no balloon jumps" {
  set_time_limit(120s)
  var world = World(each(1, 2)), heights = Map<Int, F32>(), baskets = Map<Int, Vec2>()
  var far_north = Set<Int>()
  world.run(150_000)
  customs = world.censuses().map(census => census.custom())
  for _ in 0..600 {
    for valley in Valley.all {
      world.send_tour(valley, if customs[Int(valley)] == some(:left) { :right } else { :left })
    }

    world.run(50)
    for tour in world.tours.filter(tour => tour.stage != :flying_in and tour.clock < 10_000) {
      basket = Balloon.of(tour, 0).basket
      expect (replace(edit baskets.get_or_insert(tour.id, basket), basket) - basket).length() < 1
    }

    for pose in poses.of_crowd(world.crowd).filter(pose => pose.doing == :arriving) {
      (:guide(id) | :tourist(id)) = pose.hiker.role else panic("only visitors arrive")
      var shown = copy pose
      lift_if_landing(edit shown, world.tours, 0)
      if heights.get(pose.hiker.id) is some(before) {
        expect before < shown.at.y < pose.at.y
      } else {
        expect shown.at == baskets.get(id) and shown.at.y < pose.at.y - 2
      }

      heights[pose.hiker.id] = shown.at.y
      tour = world.tours.first_where(tour => tour.id == id) else panic("they belong to a tour")
      if pose.at.y < places[tour.landing()[5]].at.y - 8 { far_north.add(pose.hiker.id) }
    }
  }

  expect heights.size == 140 and not far_north.is_empty()
}
