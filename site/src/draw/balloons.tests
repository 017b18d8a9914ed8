import ../land/valley { Valley, sign_reach }
import ../life/poses
import ../life/world { World }
import ../rules/crowd { Crowd }
import ../rules/notebook { Notebook }
import ./placement

// A spot that's far up the shortcut is higher on the screen than the basket's usual place.
test "wherever visitors land, they leave from the basket and only go down, and no balloon jumps" {
  set_time_limit(120s)
  var world = World(each(1, 2)), heights = Map<Int, F32>(), baskets = Map<Int, Vec2>()
  var far_north = Set<Int>()
  world.run(150_000)
  customs = world.censuses().map(census => census.custom())
  for _ in 0..600 {
    for valley in Valley.all {
      world.send_tour(valley, if customs[Int(valley)] == some(:left) { :right } else { :left })
    }

    world.run(50)
    for tour in world.tours.filter(tour => tour.stage != :flying_in and tour.clock < 10_000) {
      basket = Balloon.of(tour, 0).basket
      expect (replace(edit baskets.get_or_insert(tour.id, basket), basket) - basket).length() < 1
    }

    for pose in poses.of_crowd(world.crowd).filter(pose => pose.doing == :arriving) {
      (:guide(id) | :tourist(id)) = pose.hiker.role else panic("only visitors arrive")
      var shown = copy pose
      placement.lift_if_landing(edit shown, world.tours, 0)
      if heights.get(pose.hiker.id) is some(before) {
        expect before < shown.at.y < pose.at.y
      } else {
        expect shown.at == baskets.get(id) and shown.at.y < pose.at.y - 2
      }

      heights[pose.hiker.id] = shown.at.y
      tour = world.tours.first_where(tour => tour.id == id) else panic("they belong to a tour")
      if pose.at.y < places[tour.landing()[5]].at.y - 8 { far_north.add(pose.hiker.id) }
    }
  }

  expect heights.size == 140 and not far_north.is_empty()
}

test "a basket is never behind its valley's sign, however far it climbs, nor as it leaves" {
  valley = each(Valley.all)
  var tour = Tour(0, valley, :left), crowd = Crowd(trails.all_paths())
  for spot in tour.landing() { _ = crowd.arrive(:local, Notebook.blank(), spot) }

  // The landing is full until this time.
  cleared_at = each(0, 9000, 10_000, 11_000, 20_000)
  for now in 0..25_000 by 50 {
    if now == cleared_at { crowd = Crowd(trails.all_paths()) }
    tour.advance(50, edit crowd)
    if tour.stage == :flying_in { continue }

    // The basket and its passengers reach 1.1 strides each way, and 1.32 up from its floor.
    middle = Balloon.of(tour, F32(now) / 1000).basket - vec2(0, 0.61)
    gap = (middle - valley.sign_place()).abs() - sign_reach
    expect gap.x > 1.1 or gap.y > 0.71
  }

  expect Balloon.of(tour, 0).basket.y < valley.sign_place().y - 20
}
