// What the picture shows of the land, the hikers, their stains and the bridges.
import shading { Vec2, sign, vec2 }
import test_tabs { wait }
import ./helpers/sights { hue_of }
import ./helpers/visit { Visit, chest }
import ./land/trails { places }
import ./life/poses
import ./rules/notebook { Side }
import ./scenery/landscape

with test_tabs

// A spot itself is on the crack between two planks.
fn plank_beside(spot: Int) -> Vec2 {
  places[spot].at.mix(places[places[spot].neighbors[0]].at, 0.25)
}

test "it opens on meadows, inns, cliffs and bare walkways, above the clouds" {
  set_time_limit(480s)
  var visit = Visit()
  visit.watch(500ms)
  expect visit.hue_at(vec2(0, 30)) == :pale
  expect visit.hue_at(landscape.tarn(:cirque) + vec2(0, -2.6)) == :green
  expect visit.hue_at(landscape.doorstep(:cirque) + vec2(1.65, -2.5)) == :dark
  expect visit.hue_at(vec2(0, 10)) == :gray
  expect visit.color_at(landscape.brink(:juniper) + vec2(0, 3)).g > 200

  empty = trails.ledges.filter(ledge => ledge.spot % 9 == 0 and visit.hikers_near(ledge.at) == 0)
  expect empty.size > 5
  for ledge in empty { expect visit.hue_at(plank_beside(ledge.spot)) == :wood }
}

test "hikers wear the color of their habit, and a fumble shows over their heads" {
  set_time_limit(480s)
  var visit = Visit()
  visit.watch(6s)
  seen = visit.in_plain_sight()
  expect Set.of(seen.map(pose => hue_of(pose.hiker.notebook.habit()))).size == 3
  for pose in seen {
    expect visit.hue_at(pose.at + chest) == hue_of(pose.hiker.notebook.habit())
  }

  fumbling = poses.of_crowd(visit.twin.crowd)
    .filter(pose => pose.doing == :fumbling and pose.progress < 0.75)
  expect fumbling.size > 1
  for pose in fumbling {
    // The two marks overlap, so this looks at the side that's away from the other hiker.
    expect visit.hue_at(pose.at + vec2(-0.24 * sign(pose.facing.x), -2.25)) == :yellow
  }
}

test "the planks take the color of the choices that were made on them" {
  set_time_limit(480s)
  var visit = Visit()
  visit.watch(60s)
  empty = trails.ledges.filter(ledge => visit.hikers_near(ledge.at) == 0)
  for side in Side.all {
    painted = empty.filter(ledge => is_all_one_color(visit, ledge.spot, side))
    expect painted.size > 2
    for ledge in painted {
      expect visit.hue_at(plank_beside(ledge.spot)) == hue_of(side)
    }
  }
}

// Where both sides have been chosen, the planks are blotched and a pixel could be of either color.
fn is_all_one_color(visit: Visit, spot: Size, side: Side) -> Bool {
  [spot, places[spot].neighbors[0]].all(end => {
    stain = visit.twin.stains.by_spot[end]
    (own, other) = if side == :left { (stain.left, stain.right) } else { (stain.right, stain.left) }
    own > 0.8 and other < 0.05
  })
}

test "a bridge appears when it's built, and goes when it's closed" {
  set_time_limit(480s)
  var visit = Visit()
  deck = plank_beside(trails.crossings[0].spots[4])
  visit.tab.click("Build the bridge from Grand Cirque to Cowbell Alp")
  visit.twin.toggle_bridge(0)
  visit.watch(2s)
  expect visit.hue_at(deck) == :wood

  visit.tab.click("Close the bridge from Grand Cirque to Cowbell Alp")
  visit.twin.toggle_bridge(0)
  expect visit.tab.is_visible("Reopen the bridge from Grand Cirque to Cowbell Alp")
  visit.watch(15s)
  expect visit.hue_at(deck) is :gray | :pale
  expect visit.tab.is_visible("Build the bridge from Grand Cirque to Cowbell Alp")
}

test "at night the clouds are dark and the inns are lit, but habits can still be told apart" {
  set_time_limit(480s)
  var visit = Visit()
  visit.tab.click("Hurry")
  wait(34s)
  visit.tab.click("Walk")
  for _ in 0..2 {
    visit.twin.run(80_000)
    visit.twin.send_surprise_tour()
  }

  visit.twin.run(10_000)
  visit.watch(15s)
  expect visit.color_at(vec2(0, 30)).r < 100
  expect visit.hue_at(landscape.doorstep(:cirque) + vec2(0, -2.15)) is :yellow | :wood
  seen = visit.in_plain_sight()
  expect Set.of(seen.map(pose => pose.hiker.notebook.habit())).size == 2
  for pose in seen {
    expect visit.hue_at(pose.at + chest) == hue_of(pose.hiker.notebook.habit())
  }
}
