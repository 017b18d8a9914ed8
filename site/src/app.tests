import shading { Vec2, vec2 }
import test_tabs { css, open_tab, wait }
import ./land/trails { places }
import ./life/poses { Pose }
import ./rules/notebook { Side }
import ./visit { Hue, Visit }

with test_tabs

const chest = vec2(0, -0.8)

table hue_of(side: Side?) -> Hue {
  some(:left)  => :red
  some(:right) => :blue
  none         => :pale
}

fn hikers_near(visit: Visit, at: Vec2) -> Int {
  poses.of_crowd(visit.twin.crowd).count(pose => (pose.at - at).length() < 3)
}

// These are hikers whose jackets aren't hidden by anybody else, or by their own packs.
fn in_plain_sight(visit: Visit) -> List<Pose> {
  poses.of_crowd(visit.twin.crowd)
    .filter(pose => hikers_near(visit, pose.at) == 1 and pose.facing.y > -0.3)
}

test "a browser with no GPU is told so" {
  tab = open_tab("/")
  expect tab.is_visible("This page needs a browser that has WebGPU.")
}

test "it opens on bare walkways above the clouds" {
  set_time_limit(120s)
  var visit = Visit()
  visit.watch(500ms)
  expect visit.hue_at(vec2(0, 30)) == :pale

  empty = trails.ledges.filter(ledge => ledge.spot % 9 == 0 and hikers_near(visit, ledge.at) == 0)
  expect empty.size > 5
  for ledge in empty { expect visit.hue_at(plank_beside(ledge.spot)) == :wood }
}

// A spot itself is on the crack between two planks.
fn plank_beside(spot: Int) -> Vec2 {
  places[spot].at.mix(places[places[spot].neighbors[0]].at, 0.25)
}

test "hikers wear the color of their habit, and a fumble shows over their heads" {
  set_time_limit(120s)
  var visit = Visit()
  visit.watch(6s)
  seen = in_plain_sight(visit)
  expect Set.of(seen.map(pose => hue_of(pose.hiker.notebook.habit()))).size == 3
  for pose in seen {
    expect visit.hue_at(pose.at + chest) == hue_of(pose.hiker.notebook.habit())
  }

  fumbling = poses.of_crowd(visit.twin.crowd)
    .filter(pose => pose.doing == :fumbling and pose.progress < 0.75)
  expect fumbling.size > 1
  for pose in fumbling { expect visit.hue_at(pose.at + vec2(0.24, -2.25)) == :yellow }
}

test "the world carries on from where it was when a lost GPU comes back" {
  set_time_limit(120s)
  var visit = Visit()
  visit.watch(20s)
  visit.tab.lose_gpu(missing_for: 1s)
  wait(2250ms)
  visit.watch(1s)
  seen = in_plain_sight(visit)
  expect seen.size > 5
  for pose in seen {
    expect visit.hue_at(pose.at + chest) == hue_of(pose.hiker.notebook.habit())
  }
}
