import random
import ../land/valley { Valley }
import ../rules/hiker { Spot }
import ../rules/meeting { Dice }
import ../rules/notebook { Notebook }
import ./viewer
import ./world { World }

test "on the screen, someone who walks east and keeps left is above the middle of the walkway" {
  west = trails.ledges.min_by(ledge => ledge.at.y)?.spot else panic("there are ledges")
  east = west + 1
  expect places[east].at.x > places[west].at.x + 0.9

  walker = Hiker { id: 0, role: :local, notebook: Notebook.from_home(:left) }
  var meeting =
    Meeting((walker, west), (Hiker { ..walker, id: 1 }, east), 0, Dice { first: 0, second: 0 })
  for _ in 0..3 { meeting.advance(100, Dice { first: 0, second: 0 }) }
  [eastbound, westbound] = of_meeting(meeting) else panic("a meeting has two hikers")
  expect eastbound.facing.x > 0.9 and eastbound.at.y < places[west].at.y - 0.3
  expect westbound.facing.x < -0.9 and westbound.at.y > places[east].at.y + 0.3
}

test "each hiker is shown with their own choice, and only the one who gives way as yielding" {
  dice = Dice { first: 50, second: 49 }
  local = Hiker { id: 0, role: :local, notebook: Notebook.from_home(:left) }
  guide = Hiker { id: 1, role: :guide(0), notebook: Notebook.from_home(:right) }
  var meeting = Meeting((local, 0), (guide, 1), 0, dice)
  for _ in 0..5 { meeting.advance(100, dice) }
  expect of_meeting(meeting).map(pose => (pose.hiker.id, pose.doing, pose.choice))
    == [(0, :fumbling, some(:left)), (1, :fumbling, some(:right))]

  for _ in 0..30 { meeting.advance(100, dice) }
  expect of_meeting(meeting).map(pose => (pose.hiker.id, pose.doing, pose.choice))
    == [(0, :yielding, some(:right)), (1, :passing, some(:right))]
}

const least_gap: F32 = 0.56

fn expect_no_touch_or_jump(world: World, edit last_seen: Map<Int, Vec2>) {
  everyone = of_crowd(world.crowd)
  for index, pose in everyone {
    expect everyone[..index].all(other => (other.at - pose.at).length() > least_gap)
    expect ((last_seen.get(pose.hiker.id) else pose.at) - pose.at).length() < 0.15
    last_seen[pose.hiker.id] = pose.at
  }
}

// The rules are proved on a straight walkway. This covers the map's bends and junctions.
test "on the real map, no two hikers ever touch, and nobody jumps" {
  set_time_limit(120s)
  var world = World(4), last_seen = Map<Int, Vec2>()
  viewer.toggle_every_bridge(edit world)
  tick = each(17, 50)
  for _ in 0..6000 {
    for valley in Valley.all { world.send_tour(valley, :left) }
    world.run(tick)
    expect_no_touch_or_jump(world, edit last_seen)
  }
}

test "nor do they touch or jump while bridges come and go, and tours of both sides land" {
  set_time_limit(120s)
  seed = each(1, 2, 3, 5)
  var world = World(seed), whim = random.stream(seed, 1), last_seen = Map<Int, Vec2>()
  while world.crowd.now < 180_000 {
    viewer.meddle(edit world, edit whim)
    expect_no_touch_or_jump(world, edit last_seen)
  }
}

// Where the two hikers are at each moment of a round on these spots, for each pair of guesses.
fn rounds_between(here: Spot, there: Spot) -> List<(Vec2, Vec2)> {
  dice = Dice { first: 0, second: 0 }
  raised = Side.all.map(side => Hiker { id: 0, role: :local, notebook: Notebook.from_home(side) })
  var pairs = List<(Vec2, Vec2)>()
  for one in raised {
    for other in raised {
      var meeting = Meeting((one, here), (Hiker { ..other, id: 1 }, there), 0, dice)
      for _ in 0..round_time / 10 {
        both = of_meeting(meeting)
        pairs.push((both[0].at, both[1].at))
        meeting.advance(10, dice)
      }
    }
  }

  pairs
}

// `reach` is everywhere that a hiker can be while stepping or meeting between these two spots.
data Link { ends: [Spot; 2], middle: Vec2, reach: List<Vec2> }

fn links() -> List<Link> {
  var found = List<Link>()
  for here, place in places {
    for there in place.neighbors.filter(neighbor => neighbor > here) {
      steps = List.filled_by(21, k => place.at.mix(places[there].at, F32(k) / 20))
      rounds = rounds_between(here, there).flat_map(((one, other)) => [one, other])
      found.push(Link { ends: [here, there], middle: steps[10], reach: steps + rounds })
    }
  }

  found
}

// A run seldom has two meetings at their worst moments beside one junction, so this tries them all.
test "wherever two hikers could be at once, they don't touch" {
  set_time_limit(120s)
  radius: F32 = 0.7
  all = links()
  for index, link in all {
    expect link.reach.all(at => (at - link.middle).length() < radius)
    expect rounds_between(link.ends[0], link.ends[1])
      .all(((one, other)) => (one - other).length() > least_gap)

    for other in all[..index] {
      // No spot is held twice, so two links that share one are never both in use.
      if link.ends.any(end => other.ends.has(end)) { continue }
      if (link.middle - other.middle).length() > 2 * radius + least_gap { continue }
      for at in link.reach.filter(at => (at - other.middle).length() <= radius + least_gap) {
        expect other.reach.all(near => (near - at).length() > least_gap)
      }
    }
  }
}
