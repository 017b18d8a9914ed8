import random
import ../land/trails { crossings, places }
import ../rules/bridge
import ../rules/hiker { Role }
import ../rules/notebook { Side }
import ./tour { members }
import ./viewer
import ./world { World }

fn run_to(edit world: World, seconds: Int) { world.run(1000 * seconds - world.crowd.now) }

// Seed 2 at 30 s, when a left tour sets out for Ibex Ledge.
fn toured() -> World {
  var world = World(2)
  run_to(edit world, 30)
  world.send_tour(:ibex, :left)
  world
}

test "a tour can't be sent home until its balloon is empty" {
  var world = toured()
  for (seconds, aboard) in [(31, 10), (38, 1)] {
    run_to(edit world, seconds)
    expect world.tours[0].aboard == aboard and not world.can_send_home(0)
    world.send_home(0)
  }

  run_to(edit world, 44)
  expect world.can_send_home(0) and members(world.crowd, 0).size == 10
}

test "all ten go within five seconds, but not while time stands still, and every local stays" {
  var world = toured()
  run_to(edit world, 60)
  world.send_home(0)
  world.run(0)
  expect world.is_sent_home(0) and not world.can_send_home(0) and members(world.crowd, 0).size == 10

  expect world.puffs.is_empty()

  var puffed = Set<Int>()
  for _ in 0..100 {
    world.run(50)
    for puff in world.puffs { puffed.add(puff.walker.hiker.id) }
  }

  expect puffed == Set.of(List.filled_by(10, k => 104 + Int(k))) and world.puffs.is_empty()
  expect world.crowd.hikers().map(hiker => hiker.role) == List.filled(104, Role.local)
}

test "the stains of a group that's sent home stay on the planks" {
  var world = toured()
  run_to(edit world, 60)
  before = copy world.stains.by_spot
  world.send_home(0)
  run_to(edit world, 65)

  // Five seconds of weather take a twentieth of any stain.
  for spot, stain in world.stains.by_spot {
    expect stain.left + stain.right >= 0.95 * (before[spot].left + before[spot].right)
  }
}

test "another group in the valley carries on, and there's room again once the last has gone" {
  var world = World(11)
  run_to(edit world, 30)
  world.send_tour(:cirque, :left)
  run_to(edit world, 45)
  world.send_tour(:cirque, each(Side.right, Side.left))
  run_to(edit world, 84)
  world.send_home(0)
  while not members(world.crowd, 0).is_empty() {
    expect not world.has_room_for_tour(:cirque) and world.crowd.now < 89_000
    world.run(50)
  }

  expect world.has_room_for_tour(:cirque)
  run_to(edit world, 89)
  expect members(world.crowd, 1).size == 10 and world.can_send_home(1)
}

test "those who vanish from a bridge haven't crossed it, and if it's closed it comes down" {
  is_closed = each(false, true)
  var world = World(17)
  run_to(edit world, 150)
  world.toggle_bridge(1)
  run_to(edit world, 182)
  world.send_tour(:larch, :right)
  run_to(edit world, 212)
  expect members(world.crowd, 0).count(((_, spot)) => places[spot].ground == :bridge(1)) == 2

  world.send_home(0)
  if is_closed { world.toggle_bridge(1) }
  before = world.traffic.between(crossings[1].pair()).times_crossed
  run_to(edit world, 217)
  expect members(world.crowd, 0).is_empty()
  expect world.traffic.between(crossings[1].pair()).times_crossed == before

  run_to(edit world, 240)
  expect world.bridges[1].work_done == (if is_closed { 0 } else { bridge.building_time })
}

test "a group can be sent home while it's making for the inn, down to its last member" {
  var world = toured()
  run_to(edit world, 60)
  while members(world.crowd, 0).size > 1 { world.run(50) }
  expect world.can_send_home(0)
  world.send_home(0)
  world.run(5000)
  expect members(world.crowd, 0).is_empty()
    and world.tours.is_empty()
    and world.detouring.is_empty()
}

test "whatever the viewer does, a group that's sent home goes in five seconds, and goes alone" {
  set_time_limit(120s)
  seed = each(1, 2, 3)
  var world = World(seed), whim = random.stream(seed, 1), sent_at = Map<Int, Int>()
  var longest = 0, from_bridges = 0
  while world.crowd.now < 240_000 {
    (then, before, meetings) =
      (world.crowd.now, world.crowd.whereabouts(), copy world.crowd.meetings)
    tours = world.tours.map(tour => tour.id)
    viewer.meddle_with_tours(edit world, edit whim)
    for tour in tours {
      if world.is_sent_home(tour) and not sent_at.has(tour) { sent_at[tour] = then }
    }

    present = Set.of(world.crowd.hikers().map(hiker => hiker.id))
    fresh = world.puffs.filter(puff => puff.clock == world.crowd.now - then)
    var gone_home = 0
    for (hiker, spot) in before {
      (:guide(id) | :tourist(id)) = hiker.role else {
        expect present.has(hiker.id)
        continue
      }

      if sent_at.get(id) is some(time) {
        longest = max(longest, world.crowd.now - time)
        if present.has(hiker.id) { continue }
        expect not meetings.any(meeting => meeting.holds(spot))
        expect fresh.any(puff => puff.walker.hiker == hiker and puff.walker.at == spot)
        gone_home += 1
        if places[spot].ground is :bridge(_) { from_bridges += 1 }
      } else if not present.has(hiker.id) {
        expect world.tours.all(tour => tour.id != id or tour.is_over())
        expect trails.inns.any(door => door == spot or places[door].neighbors.has(spot))
      }
    }

    expect fresh.size == gone_home
  }

  // Some were sent home just as a meeting began that took all four rounds.
  expect 3000 < longest < 5000 and sent_at.size > 10 and from_bridges > 0
}
