// How the gates work in a running world.
import random
import ../land/trails { crossings, places }
import ../rules/hiker { Spot }
import ../rules/walker { Walker }
import ./borders { Watch }
import ./viewer
import ./world { World }

fn bridge_at(spot: Spot) -> Size? {
  :bridge(crossing) = places[spot].ground else return none
  crossing
}

// The locals who are in a valley and have turned toward a bridge, with its crossing.
fn turned(world: World) -> List<(Int, Size)> {
  var headings = world.crowd.walkers
    .filter(walker => walker.gait is :waiting | :stepping)
    .map(walker => (walker.hiker, walker.at, walker.toward))
  for meeting in world.crowd.meetings {
    headings.push((meeting.first.hiker, meeting.first.spot, meeting.second.spot))
    headings.push((meeting.second.hiker, meeting.second.spot, meeting.first.spot))
  }

  headings
    .filter(((hiker, at, _)) => hiker.role == :local and bridge_at(at) is none)
    .filter_map(((hiker, _, toward)) => (hiker.id, try bridge_at(toward)))
}

// This goes by where the hikers are, and asks a gate only whether it's there.
test "whatever the viewer does, no two locals whom a gate lets through step on within ten seconds" {
  set_time_limit(240s)
  seed = each(1, 2, 3)
  var world = World(seed), whim = random.stream(seed, 1), last_steps = Map<Size, Int>()
  var through_gates = List<(Int, Size)>(), gaps = List<Int>()
  while world.crowd.now < 600_000 {
    before = turned(world)
    viewer.meddle_with_gates(edit world, edit whim)
    is_gated = world.bridges.map(bridge => bridge.gate is not none)
    last_steps.retain((crossing, _) => is_gated[crossing])

    after = turned(world)
    for (id, crossing) in through_gates {
      if after.has((id, crossing)) or not is_gated[crossing] { continue }
      if world.crowd.whereabouts()
          .any(((hiker, at)) => hiker.id == id and bridge_at(at) == crossing) {
        if last_steps.get(crossing) is some(last) { gaps.push(world.crowd.now - last) }
        last_steps[crossing] = world.crowd.now
      }
    }

    through_gates =
      after.filter(turn => is_gated[turn.1] and (through_gates.has(turn) or not before.has(turn)))
  }

  expect gaps.size > 100 and gaps.min() is some(least) and 10_000 <= least < 11_000
}

test "a guarded border usually outlasts a quarter of an hour, while locals still cross" {
  set_time_limit(480s)
  var crossings_of_survivors = List<Int>()
  for seed in 0..20 {
    var watch = Watch { world: World(seed) }
    watch.run_to(150)
    customs = watch.world.censuses().map(census => census.custom())
    crossing = crossings.find_where(crossing => {
      (some(one), some(other)) =
        (customs[Int(crossing.from)], customs[Int(crossing.to)]) else return false
      one != other
    }) else panic("some neighbors differ")

    watch.world.toggle_bridge(crossing)
    watch.run_to(152)
    watch.world.toggle_gate(crossing)
    watch.run_to(153 + 900)
    if watch.borders.standing is [border] and border.age(watch.world.crowd.now) >= 900 {
      crossings_of_survivors.push(border.crossings(watch.world.traffic))
    }
  }

  expect crossings_of_survivors.size >= 15 and crossings_of_survivors.all(count => count >= 20)
}
