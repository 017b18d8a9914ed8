// How the gates work in a world. rules/gate.stet has the tests of a gate by itself.
import random
import ../land/trails { crossings, places }
import ../rules/hiker { Hiker, Role, Spot }
import ../rules/walker { Walker }
import ./viewer
import ./watch { Watch }
import ./world { World, way_chosen, with_new_dice, with_nobody_about }

fn bridge_at(spot: Spot) -> Size? {
  :bridge(crossing) = places[spot].ground else return none
  crossing
}

test "a bridge can't have a gate until it's open" {
  var world = World(1)
  world.toggle_bridge(0)
  world.run(1950)
  world.toggle_gate(0)
  world.run(50)
  expect world.bridges[0].is_open() and world.bridges[0].gate is none
}

test "closing a bridge takes its gate away, and reopening it doesn't bring that back" {
  var world = World(1)
  world.toggle_bridge(0)
  world.run(2000)
  world.toggle_gate(0)
  expect world.bridges[0].gate is not none
  for _ in 0..2 { world.toggle_bridge(0) }
  expect world.bridges[0].is_open() and world.bridges[0].gate is none
}

// ## One choice at a time

// A world at 199.55 s, in which the first bridge is open and nobody is about.
fn deserted() -> World {
  var world = with_nobody_about()
  world.toggle_bridge(0)
  world.run(199_550)
  world
}

// Someone who has come along the rim to one end of the first bridge, and is choosing.
fn at_the_foot(id: Int, role: Role, end: Size) -> Walker {
  spots = crossings[0].spots
  at = [spots[0], spots[spots.size - 1]][end]
  Walker {
    hiker: Hiker { id, role },
    from: places[at].neighbors[0],
    at,
    toward: at,
    gait: :choosing,
  }
}

// Where they might go next, whatever they roll. This leaves the world as it is.
fn choices(world: World, walker: Walker) -> Set<Spot> {
  Set.of(List.filled_by(20, seed => {
    var trial = with_new_dice(world, seed)
    way_chosen(edit trial, walker)
  }))
}

fn may_turn_on(world: World, walker: Walker) -> Bool {
  choices(world, walker).keys().any(spot => bridge_at(spot) == 0)
}

// Has a local turn onto the first bridge now, and returns them as they'll be once they're on it.
fn turn_on(edit world: World, id: Int) -> Walker {
  walker = at_the_foot(id, :local, 0)
  plank = crossings[0].spots[1]
  expect may_turn_on(world, walker)
  while way_chosen(edit world, walker) != plank { continue }
  Walker { ..walker, from: walker.at, at: plank, toward: plank }
}

test "a gate refuses a local at either end for ten seconds, but no visitor and nobody leaving" {
  var world = deserted()
  world.toggle_gate(0)
  first = turn_on(edit world, 1)
  world.run(450)
  _ = way_chosen(edit world, first)

  world.run(3000)
  var unguarded = copy world
  unguarded.toggle_gate(0)
  unguarded.run(1000)
  world.run(1000)
  second = at_the_foot(2, :local, 1)
  expect choices(world, second) == Set.of([places[second.at].neighbors[1]])
  expect may_turn_on(unguarded, second)
  leaving = Walker { ..first, from: crossings[0].spots[2] }
  expect choices(world, leaving) == Set.of([first.from])

  world.run(1000)
  var toured = copy world
  toured.send_tour(:cirque, :left)
  for role in [Role.guide(0), :tourist(0)] {
    visitor = at_the_foot(3, role, 0)
    expect may_turn_on(toured, visitor)
    while way_chosen(edit toured, visitor) != first.at { continue }
    _ = way_chosen(edit toured, Walker { ..first, hiker: visitor.hiker })
  }

  expect toured.bridges == world.bridges
  world.run(4950)
  expect not may_turn_on(world, second)
  world.run(550)
  expect world.crowd.now == 210_500 and may_turn_on(world, second)
}

test "a local who had turned before the gate went up uses up nobody's turn" {
  var world = deserted()
  early = turn_on(edit world, 1)
  world.toggle_gate(0)
  world.run(450)
  _ = way_chosen(edit world, early)
  expect may_turn_on(world, at_the_foot(2, :local, 1))
}

// ## In a running world

// The locals who are in a valley and have turned toward a bridge, with its crossing.
fn turned(world: World) -> List<(Int, Size)> {
  var headings = world.crowd.walkers
    .filter(walker => walker.gait is :waiting | :stepping)
    .map(walker => (walker.hiker, walker.at, walker.toward))
  for meeting in world.crowd.meetings {
    headings.push((meeting.first.hiker, meeting.first.spot, meeting.second.spot))
    headings.push((meeting.second.hiker, meeting.second.spot, meeting.first.spot))
  }

  headings
    .filter(((hiker, at, _)) => hiker.role == :local and bridge_at(at) is none)
    .filter_map(((hiker, _, toward)) => (hiker.id, try bridge_at(toward)))
}

// This goes by where the hikers are, and asks a gate only whether it's there.
test "whatever the viewer does, no two locals whom a gate lets through step on within ten seconds" {
  set_time_limit(240s)
  seed = each(1, 2, 3)
  var world = World(seed), whim = random.stream(seed, 1), last_steps = Map<Size, Int>()
  var through_gates = List<(Int, Size)>(), gaps = List<Int>()
  while world.crowd.now < 600_000 {
    before = turned(world)
    viewer.meddle_with_gates(edit world, edit whim)
    is_gated = world.bridges.map(bridge => bridge.gate is not none)
    last_steps.retain((crossing, _) => is_gated[crossing])

    after = turned(world)
    for (id, crossing) in through_gates {
      if after.has((id, crossing)) or not is_gated[crossing] { continue }
      if world.crowd.whereabouts()
          .any(((hiker, at)) => hiker.id == id and bridge_at(at) == crossing) {
        if last_steps.get(crossing) is some(last) { gaps.push(world.crowd.now - last) }
        last_steps[crossing] = world.crowd.now
      }
    }

    through_gates =
      after.filter(turn => is_gated[turn.1] and (through_gates.has(turn) or not before.has(turn)))
  }

  expect gaps.size > 100 and gaps.min() is some(least) and 10_000 <= least < 11_000
}

test "a guarded border usually outlasts a quarter of an hour, while locals still cross" {
  set_time_limit(480s)
  var times_survivors_were_crossed = List<Int>()
  for seed in 0..20 {
    var watch = Watch { world: World(seed) }
    watch.run_to(150)
    customs = watch.world.censuses().map(census => census.custom())
    crossing = crossings.find_where(crossing => {
      (some(one), some(other)) =
        (customs[Int(crossing.from)], customs[Int(crossing.to)]) else return false
      one != other
    }) else panic("some neighbors differ")

    watch.world.toggle_bridge(crossing)
    watch.run_to(152)
    watch.world.toggle_gate(crossing)
    watch.run_to(153 + 900)
    if watch.borders.standing is [border] and border.age(watch.world.crowd.now) >= 900 {
      times_survivors_were_crossed.push(border.times_crossed(watch.world.traffic))
    }
  }

  expect times_survivors_were_crossed.size >= 15
    and times_survivors_were_crossed.all(count => count >= 20)
}
