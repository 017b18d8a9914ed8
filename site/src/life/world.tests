import ../rules/hiker { Role }
import ../rules/notebook { Side }
import ./viewer

test "at first nobody has a habit" {
  expect World(1).censuses().all(census => census.unsure == census.total() > 10)
}

test "left alone, every valley settles on a custom, and they don't all agree" {
  var world = World(each(1, 2, 3))
  world.run(180_000)
  customs = world.censuses().filter_map(census => census.custom())
  expect customs.size == 7 and customs.has(:left) and customs.has(:right)
}

test "a valley's planks end up in the color of its custom" {
  var world = World(4)
  world.run(240_000)
  for valley in Valley.all {
    spots = trails.spots_in(valley)
    keeps_left = world.censuses()[Int(valley)].custom() == some(:left)
    painted = spots
      .map(spot => world.stains.by_spot[spot])
      .count(stain => (if keeps_left { stain.left } else { stain.right }) > 0.5)
    expect 10 * painted > 9 * spots.size
  }
}

test "in a fumble, each hiker stains their own spot with their own choice" {
  var world = World(1), seen = 0
  while seen < 100 {
    world.run(50)
    for meeting in world.crowd.meetings {
      if meeting.is_passing() or meeting.clock != sidestep_time { continue }
      seen += 1
      for party in [meeting.first, meeting.second] {
        stain = world.stains.by_spot[party.spot]
        expect (if party.side == :left { stain.left } else { stain.right }) > 0.5
      }
    }

    expect world.crowd.now < 60_000
  }
}

test "boots carry their paint beyond a meeting, and nothing else stains the planks" {
  var world = World(1), met_on = Set<Spot>(), walked_on = Set<Spot>()
  for _ in 0..100 {
    world.run(50)
    for meeting in world.crowd.meetings {
      for party in [meeting.first, meeting.second] { met_on.add(party.spot) }
    }

    for walker in world.crowd.walkers {
      if walker.hiker.notebook.total > 0 { walked_on.add(walker.at) }
    }
  }

  var footprints = 0
  for spot, stain in world.stains.by_spot {
    if stain.left + stain.right == 0 or met_on.has(spot) { continue }
    expect walked_on.has(spot)
    footprints += 1
  }

  expect footprints > 20
}

fn head_counts(world: World) -> List<Int> { world.censuses().map(census => census.total()) }

test "nobody leaves their valley until there's a bridge, and then only by that bridge" {
  var world = World(1)
  at_first = head_counts(world)
  world.run(60_000)
  expect head_counts(world) == at_first

  world.toggle_bridge(0)
  world.run(60_000)
  expect head_counts(world) != at_first
  for valley in Valley.all {
    is_joined = valley == trails.crossings[0].from or valley == trails.crossings[0].to
    expect is_joined or head_counts(world)[Int(valley)] == at_first[Int(valley)]
  }
}

fn customs_across(crossing: Size, world: World) -> (Side?, Side?) {
  (censuses, ends) = (world.censuses(), trails.crossings[crossing])
  (censuses[Int(ends.from)].custom(), censuses[Int(ends.to)].custom())
}

// Any one border is a matter of luck, so this counts over many worlds.
test "a border between two customs usually holds for a while, and in the end gives way" {
  set_time_limit(120s)
  var borders = 0, held = 0, fell = 0
  for seed in 0..24 {
    var world = World(seed)
    world.run(120_000)
    (some(one), some(other)) = customs_across(0, world) else continue
    if one == other { continue }

    borders += 1
    world.toggle_bridge(0)
    world.run(60_000)
    if customs_across(0, world).0 != other and customs_across(0, world).1 != one { held += 1 }
    world.run(600_000)
    if customs_across(0, world) is (some(here), some(there)) and here == there { fell += 1 }
  }

  expect borders >= 6 and 4 * held >= 3 * borders and 2 * fell > borders
}

test "a bridge that's closed empties, and then comes down" {
  var world = World(1)
  world.toggle_bridge(0)
  while not is_in_use(0, world.crowd) { world.run(500) }
  world.toggle_bridge(0)
  world.run(1000)
  expect world.bridges[0].work_done == bridge.building_time
  world.run(60_000)
  expect world.bridges[0].work_done == 0
}

// The crossings that somebody has a foot on, even in the middle of a step.
fn crossings_underfoot(world: World) -> List<Size> {
  standing = world.crowd.whereabouts().map(((_, spot)) => spot)
  ahead =
    world.crowd.walkers.filter(walker => walker.gait == :stepping).map(walker => walker.toward)
  (standing + ahead).filter_map(spot => {
    :bridge(crossing) = places[spot].ground else return none
    some(crossing)
  })
}

fn expect_firm_footing(world: World) {
  for crossing in crossings_underfoot(world) {
    expect world.bridges[crossing].work_done == bridge.building_time
  }
}

test "each bridge, if it's closed under someone's feet, lets them off before it comes down" {
  set_time_limit(120s)
  crossing = each(0..trails.crossings.size)
  var world = World(crossing)
  world.toggle_bridge(crossing)
  world.send_tour(trails.crossings[crossing].from, :left)
  world.send_tour(trails.crossings[crossing].to, :right)
  while crossings_underfoot(world).is_empty() { world.run(50) }

  // This closes it at the first footfall, while tours are about, or as they turn back for the inns.
  world.run(each(0, 30_000, 65_000))
  world.toggle_bridge(crossing)
  closed_at = world.crowd.now
  while world.bridges[crossing].work_done > 0 {
    world.run(50)
    expect_firm_footing(world)
    expect world.crowd.now - closed_at < 120_000
  }
}

test "a viewer who meddles with every crossing and valley leaves nobody on thin air" {
  set_time_limit(120s)
  seed = each(1, 2, 3)
  var world = World(seed), whim = random.stream(seed, 1), trodden = Set<Size>()
  while world.crowd.now < 600_000 {
    viewer.meddle(edit world, edit whim)
    expect_firm_footing(world)
    for crossing in crossings_underfoot(world) { trodden.add(crossing) }
  }

  expect trodden.size == trails.crossings.size
}

// Each run keeps to four of the crossings, so that they're often reopened while still coming down.
test "however bridges come and go, nobody stands on thin air" (changes: [(u8, u8); 30], seed: u8) {
  set_time_limit(120s)
  var world = World(seed)

  // These tours end partway through, so some hikers follow guides and some make for the inns.
  for valley in [Valley.cirque, :cowbell, :larch] { world.send_tour(valley, :left) }
  world.run(55_000)
  for (crossing, pause) in changes {
    world.toggle_bridge((Int(seed) + crossing % 4) % trails.crossings.size)
    for _ in 0..pause % 64 {
      world.run(50)
      expect_firm_footing(world)
    }
  }
}

// The longest that anyone stays on one spot, in seconds. `interfere` is called once a second.
fn longest_standstill(edit world: World, minutes: Int, interfere: fn(edit World, Int)) -> Int {
  var arrivals = Map<Int, (Spot, Int)>(), longest = 0
  for second in 0..60 * minutes {
    interfere(edit world, second)
    world.run(1000)
    for (hiker, spot) in world.crowd.whereabouts() {
      edit arrival = arrivals.get_or_insert(hiker.id, (spot, second))
      if arrival.0 != spot { arrival = (spot, second) }
      longest = max(longest, second - arrival.1)
    }
  }

  longest
}

test "queues form at the junctions, but nobody is stuck in one for a minute" {
  set_time_limit(120s)
  var world = World(each(1, 2, 3))
  for crossing in 0..trails.crossings.size by 2 { world.toggle_bridge(crossing) }
  longest = longest_standstill(edit world, 20, (edit busy, second) => {
    if second % 40 == 0 { busy.send_surprise_tour() }
  })

  expect longest < 60
}

// Sends these valleys every tour that they have room for, and returns the longest standstill.
fn swamp(edit world: World, valleys: [Valley], minutes: Int) -> Int {
  longest_standstill(edit world, minutes, (edit busy, second) => {
    for valley in valleys { busy.send_tour(valley, Side.all[second % 2]) }
  })
}

test "with every bridge up and every valley swamped, nobody is stuck, and the visitors all leave" {
  set_time_limit(240s)
  (seed, has_gates) = (each(1, 2, 3), each(false, true))
  var world = World(seed)
  locals = world.crowd.hikers().size
  viewer.toggle_every_bridge(edit world)
  if has_gates {
    world.run(2000)
    for crossing in 0..trails.crossings.size { world.toggle_gate(crossing) }
  }

  longest = swamp(edit world, Valley.all, 10)
  expect longest < 60 and world.bridges.all(bridge => (bridge.gate is not none) == has_gates)

  world.run(600_000)
  expect world.crowd.hikers().map(hiker => hiker.role) == List.filled(locals, Role.local)
  expect world.detouring.is_empty()
}

test "nobody is stuck in the smallest valley when it's swamped, and has no bridge out" {
  set_time_limit(120s)
  var world = World(each(1, 2, 3))
  longest = swamp(edit world, [Valley.echo], 20)
  expect longest < 60
}

// These figures change with any draw or step, so they show that a link still tells its old story.
test "with no gate, a seed runs as it always has" {
  set_time_limit(120s)
  (seed, expected) = each((0, (4832, 5_873_530)), (4, (4369, 6_028_726)), (17, (4059, 5_109_566)))
  var world = World(seed), whim = random.stream(seed, 1)
  while world.crowd.now < 240_000 { viewer.meddle(edit world, edit whim) }
  places_summed = world.crowd.whereabouts().sum(((hiker, spot)) => hiker.id * spot)
  expect (world.crowd.meetings_finished, places_summed) == expected
}

// ## What gates.tests needs of the world's private parts

pub fn with_nobody_about() -> World {
  World { crowd: Crowd(trails.all_paths()), rng: random.new(1) }
}

pub fn with_new_dice(world: World, seed: Int) -> World { World { ..world, rng: random.new(seed) } }

// Has this walker choose, though they needn't be in the crowd.
pub fn way_chosen(edit world: World, walker: Walker) -> Spot {
  world.ask_the_way(walker) else panic("nobody who is asked is going to bed")
}
