import random
import ../rules/hiker { Hiker, Role }
import ./viewer
import ./world { World }

fn visitors(world: World) -> List<Spot> {
  world.crowd.whereabouts().filter(((hiker, _)) => hiker.role != :local).map(((_, spot)) => spot)
}

test "a group of ten lands, with one guide and the habit of its home" {
  side = each(Side.left, Side.right)
  var crowd = Crowd(trails.all_paths()), tour = Tour(0, :echo, side), landed = List<Role>()
  while tour.stage != :sightseeing {
    tour.advance(100, edit crowd)
    walker = crowd.walkers.first() else continue
    expect walker.hiker.notebook.count(side) == 5
    expect trails.places[walker.at].ground == :valley(:echo)
    landed.push(walker.hiker.role)
    crowd.depart(0)
  }

  expect landed == [Role.guide(0)] + List.filled(9, Role.tourist(0))
}

fn foreign_side(world: World, valley: Valley) -> Side {
  if world.censuses()[Int(valley)].custom() == some(:left) { :right } else { :left }
}

test "a tour against the custom is down within ten seconds, and in the end they all reach an inn" {
  (seed, valley) = each((19, Valley.ibex), (13, Valley.cowbell), (0, Valley.cirque))
  var world = World(seed)
  world.run(150_000)
  world.send_tour(valley, foreign_side(world, valley))
  world.run(flight_time)
  expect world.tours[0].stage == :unloading

  world.run(10_000)
  group = world.crowd.hikers().filter(hiker => hiker.role != :local).sorted_by(hiker => hiker.id)
  expect group.map(hiker => hiker.role) == [Role.guide(0)] + List.filled(9, Role.tourist(0))
  expect visitors(world).all(spot => trails.places[spot].ground == :valley(valley))
  expect world.crowd.walkers.all(walker => walker.gait != :arriving)
  expect world.has_room_for_tour(valley)

  world.run(240_000)
  expect visitors(world).is_empty() and world.tours.is_empty()
}

// Whoever has come down from this tour's balloon and is still about, in the order that they jumped.
pub fn members(crowd: Crowd, tour: Int) -> List<(Hiker, Spot)> {
  crowd.whereabouts()
    .filter(((hiker, _)) => hiker.role == :guide(tour) or hiker.role == :tourist(tour))
    .sorted_by(((hiker, _)) => hiker.id)
}

test "whatever the viewer does, each balloon sets down its ten in its valley within ten seconds" {
  set_time_limit(120s)
  seed = each(1, 2, 3, 4)
  var world = World(seed), whim = random.stream(seed, 1), sent_at = Map<Int, Int>()
  while world.crowd.now < 300_000 {
    before = world.crowd.now
    viewer.meddle(edit world, edit whim)
    for tour in world.tours {
      hovered = world.crowd.now - sent_at.get_or_insert(tour.id, before) - flight_time
      if tour.is_over() { continue }

      roles = members(world.crowd, tour.id).map(((hiker, _)) => hiker.role)
      expect roles.size + tour.aboard == 10
      for index, role in roles { expect (role is :guide(_)) == (index == 0) }

      falling = world.crowd.walkers.filter(
        walker => walker.gait == :arriving and roles.has(walker.hiker.role)
      )
      expect falling.all(walker => trails.places[walker.at].ground == :valley(tour.valley))
      if hovered >= 10_000 { expect roles.size == 10 and falling.is_empty() }
    }
  }

  expect sent_at.size > 2 * Valley.all.size
}

// Locals who stand still on every spot of Echo Corrie but these.
fn crowd_leaving(free: [Spot]) -> Crowd {
  var crowd = Crowd(trails.all_paths())
  for spot in trails.spots_in(:echo) {
    if not free.has(spot) { _ = crowd.arrive(:local, Notebook.blank(), spot) }
  }

  crowd
}

fn hover(edit tour: Tour, edit crowd: Crowd, milliseconds: Int) {
  for _ in 0..milliseconds by 50 { tour.advance(50, edit crowd) }
}

// Where the members came down, in strides east of the far end of the landing, which is in the west.
fn offsets(tour: Tour, crowd: Crowd) -> List<Int> {
  members(crowd, tour.id).map(((_, spot)) => Int(tour.landing()[10]) - spot)
}

test "tourists wait for room behind their guide, and only then take the nearest that there is" {
  var tour = Tour(0, :echo, :left)
  front = tour.landing()[10]
  free = [0, 4, 9, 12, 14, 16, -1, -2, -3, -11, -13, -15].map(east => Spot(front - east))
  var crowd = crowd_leaving(free)
  hover(edit tour, edit crowd, flight_time + 8000)
  expect offsets(tour, crowd) == [0, 4, 9]

  hover(edit tour, edit crowd, 1000)
  expect offsets(tour, crowd) == [0, 4, 9, -1, -2, -3, -11, 12, -13, 14]
}

test "if the whole landing is taken, the guide is still first, and the others come down close by" {
  var tour = Tour(0, :echo, :left)
  front = tour.landing()[10]
  free = [-1, -2, -3, -4, -5, -6, -7, -8, -9, -10, 12].map(east => Spot(front - east))
  var crowd = crowd_leaving(free)
  while tour.aboard == group_size { tour.advance(50, edit crowd) }
  expect members(crowd, 0).map(((hiker, _)) => hiker.role) == [:guide(0)]

  hover(edit tour, edit crowd, 9000 - tour.clock)
  expect offsets(tour, crowd) == [-1, -2, -3, -4, -5, -6, -7, -8, -9, -10]
}

test "a valley with no free spot keeps its balloon, and they land as spots come free" {
  var tour = Tour(0, :echo, :left), crowd = crowd_leaving([])
  hover(edit tour, edit crowd, 60_000)
  expect tour.stage == :unloading and tour.aboard == 10

  for (leaving, aboard) in [(1, 9), (4, 5), (0, 5), (7, 0)] {
    for _ in 0..leaving {
      crowd.depart(
        crowd.walkers.find_where(walker => walker.hiker.role == :local) else panic("few")
      )
    }

    tour.advance(50, edit crowd)
    expect tour.aboard == aboard and members(crowd, 0).size == 10 - aboard
  }

  expect tour.stage == :sightseeing and members(crowd, 0)[0].0.role == :guide(0)
}

test "a valley takes one balloon at a time, and two groups at most" {
  var world = World(1)
  world.send_tour(:echo, :left)
  world.send_tour(:echo, :right)
  expect world.tours.size == 1 and world.has_room_for_tour(:ibex)

  world.run(30_000)
  world.send_tour(:echo, :right)
  world.run(35_000)
  expect visitors(world).size == 20 and not world.has_room_for_tour(:echo)
}

test "a group still counts toward those two while it's making for the inn" {
  var world = World(1)
  for second in 0..300 {
    world.send_tour(:echo, Side.all[second % 2])
    world.run(1000)
    expect visitors(world).size <= 20
  }
}

// The tours that anybody still belongs to, whether they're in the balloon or on the walkways.
fn groups_about(world: World) -> Set<Int> {
  var ids = Set.of(world.tours.filter(tour => tour.aboard > 0).map(tour => tour.id))
  for hiker in world.crowd.hikers() {
    if hiker.role is :guide(id) | :tourist(id) { ids.add(id) }
  }

  ids
}

test "a valley has room just when no balloon is there, and fewer than two of its groups are about" {
  set_time_limit(120s)
  seed = each(1, 2, 3)
  var world = World(seed), whim = random.stream(seed, 1), sent_to = Map<Int, Valley>()
  while world.crowd.now < 300_000 {
    viewer.meddle(edit world, edit whim)
    for tour in world.tours { sent_to[tour.id] = tour.valley }
    about = groups_about(world)
    for valley in Valley.all {
      groups = sent_to.count((id, place) => place == valley and about.has(id))
      has_balloon = world.tours.any(tour => tour.valley == valley and tour.aboard > 0)
      expect groups <= 2
      expect world.has_room_for_tour(valley) == (groups < 2 and not has_balloon)
    }
  }

  expect sent_to.size > 2 * Valley.all.size
}

test "after a crush of tours, every visitor finds an inn and every local is still there" {
  var world = World(each(1, 2, 3))
  locals = world.crowd.hikers().size
  viewer.toggle_every_bridge(edit world)
  for second in 0..240 {
    if second >= 120 and visitors(world).size > 80 { break }
    for valley in Valley.all { world.send_tour(valley, Side.all[second % 2]) }
    world.run(1000)
  }

  expect visitors(world).size > 80
  viewer.toggle_every_bridge(edit world)
  world.run(240_000)
  expect world.crowd.hikers().map(hiker => hiker.id).sorted()
    == List.filled_by(locals, id => Int(id))
}

test "visitors aren't counted toward a valley's custom" {
  var world = World(1)
  locals = world.censuses().map(census => census.total())
  world.send_tour(:echo, :left)
  world.run(30_000)
  expect visitors(world).size == 10 and world.censuses().map(census => census.total()) == locals
}

test "only visitors ever leave, at the door of an inn and once their tour is over" {
  set_time_limit(120s)
  var world = World(1), whim = random.stream(1, 1), departures = 0
  while world.crowd.now < 150_000 {
    before = world.crowd.whereabouts()
    viewer.meddle(edit world, edit whim)
    present = Set.of(world.crowd.hikers().map(hiker => hiker.id))
    for (hiker, spot) in before {
      if present.has(hiker.id) { continue }
      departures += 1
      (:guide(id) | :tourist(id)) = hiker.role else panic("a local has vanished")
      expect world.tours.all(tour => tour.id != id or tour.is_over())

      // They go in as soon as they reach the door, so they may last have been seen a step from it.
      expect trails.inns.any(door => door == spot or trails.places[door].neighbors.has(spot))
    }
  }

  expect departures > 30
}

// How many of 20 settled valleys are turned around by this many groups of the other persuasion.
fn conversions(groups: Int) -> Int {
  var count = 0
  for seed in 0..20 {
    var world = World(seed)
    world.run(150_000)
    valley = Valley.all[seed % 7]
    foreign = foreign_side(world, valley)
    for _ in 0..groups {
      while not world.has_room_for_tour(valley) { world.run(1000) }
      world.send_tour(valley, foreign)
    }

    world.run(180_000)
    if world.censuses()[Int(valley)].custom() == foreign { count += 1 }
  }

  count
}

test "a custom never turns by itself, sometimes turns for one group, and usually does for two" {
  set_time_limit(480s)
  expect conversions(0) == 0
  expect 3 <= conversions(1) <= 12
  expect conversions(2) >= 13
}

test "beyond the landing, tourists only go where their guide has been" {
  var world = World(each(1, 2, 3)), guided = Set.of(trails.landings[Int(Valley.cirque)])
  viewer.toggle_every_bridge(edit world)
  world.send_tour(:cirque, :left)
  for _ in 0..400 {
    world.run(100)
    for (hiker, spot) in world.crowd.whereabouts() {
      if hiker.role is :guide(_) { guided.add(spot) }
    }

    expect visitors(world).all(spot => guided.has(spot))
  }
}

test "a tourist who lands out of line finds the guide's track, and then keeps to it" {
  set_time_limit(120s)
  var stragglers = Set<Int>(), fallen_in = Set<Int>()
  for seed in 0..14 {
    var world = World(seed), impatient = Set<Int>(), last_seen = Map<Int, Spot>()
    var track = Set<(Spot, Spot)>()
    valley = Valley.all[seed % 7]
    world.run(150_000)

    // This watches a second group, since the first one's queue leaves it little room.
    side = foreign_side(world, valley)
    world.send_tour(valley, side)
    while not world.has_room_for_tour(valley) { world.run(50) }
    world.send_tour(valley, side)
    viewer.toggle_every_bridge(edit world)
    while world.tours.first_where(tour => tour.id == 1) is some(tour) and not tour.is_over() {
      for walker in world.crowd.walkers {
        if walker.clock >= 24_900 { impatient.add(walker.hiker.id) }
      }

      strides = tour.strides_to_guides_spot()
      for (hiker, spot) in members(world.crowd, 1) {
        name = 1000 * seed + hiker.id
        if not last_seen.has(hiker.id) and not tour.line().has(spot) { stragglers.add(name) }
        before = replace(edit last_seen.get_or_insert(hiker.id, spot), spot)
        if hiker.role is :guide(_) { track.add((before, spot)) }
        if before == spot or not stragglers.has(name) or impatient.has(hiker.id) { continue }

        if track.has((before, spot)) {
          fallen_in.add(name)
        } else {
          expect not fallen_in.has(name) and strides[spot] < strides[before]
        }
      }

      world.run(50)
    }
  }

  expect stragglers.size > 30 and 4 * fallen_in.size > 3 * stragglers.size
}

test "a surprise tour brings the rarer custom to a valley that lacks it" {
  var world = World(each(0..6))
  world.run(180_000)
  world.send_surprise_tour()
  [tour] = world.tours else panic("there should be one tour")
  customs = world.censuses().map(census => census.custom())
  expect customs.count(custom => custom == tour.side) <= 3
    and customs[Int(tour.valley)] != tour.side
}

test "a visitor doesn't cross a missing bridge to reach a nearer inn" {
  var world = World(1)
  for valley in Valley.all { world.send_tour(valley, :left) }
  for _ in 0..600 {
    world.run(250)
    expect visitors(world).all(spot => trails.places[spot].ground is :valley(_))
  }
}
