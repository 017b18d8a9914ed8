// Everything that changes as time passes. None of it is on the GPU, so it outlasts the loss of one.
import random { Rng }
import ../land/trails { is_on, places }
import ../land/valley { Valley }
import ../rules/bridge { Bridge }
import ../rules/crowd { Crowd }
import ../rules/hiker { Hiker, Spot }
import ../rules/meeting { Tick, sidestep_time }
import ../rules/notebook { Notebook, Side }
import ../rules/walker { Walker }
import ./census { Census }
import ./puff { Puff, puff_time }
import ./routes
import ./stains { Stains }
import ./tour { Tour }
import ./traffic { Traffic }

const spots_per_local = 5
const most_tours_in_a_valley = 2
const longest_tick = 50

// `bridges` has one for each of the map's crossings. A tour stays in `tours` until it's over and
// its last member has gone, so the balloon of one that's sent home still flies off. `sent_home` has
// the time when each of those was sent, by its id. `detouring` has the ids of the visitors who have
// given up on the shortest way to an inn.
pub type World {
  pub readonly crowd: Crowd,
  pub readonly bridges: List<Bridge> = List.filled(trails.crossings.size, Bridge()),
  pub readonly stains: Stains = Stains(),
  pub readonly tours: List<Tour> = [],
  pub readonly traffic: Traffic = Traffic(),
  pub readonly puffs: List<Puff> = [],
  tours_sent: Int = 0,
  sent_home: Map<Int, Int> = Map(),
  detouring: Set<Int> = Set(),
  rng: Rng,
}
  // Nobody is on, or about to step onto, a bridge that has a plank missing.
  claim is_everyone_safe(@crowd, @bridges)
  // A group that's sent home only finishes the meetings that it was in.
  claim every tour, since in @sent_home { @crowd.is_seeing_off(tour, since) }
  // Such a group has nobody left to land, and no later one takes its id.
  claim every id, _ in @sent_home { id < @tours_sent }
  claim every tour in @tours {
    tour.id < @tours_sent and (if @sent_home.has(tour.id) { tour.aboard == 0 })
  }
  // Only the viewer sends a group home, and there's no undoing it.
  claim every method except [send_home] { identical(@sent_home, old @sent_home) }
  // The crowd's neighboring spots are the map's.
  claim every here: Spot {
    every there: Spot {
      @crowd.paths.joins(here, there) == (here < places.size and places[here].neighbors.has(there))
    }
  }

spec fn is_everyone_safe(crowd: Crowd, bridges: [Bridge]) -> Bool {
  every spot: Spot {
    if crowd.uses(spot) { routes.is_firm(spot, bridges) }
  }
}

// Five seconds after a group is sent home, none of it is left, on the walkways or in a balloon.
pub proof fn none_is_left(world: World, tour: Int, since: Int) {
  require world.sent_home.get(tour) == since and world.crowd.now >= since + 5000
  claim every hiker: Hiker {
    every spot: Int {
      if hiker.role == :guide(tour) or hiker.role == :tourist(tour) {
        world.crowd.sightings(hiker, spot) == 0
      }
    }
  }

  claim every group in world.tours {
    if group.id == tour { group.aboard == 0 }
  }
}

pub fn World.new(seed: Int) -> World {
  var crowd = Crowd(trails.all_paths()), rng = random.new(seed)
  for valley in Valley.all {
    spots = trails.spots_in(valley)
    for spot in rng.sample(spots, spots.size / spots_per_local) {
      _ = crowd.arrive(:local, Notebook.blank(), spot)
    }
  }

  World { crowd, rng }
}

pub fn World.censuses(self) -> List<Census> { census.of_each_valley(@crowd) }

pub fn World.toggle_bridge(edit self, crossing: Size) { @bridges[crossing].toggle() }

pub fn World.toggle_gate(edit self, crossing: Size) { @bridges[crossing].toggle_gate() }

pub fn World.has_room_for_tour(self, valley: Valley) -> Bool {
  @tours.count(tour => tour.valley == valley and not tour.has_gone(@crowd)) < most_tours_in_a_valley
    and @tours.all(tour => tour.valley != valley or tour.stage == :sightseeing)
}

pub fn World.send_tour(edit self, valley: Valley, side: Side) {
  if not @has_room_for_tour(valley) { return }
  @tours.push(Tour(@tours_sent, valley, side))
  @tours_sent += 1
}

// Sends the side that has fewer followers to one of the valleys that don't keep to it.
pub fn World.send_surprise_tour(edit self) {
  censuses = @censuses()
  underdog: Side = if censuses.sum(count => count.left - count.right) < 0 { :left } else { :right }
  elsewhere = Valley.all.filter(valley => censuses[Int(valley)].custom() != underdog)
  if @rng.choice(elsewhere) is some(valley) { @send_tour(valley, underdog) }
}

pub fn World.is_sent_home(self, tour: Int) -> Bool { @sent_home.has(tour) }

pub fn World.can_send_home(self, tour: Int) -> Bool {
  not @is_sent_home(tour)
    and @tours.any(other => other.id == tour and not other.has_gone(@crowd))
    and @tours.all(other => other.id != tour or other.aboard == 0)
}

pub fn World.send_home(edit self, tour: Int) {
  // It's only this group that's sent, its five seconds start now, and nobody goes until time runs.
  claim every id: Int {
    @sent_home.get(id)
      == (if id == tour and (old self).can_send_home(tour) {
        some(@crowd.now)
      } else {
        (old @sent_home).get(id)
      })
  }

  claim identical(@crowd, old @crowd)

  if @can_send_home(tour) { @sent_home[tour] = @crowd.now }
}

fn World.is_going_home(self, hiker: Hiker) -> Bool {
  claim result
    == (any tour, _ in @sent_home { hiker.role == :guide(tour) or hiker.role == :tourist(tour) })

  hiker.tour() is some(tour) and @is_sent_home(tour)
}

pub fn World.run(edit self, milliseconds: Int) {
  for done in 0..milliseconds by longest_tick { @step(min(longest_tick, milliseconds - done)) }
}

fn World.step(edit self, tick: Tick) {
  @see_off()
  @crowd.advance(tick, edit @rng)
  @count_fumbles(tick)
  for edit tour in @tours { tour.advance(tick, edit @crowd) }
  for index in reverse 0..@crowd.walkers.size {
    if @crowd.walkers[index].gait == :choosing { @direct(index) }
  }

  @tours.retain(tour => not (tour.is_over() and tour.has_gone(@crowd)))
  @crowd.set_off(edit @rng)
  @stain_planks(tick)
  @thin_puffs(tick)
  @work_on_bridges(tick)
}

// No meeting is broken off for this. Someone who is in one goes at the tick after it ends.
fn World.see_off(edit self) {
  claim every walker in @crowd.walkers { not @is_going_home(walker.hiker) }

  // Nobody else ever goes with them.
  claim every hiker: Hiker {
    every spot: Int {
      if not @is_going_home(hiker) {
        @crowd.sightings(hiker, spot) == (old @crowd).sightings(hiker, spot)
      }
    }
  }

  claim if @sent_home.is_empty() { identical(self, old self) }

  for index in reverse 0..@crowd.walkers.size {
    if not @is_going_home(@crowd.walkers[index].hiker) { continue }
    @puffs.push(Puff { walker: @crowd.walkers[index] })
    @take_off_the_map(index)
  }
}

fn World.thin_puffs(edit self, tick: Tick) {
  for edit puff in @puffs { puff.clock += tick }
  @puffs.retain(puff => puff.clock < puff_time)
}

fn World.take_off_the_map(edit self, index: Size) {
  id = @crowd.walkers[index].hiker.id
  @stains.wipe_boots(id)
  @traffic.forget(id)
  _ = @detouring.swap_remove(id)
  @crowd.depart(index)
}

fn World.count_fumbles(edit self, tick: Tick) {
  for meeting in @crowd.meetings {
    if meeting.has_just_fumbled(tick) { @traffic.note_fumble(meeting) }
  }
}

fn World.work_on_bridges(edit self, tick: Tick) {
  for crossing, edit bridge in @bridges {
    bridge.advance(tick, bridge.work_done > 0 and is_in_use(crossing, @crowd))
  }
}

// Someone who is only waiting to step onto a bridge counts too, since they won't choose again.
fn is_in_use(crossing: Size, crowd: Crowd) -> Bool {
  claim every spot in 0..places.size {
    if crowd.uses(spot) and places[spot].ground == :bridge(crossing) { result }
  }

  crowd.walkers.any(walker => is_on(crossing, walker.at) or is_on(crossing, walker.toward))
    or crowd.meetings.any(
      pair => is_on(crossing, pair.first.spot) or is_on(crossing, pair.second.spot)
    )
}

// A choice leaves its mark at the moment when the hiker's sidestep lands.
fn World.stain_planks(edit self, tick: Tick) {
  @stains.weather(tick)
  for meeting in @crowd.meetings {
    if not (meeting.clock - tick < sidestep_time <= meeting.clock) { continue }
    for party in [meeting.first, meeting.second] {
      @stains.choose(party.hiker.id, party.side, party.spot)
    }
  }
}

fn World.direct(edit self, index: Size) {
  walker = @crowd.walkers[index]
  @stains.tread(walker.hiker.id, walker.at)
  @traffic.note_step(walker)

  // They stay where they are, so as not to begin another meeting.
  if @is_going_home(walker.hiker) { return }
  if @ask_the_way(walker) is some(spot) {
    prove @crowd.uses(@crowd.walkers[index].at)
    prove routes.is_firm(spot, @bridges)
    @crowd.steer(index, spot)
  } else {
    @take_off_the_map(index)
  }
}

fn World.ask_the_way(edit self, walker: Walker) -> Spot? {
  routes.next_spot(walker, @crowd.now, edit @bridges, edit @tours, edit @detouring, edit @rng)
}
