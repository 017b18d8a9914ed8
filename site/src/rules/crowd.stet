// Everyone who is on the walkways. Other modules say where each hiker would like to go, but only
// these methods move them, so the claims here hold whatever the map is and whoever steers.
import random { Rng }
import ./hiker { Hiker, Role, Spot }
import ./meeting { Dice, Meeting, Tick }
import ./notebook { Notebook }
import ./passing
import ./paths { Paths }
import ./roll_call {
  copies, entries, has_on_spot, holders, is_known_by, leaves_on_spot, lingerers, longest_goodbye,
  sightings, sightings_after, users,
}
import ./walker { Walker }

// `entries_taken_home` counts what was recorded by hikers who have since left.
pub type Crowd {
  pub readonly paths: Paths,
  pub readonly walkers: List<Walker> = [],
  pub readonly meetings: List<Meeting> = [],
  pub readonly now: Int = 0,
  pub readonly meetings_finished: Int = 0,
  arrivals: Int = 0,
  departures: Int = 0,
  entries_taken_home: Int = 0,
}
  // No spot is ever held twice.
  claim every spot: Int { holders(@walkers, @meetings, spot) <= 1 }
  // Every step and every meeting is between neighboring spots, on a map that never changes.
  claim every walker in @walkers {
    walker.toward == walker.at or @paths.joins(walker.at, walker.toward)
  }
  claim every meeting in @meetings {
    @paths.joins(meeting.first.spot, meeting.second.spot)
      and @paths.joins(meeting.second.spot, meeting.first.spot)
  }
  claim every method { identical(@paths, old @paths) }
  // The head count only changes when somebody arrives or departs.
  claim @walkers.size + 2 * @meetings.size == @arrivals - @departures
  // Nobody is in two places at once, and so nobody is in two meetings.
  claim every id: Int {
    copies(@walkers, @meetings, id) <= (if id < @arrivals { 1 } else { 0 })
  }
  // Nobody moves, and no notebook changes, except as these three methods claim.
  claim every method except [arrive, depart, advance] {
    every hiker: Hiker {
      every spot: Int { @sightings(hiker, spot) == (old self).sightings(hiker, spot) }
    }
  }
  // A spot only comes into use when somebody arrives on it, or is steered to it.
  claim every method except [arrive, steer] {
    every spot: Int {
      if @uses(spot) { (old self).uses(spot) }
    }
  }
  // Nobody who was sent home begins to linger, except as these three methods claim.
  claim every method except [arrive, steer, advance] {
    every tour: Int {
      every since: Int {
        if (old self).is_seeing_off(tour, since) { @is_seeing_off(tour, since) }
      }
    }
  }
  // There are exactly two entries for each meeting that has finished.
  claim entries(@walkers, @meetings) + @entries_taken_home == 2 * @meetings_finished
  // Only the passing of time changes a meeting, or ends one.
  claim every method except [advance] {
    every k, meeting in old @meetings { k < @meetings.size and identical(@meetings[k], meeting) }
  }
  // No meeting has been going on for more than four seconds.
  claim every meeting in @meetings { @now - meeting.began == meeting.age() <= 4000 }

pub spec fn Crowd.sightings(self, hiker: Hiker, spot: Int) -> Int {
  sightings(@walkers, @meetings, hiker, spot)
}

// Whether anybody is on the spot, or has chosen to go there.
pub spec fn Crowd.uses(self, spot: Int) -> Bool { users(@walkers, @meetings, spot) > 0 }

// Whether a tour that was sent home at `since` is leaving as it should. None of it has begun a
// meeting since then, and any who are left are finishing one, or have just done so and are about to
// vanish. It stays true once they have all gone, and the five seconds for going home follow from
// it.
pub spec fn Crowd.is_seeing_off(self, tour: Int, since: Int) -> Bool {
  lingerers(@walkers, @meetings, @now, tour, since) == 0
}

pub spec fn Crowd.head_count(self) -> Int { @walkers.size + 2 * @meetings.size }

pub fn Crowd.new(take paths: Paths) -> Crowd { Crowd { paths } }

pub fn Crowd.whereabouts(self) -> List<(Hiker, Spot)> {
  parties = @meetings.flat_map(meeting => [meeting.first, meeting.second])
  @walkers.map(walker => (walker.hiker, walker.at))
    + parties.map(party => (party.hiker, party.spot))
}

pub fn Crowd.hikers(self) -> List<Hiker> { @whereabouts().map(((hiker, _)) => hiker) }

pub fn Crowd.has_anyone_from(self, tour: Int) -> Bool {
  @walkers.any(walker => walker.hiker.tour() == tour)
    or @meetings.any(meeting => meeting.has_anyone_from(tour))
}

pub fn Crowd.is_free(self, spot: Spot) -> Bool {
  claim result == (holders(@walkers, @meetings, spot) == 0)

  not @walkers.any(walker => walker.holds(spot))
    and not @meetings.any(meeting => meeting.holds(spot))
}

// Returns false if there's no room for a new hiker on that spot.
pub fn Crowd.arrive(edit self, role: Role, notebook: Notebook, spot: Spot) -> Bool {
  require notebook.total == 0
  claim result == (old self).is_free(spot)
  claim every at: Int {
    if @uses(at) { at == spot or (old self).uses(at) }
  }

  spec newcomer = Hiker { id: old @arrivals, role, notebook }
  claim every someone: Hiker {
    every at: Int {
      @sightings(someone, at)
        == (old self).sightings(someone, at) + Int(result and someone == newcomer and at == spot)
    }
  }

  claim every tour: Int {
    every since: Int {
      if newcomer.tour() != tour and (old self).is_seeing_off(tour, since) {
        @is_seeing_off(tour, since)
      }
    }
  }

  if not @is_free(spot) { return false }
  hiker = Hiker { id: @arrivals, role, notebook }
  @walkers.push(Walker { hiker, from: spot, at: spot, toward: spot, gait: :arriving })
  @arrivals += 1
  true
}

pub fn Crowd.depart(edit self, index: Size) {
  require index < @walkers.size
  spec leaver = old @walkers[index]
  claim every hiker: Hiker {
    every spot: Int {
      @sightings(hiker, spot)
        == (old self).sightings(hiker, spot) - Int(hiker == leaver.hiker and spot == leaver.at)
    }
  }

  @entries_taken_home += @walkers.swap_remove(index).hiker.notebook.total
  @departures += 1
}

pub fn Crowd.steer(edit self, index: Size, toward: Spot) {
  require @walkers[index].gait == :choosing

  // Every caller has to prove this, and it's guarded as well for the sake of tests.
  require @paths.joins(@walkers[index].at, toward)
  proved require @paths.joins(@walkers[index].at, toward)
  claim every spot: Int {
    if @uses(spot) { spot == toward or (old self).uses(spot) }
  }

  claim every tour: Int {
    every since: Int {
      if @walkers[index].hiker.tour() != tour and (old self).is_seeing_off(tour, since) {
        @is_seeing_off(tour, since)
      }
    }
  }

  edit walker = @walkers[index]
  (walker.toward, walker.gait, walker.clock) = (toward, :waiting, 0)
}

// Everyone who is waiting takes a step if there's room, or meets whoever is coming the other way.
pub fn Crowd.set_off(edit self, edit rng: Rng) {
  // A meeting takes two walkers out of the list. Any who are skipped as a result get their turn at
  // the next tick.
  var index = 0
  while index < @walkers.size {
    if @walkers[index].gait == :waiting { @try_to_move(index, edit rng) }
    index += 1
  }
}

fn Crowd.try_to_move(edit self, index: Size, edit rng: Rng) {
  proved require index < @walkers.size and @walkers[index].gait == :waiting

  if @is_free(@walkers[index].toward) {
    edit walker = @walkers[index]
    (walker.gait, walker.clock) = (:stepping, 0)
  } else if @walkers[..index].find_where(other => other.faces(@walkers[index])) is some(earlier) {
    second = @walkers.swap_remove(index)
    first = @walkers.swap_remove(earlier)

    // Just these two are missing, until the meeting brings them back.
    prove every hiker: Hiker {
      every spot: Int {
        (old self).sightings(hiker, spot)
          == sightings(@walkers, @meetings, hiker, spot)
            + Int(first.hiker == hiker and first.at == spot)
            + Int(second.hiker == hiker and second.at == spot)
      }
    }

    // And only their two spots have been let go.
    prove every spot: Int {
      holders(old @walkers, old @meetings, spot)
        == holders(@walkers, @meetings, spot) + Int(first.at == spot) + Int(second.at == spot)
    }

    @meetings.push(
      Meeting((first.hiker, first.at), (second.hiker, second.at), @now, roll(edit rng))
    )
  }
}

// Lets time pass. Those who finish a step or a meeting are then choosing where to go.
pub fn Crowd.advance(edit self, tick: Tick, edit rng: Rng) {
  claim @now == old @now + tick

  // Everyone keeps their own notebook. It changes only when a meeting of their own ends, and then
  // both write that meeting down and change places. The only other move is the end of a step.
  claim every hiker: Hiker {
    every spot: Int {
      @sightings(hiker, spot) == sightings_after(tick, old @walkers, old @meetings, hiker, spot)
    }
  }

  claim passing.nobody_jumps(old self, self) and passing.nobody_slips_past(old self, self) by {
    passing.a_tick_does_no_harm(old self, self, tick)
  }

  // No meeting is broken off or begun again, which would get it out of being timed and recorded.
  claim every id: Int {
    every began: Int {
      @meetings.count(meeting => is_known_by(meeting, id, began)) == (old @meetings).count(
        meeting => is_known_by(meeting, id, began) and not meeting.ends_within(tick)
      )
    }
  }

  // Once a tour's walkers have gone, the rest of it only finish their meetings.
  claim every tour: Int {
    every since: Int {
      if (old self).is_seeing_off(tour, since)
          and (old @walkers).all(walker => walker.hiker.tour() != tour) {
        @is_seeing_off(tour, since)
      }
    }
  }

  @now += tick
  for edit walker in @walkers { walker.advance(tick) }
  for index in reverse 0..@meetings.size {
    invariant index <= @meetings.size
    invariant every spot: Int { holders(@walkers, @meetings, spot) <= 1 }
    invariant every later in index..@meetings.size {
      @now - @meetings[later].began == @meetings[later].age() <= 4000
    }

    invariant every earlier in 0..index { identical(@meetings[earlier], (old @meetings)[earlier]) }
    invariant every id: Int {
      every began: Int {
        @meetings.count(meeting => is_known_by(meeting, id, began))
          == (old @meetings)[..index].count(meeting => is_known_by(meeting, id, began))
            + (old @meetings)[index..].count(
              meeting => is_known_by(meeting, id, began) and not meeting.ends_within(tick)
            )
      }
    }

    invariant every hiker: Hiker {
      every spot: Int {
        @sightings(hiker, spot)
          == sightings_after(tick, old @walkers, (old @meetings)[index..], hiker, spot)
            + (old @meetings)[..index].count(meeting => has_on_spot(meeting, hiker, spot))
      }
    }

    invariant every tour: Int {
      every since: Int {
        if (old self).is_seeing_off(tour, since)
            and (old @walkers).all(walker => walker.hiker.tour() != tour) {
          @is_seeing_off(tour, since)
        }
      }
    }

    @meetings[index].advance(tick, roll(edit rng))
    if not @meetings[index].is_over() { continue }

    end_meeting(edit @walkers, edit @meetings, index)
    @meetings_finished += 1
  }
}

fn end_meeting(edit walkers: List<Walker>, edit meetings: List<Meeting>, index: Size) {
  require index < meetings.size
  proved require meetings[index].is_over()
  spec ended = old meetings[index]
  claim identical(meetings[..], (old meetings).swap_removed(index))
  claim every spot: Int {
    holders(walkers, meetings, spot) == holders(old walkers, old meetings, spot)
  }

  claim every id: Int {
    copies(walkers, meetings, id) == copies(old walkers, old meetings, id)
  }

  claim every spot: Int {
    users(walkers, meetings, spot) == users(old walkers, old meetings, spot)
  }

  claim every now: Int {
    every tour: Int {
      every since: Int {
        if now <= ended.began + longest_goodbye
            and lingerers(old walkers, old meetings, now, tour, since) == 0 {
          lingerers(walkers, meetings, now, tour, since) == 0
        }
      }
    }
  }

  claim entries(walkers, meetings) == entries(old walkers, old meetings) + 2
  claim every hiker: Hiker {
    every spot: Int {
      sightings(walkers, meetings, hiker, spot)
        == sightings(old walkers, old meetings, hiker, spot)
          - Int(has_on_spot(ended, hiker, spot))
          + Int(leaves_on_spot(ended, hiker, spot))
    }
  }

  (first, second) = part(meetings.swap_remove(index))
  walkers.push(first)
  walkers.push(second)
}

// The two walk on from each other's spots.
fn part(take meeting: Meeting) -> (Walker, Walker) {
  proved require meeting.is_over()
  claim result.0.hiker.id == meeting.first.hiker.id and result.0.at == meeting.second.spot
  claim result.0.gait == :choosing and result.1.gait == :choosing
  claim result.1.hiker.id == meeting.second.hiker.id and result.1.at == meeting.first.spot
  claim every hiker: Hiker {
    (result.0.hiker == hiker) == meeting.is_written_by(meeting.first, meeting.second, hiker)
      and (result.1.hiker == hiker) == meeting.is_written_by(meeting.second, meeting.first, hiker)
  }

  (here, there) = (meeting.first.spot, meeting.second.spot)
  (first, second) = meeting.finish()
  (
    Walker { hiker: first, from: here, at: there, toward: there, gait: :choosing },
    Walker { hiker: second, from: there, at: here, toward: here, gait: :choosing },
  )
}

fn roll(edit rng: Rng) -> Dice {
  // Each die is a draw of its own, and neither draw is left to be used again.
  claim result.first == next_draw(old rng) and result.second == next_draw(after_a_draw(old rng))
  claim identical(rng, after_a_draw(after_a_draw(old rng)))

  Dice { first: rng.below(100), second: rng.below(100) }
}

spec fn next_draw(rng: Rng) -> Int {
  var spare = rng
  spare.below(100)
}

spec fn after_a_draw(rng: Rng) -> Rng {
  var spare = rng
  _ = spare.below(100)
  spare
}
