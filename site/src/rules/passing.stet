// What an onlooker must never see from one tick to the next: a hiker who jumps, or two who have
// got past each other without a meeting. It's worded without regard to how the crowd moves them.
import ./crowd { Crowd }
import ./hiker { Hiker, Spot }
import ./meeting { Meeting, Tick }
import ./paths { Paths }
import ./roll_call { has_on_spot, sightings_after, will_have_on_spot }
import ./walker { Walker }

// One hiker, as they were before a tick and as they are after it.
pub data Move { was: Hiker, from: Spot, now: Hiker, to: Spot }

spec fn Move.happened(self, before: Crowd, after: Crowd) -> Bool {
  @was.id == @now.id and before.sightings(@was, @from) > 0 and after.sightings(@now, @to) > 0
}

pub spec fn nobody_jumps(before: Crowd, after: Crowd) -> Bool {
  every move: Move {
    if move.happened(before, after) {
      move.to == move.from or before.paths.joins(move.from, move.to)
    }
  }
}

// Unless each has just written the other down, two hikers never trade spots, even at a junction,
// and along a row of spots they keep their order.
pub spec fn nobody_slips_past(before: Crowd, after: Crowd) -> Bool {
  every one: Move {
    every other: Move {
      if have_changed_order(before, after, one, other) { have_met(one, other) }
    }
  }
}

spec fn have_changed_order(before: Crowd, after: Crowd, one: Move, other: Move) -> Bool {
  one.happened(before, after)
    and other.happened(before, after)
    and (have_traded_spots(one, other) or have_crossed_in_a_row(before.paths, one, other))
}

spec fn have_traded_spots(one: Move, other: Move) -> Bool {
  one.from != other.from and one.to == other.from and other.to == one.from
}

spec fn have_crossed_in_a_row(paths: Paths, one: Move, other: Move) -> Bool {
  is_in_a_row(paths, one.from)
    and is_in_a_row(paths, other.from)
    and one.from < other.from
    and one.to >= other.to
}

spec fn is_in_a_row(paths: Paths, spot: Spot) -> Bool {
  every next: Spot {
    if paths.joins(spot, next) { next == spot - 1 or next == spot + 1 }
  }
}

spec fn have_met(one: Move, other: Move) -> Bool {
  mine = one.now.notebook.recent.last() else return false
  theirs = other.now.notebook.recent.last() else return false
  one.now.notebook.total == one.was.notebook.total + 1
    and other.now.notebook.total == other.was.notebook.total + 1
    and mine.other == other.now.id
    and theirs.other == one.now.id
    and mine.side == theirs.side
}

// ## The proof

pub spec fn follows(before: Crowd, after: Crowd, tick: Tick) -> Bool {
  every hiker: Hiker {
    every spot: Int {
      after.sightings(hiker, spot)
        == sightings_after(tick, before.walkers, before.meetings, hiker, spot)
    }
  }
}

pub proof fn a_tick_does_no_harm(before: Crowd, after: Crowd, tick: Tick) {
  require follows(before, after, tick)
  claim nobody_jumps(before, after)
  claim nobody_slips_past(before, after)

  prove every move: Move {
    if move.happened(before, after) {
      move.to == move.from or before.paths.joins(move.from, move.to)
    }
  } by {
    every_move_has_a_cause(before, after, tick, move)
  }

  prove every one: Move {
    every other: Move {
      if have_changed_order(before, after, one, other) { have_met(one, other) }
    }
  } by {
    every_move_has_a_cause(before, after, tick, one)
    every_move_has_a_cause(before, after, tick, other)
    sharing_a_spot_is_meeting(before, tick, one, other)
  }
}

spec fn Move.is_walk_of(self, walker: Walker, tick: Tick) -> Bool {
  walker.hiker == @was
    and walker.at == @from
    and walker.hiker == @now
    and walker.spot_after(tick) == @to
}

spec fn Move.is_part_of(self, meeting: Meeting, tick: Tick) -> Bool {
  has_on_spot(meeting, @was, @from)
    and will_have_on_spot(meeting, tick, @now, @to)
    and @was.id == @now.id
}

spec fn Move.has_a_cause(self, before: Crowd, tick: Tick) -> Bool {
  before.walkers.any(walker => @is_walk_of(walker, tick))
    or before.meetings.any(meeting => @is_part_of(meeting, tick))
}

// Since nobody is in two places, whoever was on the first spot is the one who reached the second.
proof fn every_move_has_a_cause(before: Crowd, after: Crowd, tick: Tick, move: Move) {
  require follows(before, after, tick), move.happened(before, after)
  claim move.has_a_cause(before, tick)
  claim move.to == move.from or before.paths.joins(move.from, move.to)

  prove sightings_after(tick, before.walkers, before.meetings, move.now, move.to) > 0

  if before.walkers.first_where(
    walker => walker.hiker == move.now and walker.spot_after(tick) == move.to
  ) is some(found) {
    was_that_walker(before, found, move)
  } else {
    if before.meetings.first_where(meeting => will_have_on_spot(meeting, tick, move.now, move.to))
        is some(found) {
      was_in_that_meeting(before, found, move)
    }
  }
}

proof fn was_that_walker(crowd: Crowd, walker: Walker, move: Move) {
  require crowd.walkers.has(walker), walker.hiker.id == move.was.id
  require crowd.sightings(move.was, move.from) > 0
  claim walker.hiker == move.was and walker.at == move.from

  prove roll_call.copies(crowd.walkers, crowd.meetings, move.was.id) <= 1
}

proof fn was_in_that_meeting(crowd: Crowd, meeting: Meeting, move: Move) {
  require crowd.meetings.has(meeting)
  require meeting.first.hiker.id == move.was.id or meeting.second.hiker.id == move.was.id
  require crowd.sightings(move.was, move.from) > 0
  claim has_on_spot(meeting, move.was, move.from)

  prove roll_call.copies(crowd.walkers, crowd.meetings, move.was.id) <= 1
}

// Since no spot is held twice, two whose moves touch the same spot were in the same meeting.
proof fn sharing_a_spot_is_meeting(before: Crowd, tick: Tick, one: Move, other: Move) {
  require one.has_a_cause(before, tick), other.has_a_cause(before, tick)
  require one.from != other.from, one.to == other.to or one.to == other.from
  claim have_met(one, other)

  prove roll_call.holders(before.walkers, before.meetings, one.to) <= 1
  prove roll_call.copies(before.walkers, before.meetings, one.was.id) <= 1
  prove not before.walkers.any(walker => one.is_walk_of(walker, tick))

  if before.meetings.first_where(meeting => one.is_part_of(meeting, tick)) is some(found) {
    prove found.holds(one.to)
    prove found.first.hiker.id != found.second.hiker.id
    prove other.is_part_of(found, tick)
  }
}
