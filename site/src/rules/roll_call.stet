// The words that the crowd's claims use. Each counts something among its walkers and meetings.
import ./hiker { Hiker }
import ./meeting { Meeting, Tick }
import ./walker { Walker }

pub spec fn holders(walkers: [Walker], meetings: [Meeting], spot: Int) -> Int {
  walkers.count(walker => walker.holds(spot)) + meetings.count(meeting => meeting.holds(spot))
}

pub spec fn users(walkers: [Walker], meetings: [Meeting], spot: Int) -> Int {
  walkers.count(walker => spot == walker.at or spot == walker.toward)
    + meetings.count(meeting => meeting.holds(spot))
}

pub spec fn copies(walkers: [Walker], meetings: [Meeting], id: Int) -> Int {
  walkers.count(walker => walker.hiker.id == id)
    + meetings.count(meeting => meeting.first.hiker.id == id)
    + meetings.count(meeting => meeting.second.hiker.id == id)
}

pub spec fn entries(walkers: [Walker], meetings: [Meeting]) -> Int {
  walkers.sum(walker => walker.hiker.notebook.total) + meetings.sum(
    meeting => meeting.first.hiker.notebook.total + meeting.second.hiker.notebook.total
  )
}

// This is 1 if that hiker is on that spot, carrying just that notebook, and 0 if not.
pub spec fn sightings(walkers: [Walker], meetings: [Meeting], hiker: Hiker, spot: Int) -> Int {
  walkers.count(walker => walker.hiker == hiker and walker.at == spot)
    + meetings.count(meeting => has_on_spot(meeting, hiker, spot))
}

// What `sightings` has to be once the tick has passed.
pub spec fn sightings_after(
  tick: Tick,
  walkers: [Walker],
  meetings: [Meeting],
  hiker: Hiker,
  spot: Int,
) -> Int {
  walkers.count(walker => walker.hiker == hiker and walker.spot_after(tick) == spot)
    + meetings.count(meeting => will_have_on_spot(meeting, tick, hiker, spot))
}

pub spec fn has_on_spot(meeting: Meeting, hiker: Hiker, spot: Int) -> Bool {
  (meeting.first.hiker == hiker and meeting.first.spot == spot)
    or (meeting.second.hiker == hiker and meeting.second.spot == spot)
}

// Whether the meeting's end leaves that hiker on that spot, which was the other's.
pub spec fn leaves_on_spot(meeting: Meeting, hiker: Hiker, spot: Int) -> Bool {
  (meeting.is_written_by(meeting.first, meeting.second, hiker) and spot == meeting.second.spot)
    or (meeting.is_written_by(meeting.second, meeting.first, hiker) and spot == meeting.first.spot)
}

pub spec fn will_have_on_spot(meeting: Meeting, tick: Tick, hiker: Hiker, spot: Int) -> Bool {
  if meeting.ends_within(tick) {
    leaves_on_spot(meeting, hiker, spot)
  } else {
    has_on_spot(meeting, hiker, spot)
  }
}

// A meeting is told from every other by its first hiker and the time that it began.
pub spec fn is_known_by(meeting: Meeting, id: Int, began: Int) -> Bool {
  meeting.first.hiker.id == id and meeting.began == began
}

// The longest from the start of a meeting to the tick in which it ends: four seconds of rounds, and
// at most a tick of 100 ms. So it's also the longest that anyone stays once they're sent home.
pub const longest_goodbye = 4100

// Counts the members of a tour that was sent home at `since` who have gone on as if it hadn't been:
// by beginning a meeting, or by doing more than to stand for a tick where their last one ended.
pub spec fn lingerers(
  walkers: [Walker],
  meetings: [Meeting],
  now: Int,
  tour: Int,
  since: Int,
) -> Int {
  walkers.count(walker => walker.hiker.tour() == tour and is_late(walker, now, since))
    + meetings.count(meeting => meeting.has_anyone_from(tour) and meeting.began > since)
}

spec fn is_late(walker: Walker, now: Int, since: Int) -> Bool {
  now > since and (walker.gait != :choosing or now > since + longest_goodbye)
}
