// Where on the map each hiker is standing, and what they're doing there.
import shading { Vec2, vec2 }
import ../land/trails { places }
import ../rules/crowd { Crowd }
import ../rules/hiker { Hiker }
import ../rules/meeting { Meeting, Party, Stance, round_time, sidestep_time }
import ../rules/notebook { Side }
import ../rules/walker { Walker, arrival_time, stride_time }

pub type Doing = arriving | standing | walking | guessing | fumbling | passing | yielding

// `progress` runs from 0 to 1 over a stride, an arrival or a round of a meeting. `choice` is the
// side that they've taken, if they're in a meeting.
pub data Pose {
  hiker: Hiker,
  at: Vec2,
  facing: Vec2,
  doing: Doing,
  progress: F32 = 0,
  choice: Side? = none,
}

pub fn of_crowd(crowd: Crowd) -> List<Pose> {
  crowd.walkers.map(of_walker) + crowd.meetings.flat_map(of_meeting)
}

pub fn of_walker(walker: Walker) -> Pose {
  (at, toward) = (places[walker.at].at, places[walker.toward].at)
  facing = (toward - at).normalize() else vec2(0, 1)
  standing = Pose { hiker: walker.hiker, at, facing, doing: :standing }
  match walker.gait {
    :choosing | :waiting => standing
    :arriving => Pose { ..standing, doing: :arriving, progress: F32(walker.clock) / arrival_time }
    :stepping => {
      progress = F32(walker.clock) / stride_time
      Pose { ..standing, at: at.mix(toward, progress), doing: :walking, progress }
    }
  }
}

pub fn of_meeting(meeting: Meeting) -> List<Pose> {
  (first, second) = meeting.stances()
  [of_party(meeting, meeting.first, first), of_party(meeting, meeting.second, second)]
}

fn of_party(meeting: Meeting, party: Party, stance: Stance) -> Pose {
  start = places[meeting.first.spot].at
  span = places[meeting.second.spot].at - start
  ahead = span.normalize_or_zero()

  // Since y runs down the screen, `perpendicular` turns to the right.
  offset = span * F32(stance.along) + ahead.perpendicular() * F32(stance.across)
  Pose {
    hiker: party.hiker,
    at: start + offset / 100,
    facing: if party.spot == meeting.first.spot { ahead } else { -ahead },
    doing: doing_in(meeting, party.hiker),
    progress: F32(meeting.clock) / round_time,
    choice: party.side,
  }
}

fn doing_in(meeting: Meeting, hiker: Hiker) -> Doing {
  if meeting.yielder == hiker.id { return :yielding }
  if meeting.clock < sidestep_time { return :guessing }
  if meeting.is_passing() { :passing } else { :fumbling }
}
