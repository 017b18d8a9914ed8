// Running totals for each pair of neighboring valleys, of how often hikers have crossed between
// them and have fumbled. They're only there to be read: no hiker ever looks at them.
import ../land/trails { Pair, crossings, places }
import ../land/valley { Valley }
import ../rules/hiker { Spot }
import ../rules/meeting { Meeting }
import ../rules/walker { Walker }

pub data Tally { times_crossed: Int = 0, fumbles: Int = 0 }

// The two valleys that a hiker's bridge joins, and the one that they came from.
data Journey { between: Pair, from: Valley }

// `journeys` has everyone who is on a bridge, by their id.
pub type Traffic { tallies: Map<Pair, Tally>, journeys: Map<Int, Journey> = Map() }

pub fn Traffic.new() -> Traffic {
  Traffic { tallies: Map.of(crossings, crossing => (crossing.pair(), Tally {})) }
}

pub fn Traffic.between(self, pair: Pair) -> Tally {
  @tallies.get(pair) else panic("only neighbors have a tally")
}

// Has to be told of each walker who gets to a new spot. It does no harm to be told twice.
pub fn Traffic.note_step(edit self, walker: Walker) {
  // A journey counts if it ends in the other valley, and then it's forgotten.
  spec journey = (old @journeys).get(walker.hiker.id)
  spec ground = places[walker.at].ground
  claim every pair, before in old @tallies {
    has_crossed = journey is some(made)
      and made.between == pair
      and ground is :valley(valley)
      and valley != made.from
    @tallies.get(pair) is some(after)
      and after.times_crossed == before.times_crossed + Int(has_crossed)
      and after.fumbles == before.fumbles
  }

  claim if ground is :valley(_) { not @journeys.has(walker.hiker.id) }

  match (places[walker.from].ground, places[walker.at].ground) {
    (:valley(from), :bridge(crossing)) => {
      // Someone who gives up waiting to step off seems to come from that valley, but hasn't.
      if @journeys.has(walker.hiker.id) { return }
      @journeys[walker.hiker.id] = Journey { between: crossings[crossing].pair(), from }
    }
    (:bridge(_), :bridge(_)) => return
    (_, :valley(valley)) => {
      Journey { between, from } = @journeys.swap_remove(walker.hiker.id) else return
      if valley != from and edit @tallies.get(between) is some(tally) { tally.times_crossed += 1 }
    }
  }
}

// Someone who vanishes from a bridge hasn't crossed it.
pub fn Traffic.forget(edit self, hiker: Int) { _ = @journeys.swap_remove(hiker) }

pub fn Traffic.note_fumble(edit self, meeting: Meeting) {
  // It counts once for each pair that it belongs to, even with one hiker on a rim and one off it.
  claim every pair, before in old @tallies {
    belongs = is_within(pair, meeting.first.spot) or is_within(pair, meeting.second.spot)
    @tallies.get(pair) is some(after)
      and after.fumbles == before.fumbles + Int(belongs)
      and after.times_crossed == before.times_crossed
  }

  for pair, edit tally in @tallies {
    if is_within(pair, meeting.first.spot) or is_within(pair, meeting.second.spot) {
      tally.fumbles += 1
    }
  }
}

fn is_within(pair: Pair, spot: Spot) -> Bool {
  match places[spot].ground {
    :valley(valley) => valley == pair.from or valley == pair.to
    :bridge(crossing) => crossings[crossing].pair() == pair
  }
}
