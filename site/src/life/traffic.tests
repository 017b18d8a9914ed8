import random
import ../rules/hiker { Hiker }
import ../rules/meeting { Dice }
import ./viewer
import ./world { World }

// Takes a local along these spots. To name a spot twice is to give up there, and turn back.
pub fn walk(edit traffic: Traffic, id: Int, spots: [Spot]) {
  hiker = Hiker { id, role: :local }
  for k in 1..spots.size {
    from = if spots[k - 1] == spots[k] { spots[k + 1] } else { spots[k - 1] }
    traffic.note_step(Walker { hiker, from, at: spots[k], toward: spots[k], gait: :choosing })
  }
}

pub fn fumble(edit traffic: Traffic, here: Spot, there: Spot) {
  (one, other) = (Hiker { id: 0, role: :local }, Hiker { id: 1, role: :local })
  traffic.note_fumble(Meeting((one, here), (other, there), 0, Dice { first: 0, second: 99 }))
}

test "someone who turns back hasn't crossed, even from the far end, but one who only waits has" {
  crossing = crossings[each(0..crossings.size)]
  there = crossing.spots[..crossing.spots.size - 1]
  var traffic = Traffic()
  walk(edit traffic, 0, there + there.reversed())
  expect traffic.between(crossing.pair()) == Tally {}

  walk(edit traffic, 0, there + crossing.spots[there.size - 1..])
  expect traffic.between(crossing.pair()) == Tally { times_crossed: 1 }
}

test "a fumble at the foot of a bridge counts once, and for that valley's other borders too" {
  var traffic = Traffic()
  fumble(edit traffic, crossings[1].spots[1], crossings[1].spots[0])
  for pair, tally in traffic.tallies { expect tally.fumbles == Int(pair.from == :larch) }
}

// The valleys that a spot is in or between.
fn valleys_at(spot: Spot) -> List<Valley> {
  match places[spot].ground {
    :valley(valley) => [valley]
    :bridge(crossing) => [crossings[crossing].from, crossings[crossing].to]
  }
}

test "the totals are those of an onlooker who watches every hiker and meeting" {
  set_time_limit(120s)
  (seed, sends_tours_home) = each((1, false), (2, false), (3, true))
  var world = World(seed), whim = random.stream(seed, 1), seen = Traffic().tallies
  var last_valleys = Map<Int, Valley>(), fumbles_seen = Map<(Int, Int), Int>()
  while world.crowd.now < 240_000 {
    if sends_tours_home {
      viewer.meddle_with_tours(edit world, edit whim)
    } else {
      viewer.meddle(edit world, edit whim)
    }

    for (hiker, spot) in world.crowd.whereabouts() {
      [here] = valleys_at(spot) else continue
      before = replace(edit last_valleys.get_or_insert(hiker.id, here), here)
      for pair, edit tally in seen {
        if (pair.from, pair.to) == (before, here) or (pair.to, pair.from) == (before, here) {
          tally.times_crossed += 1
        }
      }
    }

    for meeting in world.crowd.meetings {
      edit known = fumbles_seen.get_or_insert((meeting.first.hiker.id, meeting.began), 0)
      fresh = meeting.fumbles - replace(edit known, meeting.fumbles)
      if fresh == 0 { continue }
      for pair, edit tally in seen {
        belongs = [meeting.first.spot, meeting.second.spot].any(
          spot => valleys_at(spot).all(valley => valley == pair.from or valley == pair.to)
        )
        if belongs { tally.fumbles += fresh }
      }
    }

    expect world.traffic.tallies == seen
  }

  expect seen.size == 12 and seen.all((_, tally) => tally.times_crossed > 0 and tally.fumbles > 100)
  expect world.traffic.journeys.all((id, _) => world.crowd.hikers().any(hiker => hiker.id == id))
}
