import ./notebook { Side }

const loop_length = 12

// On this loop, hikers with even ids walk one way, and the others walk against them.
fn walk_loop(edit crowd: Crowd, milliseconds: Int, seed: Int = 1) {
  var rng = random.new(seed)
  for _ in 0..milliseconds / 50 {
    crowd.advance(50, edit rng)
    for index, walker in copy crowd.walkers {
      way = if walker.hiker.id % 2 == 0 { 1 } else { -1 }
      if walker.gait == :choosing { crowd.steer(index, (walker.at + way).floor_mod(loop_length)) }
    }

    crowd.set_off(edit rng)
  }
}

fn crowd_of(hikers: [(Spot, Side)]) -> Crowd {
  ring = List.filled_by(loop_length, spot => {
    both: List<Spot> = [(spot + 1) % loop_length, (spot + loop_length - 1) % loop_length]
    both
  })

  var crowd = Crowd(Paths(ring))
  for (spot, side) in hikers { _ = crowd.arrive(:local, Notebook.from_home(side), spot) }
  crowd
}

test "nobody can arrive on a spot that's taken" {
  expect crowd_of([(3, :left), (3, :right), (4, :left)]).walkers.map(walker => walker.at) == [3, 4]
}

test "two who walk toward each other meet, change places and both record it" {
  var crowd = crowd_of([(2, :left), (5, :left)])
  walk_loop(edit crowd, 700 + 450)
  expect crowd.meetings.map(meeting => (meeting.first.spot, meeting.second.spot)) == [(3, 4)]
  expect crowd.hikers().all(hiker => hiker.notebook.total == 0)

  walk_loop(edit crowd, 1000)
  expect crowd.walkers.map(walker => (walker.hiker.id, walker.at)) == [(0, 4), (1, 3)]
  expect crowd.hikers().all(hiker => hiker.notebook.total == 1)
}

test "each walks away from a meeting with their own notebook, and the other's name in it" {
  var crowd = crowd_of([(3, :left), (4, :right)])
  walk_loop(edit crowd, 700 + 4000)
  for hiker in crowd.hikers() {
    home = Notebook.from_home(Side.all[hiker.id])
    expect hiker.notebook.recent[..4] == home.recent[1..]
    expect hiker.notebook.recent[4].other == 1 - hiker.id
  }
}

test "a hiker queues behind a meeting, and doesn't walk into it" {
  var crowd = crowd_of([(3, :left), (4, :right), (2, :left)])
  walk_loop(edit crowd, 700 + 1500)
  expect crowd.walkers.map(walker => (walker.at, walker.gait)) == [(2, :waiting)]
}

test "even on a loop with no free spot, everyone keeps getting past" (sides: [Side; 12], seed: u8) {
  var crowd = crowd_of(List.filled_by(loop_length, spot => (spot, sides[spot])))
  walk_loop(edit crowd, 30_000, seed: seed)
  expect crowd.hikers().all(hiker => hiker.notebook.total >= 5)
  expect crowd.hikers().map(hiker => hiker.id).sorted()
    == List.filled_by(loop_length, id => Int(id))
}

test "someone who has waited too long chooses again, and avoids the way that was blocked" {
  var walker = Walker {
    hiker: Hiker { id: 0, role: :local },
    from: 1,
    at: 2,
    toward: 3,
    gait: :waiting,
  }

  for _ in 0..250 { walker.advance(100) }
  expect walker.gait == :choosing and walker.at == 2 and walker.from == 3
  expect walker.has_given_up()

  (walker.toward, walker.gait, walker.clock) = (1, :stepping, 0)
  for _ in 0..5 { walker.advance(100) }
  expect walker.gait == :choosing and walker.at == 1 and not walker.has_given_up()
}
