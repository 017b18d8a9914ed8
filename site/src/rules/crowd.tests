import ./notebook { Side }

const loop_length = 12

// On this loop, hikers with even ids walk one way, and the others walk against them.
fn walk_loop(edit crowd: Crowd, milliseconds: Int, seed: Int = 1) {
  var rng = random.new(seed)
  for _ in 0..milliseconds / 50 {
    crowd.advance(50, edit rng)
    for index, walker in copy crowd.walkers {
      way = if walker.hiker.id % 2 == 0 { 1 } else { -1 }
      if walker.gait == :choosing { crowd.steer(index, (walker.at + way).floor_mod(loop_length)) }
    }

    crowd.set_off(edit rng)
  }
}

fn empty_loop() -> Crowd {
  var neighbors = List<List<Spot>>()
  for spot in 0..loop_length {
    neighbors.push([(spot + 1) % loop_length, (spot + loop_length - 1) % loop_length])
  }

  Crowd(Paths(neighbors))
}

fn crowd_of(hikers: [(Spot, Side)]) -> Crowd {
  var crowd = empty_loop()
  for (spot, side) in hikers { _ = crowd.arrive(:local, Notebook.from_home(side), spot) }
  crowd
}

test "nobody can arrive on a spot that's taken" {
  expect crowd_of([(3, :left), (3, :right), (4, :left)]).walkers.map(walker => walker.at) == [3, 4]
}

test "two who walk toward each other meet, change places and both record it" {
  var crowd = crowd_of([(2, :left), (5, :left)])
  walk_loop(edit crowd, 700 + 450)
  expect crowd.meetings.map(meeting => (meeting.first.spot, meeting.second.spot)) == [(3, 4)]
  expect crowd.hikers().all(hiker => hiker.notebook.total == 0)

  walk_loop(edit crowd, 1000)
  expect crowd.walkers.map(walker => (walker.hiker.id, walker.at)) == [(0, 4), (1, 3)]
  expect crowd.hikers().all(hiker => hiker.notebook.total == 1)
}

test "each walks away from a meeting with their own notebook, and the other's name in it" {
  var crowd = crowd_of([(3, :left), (4, :right)])
  walk_loop(edit crowd, 700 + 4000)
  for hiker in crowd.hikers() {
    home = Notebook.from_home(Side.all[hiker.id])
    expect hiker.notebook.recent[..4] == home.recent[1..]
    expect hiker.notebook.recent[4].other == 1 - hiker.id
  }
}

test "a hiker queues behind a meeting, and doesn't walk into it" {
  var crowd = crowd_of([(3, :left), (4, :right), (2, :left)])
  walk_loop(edit crowd, 700 + 1500)
  expect crowd.walkers.map(walker => (walker.at, walker.gait)) == [(2, :waiting)]
}

test "even on a loop with no free spot, everyone keeps getting past" (sides: [Side; 12], seed: u8) {
  var crowd = crowd_of(List.filled_by(loop_length, spot => (spot, sides[spot])))
  walk_loop(edit crowd, 30_000, seed: seed)
  expect crowd.hikers().all(hiker => hiker.notebook.total >= 5)
  expect crowd.hikers().map(hiker => hiker.id).sorted()
    == List.filled_by(loop_length, id => Int(id))
}

test "someone who has waited too long chooses again, and avoids the way that was blocked" {
  var walker = Walker {
    hiker: Hiker { id: 0, role: :local },
    from: 1,
    at: 2,
    toward: 3,
    gait: :waiting,
  }

  for _ in 0..250 { walker.advance(100) }
  expect walker.gait == :choosing and walker.at == 2 and walker.from == 3
  expect walker.has_given_up()

  (walker.toward, walker.gait, walker.clock) = (1, :stepping, 0)
  for _ in 0..5 { walker.advance(100) }
  expect walker.gait == :choosing and walker.at == 1 and not walker.has_given_up()
}

// The two guesses in each round of a meeting.
type Rounds = List<(Side, Side)>

// Plays out two meetings at once, between four hikers who have never met anyone.
fn strangers_meet(edit rng: Rng) -> List<Rounds> {
  var crowd = empty_loop(), played: List<Rounds> = [[], []]
  for spot in 0..4 { _ = crowd.arrive(:local, Notebook.blank(), spot) }
  for _ in 0..7 { crowd.advance(100, edit rng) }
  for index, toward in [1, 0, 3, 2] { crowd.steer(index, toward) }
  while not crowd.walkers.is_empty() { crowd.set_off(edit rng) }
  while not crowd.meetings.is_empty() {
    for meeting in crowd.meetings {
      edit rounds = played[meeting.first.spot / 2]
      if rounds.size == meeting.fumbles { rounds.push((meeting.first.side, meeting.second.side)) }
    }

    crowd.advance(100, edit rng)
  }

  played
}

// Whether a count is within four standard deviations of what that chance would give.
fn is_about(count: Int, chance: F64, trials: Int) -> Bool {
  expected = chance * F64(trials)
  (F64(count) - expected).abs() < 4 * (expected * (1 - chance)).sqrt()
}

test "a stranger's guess is a fair coin, whatever the other does or either did last round" {
  var rng = random.new(each(1, 2, 3)), tally = Map<Rounds, Int>()
  for _ in 0..4000 {
    for rounds in strangers_meet(edit rng) { tally.get_or_insert(rounds, 0) += 1 }
  }

  // Each round can go four ways, but the one after a yield has no guess in it.
  for rounds, _ in tally {
    guessed = rounds[..min(rounds.size, 3)]
    count = tally.filter((other, _) => other.starts_with(guessed)).values().sum()
    expect is_about(count, 1 / F64(4.pow(guessed.size)), 8000)
  }

  // After any three fumbles, either of the two may be the one who yields.
  expect tally.size == 2 + 4 + 8 + 16
}

test "two meetings at the same moment go the same way no more often than chance has it" {
  var rng = random.new(each(1, 2, 3)), same_length = 0
  for _ in 0..4000 {
    played = strangers_meet(edit rng)
    if played[0].size == played[1].size { same_length += 1 }
  }

  expect is_about(same_length, 1.0 / 4 + 1.0 / 16 + 2.0 / 64, 4000)
}
