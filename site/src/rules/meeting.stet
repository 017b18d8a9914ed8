// Two hikers who have come face to face, on neighboring spots.
//
// A meeting is played in rounds. In each, both step to the side that they've guessed. If the sides
// match they pass, and if not they bump and step back, which is a fumble.
import ./hiker { Hiker, Spot }
import ./notebook { Entry, Roll, Side, is_recorded_once }

// Times are in milliseconds, and distances in hundredths of a stride.
pub const round_time = 1000
pub const sidestep_time = 300
pub const most_fumbles = 3

// How far the clock moves in one step.
pub type Tick = Int where 1 <= it <= 100

// Each hiker has a die of their own.
pub data Dice { first: Roll, second: Roll }

pub data Party { hiker: Hiker, spot: Spot, side: Side }

// `clock` is the time since this round began.
pub type Meeting {
  pub readonly first: Party,
  pub readonly second: Party,
  pub readonly began: Int,
  pub readonly fumbles: Int = 0,
  pub readonly clock: Int = 0,
  pub readonly yielder: Int? = none,
}
  claim @first.spot != @second.spot
  claim 0 <= @clock <= round_time
  // A meeting can only end with both on the same side.
  claim if @clock == round_time { @first.side == @second.side }
  // After three fumbles one of the two yields, and that always gets them past.
  claim 0 <= @fumbles <= 3
  claim if @fumbles < 3 { @yielder is none }
  claim if @fumbles == 3 { @yielder == @first.hiker.id or @yielder == @second.hiker.id }
  claim if @fumbles == 3 { @first.side == @second.side }

pub fn Meeting.new(first: (Hiker, Spot), second: (Hiker, Spot), now: Int, dice: Dice) -> Meeting {
  proved require first.1 != second.1
  claim identical(result.first.hiker, first.0) and result.first.spot == first.1
  claim identical(result.second.hiker, second.0) and result.second.spot == second.1
  claim result.first.side == first.0.notebook.guess(dice.first, false)
  claim result.second.side == second.0.notebook.guess(dice.second, false)

  Meeting {
    first: Party { hiker: first.0, spot: first.1, side: first.0.notebook.guess(dice.first, false) },
    second: Party {
      hiker: second.0,
      spot: second.1,
      side: second.0.notebook.guess(dice.second, false),
    },
    began: now,
  }
}

pub fn Meeting.is_passing(self) -> Bool { @first.side == @second.side }

pub fn Meeting.is_over(self) -> Bool { @clock == round_time }

pub fn Meeting.age(self) -> Int { @fumbles * round_time + @clock }

// Whether the tick that has just passed ended a round in a fumble.
pub fn Meeting.has_just_fumbled(self, tick: Tick) -> Bool { @clock < tick }

pub fn Meeting.holds(self, spot: Int) -> Bool { spot == @first.spot or spot == @second.spot }

pub fn Meeting.has_anyone_from(self, tour: Int) -> Bool {
  @first.hiker.tour() == tour or @second.hiker.tour() == tour
}

// A meeting ends with the first round in which the two take the same side.
pub spec fn Meeting.ends_within(self, tick: Tick) -> Bool {
  @first.side == @second.side and @clock + tick >= round_time
}

pub fn Meeting.advance(edit self, tick: Tick, dice: Dice) {
  claim @is_over() == (old self).ends_within(tick)
  claim @is_over() or @age() == old @age() + tick

  claim identical(@first, Party { ..old @first, side: @first.side })
  claim identical(@second, Party { ..old @second, side: @second.side })

  // Nobody changes sides in the middle of a round, when they can see what the other has chosen.
  claim if @fumbles == old @fumbles {
    @first.side == old @first.side and @second.side == old @second.side
  }

  claim if old @fumbles < @fumbles < 3 {
    @first.side == @first.hiker.notebook.guess(dice.first, true)
      and @second.side == @second.hiker.notebook.guess(dice.second, true)
  }

  // The one who doesn't yield goes by their own habit, or else by their own last guess.
  claim if old @fumbles == 2 and @fumbles == 3 {
    (@yielder == @second.hiker.id and @first.side == insisted_side(old @first))
      or (@yielder == @first.hiker.id and @second.side == insisted_side(old @second))
  }

  // It's never the firmer of the two who yields.
  claim if old @fumbles == 2 and @fumbles == 3 {
    (if is_firmer(@first.hiker, @second.hiker) { @yielder == @second.hiker.id })
      and (if is_firmer(@second.hiker, @first.hiker) { @yielder == @first.hiker.id })
  }

  // A fumble is counted when a round ends with the two on different sides, and only then.
  spec has_fumbled = old @first.side != old @second.side and old @clock + tick >= round_time
  claim @fumbles == old @fumbles + Int(has_fumbled)
  claim @has_just_fumbled(tick) == has_fumbled

  if @is_passing() or @clock + tick < round_time {
    @clock = min(@clock + tick, round_time)
    return
  }

  @clock += tick - round_time
  @fumbles += 1
  if @fumbles < most_fumbles {
    @first.side = @first.hiker.notebook.guess(dice.first, true)
    @second.side = @second.hiker.notebook.guess(dice.second, true)
  } else if (stubbornness(@first.hiker), dice.first) < (stubbornness(@second.hiker), dice.second) {
    @yielder = @first.hiker.id
    give_way(edit @first, edit @second)
  } else {
    @yielder = @second.hiker.id
    give_way(edit @second, edit @first)
  }
}

spec fn insisted_side(party: Party) -> Side { party.hiker.notebook.habit() else party.side }

// A guide is firmer than anyone but another guide. Among the rest, it goes by the larger majority.
spec fn is_firmer(one: Hiker, other: Hiker) -> Bool {
  other.role is not :guide(_) and (one.role is :guide(_) or majority(one) > majority(other))
}

spec fn majority(hiker: Hiker) -> Int {
  lefts = hiker.notebook.recent.count(entry => entry.side == :left)
  rights = hiker.notebook.recent.count(entry => entry.side == :right)
  max(lefts - rights, rights - lefts)
}

// Whoever is less sure of their habit gives way. A guide only gives way to another guide.
fn stubbornness(hiker: Hiker) -> Int {
  if hiker.role is :guide(_) { return notebook.memory_span + 1 }
  (hiker.notebook.count(:left) - hiker.notebook.count(:right)).abs()
}

fn give_way(edit yielder: Party, edit insister: Party) {
  insister.side = insister.hiker.notebook.habit() else insister.side
  yielder.side = insister.side
}

// Whether `after` is the hiker of `own`, changed only by writing down this meeting with `other`.
pub spec fn Meeting.is_written_by(self, own: Party, other: Party, after: Hiker) -> Bool {
  entry = Entry { other: other.hiker.id, side: own.side, fumbles: @fumbles, yielder: @yielder }
  after.id == own.hiker.id
    and after.role == own.hiker.role
    and is_recorded_once(own.hiker.notebook, after.notebook, entry)
}

// Gives back the two hikers, with the meeting written in both of their notebooks. This uses the
// meeting up, so it can't be written down again.
pub fn Meeting.finish(take self) -> (Hiker, Hiker) {
  proved require @is_over()
  claim @is_written_by(@first, @second, result.0)
  claim @is_written_by(@second, @first, result.1)

  entry = Entry { other: none, side: @first.side, fumbles: @fumbles, yielder: @yielder }
  var first = @first.hiker, second = @second.hiker
  first.notebook.record(Entry { ..entry, other: second.id })
  second.notebook.record(Entry { ..entry, other: first.id })
  (first, second)
}

// ## Where they stand

// `along` runs from 0 at the first hiker's spot to 100 at the second's. `across` is measured from
// the middle of the walkway, toward the first hiker's right.
pub data Stance { along: Int, across: Int }

pub fn Meeting.stances(self) -> (Stance, Stance) {
  // A hiker is 60 wide, so the two never overlap, and neither steps off the walkway.
  spec gap_along = result.0.along - result.1.along
  spec gap_across = result.0.across - result.1.across
  claim gap_along * gap_along + gap_across * gap_across >= 60 * 60
  claim every stance in [result.0, result.1] {
    0 <= stance.along <= 100 and -33 <= stance.across <= 33
  }

  // They can't get past each other unless they have taken the same side.
  claim if @first.side != @second.side { result.0.along < result.1.along }

  // Each round begins with both on their own spots, and the last ends with each on the other's.
  spec near = Stance { along: 0, across: 0 }
  spec far = Stance { along: 100, across: 0 }
  claim if @clock == 0 { result == (near, far) }
  claim if @is_over() { result == (far, near) }

  // Each steps only to the side that they chose.
  claim if @first.side == :right { result.0.across >= 0 } else { result.0.across <= 0 }
  claim if @second.side == :right { result.1.across <= 0 } else { result.1.across >= 0 }

  (forward, aside) = footwork(@clock, @is_passing())
  (
    Stance { along: forward, across: if @first.side == :right { aside } else { -aside } },
    Stance { along: 100 - forward, across: if @second.side == :right { -aside } else { aside } },
  )
}

const lane = 33

// How far each hiker has gone forward and to their side, at this time in a round.
fn footwork(clock: Int, is_passing: Bool) -> (Int, Int) {
  if clock < sidestep_time { return (0, lane * clock / sidestep_time) }
  percent = 100 * (clock - sidestep_time) / (round_time - sidestep_time)
  aside = min(lane, lane * (100 - percent) / 40)

  // In a fumble they walk into each other, and recoil.
  forward = if is_passing { percent } else { max(0, 20 - (percent - 20).abs()) }
  (forward, aside)
}
