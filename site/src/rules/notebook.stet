// What a hiker remembers, and how they guess from it. A guess is given one notebook and one roll of
// the dice, so it has no way to learn what the other hiker will do.

pub const memory_span = 5

// A side is always from the hiker's own point of view, so two who choose the same one get past.
pub type Side = left | right

// A roll of a die that has a hundred faces.
pub type Roll = Int where 0 <= it < 100

// `side` is the one that the two passed on in the end, and `yielder` is the id of whoever gave way.
// A meeting from before a tourist came to the mountains has no `other`.
pub data Entry { other: Int?, side: Side, fumbles: Int = 0, yielder: Int? = none }

// `recent` runs from oldest to newest. `total` counts all the meetings that were recorded here.
pub type Notebook { pub readonly recent: List<Entry>, pub readonly total: Int = 0 }
  claim @recent.size <= memory_span

pub fn Notebook.blank() -> Notebook { Notebook { recent: [] } }

// The notebook of someone who comes from a place where everybody keeps to one side.
pub fn Notebook.from_home(side: Side) -> Notebook {
  Notebook { recent: List.filled(memory_span, Entry { other: none, side }) }
}

// Whether `after` is `before` with this one entry added, and only the oldest dropped to make room.
pub spec fn is_recorded_once(before: Notebook, after: Notebook, entry: Entry) -> Bool {
  kept = if before.recent.size == 5 { before.recent[1..] } else { before.recent[..] }
  after.total == before.total + 1 and after.recent == kept + [entry]
}

pub fn Notebook.record(edit self, entry: Entry) {
  claim is_recorded_once(old self, self, entry)

  if @recent.size == memory_span { _ = @recent.remove(0) }
  @recent.push(entry)
  @total += 1
}

pub fn Notebook.count(self, side: Side) -> Int { @recent.count(entry => entry.side == side) }

// The side that most of the remembered meetings ended on, or none for a tie.
pub fn Notebook.habit(self) -> Side? {
  claim every side: Side {
    (result == some(side))
      == (@recent.count(entry => entry.side == side) > @recent.count(entry => entry.side != side))
  }

  (lefts, rights) = (@count(:left), @count(:right))
  if lefts == rights { none } else if lefts > rights { :left } else { :right }
}

// The chance of guessing left, in percent. A first guess exaggerates the majority, which is what
// lets a custom take hold. A fumble shakes that confidence, so a flustered hiker may try either
// side.
pub fn Notebook.chance_of_left(self, is_flustered: Bool) -> Int {
  weight = if is_flustered { 6 } else { 15 }
  (50 + (@count(:left) - @count(:right)) * weight).clamp(0, 100)
}

pub fn Notebook.guess(self, roll: Roll, is_flustered: Bool) -> Side {
  if roll < @chance_of_left(is_flustered) { :left } else { :right }
}

// Nobody has been told which side to keep to: opposite memories give exactly opposite odds.
pub proof fn neither_side_is_favored(
  one: Notebook,
  other: Notebook,
  roll: Roll,
  is_flustered: Bool,
) {
  require one.count(:left) == other.count(:right) and one.count(:right) == other.count(:left)
  claim one.guess(roll, is_flustered) != other.guess(99 - roll, is_flustered)
}

// Someone whose last five meetings all went one way tries that way first.
pub proof fn a_firm_habit_is_followed(notebook: Notebook, side: Side, roll: Roll) {
  require notebook.recent.size == 5 and notebook.recent.all(entry => entry.side == side)
  claim notebook.guess(roll, false) == side
}

// The more of their last meetings went one way, the more faces of the die send a hiker that way. So
// nothing else in a notebook sways a guess, such as who was met.
pub proof fn memory_tips_the_odds(one: Notebook, other: Notebook, is_flustered: Bool) {
  claim if lead_of_left(one) <= lead_of_left(other) {
    every roll: Roll {
      if one.guess(roll, is_flustered) == :left { other.guess(roll, is_flustered) == :left }
    }
  }

  claim if lead_of_left(one) > 0 {
    every roll in 0..=50 { one.guess(roll, is_flustered) == :left }
  }
}

spec fn lead_of_left(notebook: Notebook) -> Int {
  notebook.recent.count(entry => entry.side == :left)
    - notebook.recent.count(entry => entry.side == :right)
}
