import ./hiker { Role }
import ./notebook { Notebook }

// With these dice, even a flustered hiker sticks to a firm habit.
const steady = Dice { first: 50, second: 49 }

fn raised_on(side: Side, id: Int, role: Role = :local) -> Hiker {
  Hiker { id, role, notebook: Notebook.from_home(side) }
}

fn played_out(first: Hiker, second: Hiker, dice: Dice) -> Meeting {
  var meeting = Meeting((first, 0), (second, 1), 0, dice)
  while not meeting.is_over() { meeting.advance(50, dice) }
  meeting
}

test "two who share a habit pass in one round, and each writes the other down" {
  meeting = played_out(raised_on(:left, 7), raised_on(:left, 8), steady)
  expect meeting.age() == 1000
  (first, second) = meeting.finish()
  expect first.notebook.recent.last() == Entry { other: 8, side: :left }
  expect second.notebook.recent.last() == Entry { other: 7, side: :left }
}

test "a fumble costs a round, after which a change of mind gets them past" {
  meeting = played_out(raised_on(:left, 7), raised_on(:right, 8), Dice { first: 99, second: 99 })
  expect meeting.age() == 2000 and meeting.first.side == :right and meeting.yielder is none
}

test "after three fumbles, the one who is less sure yields" {
  var unsure = raised_on(:left, 7)
  unsure.notebook.record(Entry { other: 1, side: :right })
  meeting = played_out(unsure, raised_on(:right, 8), steady)
  expect meeting.age() == 4000 and meeting.yielder == 7 and meeting.first.side == :right
}

test "a guide yields only to another guide" {
  guide = raised_on(:right, 8, role: :guide(0))
  expect played_out(raised_on(:left, 7), guide, steady).yielder == 7
  expect played_out(raised_on(:left, 7, role: :guide(1)), guide, steady).yielder == 8
}

test "keeping right puts each on their own right, and they end on each other's spots" {
  var meeting = Meeting((raised_on(:right, 7), 0), (raised_on(:right, 8), 1), 0, steady)
  expect meeting.stances() == (Stance { along: 0, across: 0 }, Stance { along: 100, across: 0 })
  for _ in 0..13 { meeting.advance(50, steady) }
  expect meeting.stances() == (Stance { along: 50, across: 33 }, Stance { along: 50, across: -33 })
  for _ in 0..7 { meeting.advance(50, steady) }
  expect meeting.stances() == (Stance { along: 100, across: 0 }, Stance { along: 0, across: 0 })
}
