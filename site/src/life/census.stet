// Counting habits, to tell what a valley's custom is.
import ../land/trails { places }
import ../land/valley { Valley }
import ../rules/crowd { Crowd }
import ../rules/notebook { Side }

const fewest_for_a_custom = 4

pub data Census { left: Size = 0, right: Size = 0, unsure: Size = 0 }

// Counts the locals who are in each valley just now.
pub fn of_each_valley(crowd: Crowd) -> List<Census> {
  var censuses = List.filled(Valley.all.size, Census {})
  for (hiker, spot) in crowd.whereabouts() {
    (:local, :valley(valley)) = (hiker.role, places[spot].ground) else continue
    edit census = censuses[Int(valley)]
    match hiker.notebook.habit() {
      some(:left) => census.left += 1
      some(:right) => census.right += 1
      none => census.unsure += 1
    }
  }

  censuses
}

pub fn Census.total(self) -> Int { @left + @right + @unsure }

// Whether it's fair to tell the viewer, in the news or on the chart, that a valley keeps to a side.
pub spec fn Census.keeps_to(self, side: Side) -> Bool {
  locals = @left + @right + @unsure
  followers = if side == :left { @left } else { @right }
  locals >= 4 and 5 * followers >= 4 * locals
}

pub fn Census.has_too_few(self) -> Bool { @total() < fewest_for_a_custom }

// A habit is a custom once four in five share it, unless there are too few of them.
pub fn Census.custom(self) -> Side? {
  if @has_too_few() or 5 * max(@left, @right) < 4 * @total() { return none }
  if @left > @right { :left } else { :right }
}

expect Census { left: 8, right: 1, unsure: 1 }.custom() == some(:left)
expect Census { left: 2, right: 8 }.custom() == some(:right)
expect Census { left: 7, unsure: 3 }.custom() is none
expect Census {}.custom() is none
