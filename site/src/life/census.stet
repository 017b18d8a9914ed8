// Counting habits, to tell what a valley's custom is.
import ../land/valley { Valley }
import ../rules/hiker { Hiker }
import ../rules/notebook { Side }

pub data Census { left: Int = 0, right: Int = 0, unsure: Int = 0 }

// Counts the people who live in a valley, wherever they are just now.
pub fn Census.of(valley: Valley, hikers: [Hiker]) -> Census {
  var census = Census {}
  for hiker in hikers {
    if hiker.role != :local(Int(valley)) { continue }
    match hiker.notebook.habit() {
      some(:left) => census.left += 1
      some(:right) => census.right += 1
      none => census.unsure += 1
    }
  }

  census
}

pub fn Census.total(self) -> Int { @left + @right + @unsure }

// A habit is a custom once four in five share it.
pub fn Census.custom(self) -> Side? {
  if 5 * max(@left, @right) < 4 * @total() { return none }
  if @left > @right { :left } else { :right }
}

expect Census { left: 8, right: 1, unsure: 1 }.custom() == some(:left)
expect Census { left: 2, right: 8 }.custom() == some(:right)
expect Census { left: 7, unsure: 3 }.custom() is none
