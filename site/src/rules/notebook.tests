fn notebook_of(sides: [Side]) -> Notebook {
  var notebook = Notebook.blank()
  for other, side in sides { notebook.record(Entry { other, side }) }
  notebook
}

test "a hiker who has met nobody tosses a coin" {
  blank = Notebook.blank()
  expect blank.habit() is none
  expect blank.guess(49, false) == :left and blank.guess(50, false) == :right
}

test "only the last five meetings count" {
  notebook = notebook_of([:left, :left, :left, :left, :right, :right, :right])
  expect notebook.total == 7
  expect notebook.recent.filter_map(entry => entry.other) == [2, 3, 4, 5, 6]
  expect notebook.habit() == some(:right)
}

test "a majority is exaggerated at first, and doubted after a fumble" {
  four_in_five = notebook_of([:left, :left, :right, :left, :left])
  expect four_in_five.chance_of_left(false) == 95
  expect four_in_five.chance_of_left(true) == 68
}

test "three meetings abroad change a tourist's habit" {
  var notebook = Notebook.from_home(:left)
  for other in 0..3 {
    expect notebook.habit() == some(:left)
    notebook.record(Entry { other, side: :right })
  }

  expect notebook.habit() == some(:right)
}
