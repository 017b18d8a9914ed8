import ../land/trails
import ../rules/crowd { Crowd }

expect Set.of(List.filled_by(962, id => name_of(id))).size == 962

test "an entry says who was met, and who gave way" {
  met = Entry { other: 1, side: :left }
  expect describe_entry(met, 0) == "Passed Bruno H."
  expect describe_entry(Entry { ..met, other: none }, 0) == "Passed someone back home"
  expect describe_entry(Entry { ..met, fumbles: 1 }, 0) == "Bumped Bruno H. once"
  expect describe_entry(Entry { ..met, fumbles: 2 }, 0) == "Bumped Bruno H. twice"
  expect describe_entry(Entry { ..met, fumbles: 3, yielder: 0 }, 0) == "Gave way to Bruno H."
  expect describe_entry(Entry { ..met, fumbles: 3, yielder: 1 }, 0) == "Bruno H. gave way"
}

test "the odds are given for the likelier side" {
  expect describe_odds(Notebook.blank()) == "Will toss a coin next time."
  expect describe_odds(Notebook.from_home(:left)) == "Will try left next time."

  var wavering = Notebook.from_home(:right)
  wavering.record(Entry { other: 1, side: :left })
  expect describe_odds(wavering) == "Is 95% likely to try right next time."
}

test "ten tourists don't make up for too few locals" {
  var crowd = Crowd(trails.all_paths())
  for index, spot in trails.spots_in(:larch)[..13] {
    _ = crowd.arrive(if index < 3 { :local } else { :tourist(0) }, Notebook.from_home(:left), spot)
  }

  expect describe_custom(census.of_each_valley(crowd)[0]) == "too few"
}

expect describe_custom(Census {}) == "empty"
expect describe_custom(Census { left: 3 }) == "too few"
expect describe_custom(Census { left: 4 }) == "left"
expect describe_custom(Census { left: 3, right: 1 }) == "divided"
expect describe_custom(Census { left: 4, right: 1 }) == "left"
expect describe_custom(Census { left: 3, right: 2 }) == "divided"
expect describe_news(:gave_way(:echo, :left)) == "Echo Corrie has given way, and now keeps left."

expect [0, 9, 60, 3725].map(describe_age) == ["0:00", "0:09", "1:00", "62:05"]

expect describe_fall(Fall { pair: Pair { from: :larch, to: :cirque }, age: 105, side: :left })
  == "The border between Larch Hollow and Grand Cirque fell after 1:45. Both keep left."
