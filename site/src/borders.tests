// The Borders list, and the flags.
import test_tabs { BrowserTab, css }
import ./helpers/sights { chart, how_to_make_one }
import ./helpers/visit { Visit }
import ./land/trails

with test_tabs

fn border_cells(tab: BrowserTab) -> List<Text> { tab.texts(css(".borders li button > *")) }

test "a border is listed while it stands, and its fall is told after the valley's news" {
  set_time_limit(480s)
  (width, height) = each((1366, 768), (390, 780))
  var visit = Visit(width: width, height: height, seed: 17)
  if width == 390 { visit.tab.click(css(".borders summary")) }
  visit.run_to(150, is_hurrying: true)
  expect visit.tab.texts(css(".borders p")) == [how_to_make_one]
  visit.toggle_bridges([1])
  visit.run_to(153)
  names = "Larch Hollow and Grand Cirque"
  expect border_cells(visit.tab) == [names, "0:00", "0 crossings, 0 seconds lost", "holding"]
  expect visit.tab.texts(css(".borders p")) == ["Longest so far: {names}, 0:00"]

  pair = trails.crossings[1].pair()
  at_first = visit.twin.traffic.between(pair).fumbles
  visit.run_to(228)
  lost = 2 * (visit.twin.traffic.between(pair).fumbles - at_first)
  expect border_cells(visit.tab) == [names, "1:15", "18 crossings, {lost} seconds lost", "wavering"]
  words_on_chart = chart(visit.tab)
  if width > 390 {
    expect (words_on_chart[0], words_on_chart[3]) == ("divided", "left")
  }

  visit.run_to(258)

  // The newest is on top, and a phone shows one at a time.
  news: List<Text> = [
    "Larch Hollow has given way, and now keeps left. ×",
    "The border between Larch Hollow and Grand Cirque fell after 1:45. Both keep left. ×",
  ]
  at_once = if width == 390 { 1 } else { 2 }
  expect border_cells(visit.tab) == []
  for shown in news.chunks(at_once) {
    expect visit.tab.texts(css(".toast")).reversed() == shown
    expect visit.tab.bounding_boxes(css(".toast")).count(box => box.height > 0) == at_once
    visit.skip(5s)
  }

  expect visit.tab.count(css(".toast")) == 0
  expect visit.tab.texts(css(".borders p")) == ["Longest so far: {names}, 1:45", how_to_make_one]
}

test "two bridges of a border have one row and two flags, and closing one takes only its flag" {
  set_time_limit(480s)
  var visit = Visit(seed: 17)
  visit.run_to(150, is_hurrying: true)
  visit.toggle_bridges([1, 13])
  visit.watch(2500ms)
  expect visit.flags_seen() == []
  visit.watch(1s)
  expect visit.flags_seen() == [1, 13] and visit.tab.count(css(".borders li")) == 1

  visit.toggle_bridges([1])
  visit.watch(3s)
  expect visit.flags_seen() == [13] and border_cells(visit.tab)[1] == "0:03"

  visit.toggle_bridges([13])
  visit.watch(3s)
  expect visit.flags_seen() == [] and border_cells(visit.tab) == []
  expect not visit.tab.has_text(css("body"), "fell after")
  expect visit.tab.is_visible("Longest so far: Larch Hollow and Grand Cirque, 0:06")
}
