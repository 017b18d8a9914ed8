// The chart of the valleys' customs.
import test_tabs { css }
import ./helpers/sights { chart }
import ./helpers/visit { Visit, customs_after_a_minute, every_crossing }
import ./land/valley { Valley }

with test_tabs

test "the customs are listed, and announced as they form" {
  set_time_limit(480s)
  var visit = Visit()
  expect visit.tab.texts(css(".customs li span")) == Valley.all.map(valley => "{valley.title}")
  expect chart(visit.tab) == List.filled(7, "unsure")
  while visit.twin.censuses()[Int(Valley.echo)].custom() is none { visit.skip(3s) }
  expect visit.tab.has_text(css(".news"), "Echo Corrie has settled on keeping right.")

  visit.skip(Duration.from_ms(60_000 - visit.twin.crowd.now))
  expect chart(visit.tab) == customs_after_a_minute

  // Grand Cirque's ribbon ends all in the color of the left.
  band = visit.tab.attribute(css(".customs li:nth-child(4) .side-left"), "points")
    else panic("a band has points")
  expect band.ends_with("99,100 99,0")
}

test "a valley that has one local left is said to have too few, and makes no news" {
  set_time_limit(480s)
  var visit = Visit(seed: 5)
  visit.toggle_bridges(every_crossing)
  for _ in 0..5 {
    visit.skip(3s)
    expect not visit.tab.has_text(css(".news"), "Grand Cirque")
  }

  expect visit.twin.censuses()[Int(Valley.cirque)].total() == 1
  expect chart(visit.tab)[Int(Valley.cirque)] == "too few"
}
