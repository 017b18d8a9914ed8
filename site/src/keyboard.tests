// That everything can be done without a pointer.
import test_tabs { css, wait }
import ./helpers/sights {
  bridge_button, followed, home_button, how_to_make_one, send_home, tour_button, tour_buttons_off,
}
import ./helpers/steps { tab_to, use_by_keys }
import ./helpers/visit { Visit }
import ./land/trails
import ./page/words
import ./rules/notebook { Side }

with test_tabs

test "the keyboard alone can build, send a tour, pause and read anyone's notebook" {
  set_time_limit(1920s)
  var visit = Visit()
  use_by_keys(visit.tab, "Build the bridge from Grand Cirque to Cowbell Alp")
  expect visit.tab.is_visible("Close the bridge from Grand Cirque to Cowbell Alp")
  use_by_keys(visit.tab, tour_button(:echo, :left))
  visit.twin.toggle_bridge(0)
  visit.twin.send_tour(:echo, :left)
  visit.skip(6s)
  use_by_keys(visit.tab, "Pause")

  everyone = visit.twin.crowd.hikers()
  expect everyone.any(hiker => hiker.role != :local)
  var names = List<Text>()
  for _ in everyone {
    visit.tab.press_in(css("canvas"), "enter")
    names += followed(visit.tab)
  }

  expect names.size == everyone.size
  expect names.sorted() == everyone.map(hiker => words.name_of(hiker.id)).sorted()
  use_by_keys(visit.tab, "Stop following")
  expect visit.tab.count(css(".notebook")) == 0
}

test "the keyboard alone can put up a gate and choose a border, and Start over clears both" {
  set_time_limit(1920s)
  var visit = Visit(seed: 17)
  visit.run_to(150, is_hurrying: true)
  visit.toggle_bridges([1])
  visit.run_to(153)
  use_by_keys(visit.tab, "Put up a gate on the bridge from Larch Hollow to Grand Cirque")
  expect visit.tab.count(css(".gate-button.up")) == 1

  // The view would go back to a hiker if it were still following them.
  visit.tab.press_in(css("canvas"), "enter")
  tab_to(visit.tab, css(".borders li button"))
  visit.tab.press("enter")
  visit.viewport.frame(trails.crossings[1].pair().middle(), 40)
  visit.watch(2s)
  expect visit.flags_seen() == [1]

  use_by_keys(visit.tab, "Start over")
  visit.tab.click("Forget it all")
  expect visit.tab.count(css(".borders li, .gate-button")) == 0
  expect visit.tab.texts(css(".borders p")) == [how_to_make_one]
  visit.tab.press_in(bridge_button(1), "enter")
  visit.watch(2500ms)
  expect visit.flags_seen() == []
  expect visit.tab.count(css(".gate-button:not(.up)")) == 1
}

test "the keyboard alone can send a tour home, which closes the notebook and puts off the surprise" {
  set_time_limit(960s)
  var visit = Visit(seed: 2)
  visit.run_to(30, is_hurrying: true)
  use_by_keys(visit.tab, tour_button(:ibex, :left), key: "shift+tab")
  visit.run_to(60, is_hurrying: true)
  tab_to(visit.tab, css("canvas"), key: "shift+tab")
  for _ in 0..114 {
    visit.tab.press("enter")
    if visit.tab.has_text(css(".notebook"), "A tourist") { break }
  }

  use_by_keys(visit.tab, send_home)
  expect home_button(visit.tab) == ("Going home", false)
  wait(5s)
  expect visit.tab.count(css(".notebook")) == 0

  use_by_keys(visit.tab, "Hurry", key: "shift+tab")
  wait(14_750ms)
  expect tour_buttons_off(visit.tab) == 0
  wait(250ms)
  expect tour_buttons_off(visit.tab) == 2
}

test "Space builds a bridge, puts up a gate and sends a tour" {
  set_time_limit(480s)
  tab = Visit().tab
  name = "bridge from Grand Cirque to Cowbell Alp"
  tab.press_in("Build the {name}", "space")
  expect tab.is_visible("Close the {name}")

  wait(2s)
  tab.press_in("Put up a gate on the {name}", "space")
  expect tab.is_visible("Take away the gate on the {name}")
  tab.press_in(tour_button(:echo, :right), "space")
  expect Side.all.all(side => tab.is_disabled(tour_button(:echo, side)))
  expect tour_buttons_off(tab) == 2
}
