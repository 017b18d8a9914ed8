// What a tap, a drag or a pinch does, and all that it mustn't.
import shading { vec2 }
import test_tabs { css }
import ./land/valley { Valley }
import ./steps { Pointer, home_button, run_to, send_home, stroke }
import ./visit { Visit }

with test_tabs

// Runs on to 30 s, and sends a left tour.
fn tour(edit visit: Visit, valley: Valley) {
  run_to(edit visit, 30, is_hurrying: true)
  visit.tab.press_in("Send a tour that keeps left to {valley.title}", "enter")
  visit.twin.send_tour(valley, :left)
}

test "a finger on a tourist only opens her notebook, and it takes a second tap to send her home" {
  set_time_limit(480s)
  var visit = Visit(width: 1024, height: 768, seed: 2, has_touch_screen: true)
  tour(edit visit, :echo)
  visit.skip(15s)
  stroke(visit.tab, :finger, vec2(786, 377), vec2(786, 377))
  for _ in 0..2 {
    expect visit.tab.texts(css(".notebook h2")) == ["Chiara L."]
    expect home_button(visit.tab) == (send_home, true)
    visit.skip(5s)
  }

  visit.tab.tap(send_home)
  expect home_button(visit.tab) == ("Going home", false)
  visit.skip(5s)
  expect visit.tab.count(css(".notebook")) == 0
}
