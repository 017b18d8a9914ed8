// What the panels and the news mustn't hide.
import shading { vec2 }
import test_tabs { BoundingBox, BrowserTab, css, role, wait }
import ./land/valley { Valley }
import ./life/poses
import ./page/words
import ./steps { is_within, middle_of, run_to, send_home, tour_ibex }
import ./visit { Visit }

with test_tabs

fn boxes(tab: BrowserTab, selector: Str) -> List<BoundingBox> {
  if tab.is_visible(css(selector)) { tab.bounding_boxes(css(selector)) } else { [] }
}

// Expects this to be wholly in the window and in its own panel, with nothing over it.
fn expect_in_sight(tab: BrowserTab, target: Str, panel: Str) {
  box = tab.bounding_box(target)
  expect is_within(box, tab.bounding_box(css("main")))
  expect is_within(box, tab.bounding_box(css(panel)))
  expect not boxes(tab, ".panel:not({panel}), .toast").any(other => other.overlaps(box))
}

fn expect_controls_in_sight(tab: BrowserTab) {
  for control in ["Pause", "Walk", "Hurry", "Start over"] {
    expect_in_sight(tab, control, ".title")
  }

  if tab.count(css(".notebook")) == 1 { expect_in_sight(tab, css(".notebook"), ".notebook") }
  if tab.count(css(".send-home")) == 1 { expect_in_sight(tab, send_home, ".notebook") }
}

// This works out where the followed hiker is in the window from where two of the signs are.
fn expect_hiker_in_sight(visit: Visit) {
  name = visit.tab.texts(css(".notebook h2"))[0]
  hiker = poses.of_crowd(visit.twin.crowd).first_where(pose => words.name_of(pose.hiker.id) == name)
    else panic("the twin has them too")
  signs = visit.tab.bounding_boxes(css(".pin")).map(middle_of)
  (first, second) = (Valley.all[0].sign_place(), Valley.all[1].sign_place())
  scale = (signs[1] - signs[0]).length() / (second - first).length()
  corner = (signs[0] + (hiker.at - vec2(0.35, 1.7) - first) * scale).to_f64()
  body = BoundingBox { x: corner.x, y: corner.y, width: F64(0.7 * scale), height: F64(1.8 * scale) }
  expect scale > 29 and is_within(body, visit.tab.bounding_box(css("main")))
  expect not boxes(visit.tab, ".panel, .toast").any(panel => panel.overlaps(body))
}

fn follow(tab: BrowserTab, words_on_notebook: Str) {
  tab.press_in(css("canvas"), "enter")
  while not tab.has_text(css(".notebook"), words_on_notebook) { tab.press("enter") }
}

test "the smallest windows show a guide, the controls for time, her button and all her meetings" {
  set_time_limit(480s)
  (width, height) = each((640, 360), (360, 640))
  var visit = Visit(width: width, height: height, seed: 2, has_touch_screen: true)
  tour_ibex(edit visit)
  run_to(edit visit, 60, is_hurrying: true)
  visit.tab.tap("Pause")
  follow(visit.tab, "A tour guide")
  expect visit.tab.texts(css(".notebook h2")) == ["Esme A."]
  wait(3s)
  expect_controls_in_sight(visit.tab)
  expect_hiker_in_sight(visit)

  list = css(".notebook ol")
  var has_been_read = [false; 5]
  for _ in 0..10 {
    for index, entry in visit.tab.bounding_boxes(css(".notebook li")) {
      if is_within(entry, visit.tab.bounding_box(list)) { has_been_read[index] = true }
    }

    visit.tab.scroll_by(list, 0, 20)
  }

  expect has_been_read == [true; 5]
}

test "on a phone that's held sideways, Pause takes a tap while the chart is open" {
  set_time_limit(480s)
  tab = Visit(width: 667, height: 375, has_touch_screen: true).tab
  tab.tap(css(".customs summary"))
  expect_controls_in_sight(tab)
  tab.tap("Pause")
  expect tab.attribute(role(:button, "Pause"), "aria-pressed") == "true"
  expect tab.texts(css(".customs li b")).size == 7
}

test "on an upright phone, news covers neither a notebook nor the controls for time" {
  set_time_limit(480s)
  var visit = Visit(width: 390, height: 780)
  visit.skip(25s)
  visit.tab.press_in(css("canvas"), "enter")
  visit.skip(2s)
  for valley in ["Grand Cirque", "Juniper Combe"] {
    expect visit.tab.has_text(css(".toast"), "{valley} has settled")
    expect_controls_in_sight(visit.tab)
    visit.skip(5s)
  }
}
