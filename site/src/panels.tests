// What the panels and the news mustn't hide.
import random { Rng }
import shading { vec2 }
import test_tabs { BoundingBox, BrowserTab, css, role, wait }
import ./helpers/sights {
  chart, followed, home_button, is_inside, is_within, middle_of, send_home, view_of,
}
import ./helpers/steps { follow_by_keys, tap }
import ./helpers/visit { Visit, every_crossing }
import ./land/trails
import ./life/poses
import ./page/words

with test_tabs

fn boxes(tab: BrowserTab, selector: Str) -> List<BoundingBox> {
  if tab.is_visible(css(selector)) { tab.bounding_boxes(css(selector)) } else { [] }
}

// Expects this to be wholly in the window and in its own panel, with nothing over it.
fn expect_in_sight(tab: BrowserTab, target: Str, panel: Str) {
  box = tab.bounding_box(target)
  expect is_within(box, tab.bounding_box(css("main")))
  expect is_within(box, tab.bounding_box(css(panel)))
  expect not boxes(tab, ".panel:not({panel}), .toast").any(other => other.overlaps(box))
}

fn expect_controls_in_sight(tab: BrowserTab) {
  for control in ["Pause", "Walk", "Hurry", "Start over"] {
    expect_in_sight(tab, control, ".title")
  }

  if tab.count(css(".notebook")) == 1 { expect_in_sight(tab, css(".notebook"), ".notebook") }
  if tab.count(css(".send-home")) == 1 { expect_in_sight(tab, send_home, ".notebook") }
}

fn expect_hiker_in_sight(visit: Visit) {
  name = followed(visit.tab)[0]
  hiker = poses.of_crowd(visit.twin.crowd).first_where(pose => words.name_of(pose.hiker.id) == name)
    else panic("the twin has them too")
  shown = view_of(visit.tab)
  (corner, scale) = (shown.to_window(hiker.at - vec2(0.35, 1.7)).to_f64(), shown.scale)
  body = BoundingBox { x: corner.x, y: corner.y, width: F64(0.7 * scale), height: F64(1.8 * scale) }
  expect scale > 29 and is_within(body, visit.tab.bounding_box(css("main")))
  expect not boxes(visit.tab, ".panel, .toast").any(panel => panel.overlaps(body))
}

test "the smallest windows show a guide, the controls for time, her button and all her meetings" {
  set_time_limit(480s)
  (width, height) = each((640, 360), (360, 640))
  var visit = Visit(width: width, height: height, seed: 2, has_touch_screen: true)
  visit.send_tour_at(30, :ibex, :left)
  visit.run_to(60, is_hurrying: true)
  visit.tab.tap("Pause")
  follow_by_keys(visit.tab, "A tour guide")
  expect followed(visit.tab) == ["Esme A."]
  wait(3s)
  expect_controls_in_sight(visit.tab)
  expect_hiker_in_sight(visit)

  list = css(".notebook ol")
  var has_been_read = [false; 5]
  for _ in 0..10 {
    for index, entry in visit.tab.bounding_boxes(css(".notebook li")) {
      if is_within(entry, visit.tab.bounding_box(list)) { has_been_read[index] = true }
    }

    visit.tab.scroll_by(list, 0, 20)
  }

  expect has_been_read == [true; 5]
}

test "on a phone that's held sideways, Pause takes a tap while the chart is open" {
  set_time_limit(480s)
  tab = Visit(width: 667, height: 375, has_touch_screen: true).tab
  tab.tap(css(".customs summary"))
  expect_controls_in_sight(tab)
  tab.tap("Pause")
  expect tab.attribute(role(:button, "Pause"), "aria-pressed") == "true"
  expect chart(tab).size == 7
}

test "on an upright phone, news covers neither a notebook nor the controls for time" {
  set_time_limit(480s)
  var visit = Visit(width: 390, height: 780)
  visit.skip(25s)
  visit.tab.press_in(css("canvas"), "enter")
  visit.skip(2s)
  for valley in ["Grand Cirque", "Juniper Combe"] {
    expect visit.tab.has_text(css(".toast"), "{valley} has settled")
    expect_controls_in_sight(visit.tab)
    visit.skip(5s)
  }
}

// The smallest windows, those on each side of where style.css changes the layout, and a few more.
fn windows(edit whim: Rng) -> List<(Int, Int)> {
  edges: List<(Int, Int)> = [
    (640, 360), (360, 640), (639, 640), (640, 401), (640, 461), (640, 559), (640, 560), (1120, 600),
  ]
  edges + [
    (whim.between(360, 640), whim.between(640, 1000)),
    (whim.between(640, 1000), whim.between(360, 560)),
    (whim.between(640, 1400), whim.between(560, 1000)),
  ]
}

test "in any window that's large enough, nothing that's open hides the controls or the hiker" {
  set_time_limit(960s)
  var visit = Visit(seed: 71, has_touch_screen: each(true, false)), whim = random.new(1)
  tab = visit.tab
  visit.run_to(75, is_hurrying: true)
  visit.toggle_bridges(every_crossing)
  visit.send_tour_at(95, :ibex, :left)
  visit.run_to(102)
  tab.click("Pause")

  // A tourist's notebook is the longest, and so is the news of a fall.
  follow_by_keys(tab, "A tourist")
  wait(3s)
  while not tab.texts(css(".toast")).all(text => text.contains("fell after")) { wait(1s) }
  for has_notebook in [true, false] {
    if not has_notebook { tab.press_in("Stop following", "enter") }

    // Between them, these leave the chart and the list open and folded in all four ways.
    for panels in [["borders"][..], ["borders"], ["customs"], ["borders", "title"]] {
      tab.resize(1120, 760)
      for panel in panels { tab.press_in(css(".{panel} summary"), "enter") }

      // The question keeps the news up.
      tab.press_in("Start over", "enter")
      for (width, height) in windows(edit whim) {
        tab.resize(width, height)
        wait(250ms)

        // Only a notice that's alone may take more room than the news has.
        notices = tab.bounding_boxes(css(".toast"))
        room = tab.bounding_box(css(if notices.size == 1 { "main" } else { ".news" }))
        expect notices.all(notice => is_within(notice, room))
        expect_controls_in_sight(tab)
        if has_notebook { expect_hiker_in_sight(visit) }
      }

      tab.click("Cancel")
    }
  }
}

test "no panel covers a hiker who is followed at the edge of the map, however fast they go" {
  set_time_limit(480s)
  east = each(F32(-1), 1)
  var visit = Visit()
  visit.skip(1s)
  outermost =
    poses.of_crowd(visit.twin.crowd).max_by(pose => east * pose.at.x) else panic("there are hikers")
  tap(visit.tab, :mouse, visit.pixel_of(outermost))
  for (width, height) in [(700, 480), (640, 360), (360, 640)] {
    visit.tab.resize(width, height)
    visit.tab.press_in("Pause", "enter")
    wait(3s)
    visit.tab.press_in("Hurry", "enter")
    for _ in 0..16 {
      expect_hiker_in_sight(visit)
      wait(250ms)
      visit.twin.run(1250)
    }
  }
}

test "on a phone, the button that sends a tour home is in sight, covers nothing, and takes a tap" {
  set_time_limit(480s)
  var visit = Visit(width: 390, height: 780, seed: 2, has_touch_screen: true)
  visit.send_tour_at(30, :ibex, :left)
  visit.run_to(60, is_hurrying: true)
  visit.tab.click("Pause")
  visit.tab.click(css(".borders summary"))
  visit.open_notebook_of(:tourist(0))
  visit.tab.press_in(css("canvas"), "0")
  for (width, height) in [(667, 300), (844, 390), (932, 430), (932, 461), (390, 780)] {
    visit.tab.resize(width, height)
    wait(250ms)
    (button, card) = (visit.tab.bounding_box(send_home), visit.tab.bounding_box(css(".notebook")))
    expect button.x >= 0 and button.x + button.width <= F64(width)
    expect button.y >= 0 and button.y + button.height <= F64(height)
    if height == 461 {
      expect not visit.tab.bounding_box(css(".borders")).overlaps(card)
    }

    expect visit.tab.is_visible(css(".borders")) == (height == 461)
    if width > 390 {
      expect not visit.tab.bounding_box("Show all").overlaps(card)
      continue
    }

    others = visit.tab.bounding_boxes(css("button:not(.send-home), summary, .toast"))
    expect others.size > 30 and not others.any(other => other.overlaps(button))
    expect not visit.tab.bounding_boxes(css(".pin")).any(pin => pin.overlaps(card))
  }

  visit.tab.tap(send_home)
  expect home_button(visit.tab) == ("Going home", false)
}

fn expect_list_clear_of_controls(tab: BrowserTab, width: Int, height: Int) {
  list = tab.bounding_box(css(".borders"))
  expect list.x >= 0 and list.x + list.width <= F64(width)
  expect list.y >= 0 and list.y + list.height <= F64(height)
  for control in [css(".map button"), css(".panel:not(.borders)")] {
    for box in tab.bounding_boxes(control) { expect not box.overlaps(list) }
  }
}

test "a long list covers no control, and each of its rows brings that border into view" {
  set_time_limit(480s)
  (width, height) = each((1366, 768), (390, 780))
  var visit = Visit(width: width, height: height, seed: 19)
  visit.run_to(150, is_hurrying: true)
  visit.toggle_bridges(every_crossing)
  visit.run_to(153)
  visit.tab.click("Pause")
  visit.tab.press_in(css("canvas"), "0")
  expect_list_clear_of_controls(visit.tab, width, height)
  if width == 390 { visit.tab.click(css(".borders summary")) }
  others = if width == 390 {
    [(320, 568), (430, 930), (360, 640)]
  } else {
    [(667, 375), (768, 1024), (1120, 760)]
  }

  for (across, down) in others[..] + [(width, height)] {
    visit.tab.resize(across, down)
    wait(250ms)
    expect_list_clear_of_controls(visit.tab, across, down)
  }

  if width > 390 {
    visit.tab.press_in(css("canvas"), "enter")
    expect_list_clear_of_controls(visit.tab, width, height)
  }

  rows = visit.tab.texts(css(".borders li b"))
  expect rows.size == 9
  panels = visit.tab.bounding_boxes(css(".panel"))
  for row in rows {
    visit.tab.click(css(".borders li b", text: row))
    wait(500ms)
    buttons = visit.tab.bounding_boxes(css(".bridge-button"))
    for index, crossing in trails.crossings {
      if words.name_pair(crossing.pair()) != row { continue }
      pixel = middle_of(buttons[index])
      expect (pixel / visit.viewport.window - vec2(0.5, 0.5)).abs().max_abs_component() < 0.25
      expect not panels.any(panel => is_inside(panel, pixel, 20))
    }
  }
}
