// That a drag or a pinch moves the map, and presses nothing.
import shading { Vec2, floor, vec2 }
import test_tabs { BrowserTab, css }
import ./helpers/sights { followed, is_inside, middle_of, tour_button, tour_buttons_off }
import ./helpers/steps { Pointer, drag, hold, tap }
import ./helpers/visit { Visit, every_crossing }
import ./land/trails { places }
import ./land/valley { Valley }

with test_tabs

fn first_pin(tab: BrowserTab) -> Vec2 { middle_of(tab.bounding_boxes(css(".pin"))[0]) }

// Expects a drag from this pixel to move the map by just that much, and to change nothing else.
fn expect_drag(tab: BrowserTab, pointer: Pointer, from: Vec2, offset: Vec2) {
  (pin, screen) = (first_pin(tab), tab.screen())
  drag(tab, pointer, from, from + offset)
  expect (first_pin(tab) - pin - offset).length() < 0.1
  expect tab.screen() == screen
}

// Expects two fingers that spread from either side of this pixel to enlarge the map and not the
// page, and to press nothing. They then close again.
fn expect_pinch(tab: BrowserTab, middle: Vec2) {
  (pin, screen, panels) = (first_pin(tab), tab.screen(), tab.bounding_boxes(css(".panel")))
  (x, y) = (F64(middle.x), F64(middle.y))
  tab.finger_down(css("main"), x - 4, y)
  tab.finger_down(css("main"), x + 4, y, finger: 2)
  for gap in [16.0, 4.0] {
    tab.finger_move(css("main"), x - gap, y)
    tab.finger_move(css("main"), x + gap, y, finger: 2)
    expect (first_pin(tab) - middle - (pin - middle) * F32(gap / 4)).length() < 1
    expect tab.bounding_boxes(css(".panel")) == panels
  }

  tab.finger_up()
  tab.finger_up(finger: 2)
  expect tab.screen() == screen
}

test "a drag from a sign or a bridge's button moves the map, and a pinch on a sign zooms it" {
  set_time_limit(480s)
  var visit = Visit(width: 390, height: 780, has_touch_screen: true)
  visit.skip(5s)
  visit.tab.click("Pause")
  name = css(".signpost span", text: "Grand Cirque")
  for start in [name, "Build the bridge from Larch Hollow to Ibex Ledge"] {
    from = middle_of(visit.tab.bounding_box(start))
    expect_drag(visit.tab, :finger, from, vec2(60, 40))
    expect_drag(visit.tab, :finger, from + vec2(60, 40), vec2(-60, -40))
  }

  expect_pinch(visit.tab, middle_of(visit.tab.bounding_box(name)))
}

test "a drag or a pinch from anything that's pinned to the map moves the map, and presses nothing" {
  set_time_limit(480s)
  var visit = Visit(width: 390, height: 780, has_touch_screen: true)
  visit.toggle_bridges(every_crossing.filter(crossing => crossing % 2 == 0))
  visit.tab.click(tour_button(:cirque, :left))
  visit.skip(2s)
  visit.tab.click("Pause")
  panels = visit.tab.bounding_boxes(css(".panel"))
  for kind in [
    ".signpost span", ".tour-button:enabled", ".tour-button:disabled", ".bridge-button.built",
    ".bridge-button:not(.built)", ".gate-button",
  ] {
    from = visit.tab.bounding_boxes(css(kind))
        .map(box => middle_of(box).map(floor))
        .first_where(pixel => 40 < pixel.x < 350 and not panels.any(p => is_inside(p, pixel, 40)))
      else panic("one of each kind is in sight")

    // The shorter drag would end on the button where it began, even if the map stuck.
    for (pointer, offset) in [(Pointer.finger, vec2(30, 20)), (Pointer.mouse, vec2(0, 7))] {
      expect_drag(visit.tab, pointer, from, offset)
      expect_drag(visit.tab, pointer, from + offset, -offset)
    }

    expect_pinch(visit.tab, from)
  }
}

test "a pinch that has one finger on a panel presses nothing under the other" {
  set_time_limit(480s)
  tab = Visit(width: 390, height: 780, has_touch_screen: true).tab
  tab.click("Pause")
  screen = tab.screen()
  button = middle_of(tab.bounding_box(tour_button(:cirque, :left)))
  for (first, second) in [(button, vec2(200, 90)), (vec2(200, 90), button)] {
    hold(tab, :finger, first)
    tab.finger_down(css("main"), F64(second.x), F64(second.y), finger: 2)
    tab.finger_move(css("main"), 200, 40, finger: if first == button { 2 } else { 1 })
    tab.finger_up()
    tab.finger_up(finger: 2)
    expect tab.screen() == screen
  }
}

test "a pinch by a small button or a drag along its sign sends no tour, but a tap on the name does" {
  set_time_limit(480s)
  var visit = Visit.of_whole_map(390)
  left = middle_of(visit.tab.bounding_box(tour_button(:marmot, :left)))
  on_the_name = left + vec2(15, 0)
  drag(visit.tab, :mouse, on_the_name, on_the_name + vec2(12, 0))
  visit.tab.finger_down(css(".map"), F64(left.x), F64(left.y) - 8)
  visit.tab.finger_down(css(".map"), 200, 400, finger: 2)
  visit.tab.finger_move(css(".map"), 220, 410, finger: 2)
  visit.tab.finger_up(finger: 2)
  visit.tab.finger_up()
  expect tour_buttons_off(visit.tab) == 0
  expect not visit.tab.is_disabled("Show all")

  visit.tab.click("Show all")
  tap(visit.tab, :finger, on_the_name)
  visit.tab.click("Walk")
  visit.watch(4s)
  landing = trails.landings[Int(Valley.marmot)]
  expect visit.hue_at(places[landing[5]].at + vec2(0, -11)) == :red

  // A tap that's meant for a button that's off doesn't even close a notebook.
  visit.tab.press_in(css("canvas"), "enter")
  following = followed(visit.tab)
  tap(visit.tab, :finger, left - vec2(0, 8))
  expect following.size == 1 and followed(visit.tab) == following
}
