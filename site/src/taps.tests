// What a tap, a drag or a pinch does, and all that it mustn't.
import random
import shading { Vec2, direction, floor, vec2 }
import test_tabs { BoundingBox, BrowserTab, css, wait }
import ./draw/balloons
import ./helpers/sights {
  followed, home_button, is_inside, middle_of, send_home, tour_button, view_of,
}
import ./helpers/steps { Pointer, drag, hold, lift, move_to, tap }
import ./helpers/visit { Visit, every_crossing }
import ./land/valley { Valley }
import ./life/poses { Pose }
import ./page/words

with test_tabs

test "a finger on a tourist only opens her notebook, and it takes a second tap to send her home" {
  set_time_limit(480s)
  var visit = Visit(width: 1024, height: 768, seed: 2, has_touch_screen: true)
  visit.send_tour_at(30, :echo, :left)
  visit.skip(15s)
  tap(visit.tab, :finger, vec2(786, 377))
  for _ in 0..2 {
    expect followed(visit.tab) == ["Chiara L."]
    expect home_button(visit.tab) == (send_home, true)
    visit.skip(5s)
  }

  visit.tab.tap(send_home)
  expect home_button(visit.tab) == ("Going home", false)
  visit.skip(5s)
  expect visit.tab.count(css(".notebook")) == 0
}

// Moves the map by two drags from the middle, each of which first goes far enough not to be a tap.
fn drag_by(visit: Visit, offset: Vec2) {
  middle = visit.viewport.window / 2
  for _ in 0..2 {
    hold(visit.tab, :mouse, middle)
    move_to(visit.tab, :mouse, middle + vec2(30, 0))
    move_to(visit.tab, :mouse, middle + offset / 2)
    lift(visit.tab, :mouse)
  }
}

test "a tap that opens a notebook presses none of the buttons that come up under it" {
  set_time_limit(480s)
  (width, height) = each((390, 780), (844, 390))
  var visit = Visit(width: width, height: height, seed: 2, has_touch_screen: true)
  visit.send_tour_at(30, :cirque, :left)
  visit.run_to(45, is_hurrying: true)
  visit.tab.click("Pause")
  while visit.tab.count(css(".toast")) > 0 { wait(1s) }
  for _ in 0..2 { visit.tab.click("Zoom in") }
  visit.viewport.magnify(4)
  tourist = poses.of_crowd(visit.twin.crowd).first_where(pose => pose.hiker.role == :tourist(0))
    else panic("they have landed")
  name = words.name_of(tourist.hiker.id)

  // No frame passes, so the view moves only when it's dragged.
  var pixel = visit.viewport.window / 2, taps = 0
  drag_by(visit, pixel - visit.pixel_of(tourist))
  tap(visit.tab, :mouse, pixel)
  buttons = visit.tab.bounding_boxes(css(".notebook button"))
  visit.tab.click("Stop following")
  panels = visit.tab.bounding_boxes(css(".panel"))
  for button in buttons {
    for across in [F32(-0.4), 0, 0.4] {
      for down in [F32(-0.4), 0.4] {
        goal = middle_of(button) + vec2(across * F32(button.width), down * F32(button.height))
        if panels.any(panel => is_inside(panel, goal, 2)) { continue }
        drag_by(visit, goal - pixel)
        pixel = goal
        for pointer in Pointer.all {
          tap(visit.tab, pointer, pixel)
          expect followed(visit.tab) == [name] and home_button(visit.tab) == (send_home, true)
          visit.tab.click("Stop following")
          taps += 1
        }
      }
    }
  }

  expect taps >= 12
}

test "a tap presses nothing that was uncovered while the finger was down" {
  set_time_limit(480s)
  var visit = Visit(width: 390, height: 780, seed: 2, has_touch_screen: true)
  visit.send_tour_at(30, :ibex, :left)
  visit.run_to(60, is_hurrying: true)
  visit.tab.click("Pause")
  for covered in [css(".borders summary"), css(".customs summary"), "Zoom in"] {
    pixel = middle_of(visit.tab.bounding_box(covered)) + vec2(0, -8)
    visit.open_notebook_of(:tourist(0))
    before = visit.tab.bounding_boxes(css(".pin"))
    expect is_inside(visit.tab.bounding_box(css(".notebook")), pixel, 0)
    hold(visit.tab, :finger, pixel)
    visit.tab.press_in("Stop following", "enter")
    visit.tab.finger_up()
    expect visit.tab.count(css(".borders[open], .customs[open], .notebook")) == 0
    expect visit.tab.bounding_boxes(css(".pin")) == before
  }
}

test "a tap that begins on a button that's off does nothing, though it's on when the finger lifts" {
  set_time_limit(480s)
  var visit = Visit(seed: 2, has_touch_screen: true)
  visit.send_tour_at(30, :ibex, :left)
  visit.skip(8s)
  visit.open_notebook_of(:guide(0))
  visit.tab.press_in(css("canvas"), "0")
  expect home_button(visit.tab) == (send_home, false)
  hold(visit.tab, :finger, middle_of(visit.tab.bounding_box(send_home)))
  while not visit.twin.can_send_home(0) { visit.skip(250ms) }
  visit.tab.finger_up()
  expect home_button(visit.tab) == (send_home, true)
}

test "a tap follows the hiker who was there when it began, though they have walked on since" {
  set_time_limit(480s)
  var visit = Visit(has_touch_screen: true)
  for _ in 0..5 {
    visit.skip(2s)
    chosen = poses.of_crowd(visit.twin.crowd)
        .filter(pose => pose.doing == :walking)
        .min_by(pose => pose.at.length())
      else panic("somebody is walking")
    hold(visit.tab, :finger, visit.pixel_of(chosen))
    visit.skip(2s)
    visit.tab.finger_up()
    expect followed(visit.tab) == [words.name_of(chosen.hiker.id)]
    visit.tab.click("Stop following")
  }
}

fn is_under(panel: BoundingBox, middle: Vec2, radius: F32) -> Bool {
  is_inside(panel, middle, F64(-radius))
}

test "a tap beside a panel reaches no button and no hiker that the panel hides" {
  set_time_limit(480s)
  var visit = Visit(width: 667, height: 375)
  visit.tab.click("Pause")
  visit.tab.click("Show all")
  visit.viewport.magnify(0)
  panel = visit.tab.bounding_box(css(".title"))
  (right, bottom) = (F32(panel.x + panel.width) + 1, F32(panel.y + panel.height) + 1)
  hidden_hikers = poses.of_crowd(visit.twin.crowd)
    .filter(pose => is_under(panel, visit.pixel_of(pose), 5))
    .map(pose => words.name_of(pose.hiker.id))
  is_hidden = visit.tab.bounding_boxes(css(".pin button"))
    .map(box => is_under(panel, middle_of(box), F32(box.width / 2)))
  expect hidden_hikers.size > 10 and is_hidden.count(it => it) > 3

  along_the_edge = List.filled_by(16, k => vec2(right, bottom - 12 * F32(k)))
    + List.filled_by(16, k => vec2(right - 12 * F32(k), bottom))
  var notebooks = 0
  for pixel in along_the_edge {
    tap(visit.tab, :mouse, pixel)
    for name in followed(visit.tab) {
      expect not hidden_hikers.has(name)
      visit.tab.click("Stop following")
      notebooks += 1
    }

    for index, crossing in every_crossing {
      if is_hidden[2 * Valley.all.size + index] {
        expect visit.tab.count(css(".built[data-control=bridge-{crossing}]")) == 0
      }
    }

    for index, valley in Valley.all {
      if is_hidden[2 * index] and is_hidden[2 * index + 1] {
        expect visit.tab.is_enabled(tour_button(valley, :left))
      }
    }
  }

  expect notebooks > 3
}

test "a click on a tourist who is coming down from the balloon opens that tourist's notebook" {
  set_time_limit(480s)
  var visit = Visit(seed: 2)
  visit.send_tour_at(30, :cirque, :left)
  for (time, pixel, name) in [
    (4s, vec2(559, 413), "Femi H."),
    (1500ms, vec2(578, 417), "Juno J."),
    (0s, vec2(592, 411), "Oona T."),
  ] {
    visit.skip(time)
    visit.tab.click("Pause")
    tap(visit.tab, :mouse, pixel)
    expect followed(visit.tab) == [name]
    visit.tab.click("Stop following")
    visit.tab.click("Walk")
  }
}

// Everyone, where the picture has them.
fn as_drawn(visit: Visit) -> List<Pose> {
  var everyone = poses.of_crowd(visit.twin.crowd)
  for edit pose in everyone {
    balloons.lift_if_landing(edit pose, visit.twin.tours, F32(visit.twin.crowd.now) / 1000)
  }

  everyone
}

test "all through a landing, a tap near a visitor finds whoever is drawn nearest, if they're in reach" {
  set_time_limit(480s)
  var visit = Visit(seed: 2), whim = random.new(1), in_the_air = 0
  visit.send_tour_at(30, :cirque, :left)
  while not visit.twin.can_send_home(0) {
    visit.skip(250ms)
    everyone = as_drawn(visit)
    for visitor in everyone.filter(pose => pose.doing == :arriving) {
      miss = direction(F32(whim.float() * 6.28)) * F32(whim.between(0, 45))
      pixel = (visit.pixel_of(visitor) + miss).map(floor)
      gaps = everyone.map(pose => (visit.pixel_of(pose) - pixel).length())
      gap = gaps.min() else panic("there are hikers")
      nearest = everyone[gaps.find(gap) else panic("it's one of them")]
      tap(visit.tab, Pointer.all[whim.below(2)], pixel)
      expect followed(visit.tab) == if gap < 36 { [words.name_of(nearest.hiker.id)] } else { [] }
      if gap < 36 { visit.tab.click("Stop following") }
      if nearest.doing == :arriving { in_the_air += 1 }
    }
  }

  expect in_the_air >= 10
}

test "the view closes in on a visitor who is in the air, and not on the planks below" {
  set_time_limit(480s)
  var visit = Visit(seed: 2)
  visit.send_tour_at(30, :cirque, :left)
  visit.skip(4s)
  visit.tab.click("Pause")
  for _ in 0..poses.of_crowd(visit.twin.crowd).size {
    if followed(visit.tab) != ["Femi H."] { visit.tab.press_in(css("canvas"), "enter") }
  }

  wait(3s)
  femi = as_drawn(visit).first_where(pose => words.name_of(pose.hiker.id) == "Femi H.")
    else panic("Femi is landing")
  expect femi.doing == :arriving
  expect (view_of(visit.tab).to_window(femi.at) - visit.viewport.window / 2).length() < 2
}

fn first_pin(tab: BrowserTab) -> Vec2 { middle_of(tab.bounding_boxes(css(".pin"))[0]) }

// Expects a drag from this pixel to move the map by just that much, and to change nothing else.
fn expect_drag(tab: BrowserTab, pointer: Pointer, from: Vec2, offset: Vec2) {
  (pin, screen) = (first_pin(tab), tab.screen())
  drag(tab, pointer, from, from + offset)
  expect (first_pin(tab) - pin - offset).length() < 0.1
  expect tab.screen() == screen
}

// Expects two fingers that spread from either side of this pixel to enlarge the map and not the
// page, and to press nothing. They then close again.
fn expect_pinch(tab: BrowserTab, middle: Vec2) {
  (pin, screen, panels) = (first_pin(tab), tab.screen(), tab.bounding_boxes(css(".panel")))
  (x, y) = (F64(middle.x), F64(middle.y))
  tab.finger_down(css("main"), x - 4, y)
  tab.finger_down(css("main"), x + 4, y, finger: 2)
  for gap in [16.0, 4.0] {
    tab.finger_move(css("main"), x - gap, y)
    tab.finger_move(css("main"), x + gap, y, finger: 2)
    expect (first_pin(tab) - middle - (pin - middle) * F32(gap / 4)).length() < 1
    expect tab.bounding_boxes(css(".panel")) == panels
  }

  tab.finger_up()
  tab.finger_up(finger: 2)
  expect tab.screen() == screen
}

test "a drag from a sign or a bridge's button moves the map, and a pinch on a sign zooms it" {
  set_time_limit(480s)
  var visit = Visit(width: 390, height: 780, has_touch_screen: true)
  visit.skip(5s)
  visit.tab.click("Pause")
  name = css(".signpost span", text: "Grand Cirque")
  for start in [name, "Build the bridge from Larch Hollow to Ibex Ledge"] {
    from = middle_of(visit.tab.bounding_box(start))
    expect_drag(visit.tab, :finger, from, vec2(60, 40))
    expect_drag(visit.tab, :finger, from + vec2(60, 40), vec2(-60, -40))
  }

  expect_pinch(visit.tab, middle_of(visit.tab.bounding_box(name)))
}

test "a drag or a pinch from anything that's pinned to the map moves the map, and presses nothing" {
  set_time_limit(480s)
  var visit = Visit(width: 390, height: 780, has_touch_screen: true)
  visit.toggle_bridges(every_crossing.filter(crossing => crossing % 2 == 0))
  visit.tab.click(tour_button(:cirque, :left))
  visit.skip(2s)
  visit.tab.click("Pause")
  panels = visit.tab.bounding_boxes(css(".panel"))
  for kind in [
    ".signpost span", ".tour-button:enabled", ".tour-button:disabled", ".bridge-button.built",
    ".bridge-button:not(.built)", ".gate-button",
  ] {
    from = visit.tab.bounding_boxes(css(kind))
        .map(box => middle_of(box).map(floor))
        .first_where(pixel => 40 < pixel.x < 350 and not panels.any(p => is_inside(p, pixel, 40)))
      else panic("one of each kind is in sight")

    // The shorter drag would end on the button where it began, even if the map stuck.
    for (pointer, offset) in [(Pointer.finger, vec2(30, 20)), (Pointer.mouse, vec2(0, 7))] {
      expect_drag(visit.tab, pointer, from, offset)
      expect_drag(visit.tab, pointer, from + offset, -offset)
    }

    expect_pinch(visit.tab, from)
  }
}

test "a pinch that has one finger on a panel presses nothing under the other" {
  set_time_limit(480s)
  tab = Visit(width: 390, height: 780, has_touch_screen: true).tab
  tab.click("Pause")
  screen = tab.screen()
  button = middle_of(tab.bounding_box(tour_button(:cirque, :left)))
  for (first, second) in [(button, vec2(200, 90)), (vec2(200, 90), button)] {
    hold(tab, :finger, first)
    tab.finger_down(css("main"), F64(second.x), F64(second.y), finger: 2)
    tab.finger_move(css("main"), 200, 40, finger: if first == button { 2 } else { 1 })
    tab.finger_up()
    tab.finger_up(finger: 2)
    expect tab.screen() == screen
  }
}
