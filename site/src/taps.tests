// What a tap does, and all that it mustn't.
import random
import shading { Vec2, direction, floor, vec2 }
import test_tabs { BoundingBox, css, wait }
import ./helpers/sights {
  followed, home_button, is_inside, middle_of, send_home, tour_button, tour_buttons_off,
}
import ./helpers/steps { Pointer, drag, hold, lift, move_to, tap }
import ./helpers/visit { Visit, every_crossing }
import ./land/trails { places }
import ./land/valley { Valley }
import ./life/poses
import ./page/words
import ./rules/notebook { Side }

with test_tabs

test "a finger on a tourist only opens her notebook, and it takes a second tap to send her home" {
  set_time_limit(480s)
  var visit = Visit(width: 1024, height: 768, seed: 2, has_touch_screen: true)
  visit.send_tour_at(30, :echo, :left)
  visit.skip(15s)
  tap(visit.tab, :finger, vec2(786, 377))
  for _ in 0..2 {
    expect followed(visit.tab) == ["Chiara L."]
    expect home_button(visit.tab) == (send_home, true)
    visit.skip(5s)
  }

  visit.tab.tap(send_home)
  expect home_button(visit.tab) == ("Going home", false)
  visit.skip(5s)
  expect visit.tab.count(css(".notebook")) == 0
}

// Moves the map by two drags from the middle, each of which first goes far enough not to be a tap.
fn drag_by(visit: Visit, offset: Vec2) {
  middle = visit.viewport.window / 2
  for _ in 0..2 {
    hold(visit.tab, :mouse, middle)
    move_to(visit.tab, :mouse, middle + vec2(30, 0))
    move_to(visit.tab, :mouse, middle + offset / 2)
    lift(visit.tab, :mouse)
  }
}

test "a tap that opens a notebook presses none of the buttons that come up under it" {
  set_time_limit(480s)
  (width, height) = each((390, 780), (844, 390))
  var visit = Visit(width: width, height: height, seed: 2, has_touch_screen: true)
  visit.send_tour_at(30, :cirque, :left)
  visit.run_to(45, is_hurrying: true)
  visit.tab.click("Pause")
  while visit.tab.count(css(".toast")) > 0 { wait(1s) }
  for _ in 0..2 { visit.tab.click("Zoom in") }
  visit.viewport.magnify(4)
  tourist = poses.of_crowd(visit.twin.crowd).first_where(pose => pose.hiker.role == :tourist(0))
    else panic("they have landed")
  name = words.name_of(tourist.hiker.id)

  // No frame passes, so the view moves only when it's dragged.
  var pixel = visit.viewport.window / 2, taps = 0
  drag_by(visit, pixel - visit.pixel_of(tourist))
  tap(visit.tab, :mouse, pixel)
  buttons = visit.tab.bounding_boxes(css(".notebook button"))
  visit.tab.click("Stop following")
  panels = visit.tab.bounding_boxes(css(".panel"))
  for button in buttons {
    for across in [F32(-0.4), 0, 0.4] {
      for down in [F32(-0.4), 0.4] {
        goal = middle_of(button) + vec2(across * F32(button.width), down * F32(button.height))
        if panels.any(panel => is_inside(panel, goal, 2)) { continue }
        drag_by(visit, goal - pixel)
        pixel = goal
        for pointer in Pointer.all {
          tap(visit.tab, pointer, pixel)
          expect followed(visit.tab) == [name] and home_button(visit.tab) == (send_home, true)
          visit.tab.click("Stop following")
          taps += 1
        }
      }
    }
  }

  expect taps >= 12
}

test "a tap presses nothing that was uncovered while the finger was down" {
  set_time_limit(480s)
  var visit = Visit(width: 390, height: 780, seed: 2, has_touch_screen: true)
  visit.send_tour_at(30, :ibex, :left)
  visit.run_to(60, is_hurrying: true)
  visit.tab.click("Pause")
  for covered in [css(".borders summary"), css(".customs summary"), "Zoom in"] {
    pixel = middle_of(visit.tab.bounding_box(covered)) + vec2(0, -8)
    visit.open_notebook_of(:tourist(0))
    before = visit.tab.bounding_boxes(css(".pin"))
    expect is_inside(visit.tab.bounding_box(css(".notebook")), pixel, 0)
    hold(visit.tab, :finger, pixel)
    visit.tab.press_in("Stop following", "enter")
    visit.tab.finger_up()
    expect visit.tab.count(css(".borders[open], .customs[open], .notebook")) == 0
    expect visit.tab.bounding_boxes(css(".pin")) == before
  }
}

test "a tap that begins on a button that's off does nothing, though it's on when the finger lifts" {
  set_time_limit(480s)
  var visit = Visit(seed: 2, has_touch_screen: true)
  visit.send_tour_at(30, :ibex, :left)
  visit.skip(8s)
  visit.open_notebook_of(:guide(0))
  visit.tab.press_in(css("canvas"), "0")
  expect home_button(visit.tab) == (send_home, false)
  hold(visit.tab, :finger, middle_of(visit.tab.bounding_box(send_home)))
  while not visit.twin.can_send_home(0) { visit.skip(250ms) }
  visit.tab.finger_up()
  expect home_button(visit.tab) == (send_home, true)
}

test "a tap follows the hiker who was there when it began, though they have walked on since" {
  set_time_limit(480s)
  var visit = Visit(has_touch_screen: true)
  for _ in 0..5 {
    visit.skip(2s)
    chosen = poses.of_crowd(visit.twin.crowd)
        .filter(pose => pose.doing == :walking)
        .min_by(pose => pose.at.length())
      else panic("somebody is walking")
    hold(visit.tab, :finger, visit.pixel_of(chosen))
    visit.skip(2s)
    visit.tab.finger_up()
    expect followed(visit.tab) == [words.name_of(chosen.hiker.id)]
    visit.tab.click("Stop following")
  }
}

fn is_under(panel: BoundingBox, middle: Vec2, radius: F32) -> Bool {
  is_inside(panel, middle, F64(-radius))
}

test "a tap beside a panel reaches no button and no hiker that the panel hides" {
  set_time_limit(480s)
  var visit = Visit(width: 667, height: 375)
  visit.tab.click("Pause")
  visit.tab.click("Show all")
  visit.viewport.magnify(0)
  panel = visit.tab.bounding_box(css(".title"))
  (right, bottom) = (F32(panel.x + panel.width) + 1, F32(panel.y + panel.height) + 1)
  hidden_hikers = poses.of_crowd(visit.twin.crowd)
    .filter(pose => is_under(panel, visit.pixel_of(pose), 5))
    .map(pose => words.name_of(pose.hiker.id))
  is_hidden = visit.tab.bounding_boxes(css(".pin button"))
    .map(box => is_under(panel, middle_of(box), F32(box.width / 2)))
  expect hidden_hikers.size > 10 and is_hidden.count(it => it) > 3

  along_the_edge = List.filled_by(16, k => vec2(right, bottom - 12 * F32(k)))
    + List.filled_by(16, k => vec2(right - 12 * F32(k), bottom))
  var notebooks = 0
  for pixel in along_the_edge {
    tap(visit.tab, :mouse, pixel)
    for name in followed(visit.tab) {
      expect not hidden_hikers.has(name)
      visit.tab.click("Stop following")
      notebooks += 1
    }

    for index, crossing in every_crossing {
      if is_hidden[2 * Valley.all.size + index] {
        expect visit.tab.count(css(".built[data-control=bridge-{crossing}]")) == 0
      }
    }

    for index, valley in Valley.all {
      if is_hidden[2 * index] and is_hidden[2 * index + 1] {
        expect visit.tab.is_enabled(tour_button(valley, :left))
      }
    }
  }

  expect notebooks > 3
}

test "a click on a tourist who is coming down from the balloon opens that tourist's notebook" {
  set_time_limit(480s)
  var visit = Visit(seed: 2)
  visit.send_tour_at(30, :cirque, :left)
  for (time, pixel, name) in [
    (4s, vec2(559, 413), "Femi H."),
    (1500ms, vec2(578, 417), "Juno J."),
    (0s, vec2(592, 411), "Oona T."),
  ] {
    visit.skip(time)
    visit.tab.click("Pause")
    tap(visit.tab, :mouse, pixel)
    expect followed(visit.tab) == [name]
    visit.tab.click("Stop following")
    visit.tab.click("Walk")
  }
}

test "all through a landing, a tap near a visitor finds whoever is drawn nearest, if they're in reach" {
  set_time_limit(480s)
  var visit = Visit(seed: 2), whim = random.new(1), in_the_air = 0
  visit.send_tour_at(30, :cirque, :left)
  while not visit.twin.can_send_home(0) {
    visit.skip(250ms)
    everyone = visit.as_drawn()
    for visitor in everyone.filter(pose => pose.doing == :arriving) {
      miss = direction(F32(whim.float() * 6.28)) * F32(whim.between(0, 45))
      pixel = (visit.pixel_of(visitor) + miss).map(floor)
      gaps = everyone.map(pose => (visit.pixel_of(pose) - pixel).length())
      gap = gaps.min() else panic("there are hikers")
      nearest = everyone[gaps.find(gap) else panic("it's one of them")]
      tap(visit.tab, Pointer.all[whim.below(2)], pixel)
      expect followed(visit.tab) == if gap < 36 { [words.name_of(nearest.hiker.id)] } else { [] }
      if gap < 36 { visit.tab.click("Stop following") }
      if nearest.doing == :arriving { in_the_air += 1 }
    }
  }

  expect in_the_air >= 10
}

test "a right click builds no bridge, sends no tour and opens no notebook" {
  set_time_limit(480s)
  var visit = Visit(seed: 2)
  visit.send_tour_at(30, :cirque, :left)
  visit.skip(5500ms)
  tab = visit.tab
  tab.click("Pause")
  tab.right_click("Build the bridge from Grand Cirque to Cowbell Alp")
  tab.right_click(tour_button(:echo, :left))
  tab.point_at(css("canvas"), 592, 411)
  tab.right_click(css("canvas"))
  expect tab.count(css(".bridge-button.built")) == 0 and followed(tab) == []
  expect tab.is_enabled(tour_button(:echo, :left))

  tap(tab, :mouse, vec2(592, 411))
  expect followed(tab) == ["Oona T."]
}

test "a click on the clouds closes the notebook" {
  set_time_limit(480s)
  tab = Visit().tab
  wait(20s)
  tab.click("Pause")
  tab.press_in(css("canvas"), "enter")
  wait(1s)
  tab.click("Show all")
  expect followed(tab) == ["Hiro W."]
  tap(tab, :mouse, vec2(560, 720))
  expect followed(tab) == []
}

// ## Small buttons

test "with the whole map on a phone, a tap on a valley's R sends a tour and builds no bridge" {
  set_time_limit(480s)
  tab = Visit(width: 390, height: 700).tab
  tab.click("Show all")
  label = tour_button(:marmot, :right)
  button = tab.bounding_box(label)
  tab.point_at(label, button.width / 2, button.height / 2)
  tab.pointer_down()
  tab.pointer_up()
  expect tab.count(css(".bridge-button.built")) == 0
  expect tour_buttons_off(tab) == 2
}

test "with the whole map on a phone, a tap just above a valley's R sends one tour, and no more" {
  set_time_limit(480s)
  pointer = each(Pointer.all)
  var visit = Visit.of_whole_map(390)
  label = tour_button(:marmot, :right)
  above = middle_of(visit.tab.bounding_box(label)) - vec2(0, 8)
  drag(visit.tab, pointer, above, above + vec2(0, -30))
  expect tour_buttons_off(visit.tab) == 0

  visit.tab.click("Walk")
  for _ in 0..2 {
    tap(visit.tab, pointer, above)
    expect visit.tab.is_disabled(label) and tour_buttons_off(visit.tab) == 2
    expect visit.tab.count(css(".bridge-button.built")) == 0
    expect visit.tab.count(css(".notebook")) == 0
    if visit.twin.tours.is_empty() { visit.twin.send_tour(:marmot, :right) }
    visit.skip(1s)
  }

  visit.watch(2s)
  expect visit.hue_at(places[visit.twin.tours[0].landing()[5]].at + vec2(0, -11)) == :blue

  // A second tour would have left the valley with no room.
  visit.skip(10s)
  expect not visit.tab.is_disabled(label)
}

// Does to the twin what the map's nth button does. Each valley's L and R come before the bridges.
fn press_in_twin(edit visit: Visit, index: Size) {
  if index < 2 * Valley.all.size {
    visit.twin.send_tour(Valley.all[index / 2], Side.all[index % 2])
  } else {
    visit.twin.toggle_bridge(index - 2 * Valley.all.size)
  }
}

fn expect_buttons_as_in_twin(visit: Visit) {
  labels = visit.tab.screen().split('[').list()
  expect labels.filter(label => label.contains("keeps left to")).map(l => l.contains("disabled"))
    == Valley.all.map(valley => not visit.twin.has_room_for_tour(valley))
  expect labels.filter(label => label.contains("bridge from")).map(l => l.starts_with("Close"))
    == visit.twin.bridges.map(bridge => bridge.is_wanted)
}

// L and R are 7.7, 15.9 and 16.1 pixels wide in these three windows.
test "a tap does one thing, and presses the nearest button in reach only while they're small" {
  set_time_limit(480s)
  (width, pointer) = each((390, Pointer.finger), (810, Pointer.mouse), (820, Pointer.finger))
  var visit = Visit.of_whole_map(width), whim = random.new(width), presses = 0, misses = 0
  middles = visit.tab.bounding_boxes(css(".pin button")).map(middle_of)
  pins = visit.tab.bounding_boxes(css(".pin"))
  panels = visit.tab.bounding_boxes(css(".panel"))

  // Anything that's within a pixel of a limit, or at the edge of a button, could go either way.
  (reach, doubt) = if width < 820 { (F32(22), F32(1)) } else { (F32(8.5), F32(3)) }
  for turn in 0..90 {
    // Some fall on a button, some level with it and so on a valley's name, and some all around.
    spread = [vec2(6, 6), vec2(30, 4), vec2(30, 30)][turn % 3]
    offset = spread * vec2(F32(2 * whim.float() - 1), F32(2 * whim.float() - 1))
    pixel = (middles[whim.below(middles.size)] + offset).map(floor)
    gaps = middles.map(middle => (middle - pixel).length())
    gap = gaps.min() else panic("there are buttons")
    if (gap - reach).abs() < doubt or gaps.count(other => other < gap + 1) > 1 { continue }
    if pixel.x >= F32(width) or panels.any(panel => is_inside(panel, pixel, 15)) { continue }

    tap(visit.tab, pointer, pixel)
    is_following = visit.tab.count(css(".notebook")) == 1
    if gap < reach {
      press_in_twin(edit visit, gaps.find(gap) else panic("it's one of them"))
      expect not is_following
      presses += 1
    } else if not pins.any(pin => is_inside(pin, pixel, 1)) {
      feet = visit.viewport.to_map(pixel) + vec2(0, 0.8)
      expect is_following == poses.of_crowd(visit.twin.crowd)
        .any(pose => (pose.at - feet).length() * visit.viewport.scale() < 36)
      misses += 1
    }

    expect_buttons_as_in_twin(visit)
    if is_following { visit.tab.click("Stop following") }
  }

  expect presses >= 5 and misses >= 5
}

test "on a phone, a tap that just misses a gate's button puts up that gate and does nothing else" {
  set_time_limit(480s)
  var visit = Visit.of_whole_map(390)
  visit.toggle_bridges(every_crossing)
  visit.run_to(2)
  visit.tab.click("Pause")
  middles = visit.tab.bounding_boxes(css(".pin button")).map(middle_of)
  for index, box in visit.tab.bounding_boxes(css(".gate-button")) {
    // Of eight taps round it, this is the one that's farthest from any other button.
    middle = middle_of(box)
    others = middles.filter(other => other != middle)
    miss = List
        .filled_by(8, k => middle + direction(F32(k) * 0.785) * 7)
        .max_by(at => others.map(other => (other - at).length()).min() else 0)
      else panic("there are eight")
    tap(visit.tab, Pointer.all[index % 2], miss)
    expect visit.tab.count(css(".gate-button.up")) == index + 1
    expect visit.tab.count(css(".gate-button.up[data-control=gate-{index}]")) == 1
  }

  expect visit.tab.count(css(".bridge-button.built")) == 17
  expect visit.tab.count(css(".tour-button:disabled, .notebook")) == 0
}
