// What a viewer does to the page, for its tests to share.
import shading { Vec2, vec2 }
import test_tabs { BoundingBox, BrowserTab, css, wait }
import ./land/trails
import ./land/valley { Valley }
import ./life/poses
import ./page/words
import ./rules/hiker { Role }
import ./visit { Visit }

pub const chest = vec2(0, -0.8)

pub fn bridge_button(crossing: Size) -> Text {
  css(".pin:nth-of-type({Valley.all.size + crossing + 1}) .bridge-button")
}

pub fn middle_of(box: BoundingBox) -> Vec2 {
  vec2(F32(box.x + box.width / 2), F32(box.y + box.height / 2))
}

pub type Pointer = finger | mouse

// Presses on whatever is at this pixel, and lets go at another.
pub fn stroke(tab: BrowserTab, pointer: Pointer, from: Vec2, to: Vec2) {
  match pointer {
    :finger => {
      tab.finger_down(css("main"), F64(from.x), F64(from.y))
      if to != from { tab.finger_move(css("main"), F64(to.x), F64(to.y)) }
      tab.finger_up()
    }
    :mouse => {
      tab.point_at(css("main"), F64(from.x), F64(from.y))
      tab.pointer_down()
      if to != from { tab.point_at(css("main"), F64(to.x), F64(to.y)) }
      tab.pointer_up()
    }
  }
}

pub fn is_inside(box: BoundingBox, pixel: Vec2, margin: F64) -> Bool {
  box.x - margin < F64(pixel.x) < box.x + box.width + margin
    and box.y - margin < F64(pixel.y) < box.y + box.height + margin
}

pub fn is_within(box: BoundingBox, outer: BoundingBox) -> Bool {
  0 <= box.x - outer.x <= outer.width - box.width
    and 0 <= box.y - outer.y <= outer.height - box.height
}

// Runs on to this second of the world's time, with no surprise tour. Hurrying takes fewer frames,
// but only walking takes each count exactly when it's due.
pub fn run_to(edit visit: Visit, seconds: Int, is_hurrying: Bool = false) {
  (pace, speed) = if is_hurrying { ("Hurry", 5) } else { ("Walk", 1) }
  visit.tab.press_in(pace, "enter")
  while visit.twin.crowd.now < 1000 * seconds {
    // A bridge that's built and closed in the same moment changes nothing else.
    if not visit.twin.bridges[11].is_wanted {
      for _ in 0..2 { visit.tab.press_in(bridge_button(11), "enter") }
    }

    stretch = min(75_000, 1000 * seconds - visit.twin.crowd.now)
    wait(Duration.from_ms(stretch / speed))
    visit.twin.run(stretch)
  }

  visit.tab.press_in("Walk", "enter")
}

pub fn toggle_bridges(edit visit: Visit, crossings: [Size]) {
  for crossing in crossings {
    visit.tab.press_in(bridge_button(crossing), "enter")
    visit.twin.toggle_bridge(crossing)
  }
}

pub const every_crossing = List.filled_by(trails.crossings.size, index => Size(index))

// A touch screen that shows the whole map, with time paused.
pub fn whole_map(width: Int) -> Visit {
  var visit = Visit(width: width, height: 780, has_touch_screen: true)
  visit.tab.click("Pause")
  visit.tab.click("Show all")
  visit.viewport.magnify(0)
  visit
}

pub const send_home = "Send this tour home"
pub const left_tour_to_ibex = "Send a tour that keeps left to Ibex Ledge"

// What the button on the open notebook reads, and whether it's on.
pub fn home_button(tab: BrowserTab) -> (Text, Bool) {
  (tab.texts(css(".send-home")).join("|"), not tab.is_disabled(css(".send-home")))
}

// Runs on to 30 s, and sends a left tour to Ibex Ledge.
pub fn tour_ibex(edit visit: Visit) {
  run_to(edit visit, 30, is_hurrying: true)
  visit.tab.press_in(left_tour_to_ibex, "enter")
  visit.twin.send_tour(:ibex, :left)
}

// Shows the whole map, and taps whoever has this role and is farthest from the panels.
pub fn open_notebook_of(edit visit: Visit, role: Role) {
  if visit.tab.count(css(".notebook")) == 1 { visit.tab.click("Stop following") }
  visit.tab.press_in(css("canvas"), "0")
  visit.viewport.magnify(0)
  chosen = poses.of_crowd(visit.twin.crowd)
      .filter(pose => pose.hiker.role == role)
      .min_by(pose => pose.at.length())
    else panic("nobody has that role")
  visit.click_at(chosen.at + chest)
  expect visit.tab.texts(css(".notebook h2")) == [words.name_of(chosen.hiker.id)]
}
