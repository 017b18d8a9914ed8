// That the signs and buttons on the map hide neither each other nor a balloon.
import shading { vec2 }
import test_tabs { BoundingBox, BrowserTab, css, wait }
import ./draw/balloons { Balloon }
import ./helpers/sights { bridge_button, middle_of }
import ./helpers/visit { Visit, every_crossing }
import ./land/trails
import ./land/valley { Valley, sign_reach }
import ./life/tour { Tour }
import ./rules/crowd { Crowd }
import ./rules/notebook { Notebook }

with test_tabs

// The buttons are round, so they're apart if their middles are farther apart than their two radii.
fn expect_buttons_apart(tab: BrowserTab, gate_buttons: Int) {
  discs = tab.bounding_boxes(css(".pin button")).map(box => (middle_of(box), F32(box.width / 2)))

  expect discs.size == 2 * Valley.all.size + trails.crossings.size + gate_buttons
  for index, (middle, radius) in discs {
    for (other, other_radius) in discs[..index] {
      expect (other - middle).length() >= radius + other_radius
    }
  }
}

fn expect_buttons_apart_at_any_size(tab: BrowserTab, gate_buttons: Int = 0) {
  sizes = [(320, 480), (390, 700), (390, 780), (667, 300), (1120, 760), (1366, 768), (2560, 1440)]
  for (width, height) in sizes {
    tab.resize(width, height)
    wait(250ms)
    tab.press_in(css("canvas"), "0")
    for _ in 0..3 {
      expect_buttons_apart(tab, gate_buttons)
      tab.press("+")
    }
  }
}

test "no button on the map covers another, whatever the window, the zoom and the bridges" {
  set_time_limit(480s)
  tab = Visit().tab
  expect_buttons_apart_at_any_size(tab)

  // A bridge's button moves aside once it stands, and is at its largest there when it's closed.
  buttons = every_crossing.map(bridge_button)
  for button in buttons { tab.press_in(button, "enter") }
  wait(3s)
  tab.press_in("Pause", "enter")
  expect_buttons_apart_at_any_size(tab, gate_buttons: 17)
  for button in buttons { tab.press_in(button, "enter") }
  expect tab.count(css(".bridge-button[aria-label^=Reopen]")) == trails.crossings.size
  expect_buttons_apart_at_any_size(tab)
}

test "a balloon that has climbed has its basket in sight, clear of every sign and button" {
  set_time_limit(480s)
  var visit = Visit(width: 1366, height: 768, seed: 1)
  visit.toggle_bridges(every_crossing)
  visit.run_to(5, is_hurrying: true)
  pins = visit.tab.bounding_boxes(css(".pin"))
  scale = visit.viewport.scale()
  for valley in Valley.all {
    expect F32(pins[Int(valley)].width) < 2 * sign_reach.x * scale
    expect F32(pins[Int(valley)].height) < 2 * sign_reach.y * scale

    // With its landing full, a balloon can't unload until the last call.
    var tour = Tour(0, valley, :left), crowd = Crowd(trails.all_paths())
    for spot in tour.landing() { _ = crowd.arrive(:local, Notebook.blank(), spot) }
    for _ in 0..118 { tour.advance(100, edit crowd) }
    expect tour.stage == :unloading and tour.time_unloading > 8000
    for seconds in [F32(0.92), 2.77] {
      top_left = visit.viewport.to_window(Balloon.of(tour, seconds).basket - vec2(1.1, 1.32))
      (x, y) = (F64(top_left.x), F64(top_left.y))
      basket = BoundingBox { x, y, width: F64(2.2 * scale), height: F64(1.42 * scale) }
      expect not pins.any(pin => pin.overlaps(basket))
    }
  }
}
