// The page as a whole: its GPU, its time, its seed and Start over. Each other subject has a file of
// its own beside this one.
import test_tabs { BrowserTab, becomes_true, css, open_tab, wait }
import ./helpers/sights {
  chart, followed, home_button, hue_of, send_home, tour_button, tour_buttons_off, view_of,
}
import ./helpers/steps { follow_by_keys, start_over }
import ./helpers/visit { Visit, chest, customs_after_a_minute }

with test_tabs

test "a browser with no GPU is told so" {
  tab = open_tab("/")
  expect tab.is_visible("This page needs a browser that has WebGPU.")
}

test "the world carries on from where it was when a lost GPU comes back" {
  set_time_limit(480s)
  var visit = Visit()
  visit.watch(20s)
  visit.tab.lose_gpu(missing_for: 3s)
  wait(3s)
  expect visit.tab.is_visible("This page needs a browser that has WebGPU.")
  wait(1250ms)
  visit.watch(1s)
  seen = visit.in_plain_sight()
  expect seen.size > 5
  for pose in seen {
    expect visit.hue_at(pose.at + chest) == hue_of(pose.hiker.notebook.habit())
  }
}

test "time can be paused and hurried, a tour comes unasked, and it can all start over" {
  set_time_limit(480s)
  tab = Visit().tab
  tab.click("Pause")
  wait(20s)
  expect chart(tab) == List.filled(7, "unsure")

  tab.click("Hurry")
  wait(12s)
  expect chart(tab) == customs_after_a_minute
  expect tour_buttons_off(tab) == 0
  wait(4s)
  expect tour_buttons_off(tab) == 2

  start_over(tab)
  expect chart(tab) == List.filled(7, "unsure")
  expect tour_buttons_off(tab) == 0
}

test "Start over changes nothing if it's canceled, and otherwise keeps the view and the pause" {
  set_time_limit(480s)
  tab = Visit().tab
  name = "bridge from Grand Cirque to Cowbell Alp"
  tab.click("Build the {name}")
  wait(60s)
  tab.click("Pause")
  tab.click("Zoom in")
  zoomed_in = view_of(tab)
  customs: List<Text> = ["right", "right", "left", "left", "right", "divided", "divided"]
  expect chart(tab) == customs and zoomed_in.scale > 19

  tab.click("Start over")
  tab.click("Cancel")
  expect chart(tab) == customs and tab.is_visible("Close the {name}")

  start_over(tab)
  wait(20s)
  expect chart(tab) == List.filled(7, "unsure") and tab.is_visible("Build the {name}")
  expect view_of(tab) == zoomed_in
}

// The names and first meetings of a few hikers, which tell one world from another.
fn beginning(tab: BrowserTab) -> List<Text> {
  wait(5s)
  var seen = List<Text>()
  for _ in 0..3 {
    tab.press_in(css("canvas"), "enter")
    seen += tab.texts(css(".notebook"))
  }

  tab.press("0")
  seen
}

test "a link begins as its seed says, whatever else is in it, and so does Start over" {
  set_time_limit(480s)
  tab = Visit().tab
  fourth = beginning(tab)
  for rest in ["?seed=4&from=mail", "?from=mail&seed=4", "?seed=4#top", "?seed=4&seed=5"] {
    tab.visit("/{rest}")
    expect beginning(tab) == fourth
    start_over(tab)
    expect beginning(tab) == fourth
  }

  for rest in ["?reseed=4", "?seed=four"] {
    tab.visit("/{rest}")
    first = beginning(tab)
    start_over(tab)
    expect first != fourth and beginning(tab) != first
  }
}

test "README.md's first visit goes as it says, at any frame rate" {
  set_time_limit(960s)
  tab = Visit().tab
  tab.set_frame_rate(each(4, 17, 60))
  name = "bridge from Grand Cirque to Cowbell Alp"
  wait(1s)
  tab.click("Pause")
  tab.click("Build the {name}")
  tab.click(tour_button(:echo, :left))
  expect tour_buttons_off(tab) == 2

  tab.click("Walk")
  wait(2500ms)
  tab.click("Put up a gate on the {name}")
  expect tab.is_visible("Take away the gate on the {name}")
  expect becomes_true(11s, () => tour_buttons_off(tab) == 0)
  tab.click("Pause")

  follow_by_keys(tab, "A tour guide")
  expect followed(tab) == ["Esme A."]
  tab.click(send_home)
  expect home_button(tab) == ("Going home", false)
  tab.click("Walk")
  expect becomes_true(5s, () => followed(tab) == [])
}
