// Where the view goes, and how it follows a hiker.
import shading { vec2 }
import test_tabs { css, wait }
import extra/gestures { Motion }
import ./helpers/sights { followed, hue_of_pixel, middle_of, view_of }
import ./helpers/steps { drag, start_over, tap }
import ./helpers/visit { Visit }
import ./land/trails { places }
import ./life/poses
import ./page/words
import ./scenery/landscape

with test_tabs

test "zooming and dragging move the picture and the buttons on it together" {
  set_time_limit(480s)
  var visit = Visit()
  visit.tab.click("Zoom in")
  drag(visit.tab, :mouse, vec2(560, 380), vec2(660, 280))
  visit.viewport.magnify(2)
  visit.viewport.follow(Motion { x: 660, y: 280, dx: 100, dy: -100 })
  visit.watch(500ms)
  expect visit.hue_at(landscape.doorstep(:cirque) + vec2(1.65, -2.5)) == :dark

  expected = visit.viewport.to_window(vec2(30, 20))
  expect (view_of(visit.tab).to_window(vec2(30, 20)) - expected).length() < 1
  for index, box in visit.tab.bounding_boxes(css(".bridge-button")) {
    spots = trails.crossings[index].spots
    middle = places[spots[spots.size / 2]].at
    expect (middle_of(box) - visit.viewport.to_window(middle)).length() < 1
  }

  visit.tab.press_in(css("canvas"), "0")
  expect view_of(visit.tab).scale < 10.1
  visit.tab.scroll_by(css("canvas"), 0, -200)
  expect view_of(visit.tab).scale > 11
}

test "tapping a hiker opens their notebook, and the view closes in on them" {
  set_time_limit(480s)
  var visit = Visit()
  visit.skip(20s)
  chosen = visit.in_plain_sight().min_by(pose => pose.at.length()) else panic("nobody is alone")
  tap(visit.tab, :mouse, visit.pixel_of(chosen))
  entries = chosen.hiker.notebook.recent.reversed()
  expect entries.size > 1
  expect followed(visit.tab) == [words.name_of(chosen.hiker.id)]
  expect visit.tab.is_visible("A local, with {chosen.hiker.notebook.total} meetings here")
  expect visit.tab.texts(css(".notebook li b")) == entries.map(entry => "{entry.side.name}")
  expect visit.tab.texts(css(".notebook li span"))
    == entries.map(entry => words.describe_entry(entry, chosen.hiker.id))
  expect visit.tab.is_visible(words.describe_odds(chosen.hiker.notebook))

  visit.watch(2s)
  shown = view_of(visit.tab)
  now = poses.of_crowd(visit.twin.crowd).first_where(pose => pose.hiker.id == chosen.hiker.id)
    else panic("locals never leave")
  expect shown.scale > 29 and (shown.to_map(vec2(560, 380)) - now.at).length() < 1.5
  expect hue_of_pixel(visit.tab, shown.to_window(now.at + vec2(0, -2.95))) == :pale

  visit.tab.click("Stop following")
  expect visit.tab.count(css(".notebook")) == 0
}

test "Enter opens the notebook of the hiker who is nearest to the middle of the view" {
  set_time_limit(480s)
  var visit = Visit()
  visit.skip(2s)
  for key in ["+", "left", "left", "up"] { visit.tab.press_in(css("canvas"), key) }
  middle = view_of(visit.tab).to_map(vec2(560, 380))
  expect middle.x < -10 and middle.y < -3

  nearest = poses.of_crowd(visit.twin.crowd).min_by(pose => (pose.at - middle).length())
    else panic("there are hikers")
  visit.tab.press("enter")
  expect followed(visit.tab) == [words.name_of(nearest.hiker.id)]
}

test "the view closes in on a visitor who is in the air, and not on the planks below" {
  set_time_limit(480s)
  var visit = Visit(seed: 2)
  visit.send_tour_at(30, :cirque, :left)
  visit.skip(4s)
  visit.tab.click("Pause")
  for _ in 0..poses.of_crowd(visit.twin.crowd).size {
    if followed(visit.tab) != ["Femi H."] { visit.tab.press_in(css("canvas"), "enter") }
  }

  wait(3s)
  femi = visit.as_drawn().first_where(pose => words.name_of(pose.hiker.id) == "Femi H.")
    else panic("Femi is landing")
  expect femi.doing == :arriving
  expect (view_of(visit.tab).to_window(femi.at) - visit.viewport.window / 2).length() < 2
}

test "a drag stops the view from following a hiker, and leaves their notebook open" {
  set_time_limit(480s)
  tab = Visit().tab
  wait(20s)
  tab.press_in(css("canvas"), "enter")
  wait(3s)
  following = view_of(tab)
  drag(tab, :mouse, vec2(560, 600), vec2(640, 600))
  dragged = view_of(tab)
  expect following.scale > 29 and (dragged.origin - following.origin - vec2(80, 0)).length() < 0.1

  wait(5s)
  expect view_of(tab) == dragged and followed(tab) == ["Hiro W."]
}

test "choosing a border keeps the view on it, and leaves the notebook open" {
  set_time_limit(480s)
  var visit = Visit(width: 1366, height: 768, seed: 17)
  visit.run_to(75, is_hurrying: true)
  visit.toggle_bridges([1])
  visit.skip(3s)
  visit.tab.press_in(css("canvas"), "enter")
  visit.skip(3s)
  visit.tab.click(css(".borders li b", text: "Larch Hollow and Grand Cirque"))
  chosen = view_of(visit.tab)
  expect (chosen.to_window(trails.crossings[1].pair().middle()) - vec2(683, 384)).length() < 1
  for _ in 0..5 {
    visit.skip(1s)
    expect view_of(visit.tab) == chosen and followed(visit.tab) == ["Rosa O."]
  }
}

test "Start over closes the notebook, though the new world has a hiker of that name" {
  set_time_limit(480s)
  tab = Visit().tab
  tab.press_in(css("canvas"), "enter")
  expect followed(tab).size == 1
  start_over(tab)
  expect followed(tab) == []
}
