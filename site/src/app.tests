import random
import shading { Vec2, direction, floor, sign, vec2 }
import test_tabs { BoundingBox, BrowserTab, css, open_tab, wait }
import extra/gestures { Motion }
import ./draw/balloons { Balloon }
import ./draw/flags
import ./draw/gates
import ./draw/puffs
import ./helpers/sights {
  Hue, bridge_button, chart, followed, gate_button, home_button, hue_of, hue_of_pixel, is_inside,
  middle_of, send_home, tour_button, tour_buttons_off, view_of,
}
import ./helpers/steps { Pointer, drag, start_over, tab_to, tap, use_by_keys }
import ./helpers/visit { Visit, chest, every_crossing }
import ./land/trails { places }
import ./land/valley { Valley, sign_reach }
import ./life/poses
import ./life/tour { Tour }
import ./life/world { World }
import ./page/words
import ./rules/crowd { Crowd }
import ./rules/hiker { Role }
import ./rules/notebook { Notebook, Side }
import ./scenery/landscape

with test_tabs

test "a browser with no GPU is told so" {
  tab = open_tab("/")
  expect tab.is_visible("This page needs a browser that has WebGPU.")
}

test "it opens on meadows, inns, cliffs and bare walkways, above the clouds" {
  set_time_limit(480s)
  var visit = Visit()
  visit.watch(500ms)
  expect visit.hue_at(vec2(0, 30)) == :pale
  expect visit.hue_at(landscape.tarn(:cirque) + vec2(0, -2.6)) == :green
  expect visit.hue_at(landscape.doorstep(:cirque) + vec2(1.65, -2.5)) == :dark
  expect visit.hue_at(vec2(0, 10)) == :gray
  expect visit.color_at(landscape.brink(:juniper) + vec2(0, 3)).g > 200

  empty = trails.ledges.filter(ledge => ledge.spot % 9 == 0 and visit.hikers_near(ledge.at) == 0)
  expect empty.size > 5
  for ledge in empty { expect visit.hue_at(plank_beside(ledge.spot)) == :wood }
}

// A spot itself is on the crack between two planks.
fn plank_beside(spot: Int) -> Vec2 {
  places[spot].at.mix(places[places[spot].neighbors[0]].at, 0.25)
}

test "hikers wear the color of their habit, and a fumble shows over their heads" {
  set_time_limit(480s)
  var visit = Visit()
  visit.watch(6s)
  seen = visit.in_plain_sight()
  expect Set.of(seen.map(pose => hue_of(pose.hiker.notebook.habit()))).size == 3
  for pose in seen {
    expect visit.hue_at(pose.at + chest) == hue_of(pose.hiker.notebook.habit())
  }

  fumbling = poses.of_crowd(visit.twin.crowd)
    .filter(pose => pose.doing == :fumbling and pose.progress < 0.75)
  expect fumbling.size > 1
  for pose in fumbling {
    // The two marks overlap, so this looks at the side that's away from the other hiker.
    expect visit.hue_at(pose.at + vec2(-0.24 * sign(pose.facing.x), -2.25)) == :yellow
  }
}

test "the world carries on from where it was when a lost GPU comes back" {
  set_time_limit(480s)
  var visit = Visit()
  visit.watch(20s)
  visit.tab.lose_gpu(missing_for: 3s)
  wait(3s)
  expect visit.tab.is_visible("This page needs a browser that has WebGPU.")
  wait(1250ms)
  visit.watch(1s)
  seen = visit.in_plain_sight()
  expect seen.size > 5
  for pose in seen {
    expect visit.hue_at(pose.at + chest) == hue_of(pose.hiker.notebook.habit())
  }
}

test "the planks take the color of the choices that were made on them" {
  set_time_limit(480s)
  var visit = Visit()
  visit.watch(60s)
  empty = trails.ledges.filter(ledge => visit.hikers_near(ledge.at) == 0)
  for side in Side.all {
    painted = empty.filter(ledge => is_all_one_color(visit, ledge.spot, side))
    expect painted.size > 2
    for ledge in painted {
      expect visit.hue_at(plank_beside(ledge.spot)) == hue_of(side)
    }
  }
}

// Where both sides have been chosen, the planks are blotched and a pixel could be of either color.
fn is_all_one_color(visit: Visit, spot: Size, side: Side) -> Bool {
  [spot, places[spot].neighbors[0]].all(end => {
    stain = visit.twin.stains.by_spot[end]
    (own, other) = if side == :left { (stain.left, stain.right) } else { (stain.right, stain.left) }
    own > 0.8 and other < 0.05
  })
}

test "a bridge appears when it's built, and goes when it's closed" {
  set_time_limit(480s)
  var visit = Visit()
  deck = plank_beside(trails.crossings[0].spots[4])
  visit.tab.click("Build the bridge from Grand Cirque to Cowbell Alp")
  visit.twin.toggle_bridge(0)
  visit.watch(2s)
  expect visit.hue_at(deck) == :wood

  visit.tab.click("Close the bridge from Grand Cirque to Cowbell Alp")
  visit.twin.toggle_bridge(0)
  expect visit.tab.is_visible("Reopen the bridge from Grand Cirque to Cowbell Alp")
  visit.watch(15s)
  expect visit.hue_at(deck) is :gray | :pale
  expect visit.tab.is_visible("Build the bridge from Grand Cirque to Cowbell Alp")
}

test "a tour comes in a balloon of its color, and lands behind a guide with a flag" {
  set_time_limit(480s)
  var visit = Visit()
  for (valley, side) in [(Valley.marmot, Side.left), (Valley.juniper, Side.right)] {
    visit.tab.click(tour_button(valley, side))
    visit.twin.send_tour(valley, side)
    expect visit.tab.is_disabled(tour_button(valley, :left))
  }

  expect not visit.tab.is_disabled(tour_button(:cirque, :left))
  visit.watch(6500ms)
  for tour in visit.twin.tours {
    expect visit.hue_at(places[tour.landing()[5]].at + vec2(0, -11)) == hue_of(tour.side)
    guide = poses.of_crowd(visit.twin.crowd).first_where(pose => pose.hiker.role == :guide(tour.id))
      else panic("the guide hasn't landed")
    expect visit.hue_at(guide.at + vec2(0, -2.8)) == hue_of(tour.side)
  }
}

test "zooming and dragging move the picture and the buttons on it together" {
  set_time_limit(480s)
  var visit = Visit()
  visit.tab.click("Zoom in")
  drag(visit.tab, :mouse, vec2(560, 380), vec2(660, 280))
  visit.viewport.magnify(2)
  visit.viewport.follow(Motion { x: 660, y: 280, dx: 100, dy: -100 })
  visit.watch(500ms)
  expect visit.hue_at(landscape.doorstep(:cirque) + vec2(1.65, -2.5)) == :dark

  expected = visit.viewport.to_window(vec2(30, 20))
  expect (view_of(visit.tab).to_window(vec2(30, 20)) - expected).length() < 1
  for index, box in visit.tab.bounding_boxes(css(".bridge-button")) {
    spots = trails.crossings[index].spots
    middle = places[spots[spots.size / 2]].at
    expect (middle_of(box) - visit.viewport.to_window(middle)).length() < 1
  }

  visit.tab.press_in(css("canvas"), "0")
  expect view_of(visit.tab).scale < 10.1
  visit.tab.scroll_by(css("canvas"), 0, -200)
  expect view_of(visit.tab).scale > 11
}

test "tapping a hiker opens their notebook, and the view closes in on them" {
  set_time_limit(480s)
  var visit = Visit()
  visit.skip(20s)
  chosen = visit.in_plain_sight().min_by(pose => pose.at.length()) else panic("nobody is alone")
  tap(visit.tab, :mouse, visit.pixel_of(chosen))
  entries = chosen.hiker.notebook.recent.reversed()
  expect entries.size > 1
  expect followed(visit.tab) == [words.name_of(chosen.hiker.id)]
  expect visit.tab.is_visible("A local, with {chosen.hiker.notebook.total} meetings here")
  expect visit.tab.texts(css(".notebook li b")) == entries.map(entry => "{entry.side.name}")
  expect visit.tab.texts(css(".notebook li span"))
    == entries.map(entry => words.describe_entry(entry, chosen.hiker.id))
  expect visit.tab.is_visible(words.describe_odds(chosen.hiker.notebook))

  visit.watch(2s)
  shown = view_of(visit.tab)
  now = poses.of_crowd(visit.twin.crowd).first_where(pose => pose.hiker.id == chosen.hiker.id)
    else panic("locals never leave")
  expect shown.scale > 29 and (shown.to_map(vec2(560, 380)) - now.at).length() < 1.5
  expect hue_of_pixel(visit.tab, shown.to_window(now.at + vec2(0, -2.95))) == :pale

  visit.tab.click("Stop following")
  expect visit.tab.count(css(".notebook")) == 0
}

test "Enter opens the notebook of the hiker who is nearest to the middle of the view" {
  set_time_limit(480s)
  var visit = Visit()
  visit.skip(2s)
  for key in ["+", "left", "left", "up"] { visit.tab.press_in(css("canvas"), key) }
  middle = view_of(visit.tab).to_map(vec2(560, 380))
  expect middle.x < -10 and middle.y < -3

  nearest = poses.of_crowd(visit.twin.crowd).min_by(pose => (pose.at - middle).length())
    else panic("there are hikers")
  visit.tab.press("enter")
  expect followed(visit.tab) == [words.name_of(nearest.hiker.id)]
}

test "the keyboard alone can build, send a tour, pause and read anyone's notebook" {
  set_time_limit(1920s)
  var visit = Visit()
  use_by_keys(visit.tab, "Build the bridge from Grand Cirque to Cowbell Alp")
  expect visit.tab.is_visible("Close the bridge from Grand Cirque to Cowbell Alp")
  use_by_keys(visit.tab, tour_button(:echo, :left))
  visit.twin.toggle_bridge(0)
  visit.twin.send_tour(:echo, :left)
  visit.skip(6s)
  use_by_keys(visit.tab, "Pause")

  everyone = visit.twin.crowd.hikers()
  expect everyone.any(hiker => hiker.role != :local)
  var names = List<Text>()
  for _ in everyone {
    visit.tab.press_in(css("canvas"), "enter")
    names += followed(visit.tab)
  }

  expect names.size == everyone.size
  expect names.sorted() == everyone.map(hiker => words.name_of(hiker.id)).sorted()
  use_by_keys(visit.tab, "Stop following")
  expect visit.tab.count(css(".notebook")) == 0
}

const customs_after_a_minute: List<Text> = [
  "left", "right", "divided", "left", "right", "left", "right",
]

test "the customs are listed, and announced as they form" {
  set_time_limit(480s)
  var visit = Visit()
  expect visit.tab.texts(css(".customs li span")) == Valley.all.map(valley => "{valley.title}")
  expect chart(visit.tab) == List.filled(7, "unsure")
  while visit.twin.censuses()[Int(Valley.echo)].custom() is none { visit.skip(3s) }
  expect visit.tab.has_text(css(".news"), "Echo Corrie has settled on keeping right.")

  visit.skip(Duration.from_ms(60_000 - visit.twin.crowd.now))
  expect chart(visit.tab) == customs_after_a_minute

  // Grand Cirque's ribbon ends all in the color of the left.
  band = visit.tab.attribute(css(".customs li:nth-child(4) .side-left"), "points")
    else panic("a band has points")
  expect band.ends_with("99,100 99,0")
}

test "a valley that has one local left is said to have too few, and makes no news" {
  set_time_limit(480s)
  var visit = Visit(seed: 5)
  visit.toggle_bridges(every_crossing)
  for _ in 0..5 {
    visit.skip(3s)
    expect not visit.tab.has_text(css(".news"), "Grand Cirque")
  }

  expect visit.twin.censuses()[Int(Valley.cirque)].total() == 1
  expect chart(visit.tab)[Int(Valley.cirque)] == "too few"
}

test "time can be paused and hurried, a tour comes unasked, and it can all start over" {
  set_time_limit(480s)
  tab = Visit().tab
  tab.click("Pause")
  wait(20s)
  expect chart(tab) == List.filled(7, "unsure")

  tab.click("Hurry")
  wait(12s)
  expect chart(tab) == customs_after_a_minute
  expect tour_buttons_off(tab) == 0
  wait(4s)
  expect tour_buttons_off(tab) == 2

  start_over(tab)
  expect chart(tab) == List.filled(7, "unsure")
  expect tour_buttons_off(tab) == 0
}

// The names and first meetings of a few hikers, which tell one world from another.
fn beginning(tab: BrowserTab) -> List<Text> {
  wait(5s)
  var seen = List<Text>()
  for _ in 0..3 {
    tab.press_in(css("canvas"), "enter")
    seen += tab.texts(css(".notebook"))
  }

  tab.press("0")
  seen
}

test "a link begins as its seed says, whatever else is in it, and so does Start over" {
  set_time_limit(480s)
  tab = Visit().tab
  fourth = beginning(tab)
  for rest in ["?seed=4&from=mail", "?from=mail&seed=4", "?seed=4#top", "?seed=4&seed=5"] {
    tab.visit("/{rest}")
    expect beginning(tab) == fourth
    start_over(tab)
    expect beginning(tab) == fourth
  }

  for rest in ["?reseed=4", "?seed=four"] {
    tab.visit("/{rest}")
    first = beginning(tab)
    start_over(tab)
    expect first != fourth and beginning(tab) != first
  }
}

test "at night the clouds are dark and the inns are lit, but habits can still be told apart" {
  set_time_limit(480s)
  var visit = Visit()
  visit.tab.click("Hurry")
  wait(34s)
  visit.tab.click("Walk")
  for _ in 0..2 {
    visit.twin.run(80_000)
    visit.twin.send_surprise_tour()
  }

  visit.twin.run(10_000)
  visit.watch(15s)
  expect visit.color_at(vec2(0, 30)).r < 100
  expect visit.hue_at(landscape.doorstep(:cirque) + vec2(0, -2.15)) is :yellow | :wood
  seen = visit.in_plain_sight()
  expect Set.of(seen.map(pose => pose.hiker.notebook.habit())).size == 2
  for pose in seen {
    expect visit.hue_at(pose.at + chest) == hue_of(pose.hiker.notebook.habit())
  }
}

test "with the whole map on a phone, a tap on a valley's R sends a tour and builds no bridge" {
  set_time_limit(480s)
  tab = Visit(width: 390, height: 700).tab
  tab.click("Show all")
  label = tour_button(:marmot, :right)
  button = tab.bounding_box(label)
  tab.point_at(label, button.width / 2, button.height / 2)
  tab.pointer_down()
  tab.pointer_up()
  expect tab.count(css(".bridge-button.built")) == 0
  expect tour_buttons_off(tab) == 2
}

test "with the whole map on a phone, a tap just above a valley's R sends one tour, and no more" {
  set_time_limit(480s)
  pointer = each(Pointer.all)
  var visit = Visit.of_whole_map(390)
  label = tour_button(:marmot, :right)
  above = middle_of(visit.tab.bounding_box(label)) - vec2(0, 8)
  drag(visit.tab, pointer, above, above + vec2(0, -30))
  expect tour_buttons_off(visit.tab) == 0

  visit.tab.click("Walk")
  for _ in 0..2 {
    tap(visit.tab, pointer, above)
    expect visit.tab.is_disabled(label) and tour_buttons_off(visit.tab) == 2
    expect visit.tab.count(css(".bridge-button.built")) == 0
    expect visit.tab.count(css(".notebook")) == 0
    if visit.twin.tours.is_empty() { visit.twin.send_tour(:marmot, :right) }
    visit.skip(1s)
  }

  visit.watch(2s)
  expect visit.hue_at(places[visit.twin.tours[0].landing()[5]].at + vec2(0, -11)) == :blue

  // A second tour would have left the valley with no room.
  visit.skip(10s)
  expect not visit.tab.is_disabled(label)
}

test "a pinch by a small button or a drag along its sign sends no tour, but a tap on the name does" {
  set_time_limit(480s)
  var visit = Visit.of_whole_map(390)
  left = middle_of(visit.tab.bounding_box(tour_button(:marmot, :left)))
  on_the_name = left + vec2(15, 0)
  drag(visit.tab, :mouse, on_the_name, on_the_name + vec2(12, 0))
  visit.tab.finger_down(css(".map"), F64(left.x), F64(left.y) - 8)
  visit.tab.finger_down(css(".map"), 200, 400, finger: 2)
  visit.tab.finger_move(css(".map"), 220, 410, finger: 2)
  visit.tab.finger_up(finger: 2)
  visit.tab.finger_up()
  expect tour_buttons_off(visit.tab) == 0
  expect not visit.tab.is_disabled("Show all")

  visit.tab.click("Show all")
  tap(visit.tab, :finger, on_the_name)
  visit.tab.click("Walk")
  visit.watch(4s)
  landing = trails.landings[Int(Valley.marmot)]
  expect visit.hue_at(places[landing[5]].at + vec2(0, -11)) == :red

  // A tap that's meant for a button that's off doesn't even close a notebook.
  visit.tab.press_in(css("canvas"), "enter")
  following = followed(visit.tab)
  tap(visit.tab, :finger, left - vec2(0, 8))
  expect following.size == 1 and followed(visit.tab) == following
}

// Does to the twin what the map's nth button does. Each valley's L and R come before the bridges.
fn press_in_twin(edit visit: Visit, index: Size) {
  if index < 2 * Valley.all.size {
    visit.twin.send_tour(Valley.all[index / 2], Side.all[index % 2])
  } else {
    visit.twin.toggle_bridge(index - 2 * Valley.all.size)
  }
}

fn expect_buttons_as_in_twin(visit: Visit) {
  labels = visit.tab.screen().split('[').list()
  expect labels.filter(label => label.contains("keeps left to")).map(l => l.contains("disabled"))
    == Valley.all.map(valley => not visit.twin.has_room_for_tour(valley))
  expect labels.filter(label => label.contains("bridge from")).map(l => l.starts_with("Close"))
    == visit.twin.bridges.map(bridge => bridge.is_wanted)
}

// L and R are 7.7, 15.9 and 16.1 pixels wide in these three windows.
test "a tap does one thing, and presses the nearest button in reach only while they're small" {
  set_time_limit(480s)
  (width, pointer) = each((390, Pointer.finger), (810, Pointer.mouse), (820, Pointer.finger))
  var visit = Visit.of_whole_map(width), whim = random.new(width), presses = 0, misses = 0
  middles = visit.tab.bounding_boxes(css(".pin button")).map(middle_of)
  pins = visit.tab.bounding_boxes(css(".pin"))
  panels = visit.tab.bounding_boxes(css(".panel"))

  // Anything that's within a pixel of a limit, or at the edge of a button, could go either way.
  (reach, doubt) = if width < 820 { (F32(22), F32(1)) } else { (F32(8.5), F32(3)) }
  for turn in 0..90 {
    // Some fall on a button, some level with it and so on a valley's name, and some all around.
    spread = [vec2(6, 6), vec2(30, 4), vec2(30, 30)][turn % 3]
    offset = spread * vec2(F32(2 * whim.float() - 1), F32(2 * whim.float() - 1))
    pixel = (middles[whim.below(middles.size)] + offset).map(floor)
    gaps = middles.map(middle => (middle - pixel).length())
    gap = gaps.min() else panic("there are buttons")
    if (gap - reach).abs() < doubt or gaps.count(other => other < gap + 1) > 1 { continue }
    if pixel.x >= F32(width) or panels.any(panel => is_inside(panel, pixel, 15)) { continue }

    tap(visit.tab, pointer, pixel)
    is_following = visit.tab.count(css(".notebook")) == 1
    if gap < reach {
      press_in_twin(edit visit, gaps.find(gap) else panic("it's one of them"))
      expect not is_following
      presses += 1
    } else if not pins.any(pin => is_inside(pin, pixel, 1)) {
      feet = visit.viewport.to_map(pixel) + vec2(0, 0.8)
      expect is_following == poses.of_crowd(visit.twin.crowd)
        .any(pose => (pose.at - feet).length() * visit.viewport.scale() < 36)
      misses += 1
    }

    expect_buttons_as_in_twin(visit)
    if is_following { visit.tab.click("Stop following") }
  }

  expect presses >= 5 and misses >= 5
}

// The buttons are round, so they're apart if their middles are farther apart than their two radii.
fn expect_buttons_apart(tab: BrowserTab, gate_buttons: Int) {
  discs = tab.bounding_boxes(css(".pin button")).map(box => (middle_of(box), F32(box.width / 2)))

  expect discs.size == 2 * Valley.all.size + trails.crossings.size + gate_buttons
  for index, (middle, radius) in discs {
    for (other, other_radius) in discs[..index] {
      expect (other - middle).length() >= radius + other_radius
    }
  }
}

fn expect_buttons_apart_at_any_size(tab: BrowserTab, gate_buttons: Int = 0) {
  sizes = [(320, 480), (390, 700), (390, 780), (667, 300), (1120, 760), (1366, 768), (2560, 1440)]
  for (width, height) in sizes {
    tab.resize(width, height)
    wait(250ms)
    tab.press_in(css("canvas"), "0")
    for _ in 0..3 {
      expect_buttons_apart(tab, gate_buttons)
      tab.press("+")
    }
  }
}

test "no button on the map covers another, whatever the window, the zoom and the bridges" {
  set_time_limit(480s)
  tab = Visit().tab
  expect_buttons_apart_at_any_size(tab)

  // A bridge's button moves aside once it stands, and is at its largest there when it's closed.
  buttons = every_crossing.map(bridge_button)
  for button in buttons { tab.press_in(button, "enter") }
  wait(3s)
  tab.press_in("Pause", "enter")
  expect_buttons_apart_at_any_size(tab, gate_buttons: 17)
  for button in buttons { tab.press_in(button, "enter") }
  expect tab.count(css(".bridge-button[aria-label^=Reopen]")) == trails.crossings.size
  expect_buttons_apart_at_any_size(tab)
}

const how_to_make_one =
  "To make a border, build a bridge between a valley that keeps left and one that keeps right."

fn border_cells(tab: BrowserTab) -> List<Text> { tab.texts(css(".borders li button > *")) }

test "a border is listed while it stands, and its fall is told after the valley's news" {
  set_time_limit(480s)
  (width, height) = each((1366, 768), (390, 780))
  var visit = Visit(width: width, height: height, seed: 17)
  if width == 390 { visit.tab.click(css(".borders summary")) }
  visit.run_to(150, is_hurrying: true)
  expect visit.tab.texts(css(".borders p")) == [how_to_make_one]
  visit.toggle_bridges([1])
  visit.run_to(153)
  names = "Larch Hollow and Grand Cirque"
  expect border_cells(visit.tab) == [names, "0:00", "0 crossings, 0 seconds lost", "holding"]
  expect visit.tab.texts(css(".borders p")) == ["Longest so far: {names}, 0:00"]

  pair = trails.crossings[1].pair()
  at_first = visit.twin.traffic.between(pair).fumbles
  visit.run_to(228)
  lost = 2 * (visit.twin.traffic.between(pair).fumbles - at_first)
  expect border_cells(visit.tab) == [names, "1:15", "18 crossings, {lost} seconds lost", "wavering"]
  words_on_chart = chart(visit.tab)
  if width > 390 {
    expect (words_on_chart[0], words_on_chart[3]) == ("divided", "left")
  }

  visit.run_to(258)

  // The newest is on top, and a phone shows one at a time.
  news: List<Text> = [
    "Larch Hollow has given way, and now keeps left. ×",
    "The border between Larch Hollow and Grand Cirque fell after 1:45. Both keep left. ×",
  ]
  at_once = if width == 390 { 1 } else { 2 }
  expect border_cells(visit.tab) == []
  for shown in news.chunks(at_once) {
    expect visit.tab.texts(css(".toast")).reversed() == shown
    expect visit.tab.bounding_boxes(css(".toast")).count(box => box.height > 0) == at_once
    visit.skip(5s)
  }

  expect visit.tab.count(css(".toast")) == 0
  expect visit.tab.texts(css(".borders p")) == ["Longest so far: {names}, 1:45", how_to_make_one]
}

fn expect_list_clear_of_controls(tab: BrowserTab, width: Int, height: Int) {
  list = tab.bounding_box(css(".borders"))
  expect list.x >= 0 and list.x + list.width <= F64(width)
  expect list.y >= 0 and list.y + list.height <= F64(height)
  for control in [css(".map button"), css(".panel:not(.borders)")] {
    for box in tab.bounding_boxes(control) { expect not box.overlaps(list) }
  }
}

test "a long list covers no control, and each of its rows brings that border into view" {
  set_time_limit(480s)
  (width, height) = each((1366, 768), (390, 780))
  var visit = Visit(width: width, height: height, seed: 19)
  visit.run_to(150, is_hurrying: true)
  visit.toggle_bridges(every_crossing)
  visit.run_to(153)
  visit.tab.click("Pause")
  visit.tab.press_in(css("canvas"), "0")
  expect_list_clear_of_controls(visit.tab, width, height)
  if width == 390 { visit.tab.click(css(".borders summary")) }
  others = if width == 390 {
    [(320, 568), (430, 930), (360, 640)]
  } else {
    [(667, 375), (768, 1024), (1120, 760)]
  }

  for (across, down) in others[..] + [(width, height)] {
    visit.tab.resize(across, down)
    wait(250ms)
    expect_list_clear_of_controls(visit.tab, across, down)
  }

  if width > 390 {
    visit.tab.press_in(css("canvas"), "enter")
    expect_list_clear_of_controls(visit.tab, width, height)
  }

  rows = visit.tab.texts(css(".borders li b"))
  expect rows.size == 9
  panels = visit.tab.bounding_boxes(css(".panel"))
  for row in rows {
    visit.tab.click(css(".borders li b", text: row))
    wait(500ms)
    buttons = visit.tab.bounding_boxes(css(".bridge-button"))
    for index, crossing in trails.crossings {
      if words.name_pair(crossing.pair()) != row { continue }
      pixel = middle_of(buttons[index])
      expect (pixel / visit.viewport.window - vec2(0.5, 0.5)).abs().max_abs_component() < 0.25
      expect not panels.any(panel => is_inside(panel, pixel, 20))
    }
  }
}

// The crossings where the picture has a flag in both colors.
fn flags_seen(visit: Visit) -> List<Size> {
  every_crossing.filter(index => {
    middle = flags.middle_of(trails.crossings[index])
    window = visit.viewport.window
    margin = window / 2 - (visit.viewport.to_window(middle) - window / 2).abs()
    if min(margin.x, margin.y) < 20 { return false }
    visit.hue_at(middle - vec2(0.5, 0)) == :red and visit.hue_at(middle + vec2(0.5, 0)) == :blue
  })
}

test "two bridges of a border have one row and two flags, and closing one takes only its flag" {
  set_time_limit(480s)
  var visit = Visit(seed: 17)
  visit.run_to(150, is_hurrying: true)
  visit.toggle_bridges([1, 13])
  visit.watch(2500ms)
  expect flags_seen(visit) == []
  visit.watch(1s)
  expect flags_seen(visit) == [1, 13] and visit.tab.count(css(".borders li")) == 1

  visit.toggle_bridges([1])
  visit.watch(3s)
  expect flags_seen(visit) == [13] and border_cells(visit.tab)[1] == "0:03"

  visit.toggle_bridges([13])
  visit.watch(3s)
  expect flags_seen(visit) == [] and border_cells(visit.tab) == []
  expect not visit.tab.has_text(css("body"), "fell after")
  expect visit.tab.is_visible("Longest so far: Larch Hollow and Grand Cirque, 0:06")
}

fn gate_lamps(visit: Visit, crossing: Size) -> List<Hue> {
  gates.lamps_of(trails.crossings[crossing]).map(lamp => visit.hue_at(lamp))
}

// Whether nobody stands in front of a lamp.
fn is_quiet(visit: Visit, crossing: Size) -> Bool {
  everyone = poses.of_crowd(visit.twin.crowd)
  gates.lamps_of(trails.crossings[crossing]).all(
    lamp => everyone.all(
      pose => (pose.at.x - lamp.x).abs() > 0.8 or not (-0.3 < pose.at.y - lamp.y < 2.8)
    )
  )
}

test "a gate shows at both ends, open and then shut, and goes when its bridge is closed" {
  set_time_limit(480s)
  var visit = Visit()
  name = "bridge from Grand Cirque to Cowbell Alp"
  visit.toggle_bridges([0])
  visit.skip(1750ms)
  expect visit.tab.count(css(".gate-button")) == 0
  visit.skip(250ms)
  visit.tab.click("Put up a gate on the {name}")
  visit.twin.toggle_gate(0)
  expect visit.tab.is_visible("Take away the gate on the {name}")

  for (is_shut, hue) in [(false, Hue.green), (true, Hue.yellow)] {
    loop {
      var ahead = Visit { ..visit }
      ahead.twin.run(250)
      gate = ahead.twin.bridges[0].gate else panic("it's up")
      if gate.is_shut(ahead.twin.crowd.now) == is_shut and is_quiet(ahead, 0) { break }
      visit.skip(250ms)
    }

    visit.watch(250ms)
    expect gate_lamps(visit, 0) == [hue, hue]
  }

  visit.toggle_bridges([0])
  expect visit.tab.count(css(".gate-button")) == 0
  visit.toggle_bridges([0])
  expect visit.tab.is_visible("Put up a gate on the {name}")
  visit.watch(250ms)
  expect not gate_lamps(visit, 0).has(:yellow)
}

test "putting up a gate puts off the surprise tour, and so does taking it away" {
  set_time_limit(480s)
  tab = Visit().tab
  tab.click("Hurry")
  tab.press_in(bridge_button(0), "enter")
  wait(7s)

  // The gate goes up at 50 s and is taken away at 100 s, so no tour has come at 85 s or at 135 s.
  for _ in 0..2 {
    wait(3s)
    tab.press_in(gate_button(0), "enter")
    wait(7s)
    expect tour_buttons_off(tab) == 0
  }

  wait(9s)
  expect tour_buttons_off(tab) == 2
}

test "on a phone, a tap that just misses a gate's button puts up that gate and does nothing else" {
  set_time_limit(480s)
  var visit = Visit.of_whole_map(390)
  visit.toggle_bridges(every_crossing)
  visit.run_to(2)
  visit.tab.click("Pause")
  middles = visit.tab.bounding_boxes(css(".pin button")).map(middle_of)
  for index, box in visit.tab.bounding_boxes(css(".gate-button")) {
    // Of eight taps round it, this is the one that's farthest from any other button.
    middle = middle_of(box)
    others = middles.filter(other => other != middle)
    miss = List
        .filled_by(8, k => middle + direction(F32(k) * 0.785) * 7)
        .max_by(at => others.map(other => (other - at).length()).min() else 0)
      else panic("there are eight")
    tap(visit.tab, Pointer.all[index % 2], miss)
    expect visit.tab.count(css(".gate-button.up")) == index + 1
    expect visit.tab.count(css(".gate-button.up[data-control=gate-{index}]")) == 1
  }

  expect visit.tab.count(css(".bridge-button.built")) == 17
  expect visit.tab.count(css(".tour-button:disabled, .notebook")) == 0
}

test "the keyboard alone can put up a gate and choose a border, and Start over clears both" {
  set_time_limit(480s)
  var visit = Visit(seed: 17)
  visit.run_to(150, is_hurrying: true)
  visit.toggle_bridges([1])
  visit.run_to(153)
  use_by_keys(visit.tab, "Put up a gate on the bridge from Larch Hollow to Grand Cirque")
  expect visit.tab.count(css(".gate-button.up")) == 1

  // The view would go back to a hiker if it were still following them.
  visit.tab.press_in(css("canvas"), "enter")
  tab_to(visit.tab, css(".borders li button"))
  visit.tab.press("enter")
  visit.viewport.frame(trails.crossings[1].pair().middle(), 40)
  visit.watch(2s)
  expect flags_seen(visit) == [1]

  use_by_keys(visit.tab, "Start over")
  visit.tab.click("Forget it all")
  expect visit.tab.count(css(".borders li, .gate-button")) == 0
  expect visit.tab.texts(css(".borders p")) == [how_to_make_one]
  visit.tab.press_in(bridge_button(1), "enter")
  visit.watch(2500ms)
  expect flags_seen(visit) == []
  expect visit.tab.count(css(".gate-button:not(.up)")) == 1
}

test "a balloon that has climbed has its basket in sight, clear of every sign and button" {
  set_time_limit(480s)
  var visit = Visit(width: 1366, height: 768, seed: 1)
  visit.toggle_bridges(every_crossing)
  visit.run_to(5, is_hurrying: true)
  pins = visit.tab.bounding_boxes(css(".pin"))
  scale = visit.viewport.scale()
  for valley in Valley.all {
    expect F32(pins[Int(valley)].width) < 2 * sign_reach.x * scale
    expect F32(pins[Int(valley)].height) < 2 * sign_reach.y * scale

    // With its landing full, a balloon can't unload until the last call.
    var tour = Tour(0, valley, :left), crowd = Crowd(trails.all_paths())
    for spot in tour.landing() { _ = crowd.arrive(:local, Notebook.blank(), spot) }
    for _ in 0..118 { tour.advance(100, edit crowd) }
    expect tour.stage == :unloading and tour.time_unloading > 8000
    for seconds in [F32(0.92), 2.77] {
      top_left = visit.viewport.to_window(Balloon.of(tour, seconds).basket - vec2(1.1, 1.32))
      (x, y) = (F64(top_left.x), F64(top_left.y))
      basket = BoundingBox { x, y, width: F64(2.2 * scale), height: F64(1.42 * scale) }
      expect not pins.any(pin => pin.overlaps(basket))
    }
  }
}

test "only a visitor's notebook can send a tour home, and only once the balloon is empty" {
  set_time_limit(480s)
  var visit = Visit(seed: 2)
  visit.send_tour_at(30, :ibex, :left)
  visit.skip(8s)
  visit.open_notebook_of(:guide(0))
  expect home_button(visit.tab) == (send_home, false)
  visit.skip(6s)
  expect home_button(visit.tab) == (send_home, true)

  visit.open_notebook_of(:local)
  expect visit.tab.count(css(".notebook button")) == 1 and not visit.tab.is_visible(send_home)
}

test "the keyboard alone can send a tour home, which closes the notebook and puts off the surprise" {
  set_time_limit(960s)
  var visit = Visit(seed: 2)
  visit.run_to(30, is_hurrying: true)
  use_by_keys(visit.tab, tour_button(:ibex, :left), key: "shift+tab")
  visit.run_to(60, is_hurrying: true)
  tab_to(visit.tab, css("canvas"), key: "shift+tab")
  for _ in 0..114 {
    visit.tab.press("enter")
    if visit.tab.has_text(css(".notebook"), "A tourist") { break }
  }

  use_by_keys(visit.tab, send_home)
  expect home_button(visit.tab) == ("Going home", false)
  wait(5s)
  expect visit.tab.count(css(".notebook")) == 0

  use_by_keys(visit.tab, "Hurry", key: "shift+tab")
  wait(14_750ms)
  expect tour_buttons_off(visit.tab) == 0
  wait(250ms)
  expect tour_buttons_off(visit.tab) == 2
}

test "while it's paused nobody goes home, though each of their notebooks says that they're going" {
  set_time_limit(480s)
  (pace, five_seconds) = each(("Walk", 5s), ("Hurry", 1s))
  var visit = Visit(seed: 2)
  visit.send_tour_at(30, :ibex, :left)
  visit.run_to(60, is_hurrying: true)
  visit.tab.click("Pause")
  visit.open_notebook_of(:tourist(0))
  visit.tab.click(send_home)
  wait(10s)
  expect home_button(visit.tab) == ("Going home", false)
  visit.open_notebook_of(:guide(0))
  expect home_button(visit.tab) == ("Going home", false)

  visit.tab.click(pace)
  wait(five_seconds)
  expect visit.tab.count(css(".notebook")) == 0
}

test "sending one of a valley's two groups home turns its L and R on, and the other group stays" {
  set_time_limit(480s)
  var visit = Visit(seed: 11)
  for (seconds, side) in [(30, Side.left), (45, Side.right)] {
    visit.run_to(seconds, is_hurrying: true)
    visit.tab.click(tour_button(:cirque, side))
    visit.twin.send_tour(:cirque, side)
  }

  visit.run_to(80, is_hurrying: true)
  visit.skip(4s)
  expect tour_buttons_off(visit.tab) == 2
  visit.open_notebook_of(:guide(0))
  visit.tab.click(send_home)
  visit.twin.send_home(0)
  visit.skip(5s)
  expect visit.tab.count(css(".tour-button:disabled, .notebook")) == 0
  visit.open_notebook_of(:guide(1))
  expect home_button(visit.tab) == (send_home, true)
}

test "a group that's sent home as it lands leaves puffs of cloud, which soon clear" {
  set_time_limit(480s)
  var visit = Visit(seed: 2)
  visit.send_tour_at(30, :ibex, :left)
  while not visit.twin.can_send_home(0) { visit.skip(250ms) }
  visit.open_notebook_of(:guide(0))
  visit.tab.click(send_home)
  visit.twin.send_home(0)
  visit.tab.press_in(css("canvas"), "0")
  visit.watch(250ms)
  seconds = F32(visit.twin.crowd.now) / 1000
  middles = visit.twin.puffs.map(puff => puffs.middle_of(puff, visit.twin.tours, seconds))
  expect middles.size >= 5 and middles.all(middle => is_white(visit, middle))

  visit.watch(4750ms)
  expect not middles.any(middle => is_white(visit, middle))
}

fn is_white(visit: Visit, place: Vec2) -> Bool {
  color = visit.color_at(place)
  color.r > 250 and color.g > 250 and color.b > 250
}

test "Start over forgets that a tour was sent home" {
  set_time_limit(480s)
  var visit = Visit(seed: 2)
  visit.send_tour_at(30, :ibex, :left)
  visit.run_to(60, is_hurrying: true)
  visit.open_notebook_of(:tourist(0))
  visit.tab.click(send_home)
  wait(1s)
  start_over(visit.tab)

  visit.twin = World(2)
  visit.send_tour_at(30, :ibex, :left)
  visit.run_to(70, is_hurrying: true)
  expect visit.twin.crowd.hikers().count(hiker => hiker.role != :local) == 10
  for role in [Role.guide(0), :tourist(0)] {
    visit.open_notebook_of(role)
    expect home_button(visit.tab) == (send_home, true)
  }
}

test "on a phone, the button that sends a tour home is in sight, covers nothing, and takes a tap" {
  set_time_limit(480s)
  var visit = Visit(width: 390, height: 780, seed: 2, has_touch_screen: true)
  visit.send_tour_at(30, :ibex, :left)
  visit.run_to(60, is_hurrying: true)
  visit.tab.click("Pause")
  visit.tab.click(css(".borders summary"))
  visit.open_notebook_of(:tourist(0))
  visit.tab.press_in(css("canvas"), "0")
  for (width, height) in [(667, 300), (844, 390), (932, 430), (932, 461), (390, 780)] {
    visit.tab.resize(width, height)
    wait(250ms)
    (button, card) = (visit.tab.bounding_box(send_home), visit.tab.bounding_box(css(".notebook")))
    expect button.x >= 0 and button.x + button.width <= F64(width)
    expect button.y >= 0 and button.y + button.height <= F64(height)
    if height == 461 {
      expect not visit.tab.bounding_box(css(".borders")).overlaps(card)
    }

    expect visit.tab.is_visible(css(".borders")) == (height == 461)
    if width > 390 {
      expect not visit.tab.bounding_box("Show all").overlaps(card)
      continue
    }

    others = visit.tab.bounding_boxes(css("button:not(.send-home), summary, .toast"))
    expect others.size > 30 and not others.any(other => other.overlaps(button))
    expect not visit.tab.bounding_boxes(css(".pin")).any(pin => pin.overlaps(card))
  }

  visit.tab.tap(send_home)
  expect home_button(visit.tab) == ("Going home", false)
}
