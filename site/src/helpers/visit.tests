// A visit is the page in a tab, beside a twin of its world that runs from the same seed. The twin
// tells a test where everything ought to be. Every helper that needs the twin is here.
import shading { Vec2, vec2 }
import test_tabs { BrowserTab, TestColor, css, open_blank_tab, wait }
import ../draw/flags
import ../draw/placement
import ../land/trails
import ../land/valley { Valley }
import ../life/poses { Pose }
import ../life/world { World }
import ../page/viewport { Viewport }
import ../page/words
import ../rules/hiker { Role }
import ../rules/notebook { Side }
import ./sights { Hue, bridge_button, color_of_pixel, followed, hue_of_pixel, tour_button }
import ./steps { tap }

const frame_time = 250ms

// Where a hiker's jacket is from their feet.
pub const chest = vec2(0, -0.8)

pub const every_crossing = List.filled_by(trails.crossings.size, index => Size(index))

// What the chart reads for seed 4, if nobody meddles.
pub const customs_after_a_minute: List<Text> = [
  "left", "right", "divided", "left", "right", "left", "right",
]

// `viewport` is what the window ought to show, so a test that moves the view has to move it too.
pub data Visit { tab: BrowserTab, twin: World, viewport: Viewport }

pub fn Visit.new(
  width: Int = 1120,
  height: Int = 760,
  seed: Int = 4,
  has_touch_screen: Bool = false,
) -> Visit {
  tab = open_blank_tab()
  tab.add_gpu()
  if has_touch_screen { tab.add_touch_screen() }
  tab.resize(width, height)
  tab.set_frame_rate(4)
  tab.set_gpu_drawing(false)
  tab.visit("/?seed={seed}")
  Visit { tab, twin: World(seed), viewport: Viewport(vec2(F32(width), F32(height))) }
}

// A touch screen that shows the whole map, with time paused.
pub fn Visit.of_whole_map(width: Int) -> Visit {
  var visit = Visit(width: width, height: 780, has_touch_screen: true)
  visit.tab.click("Pause")
  visit.tab.click("Show all")
  visit.viewport.magnify(0)
  visit
}

// ## Letting time pass

pub fn Visit.skip(edit self, time: Duration) {
  wait(time)
  @twin.run(time.ms())
}

// Drawing is slow in a test, so only the last frame is drawn.
pub fn Visit.watch(edit self, time: Duration) {
  @skip(time - frame_time)
  @tab.set_gpu_drawing(true)
  @skip(frame_time)
  @tab.set_gpu_drawing(false)
}

// Runs on to this second of the world's time, with no surprise tour. Hurrying takes fewer frames,
// but only walking takes each count exactly when it's due.
pub fn Visit.run_to(edit self, seconds: Int, is_hurrying: Bool = false) {
  (pace, speed) = if is_hurrying { ("Hurry", 5) } else { ("Walk", 1) }
  @tab.press_in(pace, "enter")
  while @twin.crowd.now < 1000 * seconds {
    @put_off_surprise()
    stretch = min(75_000, 1000 * seconds - @twin.crowd.now)
    wait(Duration.from_ms(stretch / speed))
    @twin.run(stretch)
  }

  @tab.press_in("Walk", "enter")
}

// The page sends a surprise tour 80 s after the viewer last meddled, and the twin doesn't. To build
// a bridge and close it in the same moment is meddling, and changes nothing else. Any unbuilt one
// would do. If this one is built, the test has to be over within 80 s of its own last meddling.
fn Visit.put_off_surprise(self) {
  spare = 11
  if @twin.bridges[spare].is_wanted { return }
  for _ in 0..2 { @tab.press_in(bridge_button(spare), "enter") }
}

// ## Doing the same to the page and its twin

pub fn Visit.toggle_bridges(edit self, crossings: [Size]) {
  for crossing in crossings {
    @tab.press_in(bridge_button(crossing), "enter")
    @twin.toggle_bridge(crossing)
  }
}

// Hurries on to this second of the world's time, and sends the tour then.
pub fn Visit.send_tour_at(edit self, seconds: Int, valley: Valley, side: Side) {
  @run_to(seconds, is_hurrying: true)
  @tab.press_in(tour_button(valley, side), "enter")
  @twin.send_tour(valley, side)
}

// ## Going by where the twin has things

// Everyone, where the picture has them. This is the tests' own model of that.
pub fn Visit.as_drawn(self) -> List<Pose> {
  var everyone = poses.of_crowd(@twin.crowd)
  for edit pose in everyone {
    placement.lift_if_landing(edit pose, @twin.tours, F32(@twin.crowd.now) / 1000)
  }

  everyone
}

pub fn Visit.pixel_of(self, pose: Pose) -> Vec2 { @viewport.to_window(pose.at + chest) }

// Shows the whole map, and clicks whoever has this role and is farthest from the panels.
pub fn Visit.open_notebook_of(edit self, role: Role) {
  if @tab.count(css(".notebook")) == 1 { @tab.click("Stop following") }
  @tab.press_in(css("canvas"), "0")
  @viewport.magnify(0)
  chosen = poses.of_crowd(@twin.crowd)
      .filter(pose => pose.hiker.role == role)
      .min_by(pose => pose.at.length())
    else panic("nobody has that role")
  tap(@tab, :mouse, @pixel_of(chosen))
  expect followed(@tab) == [words.name_of(chosen.hiker.id)]
}

pub fn Visit.hikers_near(self, at: Vec2) -> Int {
  poses.of_crowd(@twin.crowd).count(pose => (pose.at - at).length() < 3)
}

// The hikers whose jackets aren't hidden by anybody else, or by their own packs.
pub fn Visit.in_plain_sight(self) -> List<Pose> {
  poses.of_crowd(@twin.crowd).filter(pose => @hikers_near(pose.at) == 1 and pose.facing.y > -0.3)
}

pub fn Visit.color_at(self, place: Vec2) -> TestColor {
  color_of_pixel(@tab, @viewport.to_window(place))
}

pub fn Visit.hue_at(self, place: Vec2) -> Hue { hue_of_pixel(@tab, @viewport.to_window(place)) }

// The crossings where the picture has a flag in both colors.
pub fn Visit.flags_seen(self) -> List<Size> {
  every_crossing.filter(index => {
    middle = flags.middle_of(trails.crossings[index])
    window = @viewport.window
    margin = window / 2 - (@viewport.to_window(middle) - window / 2).abs()
    if min(margin.x, margin.y) < 20 { return false }
    @hue_at(middle - vec2(0.5, 0)) == :red and @hue_at(middle + vec2(0.5, 0)) == :blue
  })
}
