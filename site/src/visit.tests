// Helps the page's tests to look at the picture. A visit runs a twin of the page's world, from the
// same seed, which tells a test where everything ought to be.
import shading { Vec2, vec2 }
import test_tabs { BrowserTab, TestColor, css, open_blank_tab, wait }
import ./land/trails { crossings, places }
import ./life/world { World }
import ./page/viewport { Viewport }

const frame_time = 250ms

pub data Visit { tab: BrowserTab, twin: World, viewport: Viewport }

pub fn Visit.new(
  width: Int = 1120,
  height: Int = 760,
  seed: Int = 4,
  has_touch_screen: Bool = false,
) -> Visit {
  tab = open_blank_tab()
  tab.add_gpu()
  if has_touch_screen { tab.add_touch_screen() }
  tab.resize(width, height)
  tab.set_frame_rate(4)
  tab.set_gpu_drawing(false)
  tab.visit("/?seed={seed}")
  Visit { tab, twin: World(seed), viewport: Viewport(vec2(F32(width), F32(height))) }
}

pub fn Visit.skip(edit self, time: Duration) {
  wait(time)
  @twin.run(time.ms())
}

// Drawing is slow in a test, so only the last frame is drawn.
pub fn Visit.watch(edit self, time: Duration) {
  @skip(time - frame_time)
  @tab.set_gpu_drawing(true)
  @skip(frame_time)
  @tab.set_gpu_drawing(false)
}

pub fn Visit.click_at(self, place: Vec2) {
  pixel = @viewport.to_window(place)
  @tab.point_at(css("canvas"), F64(pixel.x), F64(pixel.y))
  @tab.pointer_down()
  @tab.pointer_up()
}

// Works out what the window shows from where it has the buttons of the first and last crossings.
pub fn Visit.find_viewport(edit self) {
  pixels = @tab.bounding_boxes(css(".bridge-button"))
    .map(box => vec2(F32(box.x + box.width / 2), F32(box.y + box.height / 2)))
  middles = crossings.map(crossing => places[crossing.spots[crossing.spots.size / 2]].at)
  last = crossings.size - 1
  scale = (pixels[last] - pixels[0]).length() / (middles[last] - middles[0]).length()
  @viewport.magnify(scale / @viewport.scale())
  @viewport.drift_toward(middles[0] + (@viewport.window / 2 - pixels[0]) / scale, 1)
}

pub fn Visit.color_at(self, place: Vec2) -> TestColor {
  pixel = @viewport.to_window(place)
  @tab.color_at(css("canvas"), F64(pixel.x), F64(pixel.y))
}

pub type Hue = red | blue | yellow | green | wood | pale | dark | gray

pub fn Visit.hue_at(self, place: Vec2) -> Hue {
  TestColor { r, g, b, .. } = @color_at(place)
  if r > g + 70 and r > b + 70 { return :red }
  if b > r + 90 and b > g + 40 { return :blue }
  if r > 220 and g > b + 100 { return :yellow }
  if g > r + 8 and g > b + 8 { return :green }
  if r > 150 and r > g + 10 and g > b + 20 { return :wood }
  if r + g + b > 540 { :pale } else if r + g + b < 240 { :dark } else { :gray }
}
