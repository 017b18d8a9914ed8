// Helps the page's tests to look at the picture. A visit runs a twin of the page's world, from the
// same seed, which tells a test where everything ought to be.
import shading { Vec2, vec2 }
import test_tabs { BrowserTab, TestColor, css, open_blank_tab, wait }
import ./life/world { World }
import ./page/viewport { Viewport }

const frame_time = 250ms

pub data Visit { tab: BrowserTab, twin: World, viewport: Viewport }

pub fn Visit.new(width: Int = 1120, height: Int = 760) -> Visit {
  tab = open_blank_tab()
  tab.add_gpu()
  tab.resize(width, height)
  tab.set_frame_rate(4)
  tab.set_gpu_drawing(false)
  tab.visit("/?seed=4")
  Visit { tab, twin: World(4), viewport: Viewport(vec2(F32(width), F32(height))) }
}

// Drawing is slow in a test, so only the last frame is drawn.
pub fn Visit.watch(edit self, time: Duration) {
  wait(time - frame_time)
  @tab.set_gpu_drawing(true)
  wait(frame_time)
  @tab.set_gpu_drawing(false)
  @twin.run(time.ms())
}

pub fn Visit.color_at(self, place: Vec2) -> TestColor {
  pixel = @viewport.to_window(place)
  @tab.color_at(css("canvas"), F64(pixel.x), F64(pixel.y))
}

pub type Hue = red | blue | yellow | green | wood | pale | dark | gray

pub fn Visit.hue_at(self, place: Vec2) -> Hue {
  TestColor { r, g, b, .. } = @color_at(place)
  if r > g + 70 and r > b + 70 { return :red }
  if b > r + 90 and b > g + 40 { return :blue }
  if r > 220 and g > b + 100 { return :yellow }
  if g > r + 8 and g > b + 8 { return :green }
  if r > 150 and r > g + 10 and g > b + 20 { return :wood }
  if r + g + b > 540 { :pale } else if r + g + b < 240 { :dark } else { :gray }
}
