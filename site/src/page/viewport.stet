// Which part of the map the window shows.
import shading { Camera2d, Vec2, saturate, vec2 }
import extra/gestures { Motion }

// The valleys and their peaks all fit in a rectangle of this size. style.css has it too.
const map_size = vec2(112, 76)
const map_center = vec2(-2, -0.5)

// Scales are in pixels to a stride. A small window starts zoomed in, so that hikers can be made
// out.
const least_starting_scale: F32 = 8
const greatest_scale: F32 = 64

// Following a hiker zooms in this far.
pub const close_up_scale: F32 = 30

// No walkway is farther than this from the map's center.
const walkways_reach = vec2(53, 31)

// `window` is in CSS pixels, and `center` is the place on the map that's in its middle. At a `zoom`
// of 1, the whole map just fits.
pub type Viewport { pub readonly window: Vec2, center: Vec2 = map_center, zoom: F32 = 1 }

pub fn Viewport.new(window: Vec2) -> Viewport {
  var viewport = Viewport { window }
  viewport.magnify(least_starting_scale / viewport.scale())
  viewport
}

pub fn Viewport.scale(self) -> F32 { min(@window.x / map_size.x, @window.y / map_size.y) * @zoom }

pub fn Viewport.can_zoom_in(self) -> Bool { @scale() < greatest_scale - 0.1 }

pub fn Viewport.can_zoom_out(self) -> Bool { @zoom > 1 }

pub fn Viewport.to_window(self, place: Vec2) -> Vec2 { (place - @center) * @scale() + @window / 2 }

pub fn Viewport.to_map(self, pixel: Vec2) -> Vec2 { (pixel - @window / 2) / @scale() + @center }

pub fn Viewport.camera(self) -> Camera2d {
  Camera2d { top_left: @to_map(Vec2.zero()), size: @window / @scale() }
}

// A view of the whole map stays one, and a closer view keeps its scale.
pub fn Viewport.resize(edit self, window: Vec2) {
  scale = @scale()
  @window = window
  if @can_zoom_out() { @magnify(scale / @scale()) }
}

// Keeps what was under a drag, a pinch or the wheel still under it.
pub fn Viewport.follow(edit self, motion: Motion) {
  pixel = vec2(F32(motion.x), F32(motion.y))
  held = @to_map(pixel - vec2(F32(motion.dx), F32(motion.dy)))
  @magnify(F32(motion.scale))
  @look_at(@center + held - @to_map(pixel))
}

pub fn Viewport.magnify(edit self, factor: F32) {
  @zoom = max(1, @zoom * min(factor, greatest_scale / @scale()))
  @look_at(@center)
}

// Shows a square of this size, around this place.
pub fn Viewport.frame(edit self, place: Vec2, size: F32) {
  @magnify(min(@window.x, @window.y) / size / @scale())
  @look_at(place)
}

pub fn Viewport.drift_toward(edit self, place: Vec2, share: F32) {
  @look_at(@center.mix(place, share))
}

// The farther out the view is, the less it may stray from the middle, so the map can't be lost. A
// close-up can have any hiker in its middle, clear of the panels.
fn Viewport.look_at(edit self, place: Vec2) {
  whole_map_scale = @scale() / @zoom
  closeness = saturate((@scale() - whole_map_scale) / max(close_up_scale - whole_map_scale, 1))
  slack = (map_size * 0.55 * (1 - 1 / @zoom)).max(walkways_reach * closeness)
  @center = place.max(map_center - slack).min(map_center + slack)
}
