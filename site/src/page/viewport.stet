// Which part of the map the window shows.
import shading { Camera2d, Vec2, vec2 }

// The valleys and their peaks all fit in a rectangle of this size.
const map_size = vec2(112, 76)
const map_center = vec2(-2, -0.5)

// `window` is in CSS pixels, and `center` is the place on the map that's in its middle.
pub data Viewport { window: Vec2, center: Vec2 = map_center }

// How many pixels a stride takes up.
pub fn Viewport.scale(self) -> F32 { min(@window.x / map_size.x, @window.y / map_size.y) }

pub fn Viewport.to_window(self, place: Vec2) -> Vec2 { (place - @center) * @scale() + @window / 2 }

pub fn Viewport.to_map(self, pixel: Vec2) -> Vec2 { (pixel - @window / 2) / @scale() + @center }

pub fn Viewport.camera(self) -> Camera2d {
  Camera2d { top_left: @to_map(Vec2.zero()), size: @window / @scale() }
}
