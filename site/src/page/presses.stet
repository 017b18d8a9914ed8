// Keeps a press to what the viewer could see when it began.
import browser
import shading { Vec2, vec2 }
import ../draw/placement
import ./camera
import ./game

const on_the_map = ".ground"

// How far from a hiker a tap may land, in pixels.
const tap_reach: F32 = 36

// Where a hiker's middle is from their feet, and how far they reach from there, in strides.
const chest = vec2(0, -0.8)
const body_reach = vec2(0.3, 0.8)

// `found` is what was at that pixel of the window when the pointer went down. A press on a button
// that's off may not click, and nor may one on the map, which answers for itself.
data Press { pixel: Vec2, found: Element?, may_click: Bool, is_alone: Bool }

var latest: Press? = none

// A browser makes a click of a finger only once it has lifted, and sends that to whatever is there
// by then. So this stops the click, and the change of focus before it, if that's something else.
pub fn stop_stray_clicks() {
  document.on_pointerdown(event => note_press(event), capture: true)
  document.on_mousedown(event => stop_stray_focus(event), capture: true)
  document.on_click(event => stop_stray_click(event), capture: true)
}

fn note_press(event: browser.PointerEvent) {
  pixel = vec2(F32(event.client_x), F32(event.client_y))
  may_click = event.target_element?.closest("{on_the_map}, :disabled") is none
  @latest = Press { pixel, found: thing_at(pixel), may_click, is_alone: event.is_primary }
}

fn stop_stray_focus(event: MouseEvent) {
  if @latest is some(press) and press.is_stale() { event.prevent_default() }
}

fn stop_stray_click(event: MouseEvent) {
  // A click that a key made has no count.
  if event.detail == 0 { return }
  press = @latest.take() else return
  if press.may_click and not press.is_stale() { return }
  event.prevent_default()
  event.stop_propagation()
}

// Whether a second finger has come down, even on a panel, where the map doesn't hear of it.
pub fn is_pinch() -> Bool { @latest is some(press) and not press.is_alone }

fn Press.is_stale(self) -> Bool { thing_at(@pixel) != @found }

fn element_at(pixel: Vec2) -> Element? { document.element_from_point(F64(pixel.x), F64(pixel.y)) }

// A button is one thing, whatever it has inside it.
fn thing_at(pixel: Vec2) -> Element? {
  element = try element_at(pixel)
  element.closest("button, summary") else element
}

// Whether something on the map, which reaches this far each way from its middle, shows in the
// window and from behind the panels.
pub fn is_in_sight(middle: Vec2, reach: Vec2) -> Bool {
  [vec2(0, 0), vec2(-1, 0), vec2(1, 0), vec2(0, -1), vec2(0, 1)].any(
    way => element_at(middle + way * reach)?.closest(on_the_map) is not none
  )
}

// Of the hikers who are in sight, finds the nearest to this pixel, or nobody if none is near.
pub fn hiker_at(pixel: Vec2) -> Int? {
  viewport = camera.viewport
  feet = viewport.to_map(pixel) - chest
  reach = max(1, tap_reach / viewport.scale())
  placement.poses_as_drawn(game.world)
    .filter(pose => (pose.at - feet).length() < reach)
    .filter(pose => is_in_sight(viewport.to_window(pose.at + chest), body_reach * viewport.scale()))
    .min_by(pose => (pose.at - feet).length())?.hiker.id
}
