// A tap, from the press to the lift. It acts only on what the viewer could see when it began.
//
// On the map, `Ground` settles what a press is aimed at, and does that if it turns out to be a tap.
// On the panels the browser's own click does the work, unless `stop_stray_clicks` stops it.
import browser
import page
import shading { Vec2, vec2 }
import extra/gestures
import ../draw/placement
import ./camera
import ./game
import ./markers { Control }

// While L and R are narrower than this, a tap may miss a button's middle by `button_reach`. It may
// always miss a hiker's by `hiker_reach`. All three are in pixels.
const least_easy_width = 16.0
const button_reach: F32 = 22
const hiker_reach: F32 = 36

// Where a hiker's middle is from their feet, and how far their body goes from there, in strides.
const chest = vec2(0, -0.8)
const half_a_body = vec2(0.3, 0.8)

const on_the_map = ".ground"

// ## On the map

// To be aimed at no hiker is to stop following one.
type Aim = button(Control) | hiker(Int?) | nothing

// Takes every press on the canvas and on what's pinned to it. One that moves is a drag or a pinch.
pub view Ground(children: view()) {
  var pointers = gestures.Pointers()
  var aim = Aim.nothing

  fn handle_press(event: PointerEvent) {
    if event.button != 0 { return }
    @pointers.press(event)
    @aim = aim_of(event)
  }

  fn handle_lift(event: PointerEvent) {
    if not @pointers.lift(event) or is_pinch() { return }
    match @aim {
      :button(control) => control.press()
      :hiker(id) => camera.follow(id)
      :nothing => {}
    }
  }

  <div
    class="ground"
    role="presentation"
    on.pointerdown={handle_press(event)}
    on.pointermove={if @pointers.move(event) is some(motion) { camera.move_view(motion) }}
    on.pointerup={handle_lift(event)}
    on.pointercancel={@pointers.cancel(event)}
  >
    children()
  </div>
}

fn aim_of(event: PointerEvent) -> Aim {
  pixel = vec2(F32(event.client_x), F32(event.client_y))
  target = browser.event_of(event.handle)?.target_element else panic("a press is on an element")
  match button_for(target, pixel) {
    some(button) => if button.is_on() { :button(button) } else { :nothing }
    none => if target.matches("canvas") { :hiker(hiker_at(pixel)) } else { :nothing }
  }
}

// The button that a press on this element, at this pixel, is meant for. It may be one that's off.
fn button_for(target: Element, pixel: Vec2) -> Control? {
  controls = markers.controls_on_the_map()
  if target.closest("button") is some(button) {
    return controls.first_where(control => button.get_attribute("data-control") == control.id())
  }

  // One that's under the mouse, or has the focus, is wider than the rest.
  tours = controls.filter(control => control is :tour(_, _))
  if tours.all(control => disc_of(control).width >= least_easy_width) { return none }

  controls
    .map(control => (control, disc_of(control)))
    .filter(((_, disc)) => (disc.middle - pixel).length() <= button_reach)
    .filter(((_, disc)) => is_in_sight(disc.middle, vec2(1, 1) * F32(disc.width / 2)))
    .min_by(((_, disc)) => (disc.middle - pixel).length())
    .map(((control, _)) => control)
}

data Disc { middle: Vec2, width: F64 }

// Where a button is depends on the length of its valley's name, so this has to be measured.
fn disc_of(control: Control) -> Disc {
  box = page.rect("[data-control={control.id()}]")
    else panic("only buttons on the map are measured")
  Disc { middle: vec2(F32(box.x + box.width / 2), F32(box.y + box.height / 2)), width: box.width }
}

// Of the hikers who are in sight, finds the nearest to this pixel, or nobody if none is near.
fn hiker_at(pixel: Vec2) -> Int? {
  viewport = camera.viewport
  feet = viewport.to_map(pixel) - chest
  reach = max(1, hiker_reach / viewport.scale())
  placement.poses_as_drawn(game.world)
    .filter(pose => (pose.at - feet).length() < reach)
    .filter(
      pose => is_in_sight(viewport.to_window(pose.at + chest), half_a_body * viewport.scale())
    )
    .min_by(pose => (pose.at - feet).length())?.hiker.id
}

// Whether something on the map, which reaches this far each way from its middle, shows in the
// window and from behind the panels.
fn is_in_sight(middle: Vec2, reach: Vec2) -> Bool {
  [vec2(0, 0), vec2(-1, 0), vec2(1, 0), vec2(0, -1), vec2(0, 1)].any(
    way => element_at(middle + way * reach)?.closest(on_the_map) is not none
  )
}

// ## Anywhere on the page

// `found` is what was at that pixel of the window when the pointer went down. A press on a button
// that's off may not click, and nor may one on the map, which answers for itself.
data Press { pixel: Vec2, found: Element?, may_click: Bool, is_alone: Bool }

var latest: Press? = none

// A browser makes a click of a finger only once it has lifted, and sends that to whatever is there
// by then. So this stops the click, and the change of focus before it, if that's something else.
pub fn stop_stray_clicks() {
  document.on_pointerdown(event => note_press(event), capture: true)
  document.on_mousedown(event => stop_stray_focus(event), capture: true)
  document.on_click(event => stop_stray_click(event), capture: true)
}

fn note_press(event: browser.PointerEvent) {
  pixel = vec2(F32(event.client_x), F32(event.client_y))
  may_click = event.target_element?.closest("{on_the_map}, :disabled") is none
  @latest = Press { pixel, found: thing_at(pixel), may_click, is_alone: event.is_primary }
}

fn stop_stray_focus(event: MouseEvent) {
  if @latest is some(press) and press.is_stale() { event.prevent_default() }
}

fn stop_stray_click(event: MouseEvent) {
  // A click that a key made has no count.
  if event.detail == 0 { return }
  press = @latest.take() else return
  if press.may_click and not press.is_stale() { return }
  event.prevent_default()
  event.stop_propagation()
}

// Whether a second finger has come down, even on a panel, where the map doesn't hear of it.
fn is_pinch() -> Bool { @latest is some(press) and not press.is_alone }

fn Press.is_stale(self) -> Bool { thing_at(@pixel) != @found }

fn element_at(pixel: Vec2) -> Element? { document.element_from_point(F64(pixel.x), F64(pixel.y)) }

// A button is one thing, whatever it has inside it.
fn thing_at(pixel: Vec2) -> Element? {
  element = try element_at(pixel)
  element.closest("button, summary") else element
}
