// Keeps a press to what the viewer could see when it began.
import browser
import shading { Vec2, vec2 }

const on_the_map = ".ground"

// `found` is what was at that pixel of the window when the pointer went down.
data Press { pixel: Vec2, found: Element?, is_on_map: Bool, is_alone: Bool }

var latest: Press? = none

// A browser makes a click of a finger only once it has lifted, and sends that to whatever is there
// by then. So this stops the click, and the change of focus before it, if that's something else.
// It also stops a click that began on the map, which has had its answer already.
pub fn stop_stray_clicks() {
  document.on_pointerdown(event => {
    pixel = vec2(F32(event.client_x), F32(event.client_y))
    is_on_map = event.target_element?.closest(on_the_map) is not none
    @latest = Press { pixel, found: thing_at(pixel), is_on_map, is_alone: event.is_primary }
  }, capture: true)

  document.on_mousedown(
    event => if @latest is some(press) and press.is_stale() { event.prevent_default() },
    capture: true,
  )
  document.on_click(event => {
    // A click that a key made has no count.
    if event.detail > 0
        and @latest.take() is some(press)
        and (press.is_on_map or press.is_stale()) {
      event.prevent_default()
      event.stop_propagation()
    }
  }, capture: true)
}

// Whether a second finger has come down, even on a panel, where the map doesn't hear of it.
pub fn is_pinch() -> Bool { @latest is some(press) and not press.is_alone }

fn Press.is_stale(self) -> Bool { thing_at(@pixel) != @found }

fn element_at(pixel: Vec2) -> Element? { document.element_from_point(F64(pixel.x), F64(pixel.y)) }

// A button is one thing, whatever it has inside it.
fn thing_at(pixel: Vec2) -> Element? {
  element = try element_at(pixel)
  element.closest("button, summary") else element
}

// Whether something on the map, which reaches this far each way from its middle, shows in the
// window and from behind the panels.
pub fn is_in_sight(middle: Vec2, reach: Vec2) -> Bool {
  [vec2(0, 0), vec2(-1, 0), vec2(1, 0), vec2(0, -1), vec2(0, 1)].any(
    way => element_at(middle + way * reach)?.closest(on_the_map) is not none
  )
}
