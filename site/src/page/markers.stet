// The controls that are pinned to places on the map.
import browser
import icons { Icon }
import page
import shading { Vec2, vec2 }
import ../land/trails { crossings, places }
import ../land/valley { Valley }
import ../rules/notebook { Side }
import ./camera
import ./game
import ./presses

// While L and R are narrower than this, a tap may miss a button's middle by `reach`. Both are in
// pixels.
const least_easy_width = 16.0
const reach: F32 = 22

pub type Control = tour(Valley, Side) | bridge(Size) | gate(Size)

fn Control.id(self) -> Text {
  match self {
    :tour(valley, side) => "tour-{valley.name}-{side.name}"
    :bridge(index) => "bridge-{index}"
    :gate(index) => "gate-{index}"
  }
}

// Where a button is depends on the length of its valley's name, so this has to be measured.
fn Control.box(self) -> page.Rect {
  page.rect("[data-control={@id()}]") else panic("only buttons on the map are measured")
}

fn Control.middle(self) -> Vec2 {
  box = @box()
  vec2(F32(box.x + box.width / 2), F32(box.y + box.height / 2))
}

fn Control.is_in_sight(self) -> Bool {
  presses.is_in_sight(@middle(), vec2(1, 1) * F32(@box().width / 2))
}

pub fn Control.is_on(self) -> Bool {
  if self is :tour(valley, _) { game.world.has_room_for_tour(valley) } else { true }
}

pub fn Control.press(self) {
  match self {
    :tour(valley, side) => game.send_tour(valley, side)
    :bridge(index) => game.toggle_bridge(index)
    :gate(index) => game.toggle_gate(index)
  }
}

// The button that a press on this element, at this pixel, is meant for. It may be one that's off.
pub fn button_for(target: Element, pixel: Vec2) -> Control? {
  tours = Valley.all.flat_map(valley => Side.all.map(side => Control.tour(valley, side)))
  bridges = List.filled_by(crossings.size, index => Control.bridge(index))
  gates = List
    .filled_by(crossings.size, index => Size(index))
    .filter(index => game.world.bridges[index].is_open())
    .map(index => Control.gate(index))
  controls = tours + bridges + gates
  if target.closest("button") is some(button) {
    return controls.first_where(control => button.get_attribute("data-control") == control.id())
  }

  // One that's under the mouse, or has the focus, is wider than the rest.
  if tours.all(control => control.box().width >= least_easy_width) { return none }

  controls
    .filter(control => (control.middle() - pixel).length() <= reach and control.is_in_sight())
    .min_by(control => (control.middle() - pixel).length())
}

// A pin shrinks with the map, however small that gets, or it would cover its neighbors. The map
// answers a pointer's press on it, so its buttons get only the clicks that keys make.
view Pin(at: Vec2, children: view()) {
  live pixel = camera.viewport.to_window(at)
  live size = min(camera.viewport.scale() / 10, 1.15)

  <div
    class="pin"
    style.left="{F64(@pixel.x)}px"
    style.top="{F64(@pixel.y)}px"
    style.scale="{F64(@size)}"
  >
    children()
  </div>
}

pub view BridgeButton(index: Size) {
  live is_wanted = game.world.bridges[index].is_wanted
  live is_standing = game.world.bridges[index].work_done > 0
  live verb = if @is_wanted { "Close" } else if @is_standing { "Reopen" } else { "Build" }
  live label = "{@verb} the {name_of(index)}"

  <Pin at={button_place(index, @is_standing)}>
    <button
      class="plain bridge-button"
      class.built={@is_wanted}
      aria-label={@label}
      data-tip={@label}
      data-control={Control.bridge(index).id()}
      on.click={game.toggle_bridge(index)}
    >
      <Icon
        name={
          if @is_wanted { icons.x } else if @is_standing { icons.hourglass } else { icons.plus }
        }
      />
    </button>
  </Pin>
}

// It's a little farther along than the bridge's own button, and on the same side.
pub view GateButton(index: Size) {
  live is_open = game.world.bridges[index].is_open()
  live is_up = game.world.bridges[index].gate is not none
  live verb = if @is_up { "Take away the gate" } else { "Put up a gate" }
  live label = "{@verb} on the {name_of(index)}"

  (place, aside) = crossings[index].beside(3)

  if @is_open {
    <Pin at={place + aside * 2.1}>
      <button
        class="plain gate-button"
        class.up={@is_up}
        aria-label={@label}
        data-tip={@label}
        data-control={Control.gate(index).id()}
        on.click={game.toggle_gate(index)}
      >
        <Icon name={icons.fence}/>
      </button>
    </Pin>
  }
}

// Where two valleys have two crossings, the shorter one comes first.
fn name_of(index: Size) -> Text {
  (from, to) = (crossings[index].from, crossings[index].to)
  is_second = crossings[..index].any(other => other.from == from and other.to == to)
  "{if is_second { "long bridge" } else { "bridge" }} from {from.title} to {to.title}"
}

// Once there's a bridge, its button moves aside so as not to hide the hikers.
fn button_place(index: Size, is_standing: Bool) -> Vec2 {
  (middle, aside) = crossings[index].beside(0)
  if is_standing { middle + aside * 2.1 } else { middle }
}

// A valley's name, between the buttons that send it a tour.
pub view Signpost(valley: Valley) {
  <Pin at={valley.sign_place()}>
    <div class="signpost">
      <TourButton valley={valley} side={:left}/>
      <span>{valley.title}</span>
      <TourButton valley={valley} side={:right}/>
    </div>
  </Pin>
}

view TourButton(valley: Valley, side: Side) {
  label = "Send a tour that keeps {side.name} to {valley.title}"

  <button
    class="plain tour-button side-{side.name}"
    aria-label={label}
    data-tip={label}
    disabled={not game.world.has_room_for_tour(valley)}
    data-control={Control.tour(valley, side).id()}
    on.click={game.send_tour(valley, side)}
  >
    if side == :left { "L" } else { "R" }
  </button>
}
