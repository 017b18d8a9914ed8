// The controls that are pinned to places on the map.
import icons { Icon }
import shading { Vec2 }
import ../land/trails { crossings }
import ../land/valley { Valley }
import ../rules/notebook { Side }
import ./camera
import ./game

// What a button on the map does, whether a pointer or a key presses it.
pub type Control = tour(Valley, Side) | bridge(Size) | gate(Size)

pub fn Control.id(self) -> Text {
  match self {
    :tour(valley, side) => "tour-{valley.name}-{side.name}"
    :bridge(index) => "bridge-{index}"
    :gate(index) => "gate-{index}"
  }
}

pub fn Control.is_on(self) -> Bool {
  if self is :tour(valley, _) { game.world.has_room_for_tour(valley) } else { true }
}

pub fn Control.press(self) {
  match self {
    :tour(valley, side) => game.send_tour(valley, side)
    :bridge(index) => game.toggle_bridge(index)
    :gate(index) => game.toggle_gate(index)
  }
}

// A gate's button is only there while its bridge is open.
pub fn controls_on_the_map() -> List<Control> {
  tours = Valley.all.flat_map(valley => Side.all.map(side => Control.tour(valley, side)))
  bridges = List.filled_by(crossings.size, index => Control.bridge(index))
  gates = List
    .filled_by(crossings.size, index => Size(index))
    .filter(index => game.world.bridges[index].is_open())
    .map(index => Control.gate(index))
  tours + bridges + gates
}

// taps.stet answers a pointer's press, so this gets only the clicks that keys make.
view MapButton(control: Control, label: Str, children: view(), ...button) {
  <button
    aria-label={label}
    data-tip={label}
    data-control={control.id()}
    disabled={not control.is_on()}
    on.click={control.press()}
    ...
  >
    children()
  </button>
}

// A pin shrinks with the map, however small that gets, or it would cover its neighbors.
view Pin(at: Vec2, children: view()) {
  live pixel = camera.viewport.to_window(at)
  live size = min(camera.viewport.scale() / 10, 1.15)

  <div
    class="pin"
    style.left="{F64(@pixel.x)}px"
    style.top="{F64(@pixel.y)}px"
    style.scale="{F64(@size)}"
  >
    children()
  </div>
}

pub view BridgeButton(index: Size) {
  live is_wanted = game.world.bridges[index].is_wanted
  live is_standing = game.world.bridges[index].work_done > 0
  live verb = if @is_wanted { "Close" } else if @is_standing { "Reopen" } else { "Build" }
  live label = "{@verb} the {name_of(index)}"

  <Pin at={button_place(index, @is_standing)}>
    <MapButton
      control={:bridge(index)}
      label={@label}
      class="plain bridge-button"
      class.built={@is_wanted}
    >
      <Icon
        name={
          if @is_wanted { icons.x } else if @is_standing { icons.hourglass } else { icons.plus }
        }
      />
    </MapButton>
  </Pin>
}

// It's a little farther along than the bridge's own button, and on the same side.
pub view GateButton(index: Size) {
  live is_open = game.world.bridges[index].is_open()
  live is_up = game.world.bridges[index].gate is not none
  live verb = if @is_up { "Take away the gate" } else { "Put up a gate" }
  live label = "{@verb} on the {name_of(index)}"

  (place, aside) = crossings[index].beside(3)

  if @is_open {
    <Pin at={place + aside * 2.1}>
      <MapButton control={:gate(index)} label={@label} class="plain gate-button" class.up={@is_up}>
        <Icon name={icons.fence}/>
      </MapButton>
    </Pin>
  }
}

// Where two valleys have two crossings, the shorter one comes first.
fn name_of(index: Size) -> Text {
  (from, to) = (crossings[index].from, crossings[index].to)
  is_second = crossings[..index].any(other => other.from == from and other.to == to)
  "{if is_second { "long bridge" } else { "bridge" }} from {from.title} to {to.title}"
}

// Once there's a bridge, its button moves aside so as not to hide the hikers.
fn button_place(index: Size, is_standing: Bool) -> Vec2 {
  (middle, aside) = crossings[index].beside(0)
  if is_standing { middle + aside * 2.1 } else { middle }
}

// A valley's name, between the buttons that send it a tour.
pub view Signpost(valley: Valley) {
  <Pin at={valley.sign_place()}>
    <div class="signpost">
      <TourButton valley={valley} side={:left}/>
      <span>{valley.title}</span>
      <TourButton valley={valley} side={:right}/>
    </div>
  </Pin>
}

view TourButton(valley: Valley, side: Side) {
  label = "Send a tour that keeps {side.name} to {valley.title}"

  <MapButton control={:tour(valley, side)} label={label} class="plain tour-button side-{side.name}">
    if side == :left { "L" } else { "R" }
  </MapButton>
}
