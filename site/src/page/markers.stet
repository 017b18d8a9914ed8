// The controls that are pinned to places on the map.
import icons { Icon }
import math { pi }
import shading { Vec2, vec2 }
import ../land/trails { crossings, places }
import ../land/valley { Valley }
import ../rules/notebook { Side }
import ./game

// A pin shrinks with the map, however small that gets, or it would cover its neighbors.
view Pin(at: Vec2, children: view()) {
  live pixel = game.viewport.to_window(at)
  live size = min(game.viewport.scale() / 10, 1.15)

  <div
    class="pin"
    style.left="{F64(@pixel.x)}px"
    style.top="{F64(@pixel.y)}px"
    style.scale="{F64(@size)}"
  >
    children()
  </div>
}

pub view BridgeButton(index: Size) {
  live is_wanted = game.world.bridges[index].is_wanted
  live is_standing = game.world.bridges[index].work_done > 0
  live verb = if @is_wanted { "Close" } else if @is_standing { "Reopen" } else { "Build" }
  live label = "{@verb} the {name_of(index)}"

  <Pin at={button_place(index, @is_standing)}>
    <button
      class="plain bridge-button"
      class.built={@is_wanted}
      aria-label={@label}
      data-tip={@label}
      on.click={game.toggle_bridge(index)}
    >
      <Icon
        name={
          if @is_wanted { icons.x } else if @is_standing { icons.hourglass } else { icons.plus }
        }
      />
    </button>
  </Pin>
}

// Where two valleys have two crossings, the shorter one comes first.
fn name_of(index: Size) -> Text {
  (from, to) = (crossings[index].from, crossings[index].to)
  is_second = crossings[..index].any(other => other.from == from and other.to == to)
  "{if is_second { "long bridge" } else { "bridge" }} from {from.title} to {to.title}"
}

// Once there's a bridge, its button moves aside so as not to hide the hikers.
fn button_place(index: Size, is_standing: Bool) -> Vec2 {
  spots = crossings[index].spots
  middle = places[spots[spots.size / 2]].at
  aside = (places[spots[spots.size / 2 + 1]].at - middle).perpendicular() * 2.1
  if not is_standing { middle } else if aside.y > 0 { middle + aside } else { middle - aside }
}

// A valley's name, between the buttons that send it a tour.
pub view Signpost(valley: Valley) {
  <Pin at={valley.rim(-pi / 2) + vec2(sign_shift(valley), -4.8)}>
    <div class="signpost">
      <TourButton valley={valley} side={:left}/>
      <span>{valley.title}</span>
      <TourButton valley={valley} side={:right}/>
    </div>
  </Pin>
}

// A sign hangs on its valley's peak, but two of them have to make way for a bridge.
table sign_shift(valley: Valley) -> F32 {
  :echo    => 4.5
  :cowbell => -2
  else     => 0
}

view TourButton(valley: Valley, side: Side) {
  label = "Send a tour that keeps {side.name} to {valley.title}"

  <button
    class="plain tour-button side-{side.name}"
    aria-label={label}
    data-tip={label}
    disabled={not game.world.has_room_for_tour(valley)}
    on.click={game.send_tour(valley, side)}
  >
    if side == :left { "L" } else { "R" }
  </button>
}
