// The things that a valley is made of. Each stands at a `foot`, which is level with the walkways.
import math { tau }
import random { Rng }
import shading { Rgb, Vec2, direction, srgb, vec2 }
import ../draw/facets { Corner, polygon }
import ./lathe { Surface, between, cloud_level, ring, slant, turn }

const grass = srgb(0x86ab62)
const stone = srgb(0xa39690)
const granite = srgb(0x9d98a6)
pub const pine_green = srgb(0x3f7a56)

pub data Prop { foot: Vec2, corners: List<Corner> }

// Nearer props are drawn over farther ones.
pub fn far_to_near(props: [Prop]) -> List<Corner> {
  props.sorted_by(prop => prop.foot.y).flat_map(prop => prop.corners)
}

// A pillar of rock with grass on top.
pub fn crag(foot: Vec2, radius: F32, bottom: F32, top: F32, edit rng: Rng) -> Prop {
  rings = [
    ring(radius * 1.1, bottom),
    ring(
      radius * between(0.9, 1.1, edit rng),
      bottom + (top - bottom) * between(0.4, 0.7, edit rng),
    ),
    ring(radius * 0.9, top),
    ring(0, top + radius * 0.15),
  ]
  surface = Surface { steep: stone * between(0.8, 1.1, edit rng), flat: grass, roughness: 1 }
  Prop { foot, corners: turn(foot, rings, 7, surface, edit rng) }
}

pub fn peak(foot: Vec2, height: F32, edit rng: Rng) -> Prop {
  rise = height - cloud_level + 1.5
  rings = [F32(1), 0.75, 0.55, 0.4, 0.27, 0.17, 0.08, 0].map(share => {
    ring(rise * 0.5 * share.pow(0.85), height - rise * share)
  })

  surface = Surface { steep: granite, flat: granite, snow_line: 2 + height * 0.35, roughness: 0.7 }
  Prop { foot, corners: turn(foot, rings, 13, surface, edit rng) }
}

pub fn pine(foot: Vec2, base: F32, height: F32, edit rng: Rng, needles: Rgb = pine_green) -> Prop {
  color = needles * between(0.75, 1.25, edit rng)
  corners = [F32(0.05), 0.3, 0.55].flat_map(share => {
    rings = [
      ring(height * (0.32 - share * 0.27), base + height * share),
      ring(0, base + height * (share + 0.45)),
    ]
    turn(foot, rings, 6, Surface { steep: color, flat: color }, edit rng)
  })

  Prop { foot, corners }
}

// A rough circle that lies on the ground.
pub fn patch(center: Vec2, radius: F32, color: Rgb, edit rng: Rng) -> List<Corner> {
  sides = if radius < 0.5 { 4 } else { 14 }
  outline = List.filled_by(sides, k => {
    center
      + direction(tau * F32(k) / F32(sides)) * vec2(1, slant) * radius
        * between(0.92, 1.08, edit rng)
  })

  polygon(outline, color)
}

// Where an inn's windows and the top of its chimney are, from the middle of its doorstep.
pub const windows = [vec2(-1.05, -0.95), vec2(1.05, -0.95), vec2(0, -2.15)]
pub const chimney = vec2(1, -3.9)

// A chalet, seen from its gable end.
pub fn inn(foot: Vec2) -> Prop {
  (roof, plaster, boards) = (srgb(0x6d5560), srgb(0xf3e8d2), srgb(0x9a6b45))
  var corners = List<Corner>()
  for side in [F32(-1), 1] {
    corners += half(foot, side, [(0, 0), (1.65, 0), (1.65, 1.6), (0, 1.6)], plaster)
    corners += half(foot, side, [(0, 1.55), (1.8, 1.55), (0, 3.1)], boards)
    corners += half(foot, side, [(0, 0), (0.42, 0), (0.42, 1.15), (0, 1.35)], boards * 0.25)
    corners += half(foot, side, [(0, 2.9), (2.15, 1.25), (2.15, 1.5), (0, 3.15)], roof * 0.3)
    corners += half(
      foot,
      side,
      [(0, 3.15), (2.15, 1.5), (2.15, 2.7), (0, 4.3)],
      roof * (1.1 - side * 0.45),
    )
  }

  for window in windows {
    corners += box(foot + window, vec2(0.26, 0.26), srgb(0x47506e))
  }

  corners += box(foot + chimney + vec2(0, 0.45), vec2(0.22, 0.45), stone)
  Prop { foot, corners }
}

fn box(center: Vec2, half_size: Vec2, color: Rgb) -> List<Corner> {
  square = [vec2(-1, -1), vec2(1, -1), vec2(1, 1), vec2(-1, 1)]
  polygon(square.map(corner => center + corner * half_size), color)
}

// One side of a symmetrical shape, whose points are given as a distance out and a height.
fn half(foot: Vec2, side: F32, outline: [(F32, F32)], color: Rgb) -> List<Corner> {
  polygon(outline.map(((out, height)) => foot + vec2(out * side, -height)), color)
}
