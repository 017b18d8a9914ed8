// The lanterns along the walkways and the windows of the inns, which are lit at dusk.
import gpu
import graphics { RenderPass }
import shading { Quad, Vec2, sin, smoothstep, srgb, vec2 }
import ../land/trails { places }
import ../land/valley { Valley }
import ../scenery/landscape
import ../scenery/props
import ./strokes { Stroke, line }
import ./walkways { timber }

const flame = srgb(0xffc060)
const post_height = vec2(0, -1.7)

// `reach` is how far its light spreads.
pub data Lamp { at: Vec2, reach: F32 }

pub fn all() -> List<Lamp> {
  lanterns = post_feet().map(foot => Lamp { at: foot + post_height, reach: 3.6 })
  windows =
    Valley.all.flat_map(valley => props.windows.map(window => landscape.doorstep(valley) + window))
  lanterns + windows.map(at => Lamp { at, reach: 2 })
}

pub fn posts() -> List<Stroke> {
  post_feet().flat_map(foot => {
    top = foot + post_height
    [line(foot, top, 0.06, timber), line(top, top + vec2(0, 0.1), 0.15, srgb(0xf3dfae)).outlined()]
  })
}

// The posts stand on the meadow's side of the rim, wherever no other path leaves it.
fn post_feet() -> List<Vec2> {
  feet =
    trails.ledges.filter(ledge => ledge.spot % 8 == 0).map(ledge => ledge.at - ledge.outward * 1.05)
  feet.filter(foot => places.all(place => (place.at - foot).length() > 1))
}

pub fn draw_glow(edit pass: RenderPass, lamps: gpu.Buffer<Lamp>, darkness: F32, seconds: F32) {
  pass.draw_quads(
    lamps,
    :add,
    lamp => Quad.square(lamp.at, lamp.reach * darkness),
    (pixel, lamp) => {
      distance = (pixel.position_2d() - lamp.at).length()
      flicker = 1 + 0.1 * sin(seconds * 7 + lamp.at.x * 5)
      halo = smoothstep(0.5, 0, (pixel.uv - 0.5).length()).powi(3) * 0.22 * flicker
      flame.with_alpha((halo + smoothstep(0.36, 0.16, distance)) * darkness)
    },
  )
}
