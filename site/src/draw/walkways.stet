// The planks that hikers walk on, and the timbers that hold them up.
import gpu
import graphics { RenderPass }
import shading { Quad, Rgb, Rgba, Vec2, mix, noise, random, smoothstep, srgb, vec2 }
import ../land/trails { places }
import ../life/stains { Stain }
import ../rules/hiker { Spot }
import ./strokes { Stroke, line }

pub const half_width: F32 = 0.8
pub const timber = srgb(0x5d4336)
const bare_wood = srgb(0xdcc39a)
const planks_per_stride = 2

// Paint is paler than the hikers' jackets, so that they stand out against it.
const left_paint = srgb(0xff9c6e)
const right_paint = srgb(0x72b6fc)

// A plank lies `share` of the way from one spot to another. `along` is the walkway's direction.
pub data Plank { from: u32, to: u32, share: F32, center: Vec2, along: Vec2, seed: F32 }

// Each pair of neighboring spots in the valleys, once.
fn valley_links() -> List<(Spot, Spot)> {
  var links = List<(Spot, Spot)>()
  for spot, place in places {
    for neighbor in place.neighbors {
      is_in_valley = place.ground is :valley(_) and places[neighbor].ground == place.ground
      if is_in_valley and spot < neighbor { links.push((spot, neighbor)) }
    }
  }

  links
}

// The rims come last, so that they cover the ends of the paths that join them.
pub fn valley_planks() -> List<Plank> {
  valley_links().reversed().flat_map(((from, to)) => planks_between(from, to))
}

pub fn planks_between(from: Spot, to: Spot) -> List<Plank> {
  (leaving, arriving) = (heading(from, to), -heading(to, from))
  List.filled_by(planks_per_stride, k => {
    share = (F32(k) + 0.5) / planks_per_stride
    seed = random((from * 31 + to) * planks_per_stride + k)
    along = leaving.mix(arriving, share).normalize_or_zero()
    center = places[from].at.mix(places[to].at, share) + along.perpendicular() * (seed - 0.5) * 0.14
    Plank { from: u32(from), to: u32(to), share, center, along, seed }
  })
}

// The direction in which the walkway runs through a spot, so that planks fan out around a bend.
fn heading(spot: Spot, toward: Spot) -> Vec2 {
  behind = match places[spot].neighbors {
    [one, other] => if one == toward { other } else { one }
    else => spot
  }

  (places[toward].at - places[behind].at).normalize_or_zero()
}

// What lies under the planks: struts that lean on the cliff, and the dark edge of the deck.
pub fn supports() -> List<Stroke> {
  struts = trails.ledges
    .filter(ledge => ledge.outward.y > -0.2 and ledge.spot % 2 == 0)
    .map(ledge => {
      line(
        ledge.at + ledge.outward * 0.7,
        ledge.at - ledge.outward * 0.7 + vec2(0, 2.7),
        0.09,
        timber,
      )
    })

  below = vec2(0, 0.24)
  struts + valley_links().map(
    ((from, to)) => line(places[from].at + below, places[to].at + below, half_width - 0.03, timber)
  )
}

pub fn draw(
  edit pass: RenderPass,
  planks: gpu.Buffer<Plank>,
  stains: gpu.Buffer<Stain>,
  tint: Rgb,
  blur: F32,
) {
  pass.draw_quads(
    planks,
    :alpha,
    plank => Quad {
      center: plank.center,
      across: plank.along * (0.25 + blur),
      down: plank.along.perpendicular() * (half_width + blur),
    },
    (pixel, plank) => {
      (from, to) = (stains.items()[plank.from], stains.items()[plank.to])
      stain = Stain {
        left: mix(from.left, to.left, plank.share),
        right: mix(from.right, to.right, plank.share),
      }

      plank.color_at(pixel.position_2d(), stain, blur) * tint.opaque()
    },
  )
}

fn Plank.color_at(self, at: Vec2, stain: Stain, blur: F32) -> Rgba {
  local = vec2((at - @center).dot(@along), (at - @center).cross(@along))
  outside = max(local.x.abs() - 0.235, local.y.abs() - half_width)
  grain = noise(local * vec2(9, 2.2) + @seed * 90)
  color = painted(stain, local * vec2(2.4, 2) + @seed * 70) * (0.78 + 0.2 * @seed + 0.14 * grain)
  color.with_alpha(smoothstep(0.7 * blur, -0.5 * blur, outside))
}

// The two colors would mix to mud, so they lie in blotches. One fills the hollows of a noisy
// pattern and the other its humps, and the wood that's left between them is only tinged.
fn painted(stain: Stain, at: Vec2) -> Rgb {
  level = 0.06 + 0.88 * smoothstep(0.05, 0.95, noise(at))
  tinge = if stain.left > stain.right { left_paint } else { right_paint }
  bare_wood
    .mix(tinge, (stain.left - stain.right).abs() * 0.9)
    .mix(left_paint, smoothstep(-0.05, 0.05, stain.left - level))
    .mix(right_paint, smoothstep(-0.05, 0.05, stain.right - (1 - level)))
}
