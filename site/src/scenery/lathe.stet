// Rocks and trees are all rough, faceted shapes that are turned around an upright axis. Their
// facets are shaded here, once, and flattened into the picture.
import math { tau }
import random { Rng }
import shading { Rgb, Vec2, Vec3, direction, rgb, smoothstep, vec2, vec3 }
import ../draw/facets { Corner }

// The ground is seen at a slant, which squashes its circles by this much.
pub const slant: F32 = 0.55

// Heights are measured up from the walkways, and the clouds close over at this one.
pub const cloud_level: F32 = -9

const toward_sun = vec3(-0.68, 0.34, 0.65)
const sunlit = rgb(1.12, 1.04, 0.92)
const shaded = rgb(0.27, 0.3, 0.47)

pub data Ring { radius: F32, height: F32 }

pub fn ring(radius: F32, height: F32) -> Ring { Ring { radius, height } }

// Level facets have the color `flat`, and those above the snow line are white.
pub data Surface { steep: Rgb, flat: Rgb, snow_line: F32 = 99, roughness: F32 = 0 }

pub fn between(low: F32, high: F32, edit rng: Rng) -> F32 { low + (high - low) * F32(rng.float()) }

// The rings go from the bottom to the top.
pub fn turn(
  foot: Vec2,
  rings: [Ring],
  sides: Size,
  surface: Surface,
  edit rng: Rng,
) -> List<Corner> {
  points = rough_points(rings, sides, edit rng)
  var corners = List<Corner>()
  for level in 1..rings.size {
    (lower, upper) = (points[level - 1], points[level])
    for side in 0..sides {
      next = (side + 1) % sides
      corners.append(facet(foot, [lower[side], lower[next], upper[side]], surface))
      corners.append(facet(foot, [lower[next], upper[next], upper[side]], surface))
    }
  }

  corners
}

// Each side juts out by about the same share all the way up, which makes ridges and gullies.
fn rough_points(rings: [Ring], sides: Size, edit rng: Rng) -> List<List<Vec3>> {
  start = between(0, tau, edit rng)
  ridges = List.filled_by(sides, side => {
    direction(start + tau * F32(side) / F32(sides)) * between(0.82, 1.18, edit rng)
  })

  rings.map(level => ridges.map(ridge => {
    lift = level.radius * between(-0.13, 0.13, edit rng)
    Vec3.of(ridge * level.radius * between(0.9, 1.1, edit rng), level.height + lift)
  }))
}

// Returns nothing for a facet that faces away from the viewer.
fn facet(foot: Vec2, points: [Vec3; 3], surface: Surface) -> List<Corner> {
  normal = (points[1] - points[0]).cross(points[2] - points[0]).normalize_or_zero()
  if normal.y + normal.z * slant <= 0 { return [] }

  is_snowy = (points[0].z + points[1].z + points[2].z) / 3 > surface.snow_line
  sunshine = smoothstep(-0.35, 0.95, normal.dot(toward_sun))
  color = if is_snowy {
    rgb(0.45, 0.53, 0.78).mix(rgb(1, 0.99, 0.97), sunshine)
  } else {
    (if normal.z > 0.75 { surface.flat } else { surface.steep }) * shaded.mix(sunlit, sunshine)
  }

  points.map(point => Corner {
    at: foot + vec2(point.x, point.y * slant - point.z),
    color,
    haze: point.z / cloud_level,
    roughness: if is_snowy { 0 } else { surface.roughness },
  })
}
