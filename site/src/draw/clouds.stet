// The sea of cloud that the valleys stand in. It's made of rows of billows, each of which hides the
// foot of the row behind it.
import shading { Rgb, Vec2, floor, fract, mix, noise, saturate, sin, smoothstep, sqrt, vec2 }
import ./light { Light }

const row_height: F32 = 5.5

pub fn color_at(at: Vec2, seconds: F32, light: Light) -> Rgb {
  var brightness: F32 = 0
  for k in 0..3 {
    row = floor(at.y / row_height) + F32(k)
    along = at.x + row * 37.3 - seconds * (0.3 + 0.15 * sin(row * 2.1))
    depth = at.y - row * row_height + swell(along, row)
    lit = smoothstep(row_height * 1.2, -3, depth)
    brightness = mix(brightness, lit, smoothstep(-0.1, 0.25, depth + billows(along, row)))
  }

  // Broad patches of shade drift across, so that the rows don't look like wallpaper.
  sunshine = noise(at * vec2(0.022, 0.04) + vec2(seconds * -0.012, 7))
  light.trough.mix(light.crest, saturate(brightness * (0.3 + sunshine * 0.35) + sunshine * 0.45))
}

fn swell(along: F32, row: F32) -> F32 {
  3.7 + 2 * sin(along * 0.09) + 1.4 * sin(along * 0.21 + row)
}

fn billows(along: F32, row: F32) -> F32 {
  uneven = along + 1.3 * sin(along * 0.27 + row * 5)
  arches(uneven / 11) * 2 + arches(uneven / 4.1) * 0.65
}

// A row of arches, one unit apart and one high.
fn arches(x: F32) -> F32 {
  across = fract(x) * 2 - 1
  (sqrt(1 - 0.84 * across * across) - 0.4) / 0.6
}
