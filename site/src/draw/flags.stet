// The flag in both colors that each open bridge of a border flies.
import shading { Vec2, sign, sin, vec2 }
import ../land/trails { Crossing }
import ./light { ink, left_color, paper, right_color }
import ./strokes { Stroke, dot, line }
import ./walkways { half_width }

const pole_height: F32 = 3.3
const cloth_size = vec2(2, 1.3)
const threads = 12

// It stands across the bridge from the buttons, and flies away from the hikers.
fn foot_and_wind(crossing: Crossing) -> (Vec2, F32) {
  (middle, aside) = crossing.beside(-2)
  (middle - aside * half_width, -sign(aside.x))
}

// The middle of the cloth, where its two colors meet.
pub fn middle_of(crossing: Crossing) -> Vec2 {
  (foot, wind) = foot_and_wind(crossing)
  foot + vec2(wind * cloth_size.x / 2, cloth_size.y / 2 - pole_height)
}

pub fn strokes_for(crossing: Crossing, seconds: F32) -> List<Stroke> {
  (foot, wind) = foot_and_wind(crossing)
  top = foot - vec2(0, pole_height)

  // The cloth is a row of upright lines, on a wider row that makes its border.
  var hem = List<Stroke>(), cloth = List<Stroke>()
  for k in 0..threads {
    share = (F32(k) + 0.5) / threads
    from = top + vec2(wind * cloth_size.x * share, 0.18 * share * sin(5 * share - 4 * seconds))
    to = from + vec2(0, cloth_size.y)
    is_west = (share < 0.5) == (wind > 0)
    hem.push(line(from, to, 0.24, paper))
    cloth.push(line(from, to, 0.13, if is_west { left_color } else { right_color }))
  }

  hem + cloth + [line(foot, top, 0.08, ink), dot(top - vec2(0, 0.2), 0.14, paper).outlined()]
}
