// Puffs of cloud, each of which starts out as large as a hiker, and then spreads and thins away.
import math { tau }
import shading { Vec2, direction, smoothstep, srgb, vec2, white }
import ../life/poses
import ../life/puff { Puff, puff_time }
import ../life/tour { Tour }
import ./placement
import ./strokes { Stroke, dot }

const billows = 7
const shade = srgb(0x8f9cc4)

// It's where the hiker's chest was, even if they were still on their way down from the balloon.
pub fn middle_of(puff: Puff, tours: [Tour], seconds: F32) -> Vec2 {
  var pose = poses.of_walker(puff.walker)
  placement.lift_if_landing(edit pose, tours, seconds)
  pose.at + vec2(0, -0.85)
}

pub fn strokes_for(puff: Puff, tours: [Tour], seconds: F32) -> List<Stroke> {
  age = F32(puff.clock) / puff_time
  middle = middle_of(puff, tours, seconds) + vec2(0, -0.5 * age)
  spread = vec2(0.35, 0.55).mix(vec2(0.9, 0.8), 1 - (1 - age).powi(3))
  size = 1 - smoothstep(0.4, 1, age)
  var strokes = List<Stroke>()

  // The shade makes a rim, which shows against the snow and the clouds below.
  for (color, rim, drop) in [(shade, F32(0.07), F32(0.04)), (white, F32(0), F32(0))] {
    strokes.push(dot(middle + vec2(0, drop), (0.6 + rim) * size * size, color))
    for k in 0..billows {
      turn = F32(k) / billows + F32(puff.walker.hiker.id % 10) / 10
      radius = 0.4 + 0.06 * F32(k % 3) + rim
      at = middle + direction(turn * tau) * spread + vec2(0, drop)
      strokes.push(dot(at, radius * size, color).faded(min(1, 4 * size)))
    }
  }

  strokes
}
