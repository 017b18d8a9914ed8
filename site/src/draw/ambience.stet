// Waterfalls, smoke and birds. They have no state, since the time alone says where each one is.
import shading { fract, random, sin, vec2, white }
import ../land/valley { Valley }
import ../scenery/landscape { shallows }
import ../scenery/props
import ./light { ink }
import ./strokes { Stroke, dot, line }

const fall_height: F32 = 8

// A stream leaves each tarn, runs under the walkway and drops into the clouds.
pub fn waterfalls(seconds: F32) -> List<Stroke> {
  var strokes = List<Stroke>()
  for valley in Valley.all {
    brink = landscape.brink(valley)
    for k in 0..5 {
      length = fall_height * (0.4 + 0.14 * F32(k))
      strokes.push(line(brink, brink + vec2(0, length), 0.45, shallows.mix(white, 0.3)).faded(0.3))
    }

    for k in 0..9 {
      fallen = fract(seconds * 0.55 + F32(k) / 9 + valley.x * 0.37).powi(2)
      at = brink + vec2((random(k) - 0.5) * 0.75, fallen * fall_height)
      strokes.push(line(at, at + vec2(0, 0.3 + fallen), 0.07, white).faded(1 - fallen))
    }
  }

  strokes
}

pub fn smoke(seconds: F32) -> List<Stroke> {
  Valley.all.flat_map(valley => List.filled_by(5, k => {
    age = fract(seconds * 0.16 + F32(k) / 5 + valley.x * 0.37)
    drift = vec2(age * age * 1.3 + 0.15 * sin(age * 9), -2.4 * age)
    dot(landscape.doorstep(valley) + props.chimney + drift, 0.15 + 0.4 * age, white)
      .faded(0.6 * (1 - age))
  }))
}

// A skein of geese crosses the map from west to east, and starts again once it's out of sight.
pub fn geese(seconds: F32) -> List<Stroke> {
  laps = seconds / 100 + 0.3
  leader = vec2(fract(laps) * 320 - 160, 24 * sin(laps * 4 - 2))
  var strokes = List<Stroke>()
  for rank in -4..=4 {
    body = leader + vec2(F32(rank).abs() * -1.7, F32(rank) * 0.95)
    flap = sin(seconds * 6 + F32(rank).abs())
    for side in [F32(-1), 1] {
      wrist = body + vec2(0.28 * side, -0.14 - 0.08 * flap)
      strokes.push(line(body, wrist, 0.065, ink))
      strokes.push(line(wrist, wrist + vec2(0.32 * side, -0.2 * flap), 0.04, ink))
    }
  }

  strokes
}
