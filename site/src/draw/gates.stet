// A gate has an arch at each end of its bridge. While it's shut they're barred in yellow, and while
// it's open they have a green lamp.
import shading { Vec2, srgb, vec2 }
import ../land/trails { Crossing, places }
import ./light { ink }
import ./strokes { Stroke, dot, line }
import ./walkways { half_width }

const shut_color = srgb(0xffd21f)
const open_color = srgb(0x35c759)
const height = vec2(0, -2)

// The middle of each arch's threshold, and the way from there to one of its posts.
fn thresholds(crossing: Crossing) -> List<(Vec2, Vec2)> {
  [1, crossing.spots.size - 2].map(k => {
    along = places[crossing.spots[k + 1]].at - places[crossing.spots[k - 1]].at
    across = along.normalize_or_zero().perpendicular() * half_width

    // On a bridge that runs east and west it's set askew, or it would be seen edge on.
    width = max(across.x.abs(), 0.6)
    (places[crossing.spots[k]].at, vec2(if across.x < 0 { -width } else { width }, across.y))
  })
}

pub fn lamps_of(crossing: Crossing) -> List<Vec2> {
  thresholds(crossing).map(((middle, _)) => middle + height * 1.15)
}

pub fn strokes_for(crossing: Crossing, is_shut: Bool) -> List<Stroke> {
  var strokes = List<Stroke>()
  for (middle, across) in thresholds(crossing) {
    (one, other) = (middle - across, middle + across)
    if is_shut {
      for share in [F32(0.15), 0.4, 0.65] {
        strokes.push(
          line(one + height * share, other + height * share, 0.15, shut_color).outlined()
        )
      }
    }

    for foot in [one, other] { strokes.push(line(foot, foot + height, 0.14, ink)) }
    strokes.push(line(one + height, other + height, 0.14, ink))
  }

  color = if is_shut { shut_color } else { open_color }
  strokes + lamps_of(crossing).map(lamp => dot(lamp, 0.42, color).outlined())
}
