// The rope bridges, and the dotted lines that show where one could go.
import shading { Vec2, smoothstep, srgb, vec2 }
import ../land/trails { Crossing, crossings, places }
import ../rules/bridge { Bridge, building_time }
import ./light { ink }
import ./strokes { Stroke, dot, line }
import ./walkways { Plank, half_width, timber }

const hemp = srgb(0x6e5238)
const post_height: F32 = 1.5

// `under` is drawn before the planks, and `over` after them.
pub data Spans { under: List<Stroke> = [], planks: List<Plank> = [], over: List<Stroke> = [] }

pub fn Spans.of(bridges: [Bridge]) -> Spans {
  var spans = Spans {}
  for index, bridge in bridges {
    // The ropes are thrown across first, and then the planks are laid on them.
    progress = F32(bridge.work_done) / building_time
    if progress < 0.3 { spans.add_dotted_line(crossings[index]) }
    if progress == 0 { continue }
    for side in [F32(-1), 1] {
      spans.add_ropes(edge_of(crossings[index], side), min(progress / 0.3, 1))
    }

    spans.add_planks(crossings[index], smoothstep(0.2, 1, progress))
  }

  spans
}

fn Spans.add_dotted_line(edit self, crossing: Crossing) {
  for spot in crossing.spots {
    @under.push(dot(places[spot].at, 0.24, ink).faded(0.3))
    @under.push(dot(places[spot].at, 0.15, light.paper))
  }
}

fn Spans.add_planks(edit self, crossing: Crossing, share: F32) {
  var all = List<Plank>()
  for k in 1..crossing.spots.size {
    all += walkways.planks_between(crossing.spots[k - 1], crossing.spots[k])
  }

  @planks.extend(all[..(share * F32(all.size)).to_int_clamped(0, all.size)])
}

// The points along one edge of a bridge's deck.
fn edge_of(crossing: Crossing, side: F32) -> List<Vec2> {
  middle = crossing.spots.map(spot => places[spot].at)
  List.filled_by(middle.size - 2, k => {
    middle[k + 1]
      + (middle[k + 2] - middle[k]).normalize_or_zero().perpendicular() * side * half_width
  })
}

fn Spans.add_ropes(edit self, edge: [Vec2], share: F32) {
  // The handrail hangs from a post at each end.
  rail = List.filled_by(edge.size, k => {
    from_middle = 2 * F32(k) / F32(edge.size - 1) - 1
    edge[k] - vec2(0, post_height * (0.4 + 0.6 * from_middle * from_middle))
  })

  for k in 0..(share * F32(edge.size)).to_int_clamped(0, edge.size) {
    is_post = k == 0 or k == edge.size - 1
    @over.push(
      if is_post {
        line(edge[k], rail[k], 0.13, timber)
      } else {
        line(edge[k], rail[k], 0.025, hemp)
      }
    )
    if k == 0 { continue }
    @under.push(line(edge[k - 1], edge[k], 0.11, timber))
    @over.push(line(rail[k - 1], rail[k], 0.055, hemp))
  }
}
