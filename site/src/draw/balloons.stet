// The balloons that bring tour groups, striped in the color of their passengers' habit.
import gpu
import graphics { RenderPass }
import math { pi }
import shading { Quad, Rgb, Rgba, Vec2, rgb, saturate, sin, smoothstep, sqrt, srgb, vec2 }
import ../land/trails { places }
import ../land/valley { Valley, sign_reach }
import ../life/tour { Tour, flight_time, last_call }
import ./light { color_of, ink, paper }
import ./strokes { Stroke, dot, line }

const radius: F32 = 3
const envelope_offset = vec2(0, -6.2)

// `basket` is where the floor of the basket is.
pub data Balloon { basket: Vec2, color: Rgb, passengers: u8 }

pub fn Balloon.of(tour: Tour, seconds: F32) -> Balloon {
  time = F32(tour.clock) / flight_time
  flight = match tour.stage {
    :flying_in => vec2(-50, -75) * (1 - time).powi(3)
    :unloading => Vec2.zero()
    :sightseeing => vec2(5, -8) * time * time
  }

  landing = places[tour.spot_under_balloon()].at

  // One that's kept waiting climbs above the far rim, so that it's over every spot in the valley.
  kept_waiting = smoothstep(last_call - 3500, last_call - 1000, F32(tour.time_unloading))
  climb = vec2(0, (tour.valley.rim(-pi / 2).y + 1.5 - landing.y) * kept_waiting)
  bobbing = vec2(0, 0.25 * sin(seconds * 1.7))
  place = landing + vec2(0, -4.5) + flight + climb
  Balloon {
    basket: bobbing
      + if tour.stage == :sightseeing { clear_of_sign(place, tour.valley) } else { place },
    color: color_of(tour.side),
    passengers: u8(tour.aboard),
  }
}

// A balloon that's leaving drifts east under its valley's sign, and only rises once it's past.
fn clear_of_sign(place: Vec2, valley: Valley) -> Vec2 {
  corner = valley.sign_place() + sign_reach + vec2(1.2, 1.7)
  vec2(place.x, max(place.y, corner.y - 1.6 * max(0, place.x - corner.x)))
}

// The ropes, the basket, and the heads of those who are still in it.
pub fn Balloon.rigging(self) -> List<Stroke> {
  var strokes = List<Stroke>()
  for x in [F32(-0.9), -0.3, 0.3, 0.9] {
    strokes.push(line(@basket + vec2(x, -0.7), @basket + vec2(x * 0.8, -2.5), 0.035, ink))
  }

  for k in 0..(Int(@passengers) + 2) / 3 {
    strokes.push(dot(@basket + vec2(F32(k) * 0.42 - 0.63, -1.05), 0.21, srgb(0xe0ab80)).outlined())
  }

  strokes.push(
    line(@basket + vec2(-0.5, -0.4), @basket + vec2(0.5, -0.4), 0.45, srgb(0xb98a4e)).outlined()
  )
  strokes.push(
    line(@basket + vec2(-0.95, -0.8), @basket + vec2(0.95, -0.8), 0.08, srgb(0x7a5636)).outlined()
  )
  strokes
}

pub fn draw_envelopes(edit pass: RenderPass, balloons: [Balloon], tint: Rgb, blur: F32) {
  pass.draw_quads(
    gpu.Buffer.of(balloons),
    :alpha,
    balloon => Quad.square(balloon.basket + envelope_offset, radius * 1.4),
    (pixel, balloon) => {
      at = (pixel.position_2d() - balloon.basket - envelope_offset) / radius
      envelope_at(at, balloon.color, blur / radius) * tint.opaque()
    },
  )
}

// The envelope is a ball of radius 1, which tapers to a neck below.
fn envelope_at(at: Vec2, color: Rgb, blur: F32) -> Rgba {
  is_neck = at.y > 0.6
  half_width = if is_neck { 1.25 - 0.75 * at.y } else { sqrt(max(1 - at.y * at.y, 0.001)) }
  outside = if is_neck { max((at.x.abs() - half_width) * 0.8, at.y - 1.3) } else { at.length() - 1 }
  across = (at.x / half_width).clamp(-1, 1)
  stripe = smoothstep(-0.15, 0.15, (across * 9 + across.powi(3) * 5).cos())
  sunshine = saturate(1.25 - (vec2(across, at.y) - vec2(-0.45, -0.4)).length() * 0.62)
  cloth = paper.mix(color, stripe) * rgb(0.4, 0.4, 0.58).mix(rgb(1, 1, 1), sunshine)
  cloth.with_alpha(smoothstep(blur, -blur, outside))
}
