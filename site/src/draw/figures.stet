// The hikers. Each wears a jacket in the color of their habit, or a white one if they have none.
import math { pi, tau }
import shading { Vec2, sin, srgb, vec2 }
import ../life/poses { Pose }
import ./light { color_of, ink, paper }
import ./strokes { Stroke, dot, line }

const skins = [srgb(0xf6d2b0), srgb(0xe0ab80), srgb(0xb37a52), srgb(0x85563a)]
const hats = [srgb(0xc9a86a), srgb(0x55704a), srgb(0x6b5646), srgb(0x96908a), srgb(0x4a4658)]
const tour_hat = srgb(0xffffff)
const packs = [srgb(0x8a6a42), srgb(0x5c6b45), srgb(0xc9b48a)]

// Those who are farther north are drawn first, so that nearer ones stand in front of them.
pub fn strokes_for(poses: [Pose], followed: Int?) -> List<Stroke> {
  var strokes =
    poses.map(pose => line(pose.at - vec2(0.1, 0), pose.at + vec2(0.3, 0.04), 0.2, ink).faded(0.35))
  for pose in poses.sorted_by(pose => pose.at.y) {
    hips = pose.at + up(0.55 + bounce(pose))
    add_legs(edit strokes, pose, hips)
    add_body(edit strokes, pose, hips)
    add_head(edit strokes, pose, hips + up(0.78) + lean(pose) * 1.7)
    if pose.hiker.role is :guide(_) { add_flag(edit strokes, pose, hips) }
    if pose.hiker.role is :tourist(_) and pose.doing == :arriving {
      add_parasol(edit strokes, pose, hips)
    }
  }

  for pose in poses {
    if pose.doing == :fumbling { add_alarm(edit strokes, pose) }
    if pose.hiker.id == followed { add_pointer(edit strokes, pose) }
  }

  strokes
}

fn up(height: F32) -> Vec2 { vec2(0, -height) }

// Rises from 0 to 1 and falls back, over whatever the hiker is doing.
fn arc(pose: Pose) -> F32 { sin(pose.progress * pi) }

fn bounce(pose: Pose) -> F32 {
  if pose.doing == :walking { 0.06 * sin(pose.progress * tau).abs() } else { 0 }
}

// A hiker bows to give way, and rocks back from a bump.
fn lean(pose: Pose) -> Vec2 {
  forward: F32 = match pose.doing {
    :yielding => 0.2 * arc(pose)
    :fumbling => -0.16 * arc(pose)
    :walking | :passing => 0.05
    else => 0
  }

  pose.facing * vec2(1, 0.5) * forward
}

fn add_legs(edit strokes: List<Stroke>, pose: Pose, hips: Vec2) {
  paces: F32 = if pose.choice is none { 1 } else { 2 }
  swing = pose.facing * vec2(0.24, 0.14) * sin(pose.progress * tau * paces)
  for side in [F32(-1), 1] {
    apart = vec2(0.11 * side, 0)
    foot = pose.at + apart + swing * side + up(0.05)
    strokes.push(line(hips + apart, foot, 0.1, ink))
    if pose.choice is not none {
      strokes.push(dot(foot, 0.1, color_of(pose.choice)).outlined())
    }
  }
}

fn add_body(edit strokes: List<Stroke>, pose: Pose, hips: Vec2) {
  (waist, chest) = (hips + up(0.1), hips + up(0.36) + lean(pose))
  behind = pose.facing * vec2(-0.28, -0.06)
  jacket = line(waist, chest, 0.27, color_of(pose.hiker.notebook.habit())).outlined()
  pack = line(waist + behind + up(0.1), chest + behind, 0.15, packs[pose.hiker.id % packs.size])
    .outlined()
  strokes.extend(if pose.facing.y < -0.4 { [jacket, pack] } else { [pack, jacket] })
}

fn add_head(edit strokes: List<Stroke>, pose: Pose, head: Vec2) {
  felt = if pose.hiker.role == :local { hats[pose.hiker.id % hats.size] } else { tour_hat }
  doffed: F32 = if pose.doing == :yielding { arc(pose) } else { 0 }
  hat = head + up(0.16 + 0.6 * doffed) + vec2(pose.facing.x * 0.3 * doffed, 0)
  brim = vec2(0.27, pose.facing.x * 0.15 * doffed)
  if doffed > 0 {
    strokes.push(line(head + vec2(0.25, 0.35), hat + brim, 0.07, ink))
  }

  strokes.push(dot(head, 0.21, skins[pose.hiker.id % skins.size]).outlined())
  if pose.facing.y > -0.6 {
    for eye in [F32(-0.07), 0.07] {
      strokes.push(dot(head + vec2(eye + pose.facing.x * 0.08, 0.02), 0.03, ink))
    }
  }

  strokes.push(line(hat + vec2(-0.04, -0.09), hat + vec2(0.04, -0.09), 0.13, felt).outlined())
  strokes.push(line(hat - brim, hat + brim, 0.04, felt).outlined())
}

fn add_flag(edit strokes: List<Stroke>, pose: Pose, hips: Vec2) {
  ahead: F32 = if pose.facing.x < 0 { -1 } else { 1 }
  hand = hips + vec2(0.42 * ahead, -0.2)
  top = hand + up(2.3)
  tip = top + vec2(-1.2 * ahead, 0.3 + 0.1 * sin(pose.progress * tau))
  cloth = color_of(pose.hiker.notebook.habit())

  // The pennant is a fan of lines that meet at its tip, on a wider fan that makes its border.
  for (radius, color) in [(F32(0.19), paper), (F32(0.12), cloth)] {
    for k in 0..4 {
      strokes.push(line(top - up(0.2 * F32(k)), tip, radius, color))
    }
  }

  strokes.push(line(hand, top, 0.05, ink))
}

fn add_parasol(edit strokes: List<Stroke>, pose: Pose, hips: Vec2) {
  top = hips + up(1.8)
  spread = vec2(0.7, 0) * min(1, 3 * arc(pose))
  strokes.push(line(hips + up(1), top, 0.035, ink))
  strokes.push(
    line(top - spread * 0.5 + up(0.14), top + spread * 0.5 + up(0.14), 0.2, paper).outlined()
  )
  strokes.push(
    line(top - spread, top + spread, 0.1, color_of(pose.hiker.notebook.habit())).outlined()
  )
}

// An exclamation mark, which pops up over each hiker in a fumble.
fn add_alarm(edit strokes: List<Stroke>, pose: Pose) {
  size = min(1, 1.6 * arc(pose))
  center = pose.at + up(2.25)
  strokes.push(dot(center, 0.4 * size, srgb(0xffd84a)).outlined())
  strokes.push(line(center + up(0.2 * size), center, 0.065 * size, ink))
  strokes.push(dot(center - up(0.21 * size), 0.07 * size, ink))
}

// An arrow, which hangs over the hiker who is being followed.
fn add_pointer(edit strokes: List<Stroke>, pose: Pose) {
  tip = pose.at + up(2.95)
  for (radius, color) in [(F32(0.19), ink), (F32(0.13), paper)] {
    for end in [vec2(-0.36, -0.4), vec2(0.36, -0.4)] {
      strokes.push(line(tip, tip + end, radius, color))
    }
  }
}
