// Arranges the mountains around the walkways. They're all drawn before the walkways are, so nothing
// may be put where it would have to hide one.
import math { pi, tau }
import random { Rng }
import shading { Rgb, Vec2, srgb, vec2 }
import ../draw/facets { Corner, polygon }
import ../land/trails { places }
import ../land/valley { Valley }
import ./lathe { between, cloud_level }
import ./props { Prop, crag, far_to_near, patch, peak, pine }

const tarn_radius: F32 = 2.5
pub const shallows = srgb(0x94d3c8)
const flowers = [srgb(0xfff8ea), srgb(0xf5dc6a), srgb(0x5f8a4c), srgb(0x5f8a4c)]

// `trees` and `rocks` are how many to try to find room for.
data Flora { grass: Rgb, needles: Rgb, trees: Int, rocks: Int }

table flora(valley: Valley) -> Flora {
  :larch   => Flora { grass: srgb(0x939f58), needles: srgb(0xd2b545), trees: 160, rocks: 6 }
  :ibex    => Flora { grass: srgb(0x8a9f78), needles: srgb(0x4a6f5c), trees: 25, rocks: 70 }
  :marmot  => Flora { grass: srgb(0x8cb262), needles: srgb(0x5b9152), trees: 40, rocks: 25 }
  :cirque  => Flora { grass: srgb(0x7ba362), needles: srgb(0x35705a), trees: 120, rocks: 16 }
  :echo    => Flora { grass: srgb(0xdde6ee), needles: srgb(0x6e9a90), trees: 110, rocks: 8 }
  :cowbell => Flora { grass: srgb(0x9ab65e), needles: srgb(0x7da04a), trees: 50, rocks: 4 }
  :juniper => Flora { grass: srgb(0x65936a), needles: srgb(0x2f6660), trees: 260, rocks: 4 }
}

pub fn corners() -> List<Corner> {
  var rng = random.new(5)
  var all = far_to_near(outliers(edit rng))
  for valley in Valley.all {
    all += far_to_near(peaks(valley, edit rng))
    all += far_to_near(cliffs(valley, edit rng) + buttresses(valley, edit rng))
    all += meadow(valley, edit rng)
    all += far_to_near(woods(valley, edit rng) + [props.inn(doorstep(valley))])
  }

  all
}

pub fn doorstep(valley: Valley) -> Vec2 { places[trails.inns[Int(valley)]].at - vec2(0, 0.25) }

pub fn tarn(valley: Valley) -> Vec2 {
  valley.center().mix(valley.rim(pi / 2 + 1.05 * valley.inn_side()), 0.56)
}

// Where the stream from the tarn goes over the edge.
pub fn brink(valley: Valley) -> Vec2 { valley.rim(pi / 2 + 0.72 * valley.inn_side()) }

// Lesser summits, which only just break through the clouds.
fn outliers(edit rng: Rng) -> List<Prop> {
  var found = List<Prop>()
  for _ in 0..110 {
    foot = vec2(between(-95, 95, edit rng), between(-70, 60, edit rng))
    is_lonely = found.all(other => (other.foot - foot).length() > 15)
    if not is_lonely or not is_clear(foot + vec2(0, 4), 10, 10) { continue }

    found.push(peak(foot, between(-3.5, -1.5, edit rng), edit rng))
    for side in [F32(-1), 1] {
      shoulder = foot + vec2(side * between(2.5, 4.5, edit rng), side)
      found.push(peak(shoulder, between(-5.5, -4, edit rng), edit rng))
    }
  }

  found
}

// A valley is overlooked from the north by a summit and its two shoulders.
fn peaks(valley: Valley, edit rng: Rng) -> List<Prop> {
  summit = valley.rim(-pi / 2) + vec2(between(-1.5, 1.5, edit rng), -1.5)
  [
    peak(summit, between(7, 8.8, edit rng), edit rng),
    peak(summit + vec2(between(-4.5, -3.2, edit rng), 0.5), between(3.5, 6, edit rng), edit rng),
    peak(summit + vec2(between(3.2, 4.5, edit rng), 0.7), between(3.5, 6, edit rng), edit rng),
  ]
}

// These are set back from the rim, so that the walkway hangs out over the drop.
fn cliffs(valley: Valley, edit rng: Rng) -> List<Prop> {
  trails.ledges.filter(ledge => ledge.valley == valley and ledge.spot % 2 == 0).map(ledge => {
    radius = between(1.5, 2.3, edit rng)
    foot = ledge.at - ledge.outward * vec2(1, lathe.slant) * (radius - 0.2)
    crag(foot, radius, cloud_level, -0.2, edit rng)
  })
}

// Pillars that stand against the cliffs. They tower over a northern walkway, and lie below the
// rest.
fn buttresses(valley: Valley, edit rng: Rng) -> List<Prop> {
  var found = List<Prop>()
  for ledge in trails.ledges {
    is_behind = ledge.outward.y < -0.6
    if ledge.valley != valley or not rng.chance(if is_behind { 0.6 } else { 0.25 }) { continue }

    radius = between(0.9, 1.6, edit rng)
    foot = ledge.at + ledge.outward * between(0.7, 1.3, edit rng)
    is_tall = is_behind and is_clear(foot - vec2(0, 2.6), radius, 2)
    top = if is_tall { between(0.8, 2.6, edit rng) } else { between(-5, -2.6, edit rng) }
    found.push(crag(foot, radius, cloud_level, top, edit rng))
    if rng.chance(0.55) {
      found.push(pine(foot, top, between(1.5, 2.3, edit rng), edit rng))
    }
  }

  found
}

fn meadow(valley: Valley, edit rng: Rng) -> List<Corner> {
  rim = List.filled_by(60, k => valley.rim(tau * F32(k) / 60))
  var ground = polygon(rim, flora(valley).grass, roughness: 0.8)
  for k in 0..120 {
    ground += patch(somewhere_in(valley, edit rng), 0.13, flowers[k % flowers.size], edit rng)
  }

  ground += patch(tarn(valley), tarn_radius + 0.35, srgb(0xc5c39a), edit rng)
  (source, mouth, bank) = (tarn(valley), brink(valley), vec2(0.5, 0))
  ground += polygon([source - bank * 2, source + bank * 2, mouth + bank, mouth - bank], shallows)
  ground += patch(tarn(valley), tarn_radius, shallows, edit rng)
  ground + patch(tarn(valley), tarn_radius * 0.7, srgb(0x72bfbc), edit rng)
}

fn woods(valley: Valley, edit rng: Rng) -> List<Prop> {
  plants = flora(valley)
  var found = List<Prop>()
  for attempt in 0..plants.rocks + plants.trees {
    is_rock = attempt < plants.rocks
    foot = somewhere_in(valley, edit rng)
    radius = if is_rock { between(0.5, 1.6, edit rng) } else { 0.45 }
    height = if is_rock { radius * 1.4 } else { between(1.6, 3, edit rng) }
    if found.any(other => (other.foot - foot).length() < 1) { continue }
    if not is_open_ground(valley, foot) or not is_clear(foot, radius, height - radius) { continue }

    needles = if rng.chance(0.65) { plants.needles } else { props.pine_green }
    prop = if is_rock {
      crag(foot, radius, 0, height, edit rng)
    } else {
      pine(foot, 0, height, edit rng, needles: needles)
    }

    shadow = patch(foot + vec2(0.5, -0.1), radius + 0.4, plants.grass * 0.66, edit rng)
    found.push(Prop { foot, corners: shadow + prop.corners })
  }

  found
}

fn somewhere_in(valley: Valley, edit rng: Rng) -> Vec2 {
  valley.center().mix(valley.rim(between(0, tau, edit rng)), between(0, 1, edit rng).sqrt())
}

fn is_open_ground(valley: Valley, foot: Vec2) -> Bool {
  ((foot - tarn(valley)) / vec2(1, lathe.slant)).length() > tarn_radius + 0.9
    and (foot - doorstep(valley)).length() > 2.7
    and (foot - brink(valley)).length() > 2.5
}

// Whether something of this size keeps out of the way of every walkway and bridge.
fn is_clear(foot: Vec2, radius: F32, height: F32) -> Bool {
  places.all(place => {
    nearest = vec2(foot.x, place.at.y.clamp(foot.y - height, foot.y))
    (place.at - nearest).length() > radius + 0.8
  })
}
