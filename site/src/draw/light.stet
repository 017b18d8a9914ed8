// The colors that all parts of the picture share, and how they change through the day.
import shading { Rgb, fract, mix, smoothstep, srgb }
import ../rules/notebook { Side }

// style.css has the same two, as --left and --right.
pub const left_color = srgb(0xe8431f)
pub const right_color = srgb(0x1767e0)

pub const ink = srgb(0x2b2238)
pub const paper = srgb(0xfff8ea)

pub table color_of(side: Side?) -> Rgb {
  some(:left)  => left_color
  some(:right) => right_color
  none         => paper
}

// `land` tints the scenery. `people` tints the hikers and their walkways, and never gets so dim or
// so colored that the two sides can't be told apart. `crest` and `trough` are the clouds' lightest
// and darkest colors. `darkness` runs from 0 to 1.
pub data Light { land: Rgb, people: Rgb, crest: Rgb, trough: Rgb, darkness: F32 }

table Hour | land: u32 | people: u32 | crest: u32 | trough: u32 | darkness: F32 {
  noon     | 0xffffff  | 0xffffff    | 0xfdf6ee   | 0xa9bcdc    | 0
  sunset   | 0xffdcd4  | 0xfff0e6    | 0xffd2a0   | 0x8d76b0    | 0.25
  night    | 0x7884c0  | 0xd2cce0    | 0x5a6aa4   | 0x141a3c    | 1
  dawn     | 0xdcc8dc  | 0xf8f0f4    | 0xffd9d6   | 0x8594cc    | 0.15
}

// The light blends from each of these hours to the next, and then the day begins again.
const day = [
  Hour.noon,
  :noon,
  :noon,
  :noon,
  :noon,
  :noon,
  :sunset,
  :sunset,
  :night,
  :night,
  :night,
  :dawn,
]

const hour_seconds: F32 = 20

pub fn Light.at(seconds: F32) -> Light {
  hours = seconds / hour_seconds
  index = hours.floor().to_int_clamped()
  (now, next) = (day[index % day.size], day[(index + 1) % day.size])
  share = smoothstep(0, 1, fract(hours))
  Light {
    land: srgb(now.land).mix(srgb(next.land), share),
    people: srgb(now.people).mix(srgb(next.people), share),
    crest: srgb(now.crest).mix(srgb(next.crest), share),
    trough: srgb(now.trough).mix(srgb(next.trough), share),
    darkness: mix(now.darkness, next.darkness, share),
  }
}
