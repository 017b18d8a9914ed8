// The paint that boots leave on the planks. It's only there to be seen: no hiker ever looks at it.
import ../land/trails { places }
import ../rules/hiker { Spot }
import ../rules/notebook { Side }

// Paint that nobody renews loses about two thirds of its strength in this many milliseconds.
const weathering_time: F32 = 100_000

// The shares of a spot that each color covers. They add up to 1 at most.
pub data Stain { left: F32 = 0, right: F32 = 0 }

// `wetness` is the share of the next spot that these boots will cover.
data Boots { side: Side, wetness: F32 }

pub type Stains { pub readonly by_spot: List<Stain>, wet_boots: Map<Int, Boots> = Map() }

pub fn Stains.new() -> Stains { Stains { by_spot: List.filled(places.size, Stain {}) } }

// Choosing a side soaks a hiker's boots in its color.
pub fn Stains.choose(edit self, hiker: Int, side: Side, spot: Spot) {
  @wet_boots[hiker] = Boots { side, wetness: 0.7 }
  @tread(hiker, spot)
}

pub fn Stains.tread(edit self, hiker: Int, spot: Spot) {
  Boots { side, wetness } = @wet_boots.swap_remove(hiker) else return
  edit stain = @by_spot[spot]
  stain.fade(wetness)
  match side {
    :left => stain.left += wetness
    :right => stain.right += wetness
  }

  if wetness > 0.1 { @wet_boots[hiker] = Boots { side, wetness: wetness * 0.65 } }
}

pub fn Stains.wipe_boots(edit self, hiker: Int) { _ = @wet_boots.swap_remove(hiker) }

pub fn Stains.weather(edit self, milliseconds: Int) {
  for edit stain in @by_spot { stain.fade(F32(milliseconds) / weathering_time) }
}

fn Stain.fade(edit self, share: F32) {
  @left *= 1 - share
  @right *= 1 - share
}
