// The seven high valleys. Places are measured in strides, with x running east and y running south.
import math { pi }
import shading { Vec2, direction, sin, vec2 }

// `reach` is about half of a valley's width.
pub table Valley | title: Str      | x: F32 | y: F32 | reach: F32 {
  larch          | "Larch Hollow"  | -20    | -21    | 11
  ibex           | "Ibex Ledge"    | 20     | -22    | 12
  marmot         | "Marmot Meadow" | -41    | 1      | 12
  cirque         | "Grand Cirque"  | 0      | 0      | 14
  echo           | "Echo Corrie"   | 38     | -1     | 10
  cowbell        | "Cowbell Alp"   | -19    | 22     | 11
  juniper        | "Juniper Combe" | 23     | 21     | 13
}

pub fn Valley.center(self) -> Vec2 { vec2(@x, @y) }

// A point on the cliff edge that surrounds the valley. The angle runs clockwise from the east.
pub fn Valley.rim(self, angle: F32) -> Vec2 {
  twist = F32(Int(self)) * 2.4
  bulge = 1 + 0.07 * sin(3 * angle + twist) + 0.04 * sin(5 * angle + 2 * twist)
  @center() + direction(angle) * vec2(@reach, 3.2 + 0.3 * @reach) * bulge
}

// The direction that leads straight off the cliff there.
pub fn Valley.outward(self, angle: F32) -> Vec2 {
  (@rim(angle - 0.02) - @rim(angle + 0.02)).perpendicular().normalize_or_zero()
}

// This is 1 if the inn is in the valley's eastern half, and -1 if it's in the western.
pub fn Valley.inn_side(self) -> F32 {
  if Int(self) % 2 == 0 { 1 } else { -1 }
}

// No sign reaches farther than this from its middle.
pub const sign_reach = vec2(8.2, 1.4)

// The middle of the valley's sign, which leaves room below it for a balloon's basket.
pub fn Valley.sign_place(self) -> Vec2 { @rim(-pi / 2) + vec2(sign_shift(self), -6.1) }

// A sign hangs on its valley's peak, but two of them have to make way for a bridge.
table sign_shift(valley: Valley) -> F32 {
  :echo    => 4.5
  :cowbell => -2
  else     => 0
}
