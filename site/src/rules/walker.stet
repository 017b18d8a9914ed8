// A hiker who isn't in a meeting.
import ./hiker { Hiker, Spot }
import ./meeting { Tick }

pub const stride_time = 450
pub const arrival_time = 700

// Someone who has waited this long thinks again about where to go, so no jam lasts for good.
// It's longer than a tour group takes to get past someone, or the back of the group would stray.
const patience = 25_000

// A `choosing` walker needs to be told where to go next, and a `waiting` one needs room to go
// there.
pub type Gait = arriving | choosing | waiting | stepping

// `clock` is the time spent in this gait. `from` is the spot before `at`, which is how a walker
// avoids turning back.
pub data Walker { hiker: Hiker, from: Spot, at: Spot, toward: Spot, gait: Gait, clock: Int = 0 }

// A step takes up the spots at both of its ends.
pub fn Walker.holds(self, spot: Int) -> Bool {
  spot == @at or (@gait == :stepping and spot == @toward)
}

// A walker stays where they are, unless they're stepping and the stride is done.
pub spec fn Walker.spot_after(self, tick: Tick) -> Int {
  if @gait == :stepping and @clock + tick >= stride_time { @toward } else { @at }
}

pub fn Walker.advance(edit self, tick: Tick) {
  // A walker only ever moves onto a spot that was already theirs.
  claim (old self).holds(@at)
  claim @at == (old self).spot_after(tick) and @toward == old @toward
  claim identical(@hiker, old @hiker)

  @clock += tick
  match @gait {
    :arriving if @clock >= arrival_time => @gait = :choosing
    :stepping if @clock >= stride_time => (@from, @at, @gait) = (@at, @toward, :choosing)
    :waiting if @clock >= patience => (@from, @gait) = (@toward, :choosing)
    else => return
  }
}

pub fn Walker.has_just_landed(self) -> Bool { @from == @at }

// Whether they're choosing because they ran out of patience, and not because they got anywhere.
pub fn Walker.has_given_up(self) -> Bool { @gait == :choosing and @toward != @at }

pub fn Walker.faces(self, other: Walker) -> Bool {
  @gait == :waiting and other.gait == :waiting and @toward == other.at and other.toward == @at
}
