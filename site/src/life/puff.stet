// The puff of cloud that someone who is sent home leaves behind. It's only there to be seen: no
// hiker ever looks at it.
import ../rules/walker { Walker }

// Even the last of a group's puffs has cleared within five seconds of their being sent home.
pub const puff_time = 900

// `walker` is as they were when they vanished, and `clock` is the time since then.
pub data Puff { walker: Walker, clock: Int = 0 }
