// A rope bridge, which takes a while to put up or to take down.
import ./meeting { Tick }

pub const building_time = 2000

// `work_done` is how much of the bridge is there, in milliseconds of building.
pub type Bridge { pub is_wanted: Bool = false, pub readonly work_done: Int = 0 }
  claim 0 <= @work_done <= building_time

pub fn Bridge.new() -> Bridge { Bridge {} }

// Whether hikers may set foot on it. Those who are already on it can always walk off.
pub fn Bridge.is_open(self) -> Bool { @is_wanted and @work_done == building_time }

pub fn Bridge.advance(edit self, tick: Tick, is_in_use: Bool) {
  // No plank is ever taken from a bridge that's in use.
  claim if is_in_use { @work_done >= old @work_done }

  if @is_wanted {
    @work_done = min(@work_done + tick, building_time)
  } else if not is_in_use {
    @work_done = max(@work_done - tick, 0)
  }
}
