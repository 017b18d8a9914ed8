// A rope bridge, which takes a while to put up or to take down.
import ./gate { Gate }
import ./meeting { Tick }

pub const building_time = 2000

// `work_done` is how much of the bridge is there, in milliseconds of building.
pub type Bridge {
  pub readonly is_wanted: Bool = false,
  pub readonly work_done: Int = 0,
  pub readonly gate: Gate? = none,
}
  claim 0 <= @work_done <= building_time
  // Only an open bridge has a gate, so closing one takes its gate away.
  claim if @gate is not none { @is_wanted and @work_done == building_time }

pub fn Bridge.new() -> Bridge { Bridge {} }

// Whether hikers may set foot on it. Those who are already on it can always walk off.
pub fn Bridge.is_open(self) -> Bool { @is_wanted and @work_done == building_time }

pub fn Bridge.toggle(edit self) { (@is_wanted, @gate) = (not @is_wanted, none) }

pub fn Bridge.toggle_gate(edit self) {
  @gate = if @is_open() and @gate is none { Gate() } else { none }
}

// Whether a local may turn onto the bridge, as far as any gate goes.
pub fn Bridge.admit(edit self, local: Int, now: Int) -> Bool {
  if edit @gate is some(gate) { gate.admit(local, now) } else { true }
}

// Has to be told whenever a local is choosing where to go, before they choose.
pub fn Bridge.watch(edit self, local: Int, is_on_bridge: Bool, now: Int) {
  if edit @gate is some(gate) { gate.watch(local, is_on_bridge, now) }
}

pub fn Bridge.advance(edit self, tick: Tick, is_in_use: Bool) {
  // No plank is ever taken from a bridge that's in use.
  claim if is_in_use { @work_done >= old @work_done }

  if @is_wanted {
    @work_done = min(@work_done + tick, building_time)
  } else if not is_in_use {
    @work_done = max(@work_done - tick, 0)
  }
}
