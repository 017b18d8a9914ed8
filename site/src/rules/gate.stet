// A gate, which stands at both ends of a bridge and lets locals on one at a time.
//
// A local may have to wait or get past someone between turning toward a bridge and stepping onto
// it. So the gate stays shut behind them until they have, and only then starts to count.

const interval = 10_000

// A local who has been let through, and the time when they were.
pub data Pass { local: Int, given: Int }

// `last_step` is when the last local whom it let through stepped onto the bridge.
pub type Gate { pub readonly pass: Pass? = none, pub readonly last_step: Int? = none }
  // Nobody is let through until ten seconds after the one before them has stepped on.
  claim if @pass is some(pass) and @last_step is some(last) { pass.given >= last + 10_000 }

pub fn Gate.new() -> Gate {
  claim every now: Int { not result.is_shut(now) }

  Gate {}
}

pub fn Gate.is_shut(self, now: Int) -> Bool {
  @pass is not none or (@last_step is some(last) and now - last < interval)
}

pub fn Gate.admit(edit self, local: Int, now: Int) -> Bool {
  claim result == (old @pass is none and (if old @last_step is some(last) { now >= last + 10_000 }))
  claim @pass == (if result { some(Pass { local, given: now }) } else { old @pass })
  claim @last_step == old @last_step

  if @is_shut(now) { return false }
  @pass = Pass { local, given: now }
  true
}

// A local who has a pass, and is choosing again, has either stepped on or given up.
pub fn Gate.watch(edit self, local: Int, is_on_bridge: Bool, now: Int) {
  spec has_pass = old @pass is some(pass) and pass.local == local
  claim @pass == (if has_pass { none } else { old @pass })
  claim @last_step == (if has_pass and is_on_bridge { some(now) } else { old @last_step })

  if @pass?.local != local { return }
  @pass = none
  if is_on_bridge { @last_step = now }
}

test "one local goes every ten seconds, counted from the step and not from the turn" {
  var gate = Gate()
  expect gate.admit(1, 196_000)
  gate.watch(2, true, 197_000)
  expect not gate.admit(3, 199_000)
  gate.watch(1, true, 200_000)
  expect not gate.admit(3, 204_000) and not gate.admit(3, 209_999)
  expect gate.admit(3, 210_000)
}

test "a local who gives up leaves their turn to the next" {
  var gate = Gate()
  expect gate.admit(1, 0) and gate.is_shut(24_000)
  gate.watch(1, false, 25_000)
  expect gate.admit(2, 25_000)
}
