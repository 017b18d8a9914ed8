// Putting up a gate, and how it looks.
import test_tabs { css, wait }
import ./draw/gates
import ./helpers/sights { Hue, bridge_button, gate_button, tour_buttons_off }
import ./helpers/visit { Visit }
import ./land/trails
import ./life/poses

with test_tabs

fn gate_lamps(visit: Visit, crossing: Size) -> List<Hue> {
  gates.lamps_of(trails.crossings[crossing]).map(lamp => visit.hue_at(lamp))
}

// Whether nobody stands in front of a lamp.
fn is_quiet(visit: Visit, crossing: Size) -> Bool {
  everyone = poses.of_crowd(visit.twin.crowd)
  gates.lamps_of(trails.crossings[crossing]).all(
    lamp => everyone.all(
      pose => (pose.at.x - lamp.x).abs() > 0.8 or not (-0.3 < pose.at.y - lamp.y < 2.8)
    )
  )
}

test "a gate shows at both ends, open and then shut, and goes when its bridge is closed" {
  set_time_limit(480s)
  var visit = Visit()
  name = "bridge from Grand Cirque to Cowbell Alp"
  visit.toggle_bridges([0])
  visit.skip(1750ms)
  expect visit.tab.count(css(".gate-button")) == 0
  visit.skip(250ms)
  visit.tab.click("Put up a gate on the {name}")
  visit.twin.toggle_gate(0)
  expect visit.tab.is_visible("Take away the gate on the {name}")

  for (is_shut, hue) in [(false, Hue.green), (true, Hue.yellow)] {
    loop {
      var ahead = Visit { ..visit }
      ahead.twin.run(250)
      gate = ahead.twin.bridges[0].gate else panic("it's up")
      if gate.is_shut(ahead.twin.crowd.now) == is_shut and is_quiet(ahead, 0) { break }
      visit.skip(250ms)
    }

    visit.watch(250ms)
    expect gate_lamps(visit, 0) == [hue, hue]
  }

  visit.toggle_bridges([0])
  expect visit.tab.count(css(".gate-button")) == 0
  visit.toggle_bridges([0])
  expect visit.tab.is_visible("Put up a gate on the {name}")
  visit.watch(250ms)
  expect not gate_lamps(visit, 0).has(:yellow)
}

test "putting up a gate puts off the surprise tour, and so does taking it away" {
  set_time_limit(480s)
  tab = Visit().tab
  tab.click("Hurry")
  tab.press_in(bridge_button(0), "enter")
  wait(7s)

  // The gate goes up at 50 s and is taken away at 100 s, so no tour has come at 85 s or at 135 s.
  for _ in 0..2 {
    wait(3s)
    tab.press_in(gate_button(0), "enter")
    wait(7s)
    expect tour_buttons_off(tab) == 0
  }

  wait(9s)
  expect tour_buttons_off(tab) == 2
}
