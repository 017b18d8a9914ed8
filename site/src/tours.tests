// Sending in a tour, and sending it home.
import shading { Vec2, vec2 }
import test_tabs { css, wait }
import ./draw/puffs
import ./helpers/sights { home_button, hue_of, send_home, tour_button, tour_buttons_off }
import ./helpers/steps { start_over }
import ./helpers/visit { Visit }
import ./land/trails { places }
import ./land/valley { Valley }
import ./life/poses
import ./life/world { World }
import ./rules/hiker { Role }
import ./rules/notebook { Side }

with test_tabs

test "a tour comes in a balloon of its color, and lands behind a guide with a flag" {
  set_time_limit(480s)
  var visit = Visit()
  for (valley, side) in [(Valley.marmot, Side.left), (Valley.juniper, Side.right)] {
    visit.tab.click(tour_button(valley, side))
    visit.twin.send_tour(valley, side)
    expect visit.tab.is_disabled(tour_button(valley, :left))
  }

  expect not visit.tab.is_disabled(tour_button(:cirque, :left))
  visit.watch(6500ms)
  for tour in visit.twin.tours {
    expect visit.hue_at(places[tour.landing()[5]].at + vec2(0, -11)) == hue_of(tour.side)
    guide = poses.of_crowd(visit.twin.crowd).first_where(pose => pose.hiker.role == :guide(tour.id))
      else panic("the guide hasn't landed")
    expect visit.hue_at(guide.at + vec2(0, -2.8)) == hue_of(tour.side)
  }
}

test "sending a tour puts off the surprise tour for 80 seconds" {
  set_time_limit(480s)
  tab = Visit().tab
  wait(50s)
  tab.click(tour_button(:echo, :left))
  wait(30s)
  for _ in 80..129 {
    wait(1s)
    expect tour_buttons_off(tab) == 0
  }

  wait(1s)
  expect tour_buttons_off(tab) == 2
}

test "only a visitor's notebook can send a tour home, and only once the balloon is empty" {
  set_time_limit(480s)
  var visit = Visit(seed: 2)
  visit.send_tour_at(30, :ibex, :left)
  visit.skip(8s)
  visit.open_notebook_of(:guide(0))
  expect home_button(visit.tab) == (send_home, false)
  visit.skip(6s)
  expect home_button(visit.tab) == (send_home, true)

  visit.open_notebook_of(:local)
  expect visit.tab.count(css(".notebook button")) == 1 and not visit.tab.is_visible(send_home)
}

test "while it's paused nobody goes home, though each of their notebooks says that they're going" {
  set_time_limit(480s)
  (pace, five_seconds) = each(("Walk", 5s), ("Hurry", 1s))
  var visit = Visit(seed: 2)
  visit.send_tour_at(30, :ibex, :left)
  visit.run_to(60, is_hurrying: true)
  visit.tab.click("Pause")
  visit.open_notebook_of(:tourist(0))
  visit.tab.click(send_home)
  wait(10s)
  expect home_button(visit.tab) == ("Going home", false)
  visit.open_notebook_of(:guide(0))
  expect home_button(visit.tab) == ("Going home", false)

  visit.tab.click(pace)
  wait(five_seconds)
  expect visit.tab.count(css(".notebook")) == 0
}

test "sending one of a valley's two groups home turns its L and R on, and the other group stays" {
  set_time_limit(480s)
  var visit = Visit(seed: 11)
  for (seconds, side) in [(30, Side.left), (45, Side.right)] {
    visit.run_to(seconds, is_hurrying: true)
    visit.tab.click(tour_button(:cirque, side))
    visit.twin.send_tour(:cirque, side)
  }

  visit.run_to(80, is_hurrying: true)
  visit.skip(4s)
  expect tour_buttons_off(visit.tab) == 2
  visit.open_notebook_of(:guide(0))
  visit.tab.click(send_home)
  visit.twin.send_home(0)
  visit.skip(5s)
  expect visit.tab.count(css(".tour-button:disabled, .notebook")) == 0
  visit.open_notebook_of(:guide(1))
  expect home_button(visit.tab) == (send_home, true)
}

test "a group that's sent home as it lands leaves puffs of cloud, which soon clear" {
  set_time_limit(480s)
  var visit = Visit(seed: 2)
  visit.send_tour_at(30, :ibex, :left)
  while not visit.twin.can_send_home(0) { visit.skip(250ms) }
  visit.open_notebook_of(:guide(0))
  visit.tab.click(send_home)
  visit.twin.send_home(0)
  visit.tab.press_in(css("canvas"), "0")
  visit.watch(250ms)
  seconds = F32(visit.twin.crowd.now) / 1000
  middles = visit.twin.puffs.map(puff => puffs.middle_of(puff, visit.twin.tours, seconds))
  expect middles.size >= 5 and middles.all(middle => is_white(visit, middle))

  visit.watch(4750ms)
  expect not middles.any(middle => is_white(visit, middle))
}

fn is_white(visit: Visit, place: Vec2) -> Bool {
  color = visit.color_at(place)
  color.r > 250 and color.g > 250 and color.b > 250
}

test "Start over forgets that a tour was sent home" {
  set_time_limit(480s)
  var visit = Visit(seed: 2)
  visit.send_tour_at(30, :ibex, :left)
  visit.run_to(60, is_hurrying: true)
  visit.open_notebook_of(:tourist(0))
  visit.tab.click(send_home)
  wait(1s)
  start_over(visit.tab)

  visit.twin = World(2)
  visit.send_tour_at(30, :ibex, :left)
  visit.run_to(70, is_hurrying: true)
  expect visit.twin.crowd.hikers().count(hiker => hiker.role != :local) == 10
  for role in [Role.guide(0), :tourist(0)] {
    visit.open_notebook_of(role)
    expect home_button(visit.tab) == (send_home, true)
  }
}
