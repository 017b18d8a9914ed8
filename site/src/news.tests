// Reads the news off the page, as someone would who never looked away.
import random { Rng }
import test_tabs { css, wait }
import ./helpers/sights { is_within }
import ./helpers/steps { start_over }
import ./helpers/visit { Visit, every_crossing }
import ./life/borders { Borders }
import ./life/chronicle { Chronicle }
import ./life/watch { count_if_due }
import ./page/words

with test_tabs

// An unbroken time for which a notice was wholly in the window.
data Spell { text: Text, from: Duration, to: Duration }

// `told` is the news of the twin's world, and `now` is the real time.
data Reader {
  visit: Visit,
  history: Chronicle = Chronicle(),
  borders: Borders = Borders(),
  told: List<Text> = [],
  spells: List<Spell> = [],
  now: Duration = 0s,
}

// The notices that are wholly in the window, oldest first.
fn in_sight(visit: Visit) -> List<Text> {
  texts = visit.tab.texts(css(".toast"))
  if texts.is_empty() { return [] }
  var seen = List<Text>()
  for index, box in reverse visit.tab.bounding_boxes(css(".toast")) {
    if is_within(box, visit.tab.bounding_box(css("main"))) {
      seen.push(texts[index].replace(" ×", ""))
    }
  }

  seen
}

// Looks at the page, and then lets some time pass on it.
fn Reader.glance(edit self, time: Duration) {
  for text in in_sight(@visit) {
    if @spells.find_where(spell => spell.text == text and spell.to == @now) is some(index) {
      @spells[index].to += time
    } else {
      @spells.push(Spell { text, from: @now, to: @now + time })
    }
  }

  wait(time)
  @now += time
}

// Reads on at Walk, to this second of the world's time.
fn Reader.read_to(edit self, seconds: Int) {
  while @visit.twin.crowd.now < 1000 * seconds {
    @glance(1s)
    @visit.twin.run(1000)
    count = count_if_due(@visit.twin, edit @history, edit @borders) else continue
    @told += count.news.map(words.describe_news) + count.falls.map(words.describe_fall)
  }
}

// Pauses the world, and reads until there's no more news.
fn Reader.read_the_rest(edit self) {
  @visit.tab.press_in("Pause", "enter")
  while @visit.tab.count(css(".toast")) > 0 { @glance(1s) }
}

fn Reader.expect_each_seen_once(self) {
  expect @spells.map(spell => spell.text) == @told
  expect @spells.all(spell => spell.to - spell.from == 5s)
}

test "an upright phone shows all eight notices in order, the last that all seven agree" {
  set_time_limit(480s)
  var reader = Reader { visit: Visit(width: 390, height: 780, seed: 275) }
  reader.visit.toggle_bridges(every_crossing)
  reader.read_to(45)
  reader.read_the_rest()
  valleys = [
    "Echo Corrie", "Marmot Meadow", "Larch Hollow", "Cowbell Alp", "Ibex Ledge", "Grand Cirque",
    "Juniper Combe",
  ]
  expect reader.told
    == valleys.map(valley => "{valley} has settled on keeping left.")
      + ["All seven valleys have come to keep left. Can you turn one back?"]
  reader.expect_each_seen_once()
}

test "a low window shows the valleys' news and then six falls, none of them off its edge" {
  set_time_limit(960s)
  (width, height) = each((844, 390), (1366, 650))
  var reader = Reader {
    visit: Visit(width: width, height: height, seed: 71, has_touch_screen: width == 844),
  }

  reader.read_to(75)
  reader.visit.toggle_bridges(every_crossing)
  reader.read_to(101)
  earlier = reader.told.size
  reader.read_to(102)
  expect reader.told[earlier..earlier + 2] == [
    "Grand Cirque has given way, and now keeps left.",
    "All seven valleys have come to keep left. Can you turn one back?",
  ]
  expect reader.told.size == earlier + 8
  expect reader.told[earlier + 2..].all(text => text.ends_with("fell after 0:24. Both keep left."))
  reader.read_to(150)
  reader.expect_each_seen_once()
}

test "four valleys that settle at once are all announced at once, on a desktop" {
  set_time_limit(480s)
  var reader = Reader { visit: Visit(width: 1366, height: 768, seed: 79) }
  reader.read_to(18)
  for valley in ["Marmot Meadow", "Echo Corrie", "Cowbell Alp", "Juniper Combe"] {
    expect in_sight(reader.visit).any(text => text.starts_with("{valley} has settled"))
  }

  reader.read_the_rest()
  reader.expect_each_seen_once()
}

test "Start over drops the old world's notices, shown or waiting" {
  set_time_limit(480s)
  (width, height) = each((1366, 768), (390, 780))
  var visit = Visit(width: width, height: height, seed: 79)
  visit.skip(19s)
  expect not in_sight(visit).is_empty()
  start_over(visit.tab)
  for _ in 0..12 {
    expect visit.tab.count(css(".toast")) == 0
    wait(1s)
  }

  expect in_sight(visit).size == 1 and in_sight(visit)[0].starts_with("Larch Hollow has settled")
}

// Nothing that the viewer does here changes the world, or takes any of its time.
fn Reader.fidget(self, edit whim: Rng) {
  tab = @visit.tab
  match whim.below(8) {
    0 => tab.press_in(css("canvas"), "enter")
    1 => if tab.count(css(".notebook")) == 1 { tab.press_in("Stop following", "enter") }
    2 | 3 => {
      summary = css(if whim.below(2) == 0 { ".borders summary" } else { ".customs summary" })
      if tab.is_visible(summary) { tab.press_in(summary, "enter") }
    }
    4 => {
      // A tab gets a frame as soon as it's shown, which would put its world ahead of the twin.
      tab.press_in("Pause", "enter")
      tab.hide()
      wait(10s)
      tab.show()
      wait(0s)
      tab.press_in("Walk", "enter")
    }
    else => {}
  }
}

test "in any window, whatever the viewer opens or looks away from, all news is seen once, in order" {
  set_time_limit(960s)
  (width, height) = each((360, 640), (640, 360), (768, 560), (1366, 768))
  var whim = random.new(width)
  var reader = Reader {
    visit: Visit(
      width: width,
      height: height,
      seed: whim.below(1000),
      has_touch_screen: width < 800,
    ),
  }

  for seconds in 12..=84 by 3 {
    if seconds == 63 { reader.visit.toggle_bridges(every_crossing) }
    reader.read_to(seconds)
    reader.fidget(edit whim)
  }

  reader.read_the_rest()
  expect reader.told.size >= 6
  reader.expect_each_seen_once()
}

// At 18 s four valleys have just settled.
fn four_notices(width: Int, height: Int) -> Reader {
  var reader = Reader { visit: Visit(width: width, height: height, seed: 79) }
  reader.read_to(18)
  reader.visit.tab.click("Pause")
  reader
}

test "a notice has five seconds of real time at any pace, and dismissing it brings on the next" {
  set_time_limit(480s)
  reader = four_notices(390, 780)
  (tab, told) = (reader.visit.tab, reader.told[reader.told.size - 4..])
  expect in_sight(reader.visit) == [told[0]]
  tab.tap("Dismiss")
  for index, pace in ["Pause", "Hurry"] {
    tab.press_in(pace, "enter")
    wait(4950ms)
    expect in_sight(reader.visit) == [told[1 + index]]
    wait(50ms)
  }

  expect in_sight(reader.visit) == [told[3]]
}

test "a notice's time doesn't run behind a question, under the mouse, or in a window that's too low" {
  set_time_limit(480s)
  reader = four_notices(1366, 768)
  (tab, told) = (reader.visit.tab, reader.told[reader.told.size - 4..].list())
  tab.click("Start over")
  wait(10s)
  tab.click("Cancel")
  expect in_sight(reader.visit) == told

  tab.resize(844, 390)
  tab.hover(css(".toast", showing: told[0]))
  wait(10s)
  tab.hover("Pause")
  for text in told {
    expect in_sight(reader.visit) == [text]
    wait(5s)
  }
}

test "a notice's time stops while its × has the focus, and it then has the rest" {
  set_time_limit(480s)
  visit = four_notices(390, 780).visit
  marmot: List<Text> = ["Marmot Meadow has settled on keeping right."]
  expect in_sight(visit) == marmot
  wait(2s)
  visit.tab.focus("Dismiss")
  wait(20s)
  expect in_sight(visit) == marmot

  visit.tab.focus("Pause")
  wait(2950ms)
  expect in_sight(visit) == marmot
  wait(50ms)
  expect in_sight(visit) == ["Echo Corrie has settled on keeping right."]
}
