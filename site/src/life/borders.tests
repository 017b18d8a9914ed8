import random
import ./census { divided, lefts, rights, too_few }
import ./traffic { fumble, walk }
import ./watch { Watch }
import ./world { World }

const larch_cirque = Pair { from: :larch, to: :cirque }
const ibex_echo = Pair { from: :ibex, to: :echo }

// Each border's age, whether it's wavering, and how often it has been crossed.
fn rows(watch: Watch) -> List<(Int, Bool, Int)> {
  world = watch.world
  watch.borders.standing.map(
    border => (border.age(world.crowd.now), border.is_wavering, border.times_crossed(world.traffic))
  )
}

fn bridged_at_150() -> Watch {
  var watch = Watch { world: World(17) }
  watch.run_to(150)
  watch.world.toggle_bridge(1)
  watch.run_to(152)
  expect rows(watch) == [] and watch.borders.longest(152_000) is none
  watch.run_to(153)
  watch
}

test "a border begins, wavers and falls" {
  var watch = bridged_at_150()
  expect rows(watch) == [(0, false, 0)] and watch.borders.flags(watch.world.bridges) == [1]
  watch.run_to(228)
  expect rows(watch) == [(75, true, 18)]

  [border] = copy watch.borders.standing else panic("there's one")
  watch.run_to(258)
  expect border.times_crossed(watch.world.traffic) == 34
  expect watch.latest.news == [:gave_way(:larch, :left)]
  expect watch.latest.falls == [Fall { pair: larch_cirque, age: 105, side: :left }]
  expect rows(watch) == [] and watch.borders.flags(watch.world.bridges) == []

  watch.run_to(261)
  expect watch.latest.falls == []
  expect watch.borders.longest(261_000) == Record { pair: larch_cirque, age: 105 }
}

test "closing its bridge ends a border without news, and the next starts from nothing" {
  var watch = bridged_at_150()
  watch.run_to(181)
  watch.world.toggle_bridge(1)
  expect rows(watch).size == 1 and watch.borders.flags(watch.world.bridges) == []
  watch.run_to(183)
  expect rows(watch) == [] and watch.latest.falls == []
  expect watch.borders.longest(183_000) == Record { pair: larch_cirque, age: 30 }

  watch.run_to(240)
  expect watch.world.bridges[1].work_done == 0
  watch.world.toggle_bridge(1)
  watch.run_to(243)
  expect rows(watch) == [(0, false, 0)]
  expect watch.borders.standing[0].seconds_lost(watch.world.traffic) == 0
  expect watch.borders.longest(243_000) == Record { pair: larch_cirque, age: 30 }
}

fn bridges_at(open: [Size]) -> List<Bridge> {
  var bridges = List.filled(crossings.size, Bridge())
  for index in open {
    bridges[index].toggle()
    for _ in 0..20 { bridges[index].advance(100, false) }
  }

  bridges
}

// Larch Hollow and Ibex Ledge are counted as the first, and all the rest as the second.
fn counted(north: Census, south: Census) -> List<Census> { [north, north] + List.filled(5, south) }

test "a border wavers and holds by each count, however late the frame that takes it" {
  var borders = Borders(), states = List<List<Bool>>(), falls = List<Fall>()
  counts = [(lefts, divided), (lefts, rights), (too_few, rights), (rights, lefts), (rights, rights)]
  lateness = each([0, 0, 0, 0, 0], [0, 1249, 0, 16, 1], [0, 1, 0, 16, 1249])
  for k, (north, south) in counts {
    falls += borders.judge(
      counted(north, south),
      bridges_at([1]),
      Traffic(),
      3000 * k + lateness[k],
    )
    states.push(borders.standing.map(border => border.is_wavering))
  }

  expect states == [[], [false], [true], [false], []]
  expect falls == [Fall { pair: larch_cirque, age: 9, side: :right }]
}

test "two bridges make one border, which counts what happens on both and in its valleys" {
  var borders = Borders(), traffic = Traffic()
  (short, long) = (crossings[4].spots, crossings[15].spots)
  walk(edit traffic, 0, short)
  fumble(edit traffic, short[3], short[4])
  _ = borders.judge(counted(lefts, rights), bridges_at([4, 15]), traffic, 3000)
  expect borders.standing.map(border => border.pair) == [ibex_echo]
  expect borders.flags(bridges_at([4, 15])) == [4, 15]

  walk(edit traffic, 0, short)
  walk(edit traffic, 1, long.reversed())
  walk(edit traffic, 2, short[..4] + short[..4].reversed())
  (ibex, marmot) = (trails.spots_in(:ibex), trails.spots_in(:marmot))
  for _ in 0..3 { fumble(edit traffic, ibex[0], ibex[1]) }
  fumble(edit traffic, long[3], long[4])
  for _ in 0..2 { fumble(edit traffic, marmot[0], marmot[1]) }

  expect borders.judge(counted(lefts, rights), bridges_at([15]), traffic, 6000) == []
  expect borders.flags(bridges_at([15])) == [15]
  [border] = borders.standing else panic("there's one")
  expect (border.age(6000), border.times_crossed(traffic), border.seconds_lost(traffic))
    == (3, 2, 8)
}

test "valleys that are parted as they come to agree make no news" {
  var borders = Borders()
  _ = borders.judge(counted(lefts, rights), bridges_at([1]), Traffic(), 3000)
  expect borders.judge(counted(lefts, lefts), bridges_at([]), Traffic(), 6000) == []
  expect borders.standing == []
}

test "the longest stays in a tie, and is passed a second later" {
  var borders = Borders()
  _ = borders.judge(counted(lefts, rights), bridges_at([4]), Traffic(), 3000)
  _ = borders.judge(counted(lefts, rights), bridges_at([1]), Traffic(), 6000)
  _ = borders.judge(counted(lefts, rights), bridges_at([1]), Traffic(), 9000)
  expect borders.longest(9999) == Record { pair: ibex_echo, age: 3 }
  expect borders.longest(10_000) == Record { pair: larch_cirque, age: 4 }
}

// The model keeps every border that there has ever been, in the order in which they began.
data Life { pair: Pair, first: Int, last: Int, is_over: Bool = false }

test "any run of counts gives the borders, the news and the longest of a plain model" (seed: u16) {
  var whim = random.new(seed), borders = Borders(), lives = List<Life>()
  var words = List.filled(7, 0), is_open = List.filled(crossings.size, true)
  for count in 0..30 {
    for _ in 0..2 { words[whim.below(7)] = whim.below(4) }
    for _ in 0..3 { is_open[whim.below(crossings.size)] = whim.below(2) == 0 }
    open = List.filled_by(crossings.size, index => Size(index)).filter(index => is_open[index])
    joined = open.map(index => crossings[index].pair())

    var falls = List<Fall>()
    for edit life in lives {
      if life.is_over { continue }
      (one, other) = (words[Int(life.pair.from)], words[Int(life.pair.to)])
      has_fallen = joined.has(life.pair) and one == other and one < 2
      (life.last, life.is_over) = (count, has_fallen or not joined.has(life.pair))
      if has_fallen {
        falls.push(Fall { pair: life.pair, age: 3 * (count - life.first), side: Side.all[one] })
      }
    }

    for pair in joined {
      if words[Int(pair.from)] + words[Int(pair.to)] != 1 { continue }
      if lives.any(life => life.pair == pair and not life.is_over) { continue }
      lives.push(Life { pair, first: count, last: count })
    }

    censuses = words.map(word => [lefts, rights, divided, too_few][word])
    expect borders.judge(censuses, bridges_at(open), Traffic(), 3000 * count) == falls
    expect borders.standing.map(border => (border.pair, border.began, border.is_wavering))
      == lives.filter(life => not life.is_over).map(life => {
        (
          life.pair,
          3000 * life.first,
          max(words[Int(life.pair.from)], words[Int(life.pair.to)]) > 1,
        )
      })

    expect borders.longest(3000 * count)
      == lives
        .sorted_by(life => life.first - life.last)
        .first()
        .map(life => Record { pair: life.pair, age: 3 * (life.last - life.first) })
  }
}
