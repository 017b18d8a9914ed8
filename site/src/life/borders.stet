// The borders between joined valleys, which are judged at each of the chart's counts.
import ../land/trails { Pair, crossings }
import ../land/valley { Valley }
import ../rules/bridge { Bridge }
import ../rules/notebook { Side }
import ./census { Census }
import ./chronicle
import ./traffic { Tally, Traffic }

const seconds_per_fumble = 2

// `began` is the world's time at its first count, and `at_first` is the pair's tally at that count.
pub data Border { pair: Pair, began: Int, at_first: Tally, is_wavering: Bool = false }

// Ages are in whole seconds, so two that look alike are a tie.
pub data Record { pair: Pair, age: Int }
pub data Fall { pair: Pair, age: Int, side: Side }

pub fn Border.age(self, now: Int) -> Int { (now - @began) / 1000 }

pub fn Border.times_crossed(self, traffic: Traffic) -> Int {
  traffic.between(@pair).times_crossed - @at_first.times_crossed
}

pub fn Border.seconds_lost(self, traffic: Traffic) -> Int {
  seconds_per_fumble * (traffic.between(@pair).fumbles - @at_first.fumbles)
}

// `standing` has the oldest first. `record` is the longest as of the last count.
pub type Borders { pub readonly standing: List<Border> = [], record: Record? = none }
  // A pair has one border at most.
  claim every pair: Pair { count_of(pair, @standing) <= 1 }

pub fn Borders.new() -> Borders { Borders {} }

pub fn Borders.has(self, pair: Pair) -> Bool { @standing.any(border => border.pair == pair) }

pub fn Borders.longest(self, now: Int) -> Record? {
  oldest = @standing.first() else return @record
  if @record is some(record) and record.age >= oldest.age(now) { return record }
  Record { pair: oldest.pair, age: oldest.age(now) }
}

// The crossings whose bridges fly a flag.
pub fn Borders.flags(self, bridges: [Bridge]) -> List<Size> {
  claim every index: Size {
    result.has(index)
      == (index < bridges.size and bridges[index].is_open() and @has(crossings[index].pair()))
  }

  List
    .filled_by(bridges.size, index => Size(index))
    .filter(index => bridges[index].is_open() and @has(crossings[index].pair()))
}

// Returns the borders that have fallen, oldest first.
pub fn Borders.judge(
  edit self,
  censuses: [Census],
  bridges: [Bridge],
  traffic: Traffic,
  now: Int,
) -> List<Fall> {
  require censuses.size == Valley.all.size and bridges.size == crossings.size

  // A border begins between opposite customs, and lasts until they agree or are no longer joined.
  claim every pair: Pair {
    @has(pair)
      == (is_bridged(pair, bridges)
        and (differ(pair, censuses) or ((old self).has(pair) and not agree(pair, censuses))))
  }

  // Its fall is told once, as it ends, and never of valleys that had no border or have been parted.
  claim every pair: Pair {
    result.count(fall => fall.pair == pair)
      == Int((old self).has(pair) and is_bridged(pair, bridges) and agree(pair, censuses))
  }

  // The news and the list go by the same measure as the chart.
  claim every fall in result { keep_to(fall.pair, censuses, fall.side, fall.side) }
  claim every border in @standing { border.is_wavering == not differ(border.pair, censuses) }

  // A count is taken at the first frame after it's due, which mustn't add to any age.
  due = now - now % chronicle.interval
  @record = @longest(due)
  falls = review(edit @standing, censuses, bridges, due)
  add_new(edit @standing, censuses, bridges, traffic, due)
  falls
}

fn review(
  edit standing: List<Border>,
  censuses: [Census],
  bridges: [Bridge],
  now: Int,
) -> List<Fall> {
  proved require censuses.size == Valley.all.size and bridges.size == crossings.size
  claim every pair: Pair {
    lasts = is_bridged(pair, bridges) and not agree(pair, censuses)
    count_of(pair, standing) == (if lasts { count_of(pair, old standing) } else { 0 })
  }

  claim every pair: Pair {
    has_fallen = is_bridged(pair, bridges) and agree(pair, censuses)
    result.count(fall => fall.pair == pair)
      == (if has_fallen { count_of(pair, old standing) } else { 0 })
  }

  claim every fall in result { keep_to(fall.pair, censuses, fall.side, fall.side) }
  claim every border in standing { border.is_wavering == not differ(border.pair, censuses) }

  var falls = List<Fall>()
  before = replace(edit standing, [])
  for at, border in before {
    // A border is kept just if its valleys are still joined, and don't agree.
    invariant every pair: Pair {
      lasts = is_bridged(pair, bridges) and not agree(pair, censuses)
      count_of(pair, standing) == (if lasts { count_of(pair, before[..at]) } else { 0 })
    }

    if not are_joined(border.pair, bridges) { continue }
    match relation(border.pair, censuses) {
      :alike(side) => falls.push(Fall { pair: border.pair, age: border.age(now), side })
      :opposite => standing.push(Border { ..border, is_wavering: false })
      :unsettled => standing.push(Border { ..border, is_wavering: true })
    }
  }

  falls
}

fn add_new(
  edit standing: List<Border>,
  censuses: [Census],
  bridges: [Bridge],
  traffic: Traffic,
  now: Int,
) {
  proved require censuses.size == Valley.all.size and bridges.size == crossings.size
  claim every pair: Pair {
    is_due = is_bridged(pair, bridges) and differ(pair, censuses)
    count_of(pair, standing) == max(count_of(pair, old standing), Int(is_due))
  }

  claim every border in standing {
    (old standing).has(border) or (not border.is_wavering and differ(border.pair, censuses))
  }

  for index, bridge in bridges {
    invariant every pair: Pair {
      is_due = is_bridged(pair, bridges[..index]) and differ(pair, censuses)
      count_of(pair, standing) == max(count_of(pair, old standing), Int(is_due))
    }

    pair = crossings[index].pair()
    if not bridge.is_open() or relation(pair, censuses) != :opposite { continue }
    if standing.any(border => border.pair == pair) { continue }
    standing.push(Border { pair, began: now, at_first: traffic.between(pair) })
  }
}

fn are_joined(pair: Pair, bridges: [Bridge]) -> Bool {
  claim result == is_bridged(pair, bridges)

  for index, bridge in bridges {
    if bridge.is_open() and crossings[index].pair() == pair { return true }
  }

  false
}

type Relation = alike(Side) | opposite | unsettled

fn relation(pair: Pair, censuses: [Census]) -> Relation {
  proved require censuses.size == Valley.all.size
  claim (result == :opposite) == differ(pair, censuses)
  claim every side: Side {
    (result == :alike(side)) == keep_to(pair, censuses, side, side)
  }

  one = censuses[Int(pair.from)].custom() else return :unsettled
  other = censuses[Int(pair.to)].custom() else return :unsettled
  if one == other { :alike(one) } else { :opposite }
}

// ## The words that the claims use

spec fn count_of(pair: Pair, borders: [Border]) -> Int {
  borders.count(border => border.pair == pair)
}

spec fn is_bridged(pair: Pair, bridges: [Bridge]) -> Bool {
  any index in 0..bridges.size {
    index < crossings.size and bridges[index].is_open() and crossings[index].pair() == pair
  }
}

spec fn keep_to(pair: Pair, censuses: [Census], one: Side, other: Side) -> Bool {
  censuses.size == Valley.all.size
    and censuses[Int(pair.from)].keeps_to(one)
    and censuses[Int(pair.to)].keeps_to(other)
}

spec fn agree(pair: Pair, censuses: [Census]) -> Bool {
  keep_to(pair, censuses, :left, :left) or keep_to(pair, censuses, :right, :right)
}

spec fn differ(pair: Pair, censuses: [Census]) -> Bool {
  keep_to(pair, censuses, :left, :right) or keep_to(pair, censuses, :right, :left)
}
