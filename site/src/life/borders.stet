// The borders between joined valleys, which are judged at each of the chart's counts.
import ../land/trails { Pair, crossings }
import ../rules/bridge { Bridge }
import ../rules/notebook { Side }
import ./census { Census }
import ./chronicle
import ./traffic { Tally, Traffic }

const seconds_per_fumble = 2

// `began` is the world's time at its first count, and `at_first` is the pair's tally at that count.
pub data Border { pair: Pair, began: Int, at_first: Tally, is_wavering: Bool = false }

// Ages are in whole seconds, so two that look alike are a tie.
pub data Record { pair: Pair, age: Int }
pub data Fall { pair: Pair, age: Int, side: Side }

pub fn Border.age(self, now: Int) -> Int { (now - @began) / 1000 }

pub fn Border.crossings(self, traffic: Traffic) -> Int {
  traffic.between(@pair).crossings - @at_first.crossings
}

pub fn Border.seconds_lost(self, traffic: Traffic) -> Int {
  seconds_per_fumble * (traffic.between(@pair).fumbles - @at_first.fumbles)
}

// `standing` has the oldest first. `record` is the longest as of the last count.
pub type Borders { pub readonly standing: List<Border> = [], record: Record? = none }
  // A pair has one border at most.
  claim every pair: Pair { @standing.count(border => border.pair == pair) <= 1 }

pub fn Borders.new() -> Borders { Borders {} }

pub fn Borders.has(self, pair: Pair) -> Bool { @standing.any(border => border.pair == pair) }

pub fn Borders.longest(self, now: Int) -> Record? {
  oldest = @standing.first() else return @record
  if @record is some(record) and record.age >= oldest.age(now) { return record }
  Record { pair: oldest.pair, age: oldest.age(now) }
}

// The crossings whose bridges fly a flag.
pub fn Borders.flags(self, bridges: [Bridge]) -> List<Size> {
  claim every index: Size {
    result.has(index)
      == (index < bridges.size and bridges[index].is_open() and @has(crossings[index].pair()))
  }

  List
    .filled_by(bridges.size, index => Size(index))
    .filter(index => bridges[index].is_open() and @has(crossings[index].pair()))
}

// Returns the borders that have fallen, oldest first.
pub fn Borders.judge(
  edit self,
  censuses: [Census],
  bridges: [Bridge],
  traffic: Traffic,
  now: Int,
) -> List<Fall> {
  // A count is taken at the first frame after it's due, which mustn't add to any age.
  due = now - now % chronicle.interval
  @record = @longest(due)

  var falls = List<Fall>()
  for border in replace(edit @standing, []) {
    if not are_joined(border.pair, bridges) { continue }
    match relation(border.pair, censuses) {
      :alike(side) => falls.push(Fall { pair: border.pair, age: border.age(due), side })
      :opposite => @standing.push(Border { ..border, is_wavering: false })
      :unsettled => @standing.push(Border { ..border, is_wavering: true })
    }
  }

  for index, bridge in bridges {
    pair = crossings[index].pair()
    if bridge.is_open() and relation(pair, censuses) == :opposite and not @has(pair) {
      @standing.push(Border { pair, began: due, at_first: traffic.between(pair) })
    }
  }

  falls
}

fn are_joined(pair: Pair, bridges: [Bridge]) -> Bool {
  for index, bridge in bridges {
    if bridge.is_open() and crossings[index].pair() == pair { return true }
  }

  false
}

type Relation = alike(Side) | opposite | unsettled

fn relation(pair: Pair, censuses: [Census]) -> Relation {
  one = censuses[Int(pair.from)].custom() else return :unsettled
  other = censuses[Int(pair.to)].custom() else return :unsettled
  if one == other { :alike(one) } else { :opposite }
}
