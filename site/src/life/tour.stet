// A tour group, which comes by balloon from a country where everybody keeps to one side. Its
// members follow their guide for a while, and then go to bed at the nearest inn.
import ../land/trails
import ../land/valley { Valley }
import ../rules/crowd { Crowd }
import ../rules/hiker { Spot }
import ../rules/meeting { Tick }
import ../rules/notebook { Notebook, Side }

pub const group_size = 10
pub const flight_time = 3500
const jump_interval = 350
const sightseeing_time = 60_000

pub type Stage = flying_in | unloading | sightseeing

// `clock` is the time spent in this stage. `turnings` has the way that the guide last went from a
// spot, by the spot before it and that spot itself.
pub type Tour {
  pub readonly id: Int,
  pub readonly valley: Valley,
  pub readonly side: Side,
  pub readonly stage: Stage = :flying_in,
  pub readonly clock: Int = 0,
  pub readonly aboard: Int = group_size,
  turnings: Map<(Spot, Spot), Spot> = Map(),
}

pub fn Tour.new(id: Int, valley: Valley, side: Side) -> Tour {
  // Wherever they come down on the landing, they all set off toward its far end, and the guide is
  // put down there first.
  var tour = Tour { id, valley, side }
  for spot in tour.landing() {
    tour.lead(spot, spot, spot + 1)
    tour.lead(spot - 1, spot, spot + 1)
  }

  tour
}

pub fn Tour.landing(self) -> List<Spot> { trails.landings[Int(@valley)] }

pub fn Tour.is_over(self) -> Bool { @stage == :sightseeing and @clock >= sightseeing_time }

pub fn Tour.advance(edit self, tick: Tick, edit crowd: Crowd) {
  @clock += tick
  if @stage == :flying_in and @clock >= flight_time { (@stage, @clock) = (:unloading, 0) }
  if @stage == :unloading and @clock >= (group_size - @aboard) * jump_interval {
    if @set_one_down(edit crowd) { @aboard -= 1 }
    if @aboard == 0 { (@stage, @clock) = (:sightseeing, 0) }
  }
}

// Returns false if there's no room yet.
fn Tour.set_one_down(self, edit crowd: Crowd) -> Bool {
  (landing, memories) = (@landing(), Notebook.from_home(@side))
  front = landing.size - 1
  if @aboard == group_size { return crowd.arrive(:guide(@id), memories, landing[front]) }
  spot = landing[..front].last_where(behind => crowd.is_free(behind)) else return false
  crowd.arrive(:tourist(@id), memories, spot)
}

pub fn Tour.lead(edit self, from: Spot, at: Spot, toward: Spot) { @turnings[(from, at)] = toward }

pub fn Tour.guides_way(self, from: Spot, at: Spot) -> Spot? { @turnings.get((from, at)) }
