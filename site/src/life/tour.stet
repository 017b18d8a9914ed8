// A tour group, which comes by balloon from a country where everybody keeps to one side. Its
// members follow their guide for a while, and then go to bed at the nearest inn. This file
// brings them and sets them down. From then on, routes.stet says where they go.
import ../land/trails
import ../land/valley { Valley }
import ../rules/crowd { Crowd }
import ../rules/hiker { Role, Spot }
import ../rules/meeting { Tick }
import ../rules/notebook { Notebook, Side }
import ./track { Track }

pub const group_size = 10
pub const flight_time = 3500
const jump_interval = 350
const sightseeing_time = 60_000

// Those who are still waiting for room jump in quick succession, and the last of them at this time.
pub const last_call = 9000
const hurried_interval = 100

pub type Stage = flying_in | unloading | sightseeing

// `clock` is the time spent in this stage, so it starts again when the balloon leaves.
// `time_unloading` stops there instead: a balloon climbs while it's kept waiting, and the picture
// needs to know how high it had got. `guides_spot` is where the guide came down.
pub type Tour {
  pub readonly id: Int,
  pub readonly valley: Valley,
  pub readonly side: Side,
  pub readonly stage: Stage = :flying_in,
  pub readonly clock: Int = 0,
  pub readonly time_unloading: Int = 0,
  pub readonly aboard: Int = group_size,
  guides_spot: Spot? = none,
  pub track: Track,
}
  // The balloon leaves when it's empty, and not before.
  claim 0 <= @aboard <= 10 and (@stage == :sightseeing) == (@aboard == 0)

pub fn Tour.new(id: Int, valley: Valley, side: Side) -> Tour {
  claim result.aboard == 10 and result.valley == valley

  Tour { id, valley, side, track: Track(trails.landings[Int(valley)]) }
}

pub fn Tour.landing(self) -> List<Spot> {
  claim every spot in result { trails.is_in(spot, @valley) }

  trails.landings[Int(@valley)]
}

pub fn Tour.spot_under_balloon(self) -> Spot { @landing()[@landing().size / 2] }

// Once it's over, its members make for the inns.
pub fn Tour.is_over(self) -> Bool { @stage == :sightseeing and @clock >= sightseeing_time }

// Whether its last member has gone, either into an inn or home.
pub fn Tour.has_gone(self, crowd: Crowd) -> Bool { @aboard == 0 and not crowd.has_anyone_from(@id) }

pub fn Tour.advance(edit self, tick: Tick, edit crowd: Crowd) {
  // They land in their own valley, and so never on a bridge.
  claim every spot: Spot {
    if crowd.uses(spot) { (old crowd).uses(spot) or trails.is_in(spot, @valley) }
  }

  // Whoever leaves the balloon joins the crowd, and nobody else does.
  claim crowd.head_count() + @aboard == (old crowd).head_count() + old @aboard

  // Nobody joins a group once its balloon is empty.
  claim @id == old @id and @aboard <= old @aboard
  claim every tour: Int {
    every since: Int {
      if (tour != @id or old @aboard == 0) and (old crowd).is_seeing_off(tour, since) {
        crowd.is_seeing_off(tour, since)
      }
    }
  }

  // The clock keeps true time, so the nine seconds below are real ones.
  claim if @stage == old @stage { @clock == old @clock + tick }
  claim if old @stage != :flying_in { @stage != :flying_in }

  // After nine seconds, only a valley with no free spot has anyone left to land. That leaves a
  // second for the way down.
  claim if @stage == :unloading and @clock >= 9000 {
    every spot: Spot {
      if trails.is_in(spot, @valley) { not crowd.is_free(spot) }
    }
  }

  @clock += tick
  if @stage == :flying_in and @clock >= flight_time { (@stage, @clock) = (:unloading, 0) }
  if @stage != :unloading { return }

  @time_unloading = @clock
  is_next_ready = @clock >= (group_size - @aboard) * jump_interval
  if is_next_ready and @room_in_line(crowd) is some(spot) { @set_one_down(spot, edit crowd) }
  while @stage == :unloading and @clock >= last_call - (@aboard - 1) * hurried_interval {
    spot = @room_in_line(crowd) else @nearest_room(crowd) else return
    @set_one_down(spot, edit crowd)
  }
}

// Where they line up. The guide goes first, as far forward on the landing as there's room, and the
// others behind that. There's no line behind a guide who had to come down somewhere else.
pub fn Tour.line(self) -> List<Spot> {
  front = @guides_spot else return @landing()
  if @landing().has(front) { @landing().filter(spot => spot <= front) } else { [] }
}

fn Tour.room_in_line(self, crowd: Crowd) -> Spot? {
  claim if result is some(spot) { trails.is_in(spot, @valley) and crowd.is_free(spot) }

  @line().last_where(spot => crowd.is_free(spot))
}

fn Tour.nearest_room(self, crowd: Crowd) -> Spot? {
  claim if result is some(spot) { trails.is_in(spot, @valley) and crowd.is_free(spot) }

  strides = @strides_to_guides_spot()
  trails.spots_in(@valley).filter(spot => crowd.is_free(spot)).min_by(spot => strides[spot])
}

// Until the guide is down, this counts to the spot under the balloon.
pub fn Tour.strides_to_guides_spot(self) -> List<Int> {
  trails.count_strides_to([@guides_spot else @spot_under_balloon()])
}

fn Tour.set_one_down(edit self, spot: Spot, edit crowd: Crowd) {
  proved require @stage == :unloading and crowd.is_free(spot)

  role: Role = if @guides_spot is none { :guide(@id) } else { :tourist(@id) }
  _ = crowd.arrive(role, Notebook.from_home(@side), spot)
  @guides_spot = @guides_spot else spot
  @aboard -= 1
  if @aboard == 0 { (@stage, @clock) = (:sightseeing, 0) }
}
