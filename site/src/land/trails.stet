// The map of walkways, which is worked out when the page is built. Each valley has a loop around
// its rim, a shortcut across the middle and a path to its inn. Every bridge that could be built
// has its spots here too.
import math { pi, tau }
import shading { Vec2, sin, vec2 }
import ../rules/hiker { Spot }
import ../rules/paths { Paths }
import ./curves { bezier, strides_along }
import ./valley { Valley }

pub type Ground = valley(Valley) | bridge(Size)

pub data Place { at: Vec2, ground: Ground, neighbors: List<Spot> = [] }

// A spot on the rim of a valley.
pub data Ledge { valley: Valley, spot: Spot, at: Vec2, outward: Vec2 }

// A place for a bridge. `spots` runs from one ledge to the other, and includes both. What the page
// calls a border's crossings is `times_crossed` in the code.
pub data Crossing { from: Valley, to: Valley, spots: List<Spot> }

// Two neighboring valleys, which have one crossing or two. `from` is the earlier in the table.
pub data Pair { from: Valley, to: Valley }

pub fn Crossing.pair(self) -> Pair { Pair { from: @from, to: @to } }

// `inns` has the spot at the door of each valley's inn, and `landings` the stretch of its rim where
// tourists are set down.
pub data Trails {
  places: List<Place> = [],
  ledges: List<Ledge> = [],
  inns: List<Spot> = [],
  landings: List<List<Spot>> = [],
  crossings: List<Crossing> = [],
}

const surveyed = survey()
pub const places = surveyed.places
pub const ledges = surveyed.ledges
pub const inns = surveyed.inns
pub const landings = surveyed.landings
pub const crossings = surveyed.crossings
pub const strides_to_inn = count_strides_to(inns)

// The place that's this many spots past the middle of a bridge, and about a stride's step from
// there toward its southern side.
pub fn Crossing.beside(self, past_middle: Int) -> (Vec2, Vec2) {
  k = @spots.size / 2 + past_middle
  at = places[@spots[k]].at
  aside = (places[@spots[k + 1]].at - at).perpendicular()
  (at, if aside.y > 0 { aside } else { -aside })
}

// The place that's halfway along their crossing, or between the two.
pub fn Pair.middle(self) -> Vec2 {
  spots = crossings.filter(crossing => crossing.pair() == self).flat_map(crossing => crossing.spots)
  var total = Vec2.zero()
  for spot in spots { total += places[spot].at }
  total / F32(spots.size)
}

pub fn all_paths() -> Paths { Paths(places.map(place => place.neighbors)) }

pub fn is_on(crossing: Size, spot: Spot) -> Bool { places[spot].ground == :bridge(crossing) }

pub spec fn is_in(spot: Spot, valley: Valley) -> Bool {
  spot < places.size and places[spot].ground == :valley(valley)
}

pub fn spots_in(valley: Valley) -> List<Spot> {
  claim every spot in result { is_in(spot, valley) }

  List
    .filled_by(places.size, spot => Spot(spot))
    .filter(spot => places[spot].ground == :valley(valley))
}

// How far each spot is from the nearest of these, for someone who steps onto no more bridges.
pub fn count_strides_to(goals: [Spot]) -> List<Int> {
  var strides = List.filled(places.size, places.size), queue = Deque<(Spot, Int)>()
  for goal in goals { queue.push_back((goal, 0)) }
  while queue.pop_front() is some((spot, count)) {
    if strides[spot] <= count { continue }
    strides[spot] = count
    for next in places[spot].neighbors {
      if places[spot].ground is :valley(_) or places[next].ground is :bridge(_) {
        queue.push_back((next, count + 1))
      }
    }
  }

  strides
}

fn survey() -> Trails {
  var trails = Trails {}
  for valley in Valley.all {
    trails.add_rim(valley)
    trails.add_shortcut(valley)
    trails.add_inn(valley)
    trails.add_landing(valley)
  }

  trails.add_crossings()
  trails
}

fn Trails.add_rim(edit self, valley: Valley) {
  angles = strides_along(t => valley.rim(t * tau)).map(t => t * tau)
  spots = @add_spots(angles.map(angle => valley.rim(angle)), :valley(valley))
  @join(spots + [spots[0]])
  for k, angle in angles {
    @ledges.push(Ledge {
      valley,
      spot: spots[k],
      at: valley.rim(angle),
      outward: valley.outward(angle),
    })
  }
}

fn Trails.add_shortcut(edit self, valley: Valley) {
  north = @ledge_near(valley.rim(-pi / 2 + 0.14 * valley.inn_side()))
  south = @ledge_near(valley.rim(pi / 2 + 0.1 * valley.inn_side()))
  _ = @add_path(
    north,
    south,
    :valley(valley),
    t => bezier(north.at, north.outward * -6, south.at, south.outward * -6, t),
  )
}

fn Trails.add_inn(edit self, valley: Valley) {
  turnoff = @ledge_near(valley.rim(pi / 2 - 0.5 * valley.inn_side()))
  spots =
    @add_spots(List.filled_by(3, k => turnoff.at - turnoff.outward * F32(k + 1)), :valley(valley))
  @join([turnoff.spot] + spots)
  @inns.push(spots[2])
}

fn Trails.add_landing(edit self, valley: Valley) {
  south = @ledge_near(valley.rim(pi / 2)).spot
  @landings.push(List.filled_by(11, k => Spot(south - 5 + k)))
}

// Neighboring valleys all get one crossing, and then a second if there's still room.
fn Trails.add_crossings(edit self) {
  pairs =
    @ledges.flat_map(from => @ledges.filter(to => can_be_bridged(from, to)).map(to => (from, to)))
  shortest_first = pairs.sorted_by(((from, to)) => (to.at - from.at).length())
  for allowed in 1..=2 {
    for (from, to) in shortest_first {
      siblings = @crossings.count(other => other.from == from.valley and other.to == to.valley)
      if siblings >= allowed or not @has_room_at(from) or not @has_room_at(to) { continue }

      spots = @add_path(from, to, :bridge(@crossings.size), t => sagging_span(from, to, t))
      @crossings.push(Crossing { from: from.valley, to: to.valley, spots })
    }
  }
}

fn can_be_bridged(from: Ledge, to: Ledge) -> Bool {
  span = to.at - from.at
  if Int(from.valley) >= Int(to.valley) or span.length() > 21 { return false }
  heading = span.normalize_or_zero()
  heading.dot(from.outward) > 0.72 and heading.dot(to.outward) < -0.72
}

fn sagging_span(from: Ledge, to: Ledge, t: F32) -> Vec2 {
  sag = (to.at.x - from.at.x).abs() * 0.05 * sin(t * pi).powi(2)
  bezier(from.at, from.outward * 2.8, to.at, to.outward * 2.8, t) + vec2(0, sag)
}

// Junctions are kept apart, so that hikers on one branch never brush against those on another.
fn Trails.has_room_at(self, ledge: Ledge) -> Bool {
  @places.all(place => {
    room: F32 = if place.ground is :bridge(_) {
      4.6
    } else if place.neighbors.size > 2 {
      1.8
    } else {
      0
    }

    (place.at - ledge.at).length() >= room
  })
}

fn Trails.ledge_near(self, at: Vec2) -> Ledge {
  @ledges.min_by(ledge => (ledge.at - at).length()) else panic("the rim is laid first")
}

fn Trails.add_path(
  edit self,
  from: Ledge,
  to: Ledge,
  ground: Ground,
  curve: fn(F32) -> Vec2,
) -> List<Spot> {
  between = strides_along(curve)[1..].map(t => curve(t))
  spots = [from.spot] + @add_spots(between, ground) + [to.spot]
  @join(spots)
  spots
}

fn Trails.add_spots(edit self, points: [Vec2], ground: Ground) -> List<Spot> {
  first = @places.size
  for at in points { @places.push(Place { at, ground }) }
  List.filled_by(points.size, k => first + k)
}

fn Trails.join(edit self, spots: [Spot]) {
  for k in 1..spots.size {
    @places[spots[k - 1]].neighbors.push(spots[k])
    @places[spots[k]].neighbors.push(spots[k - 1])
  }
}
