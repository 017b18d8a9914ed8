// The track that a guide leaves, for their tourists to follow.
import ../rules/hiker { Spot }

// `turnings` has the way that the guide last went from a spot, by the spot before it and that spot
// itself, and `footprints` has it by that spot alone. `stragglers` has the ids of the tourists who
// landed out of line, and are still looking for the footprints.
pub type Track {
  turnings: Map<(Spot, Spot), Spot> = Map(),
  footprints: Map<Spot, Spot> = Map(),
  pub stragglers: Set<Int> = Set(),
}

// Wherever they come down on the landing, they all set off toward its far end.
pub fn Track.new(landing: [Spot]) -> Track {
  var track = Track {}
  for spot in landing {
    track.turnings[(spot, spot)] = spot + 1
    track.turnings[(spot - 1, spot)] = spot + 1
  }

  track
}

pub fn Track.extend(edit self, from: Spot, at: Spot, toward: Spot) {
  @turnings[(from, at)] = toward
  @footprints[at] = toward
}

// The way that the guide went on, having come to this spot from that one.
pub fn Track.turning(self, from: Spot, at: Spot) -> Spot? { @turnings.get((from, at)) }

// The way that the guide went on from this spot, however they came to it.
pub fn Track.footprint(self, at: Spot) -> Spot? { @footprints.get(at) }
