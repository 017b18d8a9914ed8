// All that the rules know of the map, which is which spots are next to which.
import ./hiker { Spot }

pub type Paths { neighbors: Frozen<List<List<Spot>>> }

// `neighbors` has a list for each spot.
pub fn Paths.new(take neighbors: List<List<Spot>>) -> Paths {
  claim every here: Spot {
    every there: Spot {
      result.joins(here, there) == (here < neighbors.size and neighbors[here].has(there))
    }
  }

  Paths { neighbors: Frozen.of(neighbors) }
}

pub fn Paths.joins(self, here: Spot, there: Spot) -> Bool {
  here < @neighbors.size and @neighbors[here].has(there)
}
