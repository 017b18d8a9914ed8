test "neighbors know each other, and are about a stride apart" {
  for spot, place in places {
    for neighbor in place.neighbors {
      expect places[neighbor].neighbors.has(spot)
      expect 0.95 < (places[neighbor].at - place.at).length() < 1.2
    }
  }
}

test "walkways only touch at their junctions" {
  for spot, place in places {
    for other in 0..spot {
      expect place.neighbors.has(other) or (places[other].at - place.at).length() > 1.15
    }
  }
}

test "the only dead ends are the doors of the inns" {
  for spot, place in places { expect (place.neighbors.size < 2) == inns.has(spot) }
}

test "every valley can be bridged to the one in the middle" {
  for valley in Valley.all {
    ends = crossings.map(crossing => [crossing.from, crossing.to])
    expect ends.any(pair => pair.has(valley) and pair.has(:cirque))
  }
}
