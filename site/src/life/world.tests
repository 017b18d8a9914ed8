test "at first nobody has a habit" {
  expect World(1).censuses().all(census => census.unsure == census.total() > 10)
}

test "left alone, every valley settles on a custom, and they don't all agree" {
  var world = World(each(1, 2, 3))
  world.run(180_000)
  customs = world.censuses().filter_map(census => census.custom())
  expect customs.size == 7 and customs.has(:left) and customs.has(:right)
}
