test "boots leave a trail of their choice, which dries up after a few strides" {
  var stains = Stains()
  stains.choose(7, :right, 0)
  for spot in 1..10 { stains.tread(7, spot) }
  expect stains.by_spot[0].right > stains.by_spot[1].right > stains.by_spot[4].right > 0
  expect stains.by_spot[9].right == 0 and stains.by_spot.all(stain => stain.left == 0)
}

test "someone who has chosen nothing leaves no mark" {
  var stains = Stains()
  stains.choose(7, :right, 0)
  stains.tread(8, 1)
  expect stains.by_spot[1] == Stain {}
}

test "new paint covers old, and all of it weathers away" (earlier: List<Side>) {
  var stains = Stains()
  for side in earlier { stains.choose(7, side, 0) }
  stains.choose(7, :left, 0)
  expect stains.by_spot[0].left > stains.by_spot[0].right
  expect stains.by_spot[0].left + stains.by_spot[0].right < 1.001

  for _ in 0..500 { stains.weather(1000) }
  expect stains.by_spot[0].left < 0.01
}
