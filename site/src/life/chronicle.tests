import ./census { divided, lefts, rights }

fn with_larch(larch: Census, others: Census) -> List<Census> { [larch] + List.filled(6, others) }

test "a custom is news when it forms and when it turns, but not when it only wavers" {
  var chronicle = Chronicle()
  expect chronicle.record(with_larch(divided, divided)) == []
  expect chronicle.record(with_larch(lefts, divided)) == [:settled(:larch, :left)]
  expect chronicle.record(with_larch(divided, divided)) == []
  expect chronicle.record(with_larch(lefts, divided)) == []
  expect chronicle.record(with_larch(rights, divided)) == [:gave_way(:larch, :right)]
}

test "it's news, just once, when the last valley comes round" {
  var chronicle = Chronicle()
  expect chronicle.record(with_larch(lefts, rights)).size == 7
  expect chronicle.record(with_larch(rights, rights))
    == [:gave_way(:larch, :right), :all_agree(:right)]
  expect chronicle.record(with_larch(rights, rights)) == []
}

test "the valleys aren't said to agree while one of them is divided or empty, but only after" {
  wavering = each(Census { left: 7, right: 3 }, Census {})
  var chronicle = Chronicle()
  _ = chronicle.record([lefts] + List.filled(6, rights))
  expect chronicle.record([rights, wavering] + List.filled(5, rights))
    == [:gave_way(:larch, :right)]
  expect chronicle.record(List.filled(7, rights)) == [:all_agree(:right)]

  // Wavering and recovering is no news here either.
  expect chronicle.record(with_larch(wavering, rights)) == []
  expect chronicle.record(List.filled(7, rights)) == []
}

test "a valley with too few locals makes no news, and its earlier custom is remembered" {
  (returning, news) =
    each((lefts, List<News>()), (rights, List.filled(1, News.gave_way(:larch, :right))))
  var chronicle = Chronicle()
  expect chronicle.record(with_larch(lefts, divided)) == [:settled(:larch, :left)]
  expect chronicle.record(with_larch(Census { right: 2 }, divided)) == []
  expect chronicle.record(with_larch(returning, divided)) == news
  expect chronicle.record(with_larch(returning, divided)) == []
}

test "the seven aren't said to agree until the last has four locals" {
  var chronicle = Chronicle()
  expect chronicle.record(with_larch(Census { right: 3 }, rights))
    == Valley.all[1..].map(valley => News.settled(valley, :right))
  expect chronicle.record(with_larch(Census { right: 4 }, rights))
    == [:settled(:larch, :right), :all_agree(:right)]
}

test "the oldest history is forgotten" {
  var chronicle = Chronicle()
  _ = chronicle.record(with_larch(lefts, divided))
  for _ in 0..100 { _ = chronicle.record(with_larch(rights, divided)) }
  expect chronicle.valleys[0].history == List.filled(100, rights)
}
