import ../land/trails { crossings, places }

test "what's under the wheel stays there, and a drag carries it along" {
  var viewport = Viewport(vec2(1120, 760))
  held = viewport.to_map(vec2(300, 200))
  viewport.follow(Motion { x: 300, y: 200, scale: 3 })
  expect viewport.scale() == 30 and (viewport.to_window(held) - vec2(300, 200)).length() < 0.01

  viewport.follow(Motion { x: 340, y: 190, dx: 40, dy: -10 })
  expect (viewport.to_window(held) - vec2(340, 190)).length() < 0.01
}

test "the map can't be lost, and zooming out brings all of it back" (moves: List<(i16, i16, u8)>) {
  var viewport = Viewport(vec2(1120, 760))
  for (dx, dy, scale) in moves {
    viewport.follow(Motion { x: 0, y: 0, dx: F64(dx), dy: F64(dy), scale: F64(scale) / 16 })
    expect 10 <= viewport.scale() < 64.1 and viewport.center.abs().max_abs_component() < 56
  }

  viewport.magnify(0)
  expect viewport == Viewport(vec2(1120, 760))
}

test "a phone starts zoomed in" { expect (Viewport(vec2(390, 800)).scale() - 8).abs() < 0.01 }

test "a page that loads in a window of no size shows the whole map once it has one" {
  var viewport = Viewport(vec2(1, 1))
  viewport.resize(vec2(1120, 760))
  expect viewport.scale() == 10 and viewport == Viewport(vec2(1120, 760))
}

test "a resize keeps the whole map in view, or else the scale, and never passes the limits" (
  windows: List<(u16, u16, u8)>,
) {
  var viewport = Viewport(vec2(1120, 760))
  for (width, height, factor) in windows {
    viewport.magnify(F32(factor) / 16)
    (scale, showed_all) = (viewport.scale(), not viewport.can_zoom_out())
    window = vec2(F32(1 + width % 4000), F32(1 + height % 3000))
    viewport.resize(window)

    fitting = min(window.x / 112, window.y / 76)
    expected = if showed_all { fitting } else { max(scale, fitting) }
    expect (viewport.scale() / expected - 1).abs() < 0.001 and viewport.scale() < 64.1
    if not viewport.can_zoom_out() { expect viewport.center == map_center }
  }
}

test "framing a pair shows the whole of its bridges, from any view and in any window" {
  window = each(vec2(320, 480), vec2(390, 780), vec2(667, 300), vec2(1366, 768), vec2(3840, 2160))
  var viewport = Viewport(window)
  for index, crossing in crossings {
    viewport.magnify(F32(index % 3) * 10)
    viewport.frame(crossing.pair().middle(), 40)
    for spot in crossing.spots {
      offset = (viewport.to_window(places[spot].at) - window / 2).abs()
      expect offset.x < 0.4 * window.x and offset.y < 0.3 * window.y
    }
  }
}

test "a close-up can have any spot in its middle" {
  var viewport = Viewport(each(vec2(640, 360), vec2(360, 640), vec2(1120, 760), vec2(2560, 1440)))
  viewport.magnify(close_up_scale / viewport.scale())
  for place in places {
    viewport.drift_toward(place.at, 1)
    expect (viewport.to_window(place.at) - viewport.window / 2).length() < 0.1
  }
}
