import ../garden/levels { Level }

test "a garden fits between the bars, whichever way the window is cramped" {
  wide = Viewport.opening(vec2(100, 50), vec2(2000, 648))
  expect (wide.to_window(vec2(0, 0)), wide.to_window(vec2(100, 50)))
    == (vec2(500, 64), vec2(1500, 564))
  tall = Viewport.opening(vec2(100, 50), vec2(1000, 1120))
  expect (tall.to_window(vec2(0, 0)), tall.to_garden(vec2(1000, 800)))
    == (vec2(0, 300), vec2(100, 50))
}

test "a phone opens close enough to read, on the spools' side" {
  phone = Viewport.opening(vec2(100, 50), vec2(390, 800))
  expect phone.scale == 8 and phone.to_window(vec2(0, 0)).x == 0
}

test "zooming keeps the place under the pointer, and dragging can't lose the garden" {
  whole = Viewport.opening(vec2(100, 50), vec2(1000, 648))
  close = whole.moved(vec2(300, 264), Vec2.zero(), 4)
  expect close.scale == 40 and close.to_garden(vec2(300, 264)) == vec2(30, 20)
  expect close.moved(vec2(380, 264), vec2(80, 0), 1).to_garden(vec2(380, 264)) == vec2(30, 20)
  expect close.moved(vec2(0, 0), vec2(9000, 9000), 1).to_window(vec2(0, 0)) == vec2(0, 64)
  expect close.moved(vec2(0, 0), Vec2.zero(), 0.01) == whole
}

test "in any window, a view of the whole garden isn't moved by a try to look beyond it" (
  width: u16,
  height: u16,
) {
  garden = each(Level.all).garden().size
  whole = Viewport.opening(garden, vec2(F32(width), F32(height))).nudged(Vec2.zero(), 0)
  for tried in [
    whole.nudged(vec2(0.1, -0.1), 1),
    whole.nudged(Vec2.zero(), 0.8),
    whole.showing(garden, 4),
  ] {
    expect not tried.has_moved_from(whole)
  }
}
