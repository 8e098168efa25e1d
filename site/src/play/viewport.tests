test "a garden fits between the bars, whichever way the window is cramped" {
  wide = Viewport.fitting(vec2(100, 50), vec2(2000, 648))
  expect (wide.to_window(vec2(0, 0)), wide.to_window(vec2(100, 50)))
    == (vec2(500, 64), vec2(1500, 564))
  tall = Viewport.fitting(vec2(100, 50), vec2(800, 1020))
  expect (tall.to_window(vec2(0, 0)), tall.to_garden(vec2(800, 700)))
    == (vec2(0, 300), vec2(100, 50))
}
