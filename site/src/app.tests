import shading { vec2 }
import test_tabs { open_tab }
import ./looking { brightness, color_at, is_gravel, is_moss, is_water, open_garden }

with test_tabs

test "a browser with no GPU is told what it needs" {
  expect open_tab("/").is_visible("This page needs WebGPU.")
}

test "the garden has gravel, moss, a river, and tracks that pinch in to cross it" {
  set_time_limit(2m)
  tab = open_garden()
  expect is_gravel(color_at(tab, vec2(66, 23)))
  expect is_moss(color_at(tab, vec2(30, -3)))
  expect is_water(color_at(tab, vec2(42, 4)))

  // A trough's wooden rim is a bead from its middle, and at that distance a bridge has only water.
  rim = color_at(tab, vec2(66, 6.95))
  expect rim.r > rim.b + 40 and brightness(rim) < 170
  expect is_water(color_at(tab, vec2(42, 11)))
  rail = color_at(tab, vec2(42, 11.45))
  expect rail.r > 150 and rail.r > 2 * rail.g
}
