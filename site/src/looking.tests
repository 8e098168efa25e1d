// Helpers for the tests that look at the picture.
import shading { Vec2 }
import test_tabs { BrowserTab, TestColor, css, open_blank_tab, wait }
import ./page/browsing { pixel_of, visit_page }
import ./rules/beads { Color }

// The garden opens paused, so it shows just what a new Game holds.
pub fn open_garden() -> BrowserTab {
  tab = open_blank_tab()
  tab.add_gpu()
  tab.set_reduced_motion(true)
  visit_page(tab)
  wait(50ms)
  tab
}

pub fn color_at(tab: BrowserTab, place: Vec2) -> TestColor {
  (x, y) = pixel_of(place)
  tab.color_at(css("canvas"), x, y)
}

pub fn brightness(color: TestColor) -> Int { (color.r + color.g + color.b) / 3 }

pub fn is_gravel(color: TestColor) -> Bool { color.r > color.g > color.b > 140 }

pub fn is_water(color: TestColor) -> Bool { color.b > color.r + 40 and color.g > color.r + 30 }

pub fn is_moss(color: TestColor) -> Bool { color.g > color.r + 10 and color.g > color.b + 15 }

// The color of bead that a pixel could belong to, whatever the light on it.
pub fn hue(color: TestColor) -> Color? {
  (r, g, b) = (color.r, color.g, color.b)
  if min(r, min(g, b)) > 170 and r - b < 30 { return :white }
  if b > 140 and b > g + 50 {
    return if r < g { Color.blue } else { Color.violet }
  }

  if g > 110 and g > r + 40 { return :green }
  if r < 150 or r < g + 30 { return none }
  if b > g + 15 and g > 100 {
    :pink
  } else if g > 110 and g > b + 60 {
    :gold
  } else if r > 2 * g {
    :red
  } else {
    none
  }
}
