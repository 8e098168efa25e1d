// Helpers for the tests that look at the picture.
import shading { Vec2 }
import test_tabs { BrowserTab, TestColor, css, open_blank_tab, wait }

// In a window of this size, the first garden has ten pixels to a bead, and starts 64 from the top.
pub fn open_garden() -> BrowserTab {
  tab = open_blank_tab()
  tab.add_gpu()
  tab.resize(920, 608)
  tab.visit("/")
  wait(50ms)
  tab
}

pub fn color_at(tab: BrowserTab, place: Vec2) -> TestColor {
  tab.color_at(css("canvas"), F64(place.x) * 10, 64 + F64(place.y) * 10)
}

pub fn brightness(color: TestColor) -> Int { (color.r + color.g + color.b) / 3 }

pub fn is_gravel(color: TestColor) -> Bool { color.r > color.g > color.b > 140 }

pub fn is_water(color: TestColor) -> Bool { color.b > color.r + 40 and color.g > color.r + 30 }

pub fn is_moss(color: TestColor) -> Bool { color.g > color.r + 10 and color.g > color.b + 15 }
