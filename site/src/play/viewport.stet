// Which part of a garden the window shows. Sizes in the window are in CSS pixels.
import shading { Camera2d, Vec2, vec2 }

// The page's bars cover this much of the window.
const top_bar: F32 = 64
const bottom_bar: F32 = 84

// `scale` is pixels to a bead, and `middle` is the place that's midway between the bars.
pub data Viewport { window: Vec2, scale: F32, middle: Vec2 }

pub fn Viewport.fitting(garden: Vec2, window: Vec2) -> Viewport {
  room = vec2(window.x, window.y - top_bar - bottom_bar).max(vec2(100, 100))
  Viewport { window, scale: min(room.x / garden.x, room.y / garden.y), middle: garden / 2 }
}

fn Viewport.middle_pixel(self) -> Vec2 { (@window + vec2(0, top_bar - bottom_bar)) / 2 }

pub fn Viewport.to_window(self, place: Vec2) -> Vec2 {
  @middle_pixel() + (place - @middle) * @scale
}

pub fn Viewport.to_garden(self, pixel: Vec2) -> Vec2 {
  @middle + (pixel - @middle_pixel()) / @scale
}

pub fn Viewport.camera(self) -> Camera2d {
  Camera2d { top_left: @to_garden(Vec2.zero()), size: @window / @scale }
}
