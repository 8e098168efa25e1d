// Which part of a garden the window shows. Sizes in the window are in CSS pixels.
import shading { Camera2d, Vec2, clamp, vec2 }

// An upright window opens at no less than the first of these scales, on the spools' side.
const least_opening_scale: F32 = 8
const greatest_scale: F32 = 60

// `scale` is pixels to a bead, and `middle` is the place that's midway between the bars.
pub data Viewport { garden: Vec2, window: Vec2, scale: F32, middle: Vec2 }

pub fn Viewport.opening(garden: Vec2, window: Vec2) -> Viewport {
  whole = Viewport { garden, window, scale: 0, middle: Vec2.zero() }
  Viewport { ..whole, scale: if window.x < window.y { least_opening_scale } else { 0 } }.confined()
}

// Drags the garden by `shift`, and then zooms about the pixel where that ended.
pub fn Viewport.moved(self, to: Vec2, shift: Vec2, zoom: F32) -> Viewport {
  held = @to_garden(to - shift)
  scale = Viewport { ..self, scale: @scale * zoom }.confined().scale
  Viewport { ..self, scale, middle: held - (to - @middle_pixel()) / scale }.confined()
}

// Zooms about the middle of the view, and looks across by this share of the window.
pub fn Viewport.nudged(self, across: Vec2, zoom: F32) -> Viewport {
  @moved(@middle_pixel(), -across * @window, zoom)
}

// Looks across just far enough to show all that's within `reach` of a place.
pub fn Viewport.showing(self, place: Vec2, reach: F32) -> Viewport {
  slack = (@room() / @scale / 2 - vec2(reach, reach)).max(Vec2.zero())
  Viewport { ..self, middle: @middle.max(place - slack).min(place + slack) }.confined()
}

// The same zoom and the same middle in another window, as far as the limits allow.
pub fn Viewport.resized(self, window: Vec2) -> Viewport { Viewport { ..self, window }.confined() }

// Rounding can shift a view that's at its limits, but by far less than a hundredth of a pixel.
pub fn Viewport.has_moved_from(self, before: Viewport) -> Bool {
  @scale != before.scale or (@middle - before.middle).length() * @scale > 0.01
}

// Each way, the garden either fills the room between the bars or is in the middle of it.
fn Viewport.confined(self) -> Viewport {
  room = @room()
  whole = min(room.x / @garden.x, room.y / @garden.y)
  scale = clamp(@scale, whole, max(whole, greatest_scale))
  margin = (room / scale).min(@garden) / 2
  Viewport { ..self, scale, middle: @middle.max(margin).min(@garden - margin) }
}

fn Viewport.room(self) -> Vec2 {
  vec2(@window.x, @window.y - @bars().0 - @bars().1).max(vec2(100, 100))
}

// How much of the window the page's top and bottom bars cover, as style.css lays them out.
fn Viewport.bars(self) -> (F32, F32) {
  if @window.x > 880 { (64, 84) } else if @window.x < @window.y { (128, 170) } else { (52, 56) }
}

fn Viewport.middle_pixel(self) -> Vec2 { (@window + vec2(0, @bars().0 - @bars().1)) / 2 }

pub fn Viewport.to_window(self, place: Vec2) -> Vec2 {
  @middle_pixel() + (place - @middle) * @scale
}

pub fn Viewport.to_garden(self, pixel: Vec2) -> Vec2 {
  @middle + (pixel - @middle_pixel()) / @scale
}

pub fn Viewport.camera(self) -> Camera2d {
  Camera2d { top_left: @to_garden(Vec2.zero()), size: @window / @scale }
}
