// What the shaders paint with. A shape is a function that gives the distance to its outline, which
// is negative inside it.
import shading { Rgb, Rgba, Vec2, black, saturate, smoothstep, transparent, vec2 }

// The sun is always at the top left.
pub const sunward = vec2(-0.6, -0.8)

// One pixel of a thing that's being painted, coat over coat. `at` and `sun` are measured along and
// across the thing, from its middle, and `color` is premultiplied.
pub data Paint { at: Vec2, sun: Vec2, pixel_size: F32, color: Rgba = transparent }

pub fn Paint.new(offset: Vec2, heading: Vec2, pixel_size: F32) -> Paint {
  Paint { at: turned_back(offset, heading), sun: turned_back(sunward, heading), pixel_size }
}

pub fn turned_back(v: Vec2, heading: Vec2) -> Vec2 { v.rotate(vec2(heading.x, -heading.y)) }

pub fn Paint.wash(edit self, color: Rgb, opacity: F32) {
  @color = @color.mix(color.opaque(), opacity)
}

pub fn Paint.coverage(self, distance: F32) -> F32 { saturate(0.5 - distance / @pixel_size) }

pub fn Paint.flat(edit self, distance: F32, color: Rgb) { @wash(color, @coverage(distance)) }

// Paints a shape that stands proud, with a rounded edge of this width and a shadow at its foot.
pub fn Paint.solid(edit self, color: Rgb, edge: F32, shape: fn(Vec2) -> F32) {
  distance = shape(@at)
  ahead = shape(@at + @sun * 0.12)
  @wash(black, smoothstep(0.25, -0.05, ahead) * 0.45)
  facing_sun = (ahead - distance) / 0.12
  @flat(distance, color * (1 + facing_sun * 0.6 * smoothstep(-edge, 0, distance)))
}

pub fn disc(at: Vec2, radius: F32) -> F32 { at.length() - radius }

pub fn ring(at: Vec2, radius: F32, half_width: F32) -> F32 {
  (at.length() - radius).abs() - half_width
}

// A rectangle with rounded corners. `half` is half its size.
pub fn slab(at: Vec2, half: Vec2, corner: F32) -> F32 {
  beyond = at.abs() - half + vec2(corner, corner)
  beyond.max(Vec2.zero()).length() + min(max(beyond.x, beyond.y), 0) - corner
}

// Two shapes as one, with the crease between them filled in over about this width.
pub fn blend(one: F32, other: F32, width: F32) -> F32 {
  min(one, other) - saturate(1 - (one - other).abs() / width).powi(2) * width / 4
}
