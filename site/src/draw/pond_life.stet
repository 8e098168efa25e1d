// Koi, lily pads and fallen petals. They have no state, since the time says where each one is.
import math { tau }
import shading {
  Quad, Rgba, Vec2, cos, direction, mix, modulo, noise, random, sin, smoothstep, sqrt, srgb, vec2,
}
import ../garden/gardens { Garden }
import ../garden/river { River }
import ./figure { Figure }
import ./paint { Paint, disc }

// Things float this far beyond the garden before they come round again.
const overrun: F32 = 30

// A place in a river. `across` runs from -1 at one bank to 1 at the other.
fn afloat(river: River, across: F32, y: F32) -> Vec2 {
  vec2(river.middle_at(y) + across * river.half_width_at(y), y)
}

pub data Koi { at: Vec2, heading: Vec2, wag: F32, markings: F32 }

pub fn koi(garden: Garden, time: F32) -> List<Koi> {
  garden.rivers.flat_map(river => List.filled_by(7, k => {
    at = koi_place(garden, river, k, time)
    heading = (koi_place(garden, river, k, time + 0.5) - at).normalize_or_zero()
    Koi { at, heading, wag: time * 3.2 + F32(k) * 2, markings: F32(k) * 7.3 + river.x }
  }))
}

// Each one swims a long loop of its own, up one side of the river and down the other.
fn koi_place(garden: Garden, river: River, k: Int, time: F32) -> Vec2 {
  lap = time * (0.075 + random(k) * 0.04) * (if k % 2 == 0 { 1 } else { -1 })
    + F32(k) * 2.4
    + river.x
  middle = garden.size.y * (F32(k) + 0.5) / 7
  afloat(river, cos(lap) * 0.5 + sin(lap * 5) * 0.1, middle + sin(lap) * 11)
}

pub Koi is Figure {
  fn quad(self) -> Quad {
    Quad { center: @at, across: @heading * 1.7, down: @heading.perpendicular() * 1 }
  }

  fn color_at(self, at: Vec2, pixel_size: F32) -> Rgba {
    var coat = Paint(at - @at, @heading, pixel_size + 0.05)
    along = coat.at.x
    across = (coat.at.y - sin(@wag + along * 1.7) * (1.3 - along) * 0.09).abs()
    girth = sqrt(max(1 - ((along - 0.3) / 1.2).powi(2), 0)) * (0.3 + along * 0.07)
    tail = max(across - (-0.7 - along) * 0.5, -1.55 - along + smoothstep(0.3, 0, across) * 0.2)
    fins = disc(vec2((along - 0.62 + across * 0.4) * 1.6, across - 0.45), 0.25)
    coat.wash(srgb(0xf3dfc8), coat.coverage(min(tail, fins)) * 0.5)
    patch = smoothstep(0.42, 0.5, noise(vec2(along * 1.5 + @markings, coat.at.y * 2)))
    skin = srgb(0xf5eee0).mix(srgb(0xf2641c), patch) * (1 - across * 1.1)
    coat.flat(max(across - girth, (along - 0.3).abs() - 1.18), skin.mix(srgb(0x2f8a8c), 0.16))
    coat.color * 0.88
  }
}

pub type Kind = pad | lily | petal
pub data Float { at: Vec2, heading: Vec2, radius: F32, kind: Kind }

pub fn floats(garden: Garden, time: F32) -> List<Float> {
  var all = List<Float>()
  length = garden.size.y + overrun * 2
  for index, river in garden.rivers {
    for k in 0..44 {
      seed = index * 1000 + k * 5
      y = modulo(random(seed) * length + time * (0.7 + random(seed + 1) * 0.5), length) - overrun
      across = random(seed + 2) * 1.4 - 0.7 + sin(time * 0.3 + F32(k)) * 0.08
      all.push(Float {
        at: afloat(river, across, y),
        heading: direction(time * 0.3 + F32(k)),
        radius: 0.25,
        kind: :petal,
      })
    }

    // Pads grow in clumps of four, by one bank and then the other.
    for k in 0..40 {
      (seed, clump) = (index * 1000 + k * 5 + 500, k / 4)
      y = (F32(clump) + random(clump + index * 20) * 0.6) / 10 * length
        - overrun
        + F32(k % 4) * 1.05
      across =
        (if clump % 2 == 0 { 1 } else { -1 }) * (0.74 - F32(k % 2) * 0.2 - random(seed) * 0.08)
      all.push(Float {
        at: afloat(river, across, y) + direction(time * 0.6 + F32(k)) * 0.05,
        heading: direction(random(seed + 1) * tau + sin(time * 0.4 + F32(k)) * 0.1),
        radius: 0.5 + random(seed + 2) * 0.35,
        kind: if k % 8 == 3 { :lily } else { :pad },
      })
    }
  }

  all
}

pub Float is Figure {
  fn quad(self) -> Quad { Quad.square(@at, @radius + 0.4) }

  fn color_at(self, at: Vec2, pixel_size: F32) -> Rgba {
    var coat = Paint(at - @at, @heading, pixel_size)
    if @kind == :petal {
      coat.flat(disc(coat.at * vec2(1, 1.6), @radius), srgb(0xffc9d8))
      return coat.color
    }

    angle = coat.at.y.atan2(coat.at.x)
    leaf = srgb(0x4d9440).mix(srgb(0x8cbf55), @radius) * (0.94 + cos(angle * 11) * 0.06)
    coat.solid(leaf, 0.12, spot => max(disc(spot, @radius), spot.x * 0.25 - spot.y.abs()))
    if @kind == :lily {
      coat.flat(
        disc(coat.at, mix(0.55, 0.32, sin(angle * 4).abs())),
        srgb(0xffe9f0).mix(srgb(0xf57fa8), coat.at.length() * 1.6),
      )
      coat.flat(disc(coat.at, 0.13), srgb(0xffcf3f))
    }

    coat.color
  }
}
