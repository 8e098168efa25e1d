// Trees, rocks and stone lanterns.
import math { tau }
import shading {
  Quad, Rgb, Rgba, Vec2, black, cos, direction, noise, random, sin, smoothstep, sqrt, srgb, vec2,
}
import ../garden/planting { Bed }
import ./figure { Figure }
import ./paint { Paint, disc }

// Turning by this much each time spreads things evenly round a point.
const golden_angle: F32 = 2.4

pub table Species | shade: u32 | light: u32 {
  cherry          | 0xb35580   | 0xffdbe4
  maple           | 0x8f2417   | 0xf7893a
  pine            | 0x143524   | 0x4d8a48
  elm             | 0x28501f   | 0x9dba48
}

// A spray of leaves. A bough is a dome of them, with the highest last, and a tree has six boughs.
pub data Spray { at: Vec2, radius: F32, color: Rgb, phase: F32 }

pub fn tree(bed: Bed, species: Species) -> List<Spray> {
  seed = (bed.at.x * 131 + bed.at.y * 977).to_int_clamped(-1_000_000, 1_000_000)
  var sprays = List<Spray>()
  for k in 0..5 {
    radius = bed.radius * (0.36 + random(seed + k) * 0.18)
    outward = direction((F32(k) + random(seed - k) * 0.5) * tau / 5 + bed.at.x)
    light = outward.dot(paint.sunward) * 0.12 - 0.1
    sprays.append(
      bough(
        Bed { at: bed.at + outward * (bed.radius - radius), radius },
        species,
        light,
        seed + k * 100,
      )
    )
  }

  sprays + bough(
    Bed { at: bed.at + paint.sunward * 0.3, radius: bed.radius * 0.5 },
    species,
    0.14,
    seed + 500,
  )
}

fn bough(bed: Bed, species: Species, light: F32, seed: Int) -> List<Spray> {
  count = (bed.radius * bed.radius * 4.5).to_int_clamped(4, 40)
  List.filled_by(count, k => {
    out = sqrt(1 - (F32(k) + 0.5) / F32(count))
    offset = direction(F32(k) * golden_angle + bed.at.x) * (out * (0.8 + random(seed + k) * 0.3))
    sunlit = 0.6
      + light
      + offset.dot(paint.sunward) * 0.34
      - out * out * 0.25
      + (random(seed - k) - 0.5) * 0.3
    Spray {
      at: bed.at + offset * (bed.radius - 0.45),
      radius: 0.55 + random(seed + 40 + k) * 0.3,
      color: srgb(species.shade).mix(srgb(species.light), shading.saturate(sunlit)),
      phase: random(seed + 80 + k) * tau,
    }
  })
}

// Most of the woods are green, so that they don't draw the eye from the beads.
pub fn wild_species(bed: Bed) -> Species {
  luck = noise(bed.at * 0.37)
  if luck < 0.42 {
    :pine
  } else if luck < 0.72 {
    :elm
  } else if luck < 0.8 {
    :maple
  } else {
    :cherry
  }
}

pub fn Spray.swayed(self, time: F32) -> Spray {
  gust = sin(time * 0.9 - @at.x * 0.15) + sin(time * 2.1 + @phase) * 0.5
  Spray { ..self, at: @at + vec2(0.07, 0.025) * gust }
}

pub Spray is Figure {
  fn quad(self) -> Quad { Quad.square(@at, @radius + 0.3) }

  fn color_at(self, at: Vec2, pixel_size: F32) -> Rgba {
    var coat = Paint(at - @at, vec2(1, 0), pixel_size)
    lobe = cos(coat.at.y.atan2(coat.at.x) * 3.5 + @phase).abs()
    outside = disc(coat.at, @radius * (0.76 + lobe * 0.24))
    coat.wash(black, smoothstep(0.1, -0.35, disc(coat.at + coat.sun * 0.16, @radius)) * 0.3)
    coat.flat(outside, @color * (0.82 + coat.at.dot(coat.sun) * 0.2 + noise(at * 4.5) * 0.36))
    coat.color
  }
}

pub data Stone { at: Vec2, radius: F32, is_lantern: Bool = false }

// A big rock with two small ones, or with a lantern.
pub fn rockery(bed: Bed, has_lantern: Bool) -> List<Stone> {
  aside = direction(bed.at.x + bed.at.y) * bed.radius
  [
    Stone { at: bed.at + aside * 0.5, radius: bed.radius * 0.27 },
    Stone { at: bed.at + aside.rotate(direction(1.3)) * 0.55, radius: bed.radius * 0.18 },
    Stone {
      at: bed.at - aside * 0.2,
      radius: if has_lantern { 1.25 } else { bed.radius * 0.48 },
      is_lantern: has_lantern,
    },
  ]
}

pub Stone is Figure {
  fn quad(self) -> Quad { Quad.square(@at, @radius * 1.3 + 0.4) }

  fn color_at(self, at: Vec2, pixel_size: F32) -> Rgba {
    var coat = Paint(at - @at, direction(@at.x), pixel_size)
    granite = srgb(0x7f8384).mix(srgb(0xaaa89e), noise(at * 1.4)) * (0.88 + noise(at * 7) * 0.24)
    if @is_lantern {
      coat.solid(granite * 1.2, 0.2, spot => hexagon(spot, @radius * 0.95))
      coat.solid(srgb(0xa8472f), @radius * 2, spot => hexagon(spot, @radius * 0.75))
      coat.solid(granite * 1.5, 0.3, spot => disc(spot, 0.3))
    } else {
      lichen = smoothstep(0.62, 0.75, noise(at * 1.1 + vec2(9, 4))) * 0.7
      coat.solid(granite.mix(srgb(0x76903f), lichen), @radius * 0.9, spot => {
        hexagon(spot * vec2(0.85, 1.1), @radius * (0.62 + noise(spot / @radius + @at) * 0.4))
      })
    }

    coat.color
  }
}

fn hexagon(at: Vec2, radius: F32) -> F32 {
  max(at.y.abs(), at.x.abs() * 0.866 + at.y.abs() * 0.5) - radius
}

// What stands in the beds. They take turns at having a tree and a lantern, if they have the room.
pub fn furnish(beds: [Bed]) -> (List<Spray>, List<Stone>) {
  var sprays = List<Spray>(), stones = List<Stone>()
  for index, bed in beds {
    if index % 2 == 0 and bed.radius > 2.8 {
      sprays.append(tree(bed, if index % 4 == 0 { :cherry } else { :maple }))
    } else {
      stones.append(rockery(bed, bed.radius > 2.2))
    }
  }

  (sprays, stones)
}
