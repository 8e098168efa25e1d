// The ground: a court of raked gravel, with moss around it and rivers through it.
import math { tau }
import shading { Rgb, Vec2, mix, noise, saturate, sin, smoothstep, srgb, vec2 }
import ../garden/planting { Bed }
import ../garden/river { River }
import ./paint

const rake_spacing: F32 = 0.8

pub fn color_at(
  at: Vec2,
  size: Vec2,
  rivers: [River],
  beds: [Bed],
  time: F32,
  pixel_size: F32,
) -> Rgb {
  to_water = river.distance_to_water(rivers, at) + (noise(at * 0.7) - 0.5) * 0.7
  to_moss = distance_to_moss(at, size, beds, to_water)
  fringe = to_moss + (noise(at * 2.5) - 0.5) * 0.35
  land = gravel(at, to_moss, pixel_size)
    .mix(moss(at, to_moss), smoothstep(pixel_size, -pixel_size, fringe))
  if to_water > 0.6 { return land }

  wet_bank = land * mix(0.45, 1, smoothstep(0, 0.6, to_water))
  wet_bank.mix(water(at, -to_water, time), smoothstep(pixel_size, -pixel_size, to_water))
}

fn distance_to_moss(at: Vec2, size: Vec2, beds: [Bed], to_water: F32) -> F32 {
  outside_court = -paint.slab(at - size / 2, size / 2 + vec2(1, 0.8), 7)
  var nearest = paint.blend(outside_court, to_water - 2.1, 7)
  for bed in beds {
    nearest = paint.blend(nearest, paint.disc(at - bed.at, bed.radius + 0.2), 3)
  }

  nearest + (noise(at * 0.16) - 0.5) * 2
}

// The rake follows the edge of the moss for a few lines, and goes straight across the rest.
fn gravel(at: Vec2, to_moss: F32, pixel_size: F32) -> Rgb {
  across = if to_moss < rake_spacing * 4 { to_moss } else { at.y + noise(at * 0.08) * 1.2 }
  furrow = sin(across * tau / rake_spacing) * smoothstep(0.3, 0.1, pixel_size)
  grain = noise(at * 9) - 0.5
  foot = smoothstep(-0.3, 0.7, to_moss)
  srgb(0xd8cbb0).mix(srgb(0xe6dbc3), noise(at * 0.06))
    * ((1 + furrow * 0.09 + grain * 0.1) * mix(0.55, 1, foot))
}

fn moss(at: Vec2, to_moss: F32) -> Rgb {
  patches = noise(at * 0.23) * 0.6 + noise(at.rotate(vec2(0.7, 0.5))) * 0.4
  tufts = noise(at * 3.1) - noise(at * 3.1 + paint.sunward * 0.5)
  depth = smoothstep(0, -9, to_moss)
  srgb(0x4d7434)
      .mix(srgb(0x8aa648), smoothstep(0.25, 0.8, patches))
      .mix(srgb(0x274a2c), depth * 0.75)
    * (1 + tufts * 0.3)
}

fn water(at: Vec2, depth: F32, time: F32) -> Rgb {
  drifted = at - vec2(0, time * 0.9)
  swell = noise(drifted * vec2(0.55, 0.33) + vec2(time * 0.11, 0))
  cross_swell = noise(drifted.rotate(vec2(0.4, 0.3)) + vec2(7 - time * 0.2, time * 0.15))
  caustic = saturate(1 - (swell - cross_swell).abs() * 2.2).powi(8)
  bed = noise(at * 1.7 + vec2(swell, cross_swell))
  body = srgb(0x62b39c).mix(srgb(0x155d6c), smoothstep(-0.8, 3.4, depth + bed * 0.8))
  foam = smoothstep(0.3, 0.05, depth - swell * 0.3) * 0.35
  (body * (0.9 + swell * 0.2) + srgb(0x8fdcd0) * (caustic * 0.11)).mix(srgb(0xe2f3e8), foam)
}
