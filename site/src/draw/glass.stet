// The glass that beads and tokens are made of.
import shading { Rgb, Vec2, smoothstep, srgb, vec2, white }
import ../rules/beads { Color }
import ./digits
import ./paint { Paint }

table hex(color: Color) -> u32 {
  :blue   => 0x2468f0
  :red    => 0xe5252e
  :gold   => 0xffb81f
  :green  => 0x14a868
  :white  => 0xf6f1e6
  :violet => 0x7b3fd4
  :pink   => 0xff8fb8
}

const tints: List<Rgb> = Color.all.map(color => srgb(hex(color)))

pub fn tint(color: Color) -> Rgb { tints[Int(color)] }

// Each ribbon's beads are cut to their own shape, so that they can be told apart after a merge.
pub fn cut(at: Vec2, ribbon: u32, radius: F32) -> F32 {
  folded = at.abs()
  match ribbon {
    0 => paint.disc(at, radius)
    1 => paint.slab(at, vec2(radius, radius) * 0.9, radius * 0.3)
    2 => max((folded.x + folded.y - radius * 1.16) * 0.71, paint.disc(at, radius * 1.04))
    3 => max(folded.y, folded.x * 0.866 + folded.y * 0.5) - radius * 0.89
    else => min(
      paint.disc(folded - vec2(radius * 0.45, 0), radius * 0.55),
      paint.disc(folded - vec2(0, radius * 0.45), radius * 0.55),
    )
  }
}

// Light comes in at the side that faces the sun, and gathers at the other.
fn lit(color: Rgb, at: Vec2, sun: Vec2, depth: F32) -> Rgb {
  body = color * (0.45 + 0.6 * smoothstep(0, 0.55, depth))
  gathered = color * (smoothstep(0.75, 0, (at + sun * 0.45).length()) * 0.5)
  body + gathered + white * (smoothstep(0.36, 0.1, (at - sun * 0.42).length()) * 0.75)
}

pub fn paint_bead(edit coat: Paint, color: Rgb, ribbon: u32, radius: F32) {
  outside = cut(coat.at, ribbon, radius)
  coat.flat(outside, lit(color, coat.at / radius, coat.sun, -outside / radius))
}

// A token is its ribbon's bead, drawn out to `length` and set in a gilt rim. `upright` is the same
// place as `coat.at`, measured on the screen so that the count is never upside down.
pub fn paint_token(
  edit coat: Paint,
  upright: Vec2,
  color: Rgb,
  ribbon: u32,
  count: u32,
  length: F32,
) {
  radius: F32 = 0.84
  drawn_out = vec2(max(coat.at.x.abs() - (length / 2 - radius - 0.02), 0), coat.at.y)
  outside = cut(drawn_out, ribbon, radius)
  toward_sun = coat.at.dot(coat.sun)
  coat.flat(outside - 0.05, srgb(0x1d130c))
  coat.flat(outside, srgb(0xf3d488) * (0.85 + toward_sun * 0.4))
  coat.flat(
    outside + 0.12,
    color * (0.7 + smoothstep(0.1, 0.4, -outside) * 0.25 + toward_sun * 0.22),
  )

  is_pale = color.r * 0.3 + color.g * 0.6 > 0.4
  ink = if is_pale { srgb(0x2a1710) } else { white }
  coat.flat((digits.distance_to_number(upright / 0.84, count) - 0.105) * 0.84, ink)
}
