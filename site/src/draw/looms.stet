// The looms, and the cloth that comes off them. The cloth is drawn from the beads that really
// arrived.
import math { pi }
import shading { Quad, Rgb, Rgba, Vec2, cos, modulo, noise, sin, smoothstep, srgb, vec2, white }
import ../play/game { Game }
import ../rules/patterns { cloth_width }
import ./figure { Figure }
import ./glass
import ./paint { Paint, disc, slab }
import ./pieces { Look }

// These are measured from the end of a loom's track. The cloth leaves the frame at `fell`, and
// turns under at the roller.
const fell: F32 = 3.7
const roller: F32 = 18
const roller_radius: F32 = 1.2
const stitch_size: F32 = 0.7
const half_width = stitch_size * cloth_width / 2
const columns_shown = 24

const timber = srgb(0x8a5a33)
const brass = srgb(0xd9a94e)

// The warp and the roller lie under the cloth, and the frame stands over it. `shuttle` is how far
// the next stitch is from the middle of the cloth.
pub data Loom { at: Vec2, ribbon: u32, held: Look, shuttle: F32, is_frame: Bool }

pub fn looms(game: Game, is_frame: Bool) -> List<Loom> {
  List.filled_by(game.mill.spools.size, ribbon => Loom {
    at: game.loom_at(ribbon),
    ribbon: u32(ribbon),
    held: Look.of_hopper(game.mill.network.stretches[game.loom_stretch(ribbon)].hopper),
    shuttle: row_offset(game.mill.network.ribbons[ribbon].woven.size),
    is_frame,
  })
}

fn row_offset(bead: Int) -> F32 { F32(bead % cloth_width - cloth_width / 2) * stitch_size }

pub Loom is Figure {
  fn quad(self) -> Quad {
    (from, to): (F32, F32) = if @is_frame { (-2.2, fell + 1) } else { (0, roller + 2) }
    Quad {
      center: @at + vec2((from + to) / 2, 0),
      across: vec2((to - from) / 2, 0),
      down: vec2(0, half_width + 1.5),
    }
  }

  fn color_at(self, at: Vec2, pixel_size: F32) -> Rgba {
    var coat = Paint(at - @at, vec2(1, 0), pixel_size)
    if @is_frame { @paint_frame(edit coat) } else { paint_warp(edit coat) }
    coat.color
  }
}

fn paint_warp(edit coat: Paint) {
  coat.solid(
    timber,
    0.6,
    spot => slab(spot - vec2(roller, 0), vec2(roller_radius * 0.8, half_width + 0.6), 0.3),
  )
  coat.solid(brass, 0.3, spot => disc(vec2(spot.x - roller, spot.y.abs() - half_width - 0.7), 0.42))
  bed = slab(coat.at - vec2((roller + 1) / 2, 0), vec2((roller - 1) / 2, half_width + 0.08), 0)
  coat.flat(bed, srgb(0x2b211d))
  coat.flat(
    max(bed, (modulo(coat.at.y + stitch_size / 2, stitch_size) - stitch_size / 2).abs() - 0.04),
    srgb(0xd8c9a8),
  )
}

// The frame has a window on the token that's being picked apart, if there is one.
fn Loom.paint_frame(self, edit coat: Paint) {
  wood = timber * (0.85 + noise(coat.at * vec2(7, 0.5)) * 0.45)
  coat.solid(
    wood * 0.8,
    0.15,
    spot => slab(vec2(spot.x - 2.3, spot.y.abs() - half_width - 0.45), vec2(2, 0.34), 0.15),
  )
  coat.solid(wood, 0.25, spot => slab(spot - vec2(1, 0), vec2(0.55, half_width + 1.05), 0.3))
  coat.solid(
    brass,
    0.25,
    spot => max(
      disc(vec2(spot.x - fell + 1 - 1.2, spot.y - @shuttle), 1.55),
      disc(vec2(spot.x - fell + 1 + 1.2, spot.y - @shuttle), 1.55),
    ),
  )
  coat.solid(wood * 1.25, 0.2, spot => disc(spot, 1.8))
  coat.flat(disc(coat.at, 1.36), srgb(0x14101a))
  if @held.count == 0 {
    coat.solid(brass, 0.3, spot => glass.cut(spot, @ribbon, 0.6))
  }

  @held.paint_in_window(edit coat, coat.at)
}

// One woven bead. It looks narrower as it turns under the roller, and `light` is how well it's lit.
pub data Stitch { at: Vec2, width: F32, color: Rgb, light: F32 }

pub fn stitches(game: Game, time: F32) -> List<Stitch> {
  var all = List<Stitch>()
  for ribbon in 0..game.mill.spools.size {
    (woven, loom) = (game.mill.network.ribbons[ribbon].woven, game.loom_at(ribbon))
    for bead in max(woven.size / cloth_width - columns_shown, 0) * cloth_width..woven.size {
      run_out =
        fell + F32(woven.size - bead / cloth_width * cloth_width) / cloth_width * stitch_size
      turn = max(run_out - roller, 0) / roller_radius
      if turn > pi / 2 { continue }
      ripple = sin(run_out * 0.7 - time * 1.3 + F32(ribbon) * 2 + row_offset(bead) * 0.3)
      all.push(Stitch {
        at: loom + vec2(min(run_out, roller) + sin(turn) * roller_radius, row_offset(bead)),
        width: cos(turn),
        color: glass.tint(woven[bead]),
        light: (0.93 + ripple * 0.1) * (0.25 + 0.75 * cos(turn)),
      })
    }
  }

  all
}

pub Stitch is Figure {
  fn quad(self) -> Quad { Quad.square(@at, stitch_size * 0.7) }

  fn color_at(self, at: Vec2, pixel_size: F32) -> Rgba {
    var coat = Paint(at - @at, vec2(1, 0), pixel_size)
    outside = slab(coat.at, vec2(max(@width, 0.3), 1) * (stitch_size * 0.52), 0.1)
    rounded = 0.62 + 0.42 * smoothstep(0, 0.26, -outside)
    gleam = smoothstep(0.17, 0.03, (coat.at - coat.sun * 0.15).length()) * 0.3
    coat.flat(outside, (@color * rounded + white * gleam) * @light)
    coat.color
  }
}
