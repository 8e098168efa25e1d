// The spools, with the beads that they're about to send coiled on top.
import math { pi, tau }
import shading { Quad, Rgba, Vec2, direction, modulo, noise, sqrt, srgb, vec2 }
import ../play/game { Game, spool_radius }
import ../rules/beads { RibbonId, Run }
import ../rules/mill
import ../rules/patterns
import ./figure { Figure }
import ./glass
import ./paint { Paint, disc }
import ./pieces { Look, Sprite }

const coil_beads = 24
const coil_radius: F32 = 2.6
const coil_pitch: F32 = 0.86
const coil_bead_size: F32 = 0.82

pub data Wheel { at: Vec2, turned: F32, ribbon: u32, is_running: Bool }

pub fn wheels(game: Game) -> List<Wheel> {
  List.filled_by(game.mill.spools.size, ribbon => {
    unwound = F32(game.mill.network.ribbons[ribbon].sent.size % 100_000) - slack(game, ribbon)
    Wheel {
      at: game.spool_at(ribbon),
      turned: unwound * coil_bead_size / coil_radius,
      ribbon: u32(ribbon),
      is_running: game.mill.spools[ribbon].is_running,
    }
  })
}

// How far the next bead still has to come round before it's sent, from 1 down to 0.
fn slack(game: Game, ribbon: RibbonId) -> F32 {
  min(F32(game.mill.spools[ribbon].busy) / mill.threading_ticks, 1)
}

// The coil is a spiral that ends where the track begins.
pub fn coils(game: Game) -> List<Sprite> {
  var all = List<Sprite>()
  for ribbon, spool in game.mill.spools {
    sent = game.mill.network.ribbons[ribbon].sent.size
    for k in reverse 0..coil_beads {
      wound = (F32(k) + slack(game, ribbon)) * coil_bead_size
      radius = sqrt(coil_radius * coil_radius - wound * coil_pitch / pi)
      outward = direction((radius - coil_radius) * tau / coil_pitch)
      bead = Run { ribbon, color: patterns.color_of(spool.pattern, sent + k) }
      all.push(Sprite {
        at: game.spool_at(ribbon) + outward * radius,
        heading: outward.perpendicular(),
        look: Look { ..Look.of(bead), length: coil_bead_size },
      })
    }
  }

  all
}

pub Wheel is Figure {
  fn quad(self) -> Quad { Quad.square(@at, spool_radius + 0.6) }

  // The boss in the middle is cut to the ribbon's shape, and goes dull while the spool is stopped.
  // It doesn't turn with the wheel, or a square would pass for a diamond.
  fn color_at(self, at: Vec2, pixel_size: F32) -> Rgba {
    var coat = Paint(at - @at, direction(@turned), pixel_size)
    spoke = direction(modulo(coat.at.y.atan2(coat.at.x), tau / 12) - tau / 24) * coat.at.length()
    wood = srgb(0x9a6a3e).mix(srgb(0xc2935c), noise(coat.at * vec2(0.6, 6)))
    coat.solid(wood, 0.25, spot => disc(spot, spool_radius))
    coat.flat(disc(spoke - vec2(spool_radius - 0.25, 0), 0.11), srgb(0xf2d488))
    coat.flat(disc(coat.at, spool_radius - 0.48), srgb(0x2b211d))

    var upright = Paint { ..Paint(at - @at, vec2(1, 0), pixel_size), color: coat.color }
    upright.solid(
      srgb(if @is_running { 0xe9bb5e } else { 0x6d6660 }),
      0.3,
      spot => glass.cut(spot, @ribbon, 0.6),
    )
    upright.color
  }
}
