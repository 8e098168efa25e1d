// Daylight, and the things that shine once it has gone. A day lasts four minutes.
import math { tau }
import shading {
  Quad, Rgb, Rgba, Vec2, cos, direction, noise, random, rgb, saturate, sin, smoothstep, vec2, white,
}
import ../play/game { Game }
import ./figure { Figure }
import ./pieces { Sprite }
import ./signs

const day_seconds: F32 = 240
const lamplight = rgb(1, 0.62, 0.26)

// `night` goes from 0 by day to 1 after dark.
pub data Sky { time: F32, light: Rgb, night: F32 }

// The time is in seconds since the garden was opened, which is in the late morning.
pub fn Sky.at(time: F32) -> Sky {
  sun_height = cos((time - 30) / day_seconds * tau) + 0.5
  is_evening = sin((time - 30) / day_seconds * tau) > 0
  low_sun = if is_evening { rgb(1, 0.76, 0.62) } else { rgb(0.9, 0.74, 0.82) }
  night = smoothstep(0.15, -0.25, sun_height)
  light = low_sun
    .mix(white, smoothstep(0.1, 0.7, sun_height))
    .mix(rgb(0.045, 0.075, 0.19), 1 - (1 - night).powi(2))
  Sky { time, light, night }
}

// The shadows of clouds drift across the garden.
pub fn Sky.light_at(self, at: Vec2) -> Rgb {
  cloud = smoothstep(0.55, 0.85, noise(at * 0.035 - vec2(0.03, 0.012) * @time))
  @light * white.mix(rgb(0.74, 0.78, 0.86), cloud)
}

// A pool of light. Its color has no alpha, so it adds to whatever it's drawn on.
pub data Glow { at: Vec2, radius: F32, color: Rgb }

pub Glow is Figure {
  fn quad(self) -> Quad { Quad.square(@at, @radius) }

  fn color_at(self, at: Vec2, pixel_size: F32) -> Rgba {
    (@color * saturate(1 - (at - @at).length_squared() / (@radius * @radius)).powi(3)).with_alpha(0)
  }
}

// What lights the garden at night: its lanterns, a lamp at each machine, flagstone and sign, and
// the beads themselves.
pub fn lamps(game: Game, sky: Sky, lanterns: [Vec2], sprites: [Sprite]) -> List<Glow> {
  var all = lanterns.map(at => Glow { at, radius: 11, color: lamplight * flicker(at, sky.time) })
  for ribbon in 0..game.mill.spools.size {
    all.push(Glow { at: game.spool_at(ribbon), radius: 7, color: rgb(0.9, 0.75, 0.55) })
    for k in 0..3 {
      all.push(Glow {
        at: game.loom_at(ribbon) + vec2(3 + F32(k) * 6.5, 0),
        radius: 8.5,
        color: rgb(0.62, 0.52, 0.38),
      })
    }
  }

  for index, joint in game.mill.joints {
    if joint.has_machine() {
      all.push(Glow { at: game.survey.joint_at(index), radius: 6, color: rgb(0.9, 0.8, 0.7) })
    }

    if joint.leg.has_socket {
      stone = game.survey.heading_at_joint(index).perpendicular() * 1.6
      for side in [stone, -stone] {
        all.push(Glow {
          at: game.survey.joint_at(index) + side,
          radius: 2,
          color: rgb(1.5, 1.3, 0.9),
        })
      }
    }
  }

  for merge in game.survey.merges {
    all.push(Glow { at: merge.sign_at, radius: 3, color: white })
  }

  for chevron in signs.chevrons(game) { all.push(Glow { at: chevron.at, radius: 4, color: white }) }

  for sprite in sprites {
    all.push(Glow { at: sprite.at, radius: sprite.look.length * 0.8 + 0.3, color: white })
    all.push(Glow {
      at: sprite.at,
      radius: sprite.look.length + 2.4,
      color: sprite.look.color * 0.22,
    })
  }

  dimmed(all, sky)
}

// What's bright enough to be seen itself: flames, halos round the beads, and fireflies.
pub fn sparks(game: Game, sky: Sky, lanterns: [Vec2], sprites: [Sprite]) -> List<Glow> {
  var all = sprites.map(sprite => Glow {
    at: sprite.at,
    radius: sprite.look.length * 0.5 + 1,
    color: sprite.look.color * (0.1 / sprite.look.length),
  })

  for at in lanterns {
    all.push(Glow { at, radius: 3, color: lamplight * (0.3 * flicker(at, sky.time)) })
    all.push(Glow { at, radius: 0.8, color: rgb(1, 0.8, 0.4) })
  }

  for k in 0..70 {
    home = vec2(random(k * 3), random(k * 3 + 1)) * game.survey.garden.size
    at = home
      + direction(sky.time * 0.21 + F32(k)) * 4
      + direction(sky.time * -0.53 + F32(k * k)) * 1.5
    color =
      rgb(0.75, 1, 0.25) * smoothstep(0.1, 0.9, sin(sky.time * (0.7 + random(k * 3 + 2)) + F32(k)))
    all.push(Glow { at, radius: 0.3, color })
    all.push(Glow { at, radius: 1.2, color: color * 0.1 })
  }

  dimmed(all, sky)
}

fn flicker(at: Vec2, time: F32) -> F32 { 0.75 + noise(vec2(time * 4, at.x)) * 0.25 }

fn dimmed(glows: [Glow], sky: Sky) -> List<Glow> {
  if sky.night == 0 {
    []
  } else {
    glows.map(glow => Glow { ..glow, color: glow.color * sky.night })
  }
}
