// The tracks: wooden troughs on land, which pinch in to lacquered bridges over the water.
import shading { Quad, Rgba, Vec2, black, mix, modulo, noise, smoothstep, srgb, vec2 }
import ../garden/gardens { Garden, Line }
import ../garden/river
import ../play/game { Game }
import ./figure { Figure }
import ./paint { Paint }

const plank_length: F32 = 0.4
const wide_half: F32 = 1.12
const narrow_half: F32 = 0.66

// A raised line is at ground level this near its ends, so that it covers no piece at a joint.
const ramp: F32 = 3

// A short straight piece of track. `along` is how far its middle is along its line, and `pinch`
// goes from 0 on land to 1 on a bridge, at each of its ends.
pub data Plank { at: Vec2, heading: Vec2, along: F32, pinch: Vec2, is_raised: Bool }

pub fn planks(garden: Garden) -> List<Plank> {
  garden.lines.flat_map(line => {
    count = (line.path.length() / plank_length).ceil().to_int_clamped(1, 10_000)
    List.filled_by(count, k => plank_at(garden, line, (F32(k) + 0.5) * plank_length))
  })
}

fn plank_at(garden: Garden, line: Line, along: F32) -> Plank {
  (at, heading) = (line.path.point_at(along), line.path.heading_at(along))
  reach = heading * (plank_length / 2)
  Plank {
    at,
    heading,
    along,
    pinch: vec2(pinch_at(garden, at - reach), pinch_at(garden, at + reach)),
    is_raised: line.is_raised and ramp < along < line.path.length() - ramp,
  }
}

fn pinch_at(garden: Garden, at: Vec2) -> F32 {
  smoothstep(2.6, 0.7, river.distance_to_water(garden.rivers, at))
}

pub Plank is Figure {
  // Planks overlap, so that no gap opens on the outside of a bend.
  fn quad(self) -> Quad {
    Quad {
      center: @at,
      across: @heading * (plank_length * 0.85),
      down: @heading.perpendicular() * 1.4,
    }
  }

  fn color_at(self, at: Vec2, pixel_size: F32) -> Rgba {
    var coat = Paint(at - @at, @heading, pixel_size)
    (along, across) = (@along + coat.at.x, coat.at.y.abs())
    pinch = mix(@pinch.x, @pinch.y, coat.at.x / plank_length + 0.5)
    half = mix(wide_half, narrow_half, pinch)
    groove = half - mix(0.3, 0.24, pinch)
    side_sun = coat.sun.y * shading.sign(coat.at.y)

    grain = noise(vec2(along * 0.5, coat.at.y * 9))
    lacquer = srgb(0xd8482a)
    rim = srgb(0x9a6a3e).mix(srgb(0xb98a55), grain).mix(lacquer, smoothstep(0.35, 0.9, pinch))
    coat.flat(
      across - half,
      rim * (
        1 + side_sun * 0.5 * smoothstep(groove, half, across)
          - smoothstep(half - 0.12, half, across) * 0.35
      ),
    )

    // Faint arrowheads in the groove show which way the track runs.
    arrow = (modulo(along + across * 0.9, 2.4) - 1.2).abs() - 0.07
    floor = srgb(0x2b211d)
      .mix(srgb(0x3b2d25), grain)
      .mix(srgb(0x5a4637), coat.coverage(max(arrow, across - 0.4)))
    coat.flat(
      across - groove,
      floor.mix(black, smoothstep(0.2, groove, across) * (0.25 + side_sun * 0.35)),
    )

    post = vec2(modulo(along, 2) - 1, across - half - 0.08)
    if pinch > 0.97 {
      coat.flat(paint.disc(post, 0.27), lacquer * 0.7)
      coat.flat(paint.disc(post, 0.14), srgb(0xf2c35b))
    }

    coat.color
  }
}

// The round plate where lines merge or fork. Its rim goes under the planks and its floor over them,
// which leaves a gap in the rim for each line.
pub data Hub { at: Vec2, is_floor: Bool }

pub fn hubs(game: Game, is_floor: Bool) -> List<Hub> {
  var found = List<Hub>()
  for index, joint in game.mill.joints {
    is_fork = joint.onward.any(next => next != joint.onward[0])
    is_first_to_merge = joint.is_merge() and joint.rivals.all(rival => rival > index)
    if is_fork or is_first_to_merge {
      found.push(Hub { at: game.survey.joint_at(index), is_floor })
    }
  }

  found
}

pub Hub is Figure {
  fn quad(self) -> Quad { Quad.square(@at, 2.5) }

  fn color_at(self, at: Vec2, pixel_size: F32) -> Rgba {
    var coat = Paint(at - @at, vec2(1, 0), pixel_size)
    if @is_floor {
      coat.flat(paint.disc(coat.at, 1.7), srgb(0x2f241f))
      coat.flat(min(paint.ring(coat.at, 1.2, 0.05), paint.disc(coat.at, 0.2)), srgb(0x8a6a38))
    } else {
      coat.solid(srgb(0xa87a49), 0.25, spot => paint.disc(spot, 2.05))
    }

    coat.color
  }
}
