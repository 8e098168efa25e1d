// The sign beside each merge, and the arrowheads along a track that's favored.
import shading { Quad, Rgba, Vec2, srgb, vec2 }
import ../garden/path { distance_to_segment }
import ../garden/survey { sign_radius }
import ../play/game { Game }
import ../rules/mill { Setting }
import ./figure { Figure }
import ./paint { Paint, disc, ring, slab }

const brass = srgb(0xd9a94e)
const ivory = srgb(0xfff6e0)
const lacquer = srgb(0xc42a1c)

// A sign's face has two unlike beads for taking turns, three alike for keeping runs, an arrow for
// favoring a track, or an equals sign for even shares.
pub type Face = pair | run | arrow | equals

table face_for(setting: Setting) -> Face {
  :take_turns  => :pair
  :keep_runs   => :run
  :favor(_)    => :arrow
  :even_shares => :equals
}

table enamel_hex(face: Face) -> u32 {
  :pair   => 0x4a4540
  :run    => 0x17702f
  :arrow  => 0xc42a1c
  :equals => 0x1d47b8
}

// `arm` leads from the sign to its merge, and an arrow points along `heading`.
pub data Sign { at: Vec2, arm: Vec2, face: Face, heading: Vec2 = vec2(1, 0) }

pub fn signs(game: Game) -> List<Sign> {
  List.filled_by(game.survey.merges.size, index => {
    (merge, setting) = (game.survey.merges[index], game.setting_of(index))
    sign = Sign { at: merge.sign_at, arm: merge.at - merge.sign_at, face: face_for(setting) }

    track = game.survey.favored_track(index, setting) else return sign
    Sign { ..sign, heading: game.survey.heading_at_joint(track) }
  })
}

pub Sign is Figure {
  fn quad(self) -> Quad { Quad.square(@at, sign_radius + 1.1) }

  fn color_at(self, at: Vec2, pixel_size: F32) -> Rgba {
    var coat = Paint(at - @at, @heading, pixel_size)
    coat.flat(distance_to_segment(at - @at, Vec2.zero(), @arm * 0.5) - 0.2, brass * 0.8)
    coat.solid(brass, 0.15, spot => disc(spot, sign_radius))
    coat.flat(disc(coat.at, sign_radius - 0.14), srgb(enamel_hex(@face)))
    mark = match @face {
      :pair => min(disc(coat.at + vec2(0.58, 0), 0.48), ring(coat.at - vec2(0.58, 0), 0.38, 0.11))
      :run => min(disc(coat.at, 0.4), disc(coat.at.abs() - vec2(0.74, 0), 0.4))
      :arrow => min(
        distance_to_segment(vec2(coat.at.x, coat.at.y.abs()), vec2(0.85, 0), vec2(0.2, 0.65)),
        distance_to_segment(coat.at, vec2(-0.85, 0), vec2(0.85, 0)),
      ) - 0.19
      :equals => slab(coat.at.abs() - vec2(0, 0.4), vec2(0.8, 0.19), 0.08)
    }

    coat.flat(mark, ivory)
    coat.color
  }
}

// One of the arrowheads on the last few beads of a favored track. Its point is left out, so that it
// hides no bead.
pub data Chevron { at: Vec2, heading: Vec2 }

pub fn chevrons(game: Game) -> List<Chevron> {
  var all = List<Chevron>()
  for merge in 0..game.survey.merges.size {
    track = game.survey.favored_track(merge, game.setting_of(merge)) else continue
    heading = game.survey.heading_at_joint(track)
    for k in 0..3 {
      all.push(Chevron {
        at: game.survey.joint_at(track) - heading * (1.3 + F32(k) * 0.95),
        heading,
      })
    }
  }

  all
}

pub Chevron is Figure {
  fn quad(self) -> Quad { Quad.square(@at, 2.4) }

  fn color_at(self, at: Vec2, pixel_size: F32) -> Rgba {
    var coat = Paint(at - @at, @heading, pixel_size)
    stroke = distance_to_segment(vec2(coat.at.x, coat.at.y.abs()), Vec2.zero(), vec2(-1, 1.5))
    groove = 0.85 - coat.at.y.abs()
    coat.flat(max(stroke - 0.42, groove), lacquer)
    coat.flat(max(stroke - 0.15, groove), ivory)
    coat.color
  }
}
