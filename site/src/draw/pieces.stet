// The beads and tokens that are on the tracks.
import shading { Quad, Rgb, Rgba, Vec2, black, vec2 }
import ../play/game { Game }
import ../rules/beads { Run, bead_length }
import ../rules/stretch { Piece }
import ./figure { Figure }
import ./glass
import ./paint { Paint }

// How a run looks. Its `length` is the track that the rules say it takes, in beads.
pub data Look { color: Rgb, ribbon: u32, count: u32, length: F32 }

pub fn Look.of(run: Run) -> Look {
  Look {
    color: glass.tint(run.color),
    ribbon: u32(run.ribbon),
    count: u32(run.count),
    length: F32(run.length()) / bead_length,
  }
}

pub fn Look.paint(self, edit coat: Paint, upright: Vec2) {
  if @count == 1 {
    glass.paint_bead(edit coat, @color, @ribbon, @length / 2)
  } else {
    glass.paint_token(edit coat, upright, @color, @ribbon, @count, @length)
  }
}

// An empty hopper has a count of 0.
pub fn Look.of_hopper(hopper: Run?) -> Look {
  hopper.map(run => Look.of(run)) else Look { color: black, ribbon: 0, count: 0, length: 0 }
}

// Shows what's in a machine's hopper. A pair is still two beads, since it's too short for a token.
pub fn Look.paint_in_window(self, edit coat: Paint, upright: Vec2) {
  if @count == 0 { return }
  (shown, at) = if @count == 2 {
    (
      Look { ..self, count: 1, length: 1 },
      upright - vec2(if upright.x < 0 { -0.5 } else { 0.5 }, 0),
    )
  } else {
    (self, upright * max(@length / 2.45, 1))
  }

  var window = Paint { at, sun: paint.sunward, pixel_size: coat.pixel_size, color: coat.color }
  shown.paint(edit window, at)
  coat.color = window.color
}

pub data Sprite { at: Vec2, heading: Vec2, look: Look, is_raised: Bool = false }

pub fn sprites(game: Game) -> List<Sprite> {
  var all = List<Sprite>()
  for index, stretch in game.mill.network.stretches {
    for piece in stretch.pieces { all.push(sprite_of(game, index, piece)) }
  }

  all
}

// A piece points toward where its nose is going, so it has turned by the time that it reaches a
// joint.
fn sprite_of(game: Game, index: Size, piece: Piece) -> Sprite {
  (survey, network) = (game.survey, game.mill.network)
  along = F32(piece.at) / bead_length
  left = F32(network.stretches[index].length) / bead_length - along
  nose = if left < 1 and network.next_stretch(index, piece.run.ribbon) is some(next) {
    survey.point_on(next, 1 - left)
  } else {
    survey.point_on(index, along + 1)
  }

  Sprite {
    at: survey.point_on(index, along),
    heading: (nose - survey.point_on(index, along - min(left, 1))).normalize_or_zero(),
    look: Look.of(piece.run),
    is_raised: survey.garden.lines[survey.spans[index].line].is_raised,
  }
}

pub Sprite is Figure {
  fn quad(self) -> Quad { Quad.square(@at, @look.length / 2 + 0.4) }

  fn color_at(self, at: Vec2, pixel_size: F32) -> Rgba {
    var coat = Paint(at - @at, @heading, pixel_size)
    @look.paint(edit coat, at - @at)
    coat.color
  }
}
