// These run the shaders' own code on the CPU, so that they can try every count.
import ../garden/levels { Level }
import ../play/game { Game }
import ../play/playing { run_for }
import ../rules/beads { Run, max_count, max_ribbons }
import ./pieces { Look, Sprite }

fn sprite_of(run: Run) -> Sprite {
  Sprite { at: Vec2.zero(), heading: vec2(1, 0), look: Look.of(run) }
}

// Whether anything is drawn this far along the track from a piece's middle.
fn reaches(sprite: Sprite, along: F32) -> Bool {
  any across in -10..=10 { sprite.color_at(vec2(along, F32(across) / 10), 0.01).a > 0.5 }
}

test "every bead and token is drawn as long as the rules say, to within a tenth of a bead" {
  ribbon = each(0..max_ribbons)
  for count in 1..=max_count {
    sprite = sprite_of(Run { ribbon, color: :blue, count })
    half: F32 = if count == 1 { 0.5 } else if count < 10 { 1.1 } else { 1.4 }
    for side in [F32(-1), 1] {
      expect reaches(sprite, side * (half - 0.1)) and not reaches(sprite, side * (half + 0.1))
    }
  }
}

test "every token shows its own count, and all of that fits inside its rim" {
  ribbon = each(0..max_ribbons)
  for count in 3..=max_count {
    sprite = sprite_of(Run { ribbon, color: :blue, count })
    for x in -12..=12 {
      for y in -8..=8 {
        at = vec2(F32(x), F32(y)) / 10
        to_stroke = digits.distance_to_number(at / 0.84, u32(count))
        is_inked = sprite.color_at(at, 0.01).rgb() == white
        if to_stroke < 0.09 { expect is_inked and sprite.color_at(at * 1.2, 0.01).a > 0.99 }
        if to_stroke > 0.12 { expect not is_inked }
      }
    }
  }
}

test "in every garden, each piece has one sprite, on its own place and with its own count" {
  var game = Game(each(Level.all).garden())
  for (socket, kind) in game.answer() {
    if game.press_in(socket) is none { expect game.toggle(socket, kind) }
  }

  run_for(edit game, 30)
  var unmatched = pieces.sprites(game)
  expect unmatched.any(sprite => sprite.look.count >= 10)
  for index, stretch in game.mill.network.stretches {
    for piece in stretch.pieces {
      at = game.survey.point_on(index, F32(piece.at) / 100)
      found = unmatched.find_where(
        sprite => (sprite.at - at).length() < 0.01 and sprite.look == Look.of(piece.run)
      ) else panic("a piece isn't drawn")
      _ = unmatched.remove(found)
    }
  }

  expect unmatched.is_empty()
}
