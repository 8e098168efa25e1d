// Presses, and the sockets that they stand in.
import math { tau }
import shading { Quad, Rgb, Rgba, Vec2, exp, modulo, noise, srgb, vec2 }
import ../play/game { Game }
import ../rules/press { most_patience }
import ./figure { Figure }
import ./paint { Paint, disc, ring, slab }
import ./pieces { Look }

const brass = srgb(0xd9a94e)

pub data Socket { at: Vec2, heading: Vec2 }

pub fn sockets(game: Game) -> List<Socket> {
  game.survey.sockets().map(index => Socket {
    at: game.survey.joint_at(index),
    heading: game.survey.heading_at_joint(index),
  })
}

pub Socket is Figure {
  fn quad(self) -> Quad { Quad.square(@at, 2.8) }

  // A flagstone under the track, with a brass stud on each side.
  fn color_at(self, at: Vec2, pixel_size: F32) -> Rgba {
    var coat = Paint(at - @at, @heading, pixel_size)
    coat.solid(
      srgb(0x8d8f8c) * (0.85 + noise(at * 3) * 0.3),
      0.2,
      spot => slab(spot, vec2(1.05, 2.05), 0.7),
    )
    coat.solid(brass, 0.3, spot => disc(vec2(spot.x, spot.y.abs() - 1.58), 0.27))
    coat.color
  }
}

// A tray is what's left of a press that has been taken away, while it empties.
pub type Model = folder | unfolder | tray

table enamel_hex(model: Model) -> u32 {
  :folder   => 0x2f3f8f
  :unfolder => 0x1f8a80
  :tray     => 0x6d6660
}

// `stroke` is 1 as the press lets something go, and then fades. `allowed` is how long it would wait
// for its run to go on, and `left` is how much of that remains, as shares of the longest wait.
pub data Machine {
  at: Vec2,
  heading: Vec2,
  model: Model,
  held: Look,
  stroke: F32,
  allowed: F32,
  left: F32,
}

pub fn machines(game: Game) -> List<Machine> {
  var all = List<Machine>()
  for index, joint in game.mill.joints {
    if not joint.has_machine() { continue }
    hopper = game.mill.network.stretches[index].hopper
    (model, allowed, waited): (Model, Int, Int) = match joint.press {
      some(working) if working.kind == :fold =>
        (:folder, press.patience(working.queue), working.waited)
      some(_) => (:unfolder, 0, 0)
      none => (:tray, 0, 0)
    }

    all.push(Machine {
      at: game.survey.joint_at(index),
      heading: game.survey.heading_at_joint(index),
      model,
      held: Look.of_hopper(hopper),
      stroke: if joint.passed is some(passed) {
        exp(F32(passed.tick - game.mill.tick) / 7)
      } else {
        0
      },
      allowed: F32(allowed) / most_patience,
      left: if hopper is none { 0 } else { F32(max(allowed - waited, 0)) / most_patience },
    })
  }

  all
}

pub Machine is Figure {
  fn quad(self) -> Quad { Quad.square(@at, 3.7) }

  fn color_at(self, at: Vec2, pixel_size: F32) -> Rgba {
    var coat = Paint(at - @at, @heading, pixel_size)
    enamel = srgb(enamel_hex(@model))
    if @model == :folder { @paint_rams(edit coat, enamel) }
    if @model == :unfolder { @paint_fans(edit coat, enamel) }
    coat.solid(brass, 0.15, spot => disc(spot, 2.2))
    coat.flat(disc(coat.at, 2.08), enamel * (0.9 + coat.at.dot(coat.sun) * 0.2))
    if @model == :folder { @paint_dial(edit coat, at - @at) }
    coat.flat(disc(coat.at, 1.33), srgb(0x14101a) + enamel * (@stroke * 0.35))
    @held.paint_in_window(edit coat, at - @at)
    coat.color
  }
}

// A folding press has two rams, which slam shut on a run.
fn Machine.paint_rams(self, edit coat: Paint, enamel: Rgb) {
  reach = 2.95 - @stroke * 0.55
  coat.solid(
    srgb(0xb8bcc4),
    0.2,
    spot => slab(vec2(spot.x.abs() - 0.6, spot.y), vec2(0.17, reach), 0.05),
  )
  coat.solid(
    enamel * 1.3,
    0.2,
    spot => slab(vec2(spot.x, spot.y.abs() - reach), vec2(1.35, 0.36), 0.2),
  )
}

// An unfolding press has two fans, which flick open for each bead.
fn Machine.paint_fans(self, edit coat: Paint, enamel: Rgb) {
  spread = 0.5 + @stroke * 0.3
  angle = coat.at.x.atan2(coat.at.y.abs())
  pleat = modulo(angle / spread * 3, 1)
  leaf =
    max(disc(coat.at, 3.2 - (pleat - 0.5).abs() * 0.25), (angle.abs() - spread) * coat.at.length())
  coat.flat(leaf - 0.07, enamel * 0.35)
  coat.flat(leaf, enamel * (1.1 + pleat * 1.1))
}

// The dial shows how long the press is willing to wait, and its bright part runs down as it waits.
fn Machine.paint_dial(self, edit coat: Paint, upright: Vec2) {
  turn = modulo(upright.x.atan2(-upright.y) / tau, 1)
  band = ring(upright, 1.53, 0.15)
  coat.flat(max(band, (turn - @allowed) * 10), srgb(0x7f8fe8))
  coat.flat(max(band, (turn - @left) * 10), srgb(0xffe9a0))
}
