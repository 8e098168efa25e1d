// The things in a garden that the player can point at, and what the page says about each.
import shading { Vec2 }
import ../rules/beads { RibbonId, Run, bead_length }
import ../rules/mill { ticks_per_second }
import ../rules/patterns
import ../rules/press { Press }
import ./game { Game, spool_radius }

pub type Spot = socket(Size) | spool(RibbonId) | loom(RibbonId)

pub data Card { title: Text, lines: List<Text> }

// A press has to have passed this many beads before it's fair to say how it's doing.
const fair_trial = 20

pub fn all(game: Game) -> List<Spot> {
  ribbons = game.mill.spools.size
  List.filled_by(ribbons, ribbon => Spot.spool(ribbon))
    + game.survey.sockets().map(index => Spot.socket(index))
    + List.filled_by(ribbons, ribbon => Spot.loom(ribbon))
}

// The spot that a click here would mean. It needn't be a direct hit.
pub fn near(game: Game, at: Vec2) -> Spot? {
  nearest = try all(game).min_by(spot => spot.distance_to(game, at))
  if nearest.distance_to(game, at) < 1 { nearest } else { none }
}

fn Spot.distance_to(self, game: Game, at: Vec2) -> F32 { (@place(game) - at).length() - @radius() }

pub fn Spot.place(self, game: Game) -> Vec2 {
  match self {
    :socket(index) => game.survey.joint_at(index)
    :spool(ribbon) => game.spool_at(ribbon)
    :loom(ribbon) => game.loom_at(ribbon)
  }
}

pub fn Spot.radius(self) -> F32 {
  if self is :spool(_) { spool_radius + 0.3 } else { 2.5 }
}

// Ribbons are known by the shape of their beads.
pub const shapes: [Str; beads.max_ribbons] = ["round", "square", "diamond", "hexagon", "clover"]

pub fn Spot.name(self, game: Game) -> Text {
  match self {
    :socket(index) => "Socket {game.survey.sockets().count(other => other >= index)}"
    :spool(ribbon) => "Spool of {shapes[ribbon]} beads"
    :loom(ribbon) => "Loom for {shapes[ribbon]} beads"
  }
}

pub fn Spot.card(self, game: Game) -> Card {
  match self {
    :socket(index) => match game.mill.joints[index].press {
      some(working) => press_card(working, game.mill.network.stretches[index].hopper)
      none if game.mill.joints[index].has_tray => Card {
        title: "Emptying tray",
        lines: [
          holding(game.mill.network.stretches[index].hopper),
          "Its press has gone, and it will too once it's clear.",
        ],
      }
      none => Card {
        title: "Empty socket",
        lines: [passing_by(game.mill.joints[index].leg.carries)],
      }
    }
    :spool(ribbon) => Card { title: @name(game), lines: spool_lines(game, ribbon) }
    :loom(ribbon) => Card { title: @name(game), lines: loom_lines(game, ribbon) }
  }
}

fn passing_by(ribbons: [RibbonId]) -> Text {
  if ribbons is [only] { return "Only the {shapes[only]} beads come this way." }
  "{ribbons.size} ribbons are mixed together here."
}

fn holding(hopper: Run?) -> Text {
  hopper.map(run => "Holding {run.count} {run.color.name}.") else "Holding nothing."
}

fn press_card(working: Press, hopper: Run?) -> Card {
  if working.kind == :unfold {
    return Card {
      title: "Unfolding press",
      lines: [holding(hopper), "{working.beads_out.with_noun("bead", "beads")} let out so far."],
    }
  }

  seconds = (F64(press.patience(working.queue)) / ticks_per_second).to_fixed(2)
  beyond = if working.queue == 0 {
    "The track beyond is clear"
  } else {
    "{working.queue} queued beyond it"
  }

  Card {
    title: "Folding press",
    lines: [
      holding(hopper),
      "{beyond}, so it waits {seconds} s for a run to go on.",
      verdict(working),
    ],
  }
}

fn verdict(working: Press) -> Text {
  if working.beads_out < fair_trial { return "It has only just begun." }
  percent = working.track_out * 100 / (working.beads_out * bead_length)
  if percent < 90 {
    "What leaves it takes {percent}% of the track that loose beads would."
  } else {
    "It's saving almost nothing, since hardly any runs reach it."
  }
}

fn spool_lines(game: Game, ribbon: RibbonId) -> List<Text> {
  spool = game.mill.spools[ribbon]
  sent = game.mill.network.ribbons[ribbon].sent.size.with_commas()
  [
    if spool.is_running { "{sent} sent." } else { "Stopped, with {sent} sent." },
    "Folded, this pattern takes {patterns.folded_percent(spool.pattern)}% of the track.",
  ]
}

fn loom_lines(game: Game, ribbon: RibbonId) -> List<Text> {
  record = game.mill.network.ribbons[ribbon]
  var lines: List<Text> = [
    "{record.woven.size.with_commas()} woven, and {record.sent.size - record.woven.size} on the way.",
  ]
  if game.mill.network.stretches[game.loom_stretch(ribbon)].hopper is not none {
    lines.push("It's picking a token apart by hand. An unfolding press would be much quicker.")
  }

  lines
}
