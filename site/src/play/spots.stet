// The things in a garden that the player can point at, and what the page says about each.
import shading { Vec2 }
import ../garden/survey { sign_radius }
import ../rules/beads { RibbonId, Run, bead_length }
import ../rules/mill { Setting }
import ../rules/patterns
import ../rules/press { Press }
import ../rules/timing { ticks_per_second }
import ./game { Game, spool_radius }

pub type Spot = socket(Size) | merge(Size) | spool(RibbonId) | loom(RibbonId)

pub data Card { title: Text, lines: List<Text> }

// A press has to have passed this many beads in the last minute for it to be fair to say how it's
// doing.
const fair_trial = 20

// A click this near the middle of a merge is for the merge, even if a flagstone is close by.
const merge_middle: F32 = 0.8

pub fn all(game: Game) -> List<Spot> {
  ribbons = game.mill.spools.size
  List.filled_by(ribbons, ribbon => Spot.spool(ribbon))
    + game.survey.sockets().map(index => Spot.socket(index))
    + List.filled_by(game.survey.merges.size, merge => Spot.merge(merge))
    + List.filled_by(ribbons, ribbon => Spot.loom(ribbon))
}

// The spot that a click here would mean. It needn't be a direct hit. A flagstone comes before a
// merge, however much nearer the merge is, so that it's no harder to click for being beside one.
pub fn near(game: Game, at: Vec2) -> Spot? {
  hit = game.survey.merges.find_where(merge => (merge.at - at).length() < merge_middle)
  if hit is some(merge) { return :merge(merge) }
  all(game)
    .filter(spot => spot.distance_to(game, at) < 1)
    .min_by(spot => (spot is :merge(_), spot.distance_to(game, at)))
}

fn Spot.distance_to(self, game: Game, at: Vec2) -> F32 {
  var distance = (@place(game) - at).length()
  if self is :merge(merge) {
    distance = min(distance, (game.survey.merges[merge].at - at).length())
  }

  distance - @radius()
}

// A merge's place is its sign, which has more room around it than the tracks' meeting has.
pub fn Spot.place(self, game: Game) -> Vec2 {
  match self {
    :socket(index) => game.survey.joint_at(index)
    :merge(merge) => game.survey.merges[merge].sign_at
    :spool(ribbon) => game.spool_at(ribbon)
    :loom(ribbon) => game.loom_at(ribbon)
  }
}

pub fn Spot.radius(self) -> F32 {
  match self {
    :spool(_) => spool_radius + 0.3
    :merge(_) => sign_radius + 0.5
    :socket(_) | :loom(_) => 2.5
  }
}

// Ribbons are known by the shape of their beads.
pub const shapes: [Str; beads.max_ribbons] = ["round", "square", "diamond", "hexagon", "clover"]

// This gives "round, square and diamond".
fn listed(ribbons: [RibbonId]) -> Text {
  names = ribbons.map(ribbon => shapes[ribbon])
  last = names.size - 1
  if last == 0 { names[0] } else { "{names[..last].join(", ")} and {names[last]}" }
}

pub fn Spot.name(self, game: Game) -> Text {
  match self {
    :socket(index) => "Socket {game.survey.sockets().count(other => other >= index)}"
    :merge(merge) =>
      "Merge of {listed(game.survey.ribbons_on(game.survey.merges[merge].onward))} beads"
    :spool(ribbon) => "Spool of {shapes[ribbon]} beads"
    :loom(ribbon) => "Loom for {shapes[ribbon]} beads"
  }
}

pub fn Spot.card(self, game: Game) -> Card {
  match self {
    :socket(index) => match game.mill.joints[index].press {
      some(working) => press_card(working, game.mill.network.stretches[index].hopper)
      none if game.mill.joints[index].has_tray => Card {
        title: "Emptying tray",
        lines: [
          holding(game.mill.network.stretches[index].hopper),
          "Its press has gone, and it will too once it's clear.",
        ],
      }
      none => Card {
        title: "Empty socket",
        lines: [passing_by(game.mill.joints[index].leg.carries)],
      }
    }
    :merge(merge) => Card { title: @name(game), lines: [merge_line(game, merge)] }
    :spool(ribbon) => Card { title: @name(game), lines: spool_lines(game, ribbon) }
    :loom(ribbon) => Card { title: @name(game), lines: loom_lines(game, ribbon) }
  }
}

fn passing_by(ribbons: [RibbonId]) -> Text {
  if ribbons is [only] { return "Only the {shapes[only]} beads come this way." }
  "{ribbons.size} ribbons are mixed together here."
}

fn holding(hopper: Run?) -> Text {
  hopper.map(run => "Holding {run.count} {run.color.name}.") else "Holding nothing."
}

fn press_card(working: Press, hopper: Run?) -> Card {
  if working.kind == :unfold {
    return Card {
      title: "Unfolding press",
      lines: [holding(hopper), "{working.beads_out.with_noun("bead", "beads")} let out so far."],
    }
  }

  seconds = (F64(press.patience(working.queue)) / ticks_per_second).to_fixed(2)
  beyond = if working.queue == 0 {
    "The track beyond is clear"
  } else {
    "{working.queue} queued beyond it"
  }

  Card {
    title: "Folding press",
    lines: [
      holding(hopper),
      "{beyond}, so it waits {seconds} s for a run to go on.",
      verdict(working),
    ],
  }
}

fn verdict(working: Press) -> Text {
  if working.beads_out < fair_trial { return "It has only just begun." }
  if working.lately.beads() < fair_trial { return "Too few beads have passed lately to tell." }
  percent = working.lately.track() * 100 / (working.lately.beads() * bead_length)
  if percent < 90 {
    "What leaves it takes {percent}% of the track that loose beads would."
  } else {
    "It's saving almost nothing, since hardly any runs reach it."
  }
}

// What a merge does with this setting, as in "it keeps runs".
pub fn conduct(game: Game, merge: Size, setting: Setting) -> Text {
  if game.survey.favored_track(merge, setting) is some(track) {
    return "favors {listed(game.survey.ribbons_on(track))}"
  }

  match setting {
    :keep_runs => "keeps runs"
    :even_shares => "gives even shares"
    else => "takes turns"
  }
}

fn merge_line(game: Game, merge: Size) -> Text {
  setting = game.setting_of(merge)
  turn = match setting {
    :take_turns => "each track gets one piece a turn"
    :keep_runs => "a turn goes on while the ribbon and color match, up to twelve pieces"
    :favor(_) => "that track gets up to three pieces a turn, and any other gets one"
    :even_shares => "a turn goes on until it has carried as many beads as the largest piece from another track since its last turn. At most twelve of its pieces get past one that waits"
  }

  "It {conduct(game, merge, setting)}: {turn}."
}

fn spool_lines(game: Game, ribbon: RibbonId) -> List<Text> {
  spool = game.mill.spools[ribbon]
  sent = game.mill.network.ribbons[ribbon].sent.size.with_commas()
  [
    if spool.is_running { "{sent} sent." } else { "Stopped, with {sent} sent." },
    "Folded, this pattern takes {patterns.folded_percent(spool.pattern)}% of the track.",
  ]
}

fn loom_lines(game: Game, ribbon: RibbonId) -> List<Text> {
  record = game.mill.network.ribbons[ribbon]
  var lines: List<Text> = [
    "{record.woven.size.with_commas()} woven, and {record.sent.size - record.woven.size} on the way.",
    rate_line(game, ribbon),
  ]
  if game.mill.network.stretches[game.loom_stretch(ribbon)].hopper is not none {
    lines.push("It's picking a token apart by hand. An unfolding press would be much quicker.")
  }

  lines
}

fn rate_line(game: Game, ribbon: RibbonId) -> Text {
  standing = if game.is_short(ribbon) { "is short of" } else { "meets" }
  "{game.loom_rate(ribbon)} in the last minute, which {standing} the rosette's {game.survey.garden.rosette.goal}."
}
