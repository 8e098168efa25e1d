// One garden in play: its mill, the player's presses, and how well they're doing.
import shading { Vec2, vec2 }
import ../garden/gardens { Garden, Placement, Prize, Steering }
import ../garden/survey { Survey }
import ../rules/beads { RibbonId, max_ribbons }
import ../rules/mill { Mill, Setting }
import ../rules/network { keeps_history }
import ../rules/patterns { Pattern }
import ../rules/press { Kind }
import ../rules/timing { ticks_per_second }
import ./meter { Meter }

part proofs/history

// A garden has been running for this long when it's opened, so that there's cloth on its looms.
const head_start = 130 * ticks_per_second

pub const spool_radius: F32 = 3.6

// A game becomes free play, and earns no more prizes, once a ribbon's pattern has been changed.
// For each prize, `last_setbacks` has the last tick that went by with something in its way, or 0.
// `history` is only for the proofs, and takes no memory.
pub type Game {
  pub readonly survey: Survey,
  pub readonly mill: Mill,
  pub readonly meter: Meter = Meter(),
  loom_meters: List<Meter> = List.filled(max_ribbons, Meter()),
  pub readonly is_free_play: Bool = false,
  last_setbacks: [Size; 2] = [0, 0],
  history: ProofOnly<List<Tick>> =
    proof_only([Tick { by_loom: [0, 0, 0, 0, 0], did_all_run: true, presses: 0 }]),
}
  // No more presses are ever out than the garden gives the player.
  claim @mill.presses().count(kind => kind is not none) <= @survey.garden.presses
  // Its mill is never swapped for another, which would lose every bead.
  claim every method { keeps_history(old @mill.network, @mill.network) }
  // Once a pattern has been changed, it's free play for good.
  claim every method {
    @is_free_play or (not old @is_free_play and @mill.patterns() == (old @mill).patterns())
  }
  // Only the player stops or starts a spool.
  claim every method except [set_running] { @mill.switches() == (old @mill).switches() }
  // No track is shut out of a merge, however the settings change.
  claim @mill.is_fair() and @mill.shuts_nobody_out()
  // Only the player steers a merge.
  claim every method except [steer] { @mill.settings == (old @mill).settings }
  // The history has an entry for the start and for each tick, which says what really happened.
  claim @history.size == @mill.tick + 1 and @history[@mill.tick].by_loom == woven_by_loom(@mill)
  claim every method {
    @history == old @history or @history == old @history + [tick_between(old @mill, @mill)]
  }
  // The meters and the setbacks agree with it.
  claim is_metered(@history, :all, @meter.totals)
  claim @loom_meters.size == max_ribbons and every ribbon in 0..max_ribbons {
    is_metered(@history, :one(ribbon), @loom_meters[ribbon].totals)
  }
  claim every prize: Prize {
    is_last_setback(@history, prize, @survey.garden, @last_setbacks[Int(prize)])
  }

pub fn Game.new(garden: Garden) -> Game {
  survey = Survey.of(garden)
  var game = Game { survey, mill: Mill(survey.legs(), garden.motifs.map(motif => motif.pattern())) }
  for placement in garden.opening.placements {
    _ = game.toggle(game.socket_for(placement), placement.kind)
  }

  for steering in garden.opening.steering { game.steer(game.merge_for(steering), steering.setting) }
  for _ in 0..head_start { game.step() }
  game
}

pub fn Game.step(edit self) {
  (hinders_stars, hinders_rosette) = (@is_hindered(:stars), @is_hindered(:rosette))
  @mill.step()
  @history = proof_only(@history + [tick_between(old @mill, @mill)])
  if hinders_stars { @last_setbacks[Int(Prize.stars)] = @mill.tick }
  if hinders_rosette { @last_setbacks[Int(Prize.rosette)] = @mill.tick }
  if @mill.tick % ticks_per_second == 0 {
    @meter.record(@mill.network.ribbons.sum(ribbon => ribbon.woven.size))
    for ribbon in 0..max_ribbons {
      @loom_meters[ribbon].record(@mill.network.ribbons[ribbon].woven.size)
    }
  }
}

// How long the garden has been open, not counting pauses.
pub fn Game.seconds(self) -> F32 { F32(@mill.tick - head_start) / ticks_per_second }

// ## Presses

pub fn Game.presses_in_hand(self) -> Int {
  claim 0 <= result == @survey.garden.presses - @mill.presses().count(kind => kind is not none)

  @survey.garden.presses - @mill.joints.count(joint => joint.press is not none)
}

pub fn Game.press_in(self, socket: Size) -> Kind? { @mill.joints[socket].press?.kind }

// Puts a press in a socket, in place of one of the other kind, or takes back one of the same kind.
// Returns false if that needs a press and there's none in hand.
pub fn Game.toggle(edit self, socket: Size, kind: Kind) -> Bool {
  spec was = (old @mill).presses()
  claim result
    == (was[socket] is not none or was.count(one => one is not none) < @survey.garden.presses)
  claim @mill.presses().size == was.size and every k, now in @mill.presses() {
    now
      == (if k != socket or not result {
        was[k]
      } else if was[k] == kind {
        none
      } else {
        some(kind)
      })
  }

  if @press_in(socket) is none and @presses_in_hand() == 0 { return false }
  @mill.set_press(socket, if @press_in(socket) == kind { none } else { kind })
  true
}

pub fn Game.placements(self) -> List<Placement> {
  @survey.sockets().filter_map(socket => {
    kind = try @press_in(socket)
    at = @survey.joint_at(socket)
    Placement { kind, x: at.x, y: at.y }
  })
}

// The garden's known answer for a prize, as a socket for each press.
pub fn Game.answer(self, prize: Prize = :stars) -> List<(Size, Kind)> {
  placements = @survey.garden.answer_for(prize).placements
  placements.map(placement => (@socket_for(placement), placement.kind))
}

fn Game.socket_for(self, placement: Placement) -> Size {
  @survey.nearest_socket(vec2(placement.x, placement.y)) else panic("a garden has no sockets")
}

// ## Merges

// `merge` is a position in the survey's list.
pub fn Game.setting_of(self, merge: Size) -> Setting {
  @mill.settings[@survey.merges[merge].onward]
}

// The setting that a click would give it.
pub fn Game.next_setting(self, merge: Size) -> Setting {
  settings = @survey.settings_for(merge)
  now = settings.find(@setting_of(merge)) else panic("a merge has one of its own settings")
  settings[(now + 1) % settings.size]
}

// A saved setting may favor a track that this merge doesn't have, and is then ignored.
pub fn Game.steer(edit self, merge: Size, setting: Setting) {
  // It costs no press, and doesn't start free play.
  claim @mill.presses() == (old @mill).presses() and @is_free_play == old @is_free_play

  if @survey.settings_for(merge).has(setting) { @mill.steer(@survey.merges[merge].onward, setting) }
}

pub fn Game.steering(self) -> List<Steering> {
  List.filled_by(@survey.merges.size, merge => {
    at = @survey.merges[merge].at
    Steering { setting: @setting_of(merge), x: at.x, y: at.y }
  })
}

// The setting that a merge has in the garden's known answer for a prize.
pub fn Game.answer_at(self, merge: Size, prize: Prize) -> Setting {
  steering = @survey.garden.answer_for(prize).steering.first_where(one => @merge_for(one) == merge)
  steering?.setting else :take_turns
}

fn Game.merge_for(self, steering: Steering) -> Size {
  @survey.nearest_merge(vec2(steering.x, steering.y)) else panic("a garden has no merges")
}

// ## Ribbons

pub fn Game.send(edit self, ribbon: RibbonId, pattern: Pattern) {
  if pattern != @mill.spools[ribbon].pattern { @is_free_play = true }
  @mill.set_pattern(ribbon, pattern)
}

pub fn Game.set_running(edit self, ribbon: RibbonId, is_running: Bool) {
  @mill.set_running(ribbon, is_running)
}

pub fn Game.has_stopped_spool(self) -> Bool { @mill.spools.any(spool => not spool.is_running) }

// ## Prizes

// Whether something that the player could put right is in a prize's way just now.
fn Game.is_hindered(self, prize: Prize) -> Bool {
  @has_stopped_spool() or (prize == :rosette and @excess_presses() > 0)
}

// How many presses would have to be taken back, to be within the rosette's limit.
pub fn Game.excess_presses(self) -> Int {
  max(@mill.joints.count(joint => joint.press is not none) - @survey.garden.rosette.presses, 0)
}

// How many more whole seconds of play it takes for the meter's minute to begin after a prize's last
// setback. The rest of that setback's own second doesn't count.
pub fn Game.seconds_held_back(self, prize: Prize) -> Int {
  claim 0 <= result <= 60 and (result == 0) == has_clear_minute(@history, prize, @survey.garden)

  setback = @last_setbacks[Int(prize)]
  clear = max(@mill.tick / ticks_per_second - setback.ceil_div(ticks_per_second), 0)
  max(meter.window - clear, 0)
}

fn Game.can_earn(self, prize: Prize) -> Bool {
  not @is_free_play and not @is_hindered(prize) and @seconds_held_back(prize) == 0
}

// How many of the garden's goals the last minute's weaving meets, unless stars are held back.
pub fn Game.stars(self) -> Int {
  spec goals = @survey.garden.goals
  claim 0 <= result <= 3

  // No star is given for beads that weren't woven within one minute, with every spool running.
  claim result == 0 or is_eligible(self, :stars)
  claim result <= goals.count(goal => woven_in_last(@history, :all, 60) >= goal)

  // Such a minute gets every star that it meets. A garden's goals rise, which a test checks.
  claim if is_eligible(self, :stars) and goals[0] < goals[1] < goals[2] {
    every k in 0..3 { (result > k) == (@meter.beads_a_minute() >= goals[k]) }
  }

  if not @can_earn(:stars) { return 0 }
  @survey.garden.goals.count(goal => @meter.beads_a_minute() >= goal)
}

// Whether the last minute's weaving earns the rosette.
pub fn Game.earns_rosette(self) -> Bool {
  // It's earned when every loom wove its goal in one minute, within the limit on presses and with
  // every spool running throughout, outside free play. It's never earned otherwise.
  claim result
    == (is_eligible(self, :rosette) and every ribbon in 0..max_ribbons {
      ribbon >= @mill.spools.size
        or woven_in_last(@history, :one(ribbon), 60) >= @survey.garden.rosette.goal
    })

  @can_earn(:rosette) and every ribbon in 0..@mill.spools.size { not @is_short(ribbon) }
}

// ## Looms

// The beads that a ribbon's loom wove in the gauge's minute.
pub fn Game.loom_rate(self, ribbon: RibbonId) -> Int {
  claim result == woven_in_last(@history, :one(ribbon), 60)

  @loom_meters[ribbon].beads_a_minute()
}

// Whether a loom is short of the rosette's goal.
pub fn Game.is_short(self, ribbon: RibbonId) -> Bool {
  @loom_rate(ribbon) < @survey.garden.rosette.goal
}

pub fn Game.slowest_loom(self) -> RibbonId {
  List.filled_by(@mill.spools.size, ribbon => RibbonId(ribbon)).min_by(ribbon => @loom_rate(ribbon))
    else panic("a garden has no looms")
}

// ## Places

// The middle of a ribbon's spool, whose edge just covers the start of its track.
pub fn Game.spool_at(self, ribbon: RibbonId) -> Vec2 {
  first = @mill.network.first_stretch(ribbon) else panic("a ribbon has no track")
  @survey.point_on(first, 0) - vec2(spool_radius - 0.9, 0)
}

// The stretch that ends at a ribbon's loom.
pub fn Game.loom_stretch(self, ribbon: RibbonId) -> Size {
  @mill.joints.find_where(joint => joint.leg.carries.has(ribbon))
    else panic("a ribbon has no track")
}

pub fn Game.loom_at(self, ribbon: RibbonId) -> Vec2 { @survey.joint_at(@loom_stretch(ribbon)) }
