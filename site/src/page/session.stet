// The game that's on the screen, and all that the player can do to it.
import shading { Vec2, vec2 }
import widgets/toasts
import ../garden/levels { Level }
import ../play/advice { Earnings }
import ../play/gallery { Painting }
import ../play/game { Game }
import ../play/spots { Spot }
import ../play/viewport { Viewport }
import ../rules/beads { RibbonId }
import ../rules/patterns { Motif, Pattern }
import ../rules/press { Kind }
import ../rules/timing { ticks_per_second }
import ./progress

const tick_ms = 1000.0 / F64(ticks_per_second)

pub var level = Level.two_bridges
pub var game = Game(progress.garden_as_left(:two_bridges))
pub var is_paused = Window.matches_media("(prefers-reduced-motion: reduce)")
pub var is_fast = false
pub var tool = Kind.fold

// Hints start on for someone who has never earned a star in the first garden.
pub var shows_hints = progress.stars_in(:two_bridges) == 0

// The most stars that this game has earned.
pub var best = 0

// What's saved of this garden's prizes.
pub live earnings = Earnings {
  stars: progress.stars_in(@level),
  has_rosette: progress.has_rosette(@level),
}

// What the pointer or the keyboard's focus is on.
pub var pointed: Spot? = none

// The ribbon whose dialog is open.
pub var open_ribbon: RibbonId? = none

// The painting that each ribbon's spool is sending, as it was when it was chosen or painted there.
var sent_paintings = Map<RibbonId, Painting>()

pub var viewport = opening_view(Level.two_bridges)

// Whether the player has zoomed or looked around since the garden opened.
var has_looked = false

fn window_size() -> Vec2 {
  (width, height) = Window.size()
  vec2(F32(width), F32(height))
}

fn opening_view(shown: Level) -> Viewport { Viewport.opening(shown.garden().size, window_size()) }

task follow_window {
  loop {
    await Window.wait_for(["resize"])
    @viewport = if @has_looked { @viewport.resized(window_size()) } else { opening_view(@level) }
  }
}

task keep_time {
  run while not @is_paused

  var last_frame = await Window.next_frame(), unspent = tick_ms / 4
  loop {
    now = await Window.next_frame()

    // Ticks are all the same length. A hidden tab gets no frames, so the gap is limited.
    unspent += min(now - last_frame, 250.0) * (if @is_fast { 4.0 } else { 1.0 })
    last_frame = now
    while unspent >= tick_ms {
      @game.step()
      unspent -= tick_ms
    }

    if @game.stars() > @best { award(@game.stars()) }
    if @game.earns_rosette() and not @earnings.has_rosette { award_rosette() }
  }
}

fn award(stars: Int) {
  @best = stars

  // Hints that lead to the rosette stay on, if the stars are earned again on the way.
  if stars == 3 and @earnings.hinted_prize() == :stars { @shows_hints = false }
  progress.record_stars(@level, stars)
  toasts.show(
    "{"★".repeat(stars)} {@game.survey.garden.goals[stars - 1].with_commas()} beads a minute!",
    kind: :success,
  )
}

fn award_rosette() {
  progress.record_rosette(@level)
  goal = @game.survey.garden.rosette.goal
  toasts.show("A rosette! Every loom wove {goal} beads or more in a minute.", kind: :success)
}

pub fn open(chosen: Level) {
  if chosen != @level { @shows_hints = false }
  (@pointed, @open_ribbon, @best) = (none, none, 0)
  @sent_paintings.clear()
  @level = chosen
  @game = Game(progress.garden_as_left(chosen))
  (@viewport, @has_looked) = (opening_view(chosen), false)
}

pub fn start_over() {
  opening = @level.garden().opening
  progress.keep_presses(@level, opening.placements)
  progress.keep_steering(@level, opening.steering)
  open(@level)
}

pub fn toggle_pause() { @is_paused = not @is_paused }

pub fn toggle_speed() { @is_fast = not @is_fast }

pub fn toggle_hints() { @shows_hints = not @shows_hints }

pub fn pick_up(kind: Kind) { @tool = kind }

pub fn point_at(spot: Spot?) { @pointed = spot }

pub fn focus_on(spot: Spot) {
  @pointed = spot
  look(@viewport.showing(spot.place(@game), spot.radius() + 1))
}

// It isn't looking around if nothing moves, as when the focus goes to a spot that's in view.
pub fn look(moved: Viewport) {
  if moved.has_moved_from(@viewport) { @has_looked = true }
  @viewport = moved
}

pub fn use(spot: Spot) {
  match spot {
    :socket(index) => if @game.toggle(index, @tool) {
      progress.keep_presses(@level, @game.placements())
    } else {
      toasts.show("All your presses are out. To take one back, pick its kind and click it.")
    }
    :merge(merge) => {
      @game.steer(merge, @game.next_setting(merge))
      progress.keep_steering(@level, @game.steering())
    }
    :spool(ribbon) | :loom(ribbon) => (@open_ribbon, @pointed) = (ribbon, none)
  }
}

pub fn close_ribbon() { @open_ribbon = none }

pub fn send_motif(ribbon: RibbonId, motif: Motif) {
  _ = @sent_paintings.swap_remove(ribbon)
  @game.send(ribbon, motif.pattern())
}

pub fn send_painting(ribbon: RibbonId, painting: Painting) {
  @sent_paintings[ribbon] = painting
  @game.send(ribbon, painting.pattern)
}

// It's no longer chosen once it has been forgotten, or changed at another spool or in another tab.
pub fn chosen_painting(ribbon: RibbonId) -> Painting? {
  painting = try @sent_paintings.get(ribbon)
  if progress.paintings.has(painting) { painting } else { none }
}

pub fn paint(ribbon: RibbonId, painted: Pattern) {
  send_painting(ribbon, progress.keep_painting(chosen_painting(ribbon), painted))
}

pub fn set_running(ribbon: RibbonId, is_running: Bool) { @game.set_running(ribbon, is_running) }
