// The game that's on the screen, and all that the player can do to it.
import shading { Vec2, vec2 }
import widgets/toasts
import ../garden/levels { Level }
import ../play/game { Game }
import ../play/spots { Spot }
import ../play/viewport { Viewport }
import ../rules/press { Kind }

const tick_ms = 1000.0 / 60.0

pub var level = Level.two_bridges
pub var game = Game(Level.two_bridges.garden())
pub var is_paused = Window.matches_media("(prefers-reduced-motion: reduce)")
pub var is_fast = false
pub var tool = Kind.fold

// What the pointer or the keyboard's focus is on.
pub var pointed: Spot? = none

var window_size = measure_window()
pub live viewport = Viewport.fitting(@game.survey.garden.size, @window_size)

fn measure_window() -> Vec2 {
  (width, height) = Window.size()
  vec2(F32(width), F32(height))
}

task follow_window {
  loop {
    await Window.wait_for(["resize"])
    @window_size = measure_window()
  }
}

task keep_time {
  run while not @is_paused

  var last_frame = await Window.next_frame(), unspent = tick_ms / 4
  loop {
    now = await Window.next_frame()

    // Ticks are all the same length. A hidden tab gets no frames, so the gap is limited.
    unspent += min(now - last_frame, 250.0) * (if @is_fast { 4.0 } else { 1.0 })
    last_frame = now
    while unspent >= tick_ms {
      @game.step()
      unspent -= tick_ms
    }
  }
}

pub fn open(chosen: Level) {
  @pointed = none
  @level = chosen
  @game = Game(chosen.garden())
}

pub fn toggle_pause() { @is_paused = not @is_paused }

pub fn toggle_speed() { @is_fast = not @is_fast }

pub fn pick_up(kind: Kind) { @tool = kind }

pub fn point_at(spot: Spot?) { @pointed = spot }

pub fn spot_under(event: PointerEvent) -> Spot? {
  spots.near(@game, @viewport.to_garden(vec2(F32(event.x), F32(event.y))))
}

pub fn use(spot: Spot) {
  if spot is :socket(index) and not @game.toggle(index, @tool) {
    toasts.show("All your presses are out. Click one to take it back.")
  }
}
