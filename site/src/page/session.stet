// The game that's on the screen.
import ../garden/gardens
import ../play/game { Game }

pub var game = Game(gardens.two_bridges())
pub var is_paused = Window.matches_media("(prefers-reduced-motion: reduce)")

pub fn tick() {
  if not @is_paused { @game.step() }
}
