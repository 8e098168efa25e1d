// The game that's on the screen.
import ../garden/levels { Level }
import ../play/game { Game }

pub var game = Game(Level.two_bridges.garden())
pub var is_paused = Window.matches_media("(prefers-reduced-motion: reduce)")

pub fn tick() {
  if not @is_paused { @game.step() }
}
