// One garden in play.
import ../garden/gardens { Garden, Placement }
import ../garden/survey { Survey }
import ../rules/mill { Mill }

// A garden has been running for this long when it's opened, so that there's cloth on its looms.
const head_start = 60 * mill.ticks_per_second

pub type Game { pub readonly survey: Survey, pub readonly mill: Mill }

pub fn Game.new(garden: Garden) -> Game {
  survey = Survey.of(garden)
  var game = Game { survey, mill: Mill(survey.legs(), garden.motifs.map(motif => motif.pattern())) }
  game.arrange(garden.opening)
  for _ in 0..head_start { game.step() }
  game
}

// Takes out every press, and puts in these.
fn Game.arrange(edit self, placements: [Placement]) {
  for socket in @survey.sockets() {
    placement = placements.first_where(wanted => @survey.nearest_socket(wanted.near) == socket)
    @mill.set_press(socket, placement?.kind)
  }
}

pub fn Game.step(edit self) { @mill.step() }
