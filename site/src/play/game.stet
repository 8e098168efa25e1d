// One garden in play.
import ../garden/gardens { Garden }
import ../garden/survey { Survey }
import ../rules/mill { Mill }

pub type Game { pub readonly survey: Survey, pub readonly mill: Mill }

pub fn Game.new(garden: Garden) -> Game {
  survey = Survey.of(garden)
  Game { survey, mill: Mill(survey.legs(), garden.motifs.map(motif => motif.pattern())) }
}

pub fn Game.step(edit self) { @mill.step() }
