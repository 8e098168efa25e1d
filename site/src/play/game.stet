// One garden in play.
import shading { Vec2, vec2 }
import ../garden/gardens { Garden, Placement }
import ../garden/survey { Survey }
import ../rules/beads { RibbonId }
import ../rules/mill { Mill }

// A garden has been running for this long when it's opened, so that there's cloth on its looms.
const head_start = 140 * mill.ticks_per_second

pub const spool_radius: F32 = 3.6

pub type Game { pub readonly survey: Survey, pub readonly mill: Mill }

pub fn Game.new(garden: Garden) -> Game {
  survey = Survey.of(garden)
  var game = Game { survey, mill: Mill(survey.legs(), garden.motifs.map(motif => motif.pattern())) }
  game.arrange(garden.opening)
  for _ in 0..head_start { game.step() }
  game
}

// Takes out every press, and puts in these.
fn Game.arrange(edit self, placements: [Placement]) {
  for socket in @survey.sockets() {
    placement = placements.first_where(wanted => @survey.nearest_socket(wanted.near) == socket)
    @mill.set_press(socket, placement?.kind)
  }
}

pub fn Game.step(edit self) { @mill.step() }

// The middle of a ribbon's spool, whose edge just covers the start of its track.
pub fn Game.spool_at(self, ribbon: RibbonId) -> Vec2 {
  first = @mill.network.first_stretch(ribbon) else panic("a ribbon has no track")
  @survey.point_on(first, 0) - vec2(spool_radius - 0.9, 0)
}

// The stretch that ends at a ribbon's loom.
pub fn Game.loom_stretch(self, ribbon: RibbonId) -> Size {
  @mill.joints.find_where(joint => joint.leg.carries.has(ribbon))
    else panic("a ribbon has no track")
}

pub fn Game.loom_at(self, ribbon: RibbonId) -> Vec2 { @survey.joint_at(@loom_stretch(ribbon)) }
