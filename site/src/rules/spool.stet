// Spools, which feed the network. Beads are threaded by hand, so now and then there's a pause, and
// a press can't tell it from the end of a run.
import random
import ./beads { RibbonId, Run }
import ./network { Network }
import ./patterns { Pattern }

// How many ticks it takes to thread a bead, if there's no pause.
pub const threading_ticks = 11

// `busy` is how many more ticks it will take to thread its next bead.
pub data Spool { pattern: Pattern, is_running: Bool = true, busy: Size = 0 }

// Works for one tick, and returns the bead that it sent.
pub fn Spool.thread(
  edit self,
  edit network: Network,
  ribbon: RibbonId,
  edit rng: random.Rng,
) -> Run? {
  // A spool sends nothing but the next bead of its pattern, and only while it's running.
  spec sent = (old network).ribbons[ribbon].sent
  spec pattern = old @pattern
  claim network.ribbons[ribbon].sent == sent
    or (@is_running and network.ribbons[ribbon].sent == sent + [pattern[sent.size % pattern.size]])

  // It sends one as soon as it's threaded and there's room, and the next takes 11 to 51 ticks.
  spec is_due = old @is_running and old @busy <= 1 and (old network).has_room_at_spool(ribbon)
  claim (network.ribbons[ribbon].sent.size > sent.size) == is_due
  claim if is_due { 11 <= @busy <= 51 } else { @busy == max(old @busy - 1, 0) }

  if @busy > 0 { @busy -= 1 }
  if @busy > 0 or not @is_running { return none }

  color = patterns.color_of(@pattern, network.ribbons[ribbon].sent.size)
  if not network.send(ribbon, color) { return none }
  @busy = threading_ticks + (if rng.below(16) == 0 { rng.between(10, 40) } else { 0 })
  Run { ribbon, color }
}
