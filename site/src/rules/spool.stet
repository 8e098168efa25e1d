// Spools, which feed each ribbon into the network.
part of mill

// How many ticks it takes to thread a bead, if there's no pause.
pub const threading_ticks = 11

// `busy` is how many more ticks it will take to thread its next bead.
pub data Spool { pattern: Pattern, is_running: Bool = true, busy: Size = 0 }

pub fn Mill.set_pattern(edit self, ribbon: RibbonId, pattern: Pattern) {
  @spools[ribbon].pattern = pattern
}

pub fn Mill.set_running(edit self, ribbon: RibbonId, is_running: Bool) {
  @spools[ribbon].is_running = is_running
}

// Beads are threaded by hand, so now and then there's a pause, and a press can't tell it from the
// end of a run.
fn Mill.thread(edit self, ribbon: RibbonId) {
  // A spool sends nothing but the next bead of its pattern, and only while it's running.
  spec sent = (old @network).ribbons[ribbon].sent
  spec pattern = (old @spools)[ribbon].pattern
  claim @network.ribbons[ribbon].sent == sent
    or (@spools[ribbon].is_running
      and @network.ribbons[ribbon].sent == sent + [pattern[sent.size % pattern.size]])

  // It sends one as soon as it's threaded and there's room, and the next takes 11 to 51 ticks.
  spec was = (old @spools)[ribbon]
  spec is_due = was.is_running and was.busy <= 1 and (old @network).has_room_at_spool(ribbon)
  claim (@network.ribbons[ribbon].sent.size > sent.size) == is_due
  claim if is_due {
    11 <= @spools[ribbon].busy <= 51
  } else {
    @spools[ribbon].busy == max(was.busy - 1, 0)
  }

  edit spool = @spools[ribbon]
  if spool.busy > 0 { spool.busy -= 1 }
  if spool.busy > 0 or not spool.is_running { return }

  color = patterns.color_of(spool.pattern, @network.ribbons[ribbon].sent.size)
  if not @network.send(ribbon, color) { return }
  proof sending_is_orderly(
    old @network.stretches,
    @network.stretches,
    @joints,
    (old @network).first_stretch(ribbon) else 0,
    Run { ribbon, color },
  )
  spool.busy = threading_ticks + (if @rng.below(16) == 0 { @rng.between(10, 40) } else { 0 })
}
