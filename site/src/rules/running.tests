// A helper for the tests of a mill.
import ./mill { Mill }
import ./timing { ticks_per_second }

pub fn run_for(edit mill: Mill, seconds: Int) {
  for _ in 0..seconds * ticks_per_second { mill.step() }
}
