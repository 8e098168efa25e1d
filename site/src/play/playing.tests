// Helpers for the tests that play a game without the page.
import ../rules/beads { RibbonId }
import ../rules/press { Kind }
import ../rules/timing { ticks_per_second }
import ./game { Game }
import ./spots { Spot }

pub fn run_for(edit game: Game, seconds: Int) {
  for _ in 0..seconds * ticks_per_second { game.step() }
}

// The socket that the page calls by this number.
pub fn socket_numbered(game: Game, number: Int) -> Size {
  game.survey.sockets().first_where(socket => Spot.socket(socket).name(game) == "Socket {number}")
    else panic("no such socket")
}

pub fn click_sockets(edit game: Game, tool: Kind, numbers: [Int]) {
  for number in numbers { expect game.toggle(socket_numbered(game, number), tool) }
}

pub fn take_back_presses(edit game: Game) {
  for socket in game.survey.sockets() {
    if game.press_in(socket) is some(kind) { expect game.toggle(socket, kind) }
  }
}

// Leaves out just the presses of the garden's answer for stars, all newly placed.
pub fn place_answer(edit game: Game) {
  take_back_presses(edit game)
  for (socket, kind) in game.answer() { expect game.toggle(socket, kind) }
}

pub fn click_merge(edit game: Game, merge: Size) { game.steer(merge, game.next_setting(merge)) }

// Stops a spool that's running, or starts one that's stopped.
pub fn switch_spool(edit game: Game, ribbon: RibbonId) {
  game.set_running(ribbon, not game.mill.spools[ribbon].is_running)
}

pub fn loom_rates(game: Game) -> List<Int> {
  List.filled_by(game.mill.spools.size, ribbon => game.loom_rate(ribbon))
}
