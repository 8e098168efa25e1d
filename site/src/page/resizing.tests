// What becomes of the player's view of The Delta when the window changes size.
import shading { Vec2, vec2 }
import test_tabs { BrowserTab, css }
import ../garden/levels { Level }
import ../looking { open_page }

with test_tabs

// `scale` is pixels to a bead, and `middle` is the place that's midway between the bars.
data Sight { scale: F32, middle: Vec2 }

const garden = Level.delta.garden().size
const first_spool = vec2(4.3, 6)

fn open_delta(width: Int, height: Int) -> BrowserTab {
  tab = open_page()
  tab.click("Pause")
  tab.resize(width, height)
  tab.click("The Delta")
  tab
}

// The top left corner and the size of the room between the bars.
fn room_in(width: Int, height: Int) -> (Vec2, Vec2) {
  (top, bottom) = if width > 880 {
    (64, 84)
  } else if width < height {
    (128, 170)
  } else {
    (52, 56)
  }

  (vec2(0, F32(top)), vec2(F32(width), F32(height - top - bottom)))
}

// Works the view out from a spool's button, which is 7.8 beads wide.
fn sight(tab: BrowserTab, width: Int, height: Int) -> Sight {
  box = tab.bounding_box("Spool of round beads")
  center = vec2(F32(box.x + box.width / 2), F32(box.y + box.height / 2))
  (corner, room) = room_in(width, height)
  scale = F32(box.width) / 7.8
  Sight { scale, middle: first_spool + (corner + room / 2 - center) / scale }
}

fn Sight.is_close_to(self, other: Sight) -> Bool {
  (@scale - other.scale).abs() < 0.01 and (@middle - other.middle).length() < 0.1
}

fn socket_widths(tab: BrowserTab) -> List<F64> {
  tab.bounding_boxes(css(".marker[aria-label^=Socket]")).map(box => box.width.round())
}

fn zoom_in(tab: BrowserTab) {
  tab.key_down("+")
  tab.key_up("+")
}

test "a resize keeps the zoom and the place, until the player starts over" {
  set_time_limit(2m)
  tab = open_delta(1280, 800)
  tab.focus("Hints")
  for _ in 0..3 { zoom_in(tab) }
  tab.press("right")
  (widths, before) = (socket_widths(tab), sight(tab, 1280, 800))
  expect widths.size > 20 and widths.all(width => width == 99) and before.middle.x > 69

  tab.resize(1280, 780)
  expect socket_widths(tab) == widths
  expect sight(tab, 1280, 780).is_close_to(before)

  tab.click("Start over")
  tab.resize(920, 608)
  expect sight(tab, 920, 608).is_close_to(Sight { scale: 920 / garden.x, middle: garden / 2 })
}
