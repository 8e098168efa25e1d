// What becomes of the player's view of The Delta when the window changes size.
import random
import shading { Vec2, vec2 }
import test_tabs { BrowserTab, css, role }
import ../garden/levels { Level }
import ./browsing { middle_of, open_page, type_key }

with test_tabs

// `scale` is pixels to a bead, and `middle` is the place that's midway between the bars.
data Sight { scale: F32, middle: Vec2 }

const garden = Level.delta.garden().size
const first_spool = vec2(4.3, 6)

fn open_delta(width: Int, height: Int) -> BrowserTab {
  tab = open_page()
  tab.click("Pause")
  tab.resize(width, height)
  tab.click("The Delta")
  tab
}

// The top left corner and the size of the room between the bars.
fn room_in(width: Int, height: Int) -> (Vec2, Vec2) {
  (top, bottom) = if width > 880 {
    (64, 84)
  } else if width < height {
    (128, 170)
  } else {
    (52, 56)
  }

  (vec2(0, F32(top)), vec2(F32(width), F32(height - top - bottom)))
}

// Works the view out from a spool's button, which is 7.8 beads wide.
fn sight(tab: BrowserTab, width: Int, height: Int) -> Sight {
  box = tab.bounding_box("Spool of round beads")
  (x, y) = middle_of(box)
  (corner, room) = room_in(width, height)
  scale = F32(box.width) / 7.8
  Sight { scale, middle: first_spool + (corner + room / 2 - vec2(F32(x), F32(y))) / scale }
}

fn Sight.is_close_to(self, other: Sight) -> Bool {
  (@scale - other.scale).abs() < 0.01 and (@middle - other.middle).length() < 0.1
}

fn socket_widths(tab: BrowserTab) -> List<F64> {
  tab.bounding_boxes(css(".marker[aria-label^=Socket]")).map(box => box.width.round())
}

test "a resize keeps the zoom and the place, until the player starts over" {
  set_time_limit(2m)
  tab = open_delta(1280, 800)
  tab.focus(role(:button, "Hints"))
  for _ in 0..3 { type_key(tab, "+") }
  tab.press("right")
  (widths, before) = (socket_widths(tab), sight(tab, 1280, 800))
  expect widths.size > 20 and widths.all(width => width == 99) and before.middle.x > 69

  tab.resize(1280, 780)
  expect socket_widths(tab) == widths
  expect sight(tab, 1280, 780).is_close_to(before)

  tab.click("Start over")
  tab.resize(920, 608)
  expect sight(tab, 920, 608).is_close_to(Sight { scale: 920 / garden.x, middle: garden / 2 })
}

// The view that a garden opens with. An upright window starts closer in, on the spools' side.
fn opening_sight(width: Int, height: Int) -> Sight {
  Sight { scale: if width < height { 8 } else { 0 }, middle: Vec2.zero() }.limited_to(width, height)
}

// Nobody can zoom out beyond the whole garden, or drag its edge into the room between the bars.
fn Sight.limited_to(self, width: Int, height: Int) -> Sight {
  room = room_in(width, height).1
  scale = max(@scale, min(room.x / garden.x, room.y / garden.y))
  slack = ((garden - room / scale) / 2).max(Vec2.zero())
  Sight { scale, middle: @middle.max(garden / 2 - slack).min(garden / 2 + slack) }
}

// Each is a way to ask for another view, which the limits may refuse.
type Look = zoom_in | zoom_out | arrow_key | wheel | drag | pinch | tab_to_loom

fn try_to(tab: BrowserTab, look: Look) {
  canvas = css("canvas")
  match look {
    :zoom_in => type_key(tab, "+")
    :zoom_out => tab.press("-")
    :arrow_key => tab.press("right")
    :wheel => tab.scroll_by(canvas, 0.0, -200.0)
    :drag => {
      tab.point_at(canvas, 300.0, 250.0)
      tab.pointer_down()
      tab.point_at(canvas, 200.0, 220.0)
      tab.pointer_up()
    }
    :pinch => {
      tab.finger_down(canvas, 150.0, 250.0)
      tab.finger_down(canvas, 250.0, 250.0, finger: 2)
      tab.finger_move(canvas, 330.0, 250.0, finger: 2)
      for finger in [1, 2] { tab.finger_up(finger: finger) }
    }
    :tab_to_loom => {
      tab.focus("Loom for clover beads")
      tab.focus(role(:button, "Hints"))
    }
  }
}

const windows = [(1280, 800), (390, 800), (800, 380), (1600, 900), (920, 608), (700, 1000)]

test "any resize keeps a view that the player has moved, and fits one that they haven't" {
  set_time_limit(5m)
  tab = open_delta(1280, 800)
  var rng = random.new(each(1, 2)), kept = 0, fitted = 0
  for look in Look.all {
    for opened_in in windows[..3] {
      var (width, height) = opened_in
      var has_moved = false
      tab.resize(width, height)
      tab.click(role(:button, "Start over"))
      for next in [look, Look.all[rng.below(Look.all.size)]] {
        before = sight(tab, width, height)
        try_to(tab, next)
        chosen = sight(tab, width, height)
        if not chosen.is_close_to(before) { has_moved = true }

        (width, height) = windows.filter(other => other != (width, height))[rng.below(5)]
        tab.resize(width, height)
        if has_moved { kept += 1 } else { fitted += 1 }
        expect sight(tab, width, height).is_close_to(
          if has_moved { chosen.limited_to(width, height) } else { opening_sight(width, height) }
        )
      }
    }
  }

  expect kept > 10 and fitted > 5
}

test "another garden opens whole, and goes on fitting the window" {
  set_time_limit(2m)
  tab = open_delta(1280, 800)
  tab.click("The Island")
  try_to(tab, :wheel)
  tab.click("The Delta")
  expect sight(tab, 1280, 800).is_close_to(opening_sight(1280, 800))
  tab.resize(920, 608)
  expect sight(tab, 920, 608).is_close_to(opening_sight(920, 608))
}
