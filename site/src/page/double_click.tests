// The second half of a double click on a spool or a loom, which lands on the dialog.
import random
import test_tabs { BrowserTab, css, wait }
import ./browsing { chosen, click_in_place, click_middle_of, is_free_play, middle_of, open_page }

with test_tabs

fn double_click_on(tab: BrowserTab, spot: Str) {
  click_middle_of(tab, spot)
  wait(100ms)
  click_in_place(tab)
}

test "a double click on a loom or a spool only opens its dialog" {
  set_time_limit(2m)
  tab = open_page()
  tab.resize(1366, 768)
  if each(false, true) { tab.press("p") }
  double_click_on(tab, "Loom for diamond beads")
  expect tab.texts(css("dialog h2")) == ["The ribbon of diamond beads"]
  expect tab.count(css(".gallery .motif")) == 0 and not is_free_play(tab)

  wait(1s)
  click_in_place(tab)
  expect tab.count(css(".gallery .motif")) == 1 and is_free_play(tab)

  tab.click("Done")
  double_click_on(tab, "Spool of square beads")
  expect tab.texts(css("dialog h2")) == ["The ribbon of square beads"]
}

// Clicks or taps a point of the window. A dialog's backdrop counts as part of it.
fn strike(tab: BrowserTab, x: F64, y: F64, is_finger: Bool) {
  target = css(if tab.count(css("dialog")) > 0 { "dialog" } else { "canvas" })
  box = tab.bounding_box(target)
  if is_finger {
    tab.finger_down(target, x - box.x, y - box.y)
    tab.finger_up()
  } else {
    tab.point_at(target, x - box.x, y - box.y)
    click_in_place(tab)
  }
}

test "whatever a second click or tap lands on, it does nothing if it's soon and near enough" {
  set_time_limit(5m)
  (width, height, is_finger) =
    each((1366, 768, false), (920, 608, true), (800, 380, false), (390, 664, true))
  tab = open_page()
  tab.resize(width, height)
  tab.press("p")
  var rng = random.new(width)
  for thing in ["Spool of", "Loom for"] {
    for shape in ["round", "square", "diamond", "hexagon"] {
      tab.focus("{thing} {shape} beads")
      (x, y) = middle_of(tab.bounding_box("{thing} {shape} beads"))
      strike(tab, x, y, is_finger)
      opened = tab.screen()
      expect tab.texts(css("dialog h2")) == ["The ribbon of {shape} beads"]

      wait(Duration.from_ms(rng.between(20, 480)))
      strike(tab, x + F64(rng.between(-14, 14)), y + F64(rng.between(-14, 14)), is_finger)
      expect tab.screen() == opened and tab.is_focused("Sending")
      tab.press("escape")
    }
  }
}

test "half a second and 20 pixels are the limits, and a click beyond either works at once" {
  set_time_limit(2m)
  (time, across, down, paints) = each(
    (490ms, 0.0, 19.0, false),
    (510ms, 0.0, 0.0, true),
    (20ms, 0.0, 21.0, true),
    (20ms, -15.0, 15.0, true),
  )
  (tab, is_finger) = (open_page(), each(false, true))
  tab.resize(1366, 768)
  (x, y) = middle_of(tab.bounding_box("Loom for diamond beads"))
  strike(tab, x, y, is_finger)
  wait(time)
  strike(tab, x + across, y + down, is_finger)
  expect is_free_play(tab) == paints
}

test "a quick tap that's just out of reach works on the backdrop, and on the dialog's controls" {
  set_time_limit(2m)
  tab = open_page()
  for (width, height) in [(1366, 768), (390, 664)] {
    tab.resize(width, height)
    (x, y) = middle_of(tab.bounding_box("Spool of square beads"))
    strike(tab, x, y, true)
    wait(100ms)
    strike(tab, x + 25, y, true)
    expect chosen(tab) == (if width == 390 { ["Diamonds"] } else { [] })
    wait(1s)
  }

  // The easel's beads are painted as the finger goes down, so they needn't hear its click. A new
  // painting's button does.
  left_out = css("dialog :is(button, label, input):not(.cloth *, [data-allow-double-press])")
  expect tab.count(left_out) == 0
  tab.press_in("Bead 1, violet", "enter")
  expect tab.is_visible("Painting 1") and tab.count(left_out) == 0
}

test "a second click does nothing however long it's held, and the keys work at once" {
  set_time_limit(2m)
  tab = open_page()
  tab.resize(1366, 768)
  (x, y) = middle_of(tab.bounding_box("Spool of square beads"))
  strike(tab, x, y, false)
  tab.pointer_down()
  wait(1s)
  tab.pointer_up()
  expect tab.count(css("dialog")) == 1

  // The next click is on the backdrop too, and closes it.
  click_in_place(tab)
  expect tab.count(css("dialog")) == 0

  double_click_on(tab, "Loom for diamond beads")
  tab.press_in("Checks", "enter")
  expect chosen(tab) == ["Checks"]
}

test "a dialog that a key opened takes a click at once, wherever the last one was" {
  set_time_limit(2m)
  tab = open_page()
  tab.resize(1366, 768)
  (x, y) = middle_of(tab.bounding_box("Loom for diamond beads"))
  strike(tab, x, y, false)
  tab.press("escape")
  tab.press_in("Loom for diamond beads", "enter")
  click_in_place(tab)
  expect is_free_play(tab)
}
