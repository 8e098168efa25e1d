import test_tabs { BrowserTab, css }
import ./browsing { is_in_window, open_page, type_key }

with test_tabs

test "the keys pick a press, pause, and open the help" {
  set_time_limit(2m)
  tab = open_page()
  tab.press("u")
  expect tab.texts(css(".tools [aria-pressed=true]")) == ["Unfold"]
  tab.press("f")
  expect tab.texts(css(".tools [aria-pressed=true]")) == ["Fold"]
  tab.press("p")
  expect tab.is_visible("Play")
  tab.press("?")
  expect tab.is_visible("Pick the folding press")
  expect tab.texts(css(".shortcuts"))[0].contains("Zoom in + Zoom in = Zoom out -")
  tab.click("Done")
  expect tab.count(css("dialog")) == 0
}

test "Q turns fast forward on, and off again" {
  set_time_limit(2m)
  tab = open_page()
  for is_on in ["true", "false"] {
    tab.press("q")
    expect tab.attribute("Fast forward", "aria-pressed") == is_on
  }
}

test "the help gives the terms of this garden's rosette" {
  set_time_limit(2m)
  tab = open_page()
  tab.click("The Island")
  tab.click("How to play")
  expect tab.has_text(
    css("dialog"),
    "In The Island that's 140 beads from each, with 3 presses at most.",
  )
}

test "the help explains even shares and their sign" {
  set_time_limit(2m)
  tab = open_page()
  tab.click("How to play")
  expect tab.has_text(css("dialog"), "An equals sign means that it gives even shares")
}

test "no run of clicks and keys breaks the page" {
  set_time_limit(5m)
  tab = open_page()
  tab.run_random_steps(60)
  expect tab.count(css(".ledger")) == 1
}

test "in an upright window, the keyboard can bring a loom into view" {
  set_time_limit(2m)
  tab = open_page()
  tab.resize(390, 800)
  tab.focus("Loom for round beads")
  loom = tab.bounding_box("Loom for round beads")
  expect loom.x >= 0 and loom.x + loom.width <= 390
}

test "the keys zoom and look around, as the wheel and a drag do" {
  set_time_limit(2m)
  tab = open_page()
  tab.focus("Socket 11")
  whole = tab.bounding_box("Socket 11")
  for _ in 0..3 { type_key(tab, "+") }
  close = tab.bounding_box("Socket 11")
  expect close.width > whole.width * 1.3
  for (key, back) in [("right", "left"), ("down", "up")] {
    tab.press(key)
    moved = tab.bounding_box("Socket 11")
    expect (moved.x < close.x - 20, moved.y < close.y - 20) == (key == "right", key == "down")
    tab.press(back)
    expect (tab.bounding_box("Socket 11").x - close.x).abs() < 1
  }

  for _ in 0..4 { tab.press("-") }
  expect tab.bounding_box("Socket 11") == whole
}

// Types a key three times with others held, and returns how wide a socket then is.
fn width_after(tab: BrowserTab, held: [Str], key: Str) -> F64 {
  for other in held { tab.key_down(other) }
  for _ in 0..3 { type_key(tab, key) }
  for other in held { tab.key_up(other) }
  tab.bounding_box("Socket 11").width.round()
}

test "a plus that's typed with Shift zooms in as the number pad's does, and so does an equals sign" {
  set_time_limit(2m)
  tab = open_page()
  tab.resize(1280, 800)
  expect width_after(tab, [], "+") == 136 and width_after(tab, [], "-") == 70
  expect width_after(tab, ["shift"], "+") == 136 and width_after(tab, [], "-") == 70
  expect width_after(tab, [], "=") == 136
}

test "whatever is held to type a plus or an equals sign, it zooms, unless that's Ctrl or Command" {
  set_time_limit(5m)
  tab = open_page()
  tab.press("p")
  tab.resize(1280, 800)
  typing: [List<Str>; 4] = [[], ["shift"], ["alt"], ["alt", "shift"]]
  for key in ["+", "="] {
    for held in typing {
      for command in ["ctrl", "meta"] { expect width_after(tab, held + [command], key) == 70 }
      expect width_after(tab, held, key) == 136 and width_after(tab, [], "-") == 70
    }
  }
}

test "the keyboard can find out what the first star takes" {
  set_time_limit(2m)
  tab = open_page()
  tab.focus("Two Bridges")
  tab.press("tab")
  test_tabs.wait(1s)
  expect tab.is_visible("900 beads a minute")
}

test "whichever spot has the focus is in view and clear of the bars, however far in the view is" {
  set_time_limit(5m)
  tab = open_page()
  tab.click("Pause")
  tab.click("The Delta")
  (width, height) = each((390, 800), (920, 608))
  tab.resize(width, height)
  tab.scroll_by(css("canvas"), 0.0, -400.0)
  panels = tab.bounding_boxes(css(".bar > .panel"))
  tab.focus("Spool of round beads")
  for _ in 0..tab.count(css(".marker")) {
    spot = tab.bounding_box(css(".marker:focus"))
    expect is_in_window(spot, width, height)
    expect not panels.any(panel => panel.overlaps(spot))
    tab.press("tab")
  }
}

test "whatever has a tooltip can have the focus" {
  set_time_limit(2m)
  tab = open_page()
  expect tab.count(css("[data-tip]")) > 0
  expect tab.count(css("[data-tip]:not(button):not([tabindex='0'])")) == 0
}

test "an arrow key on the tabs changes the garden, and doesn't also look around in it" {
  set_time_limit(2m)
  tab = open_page()
  tab.resize(390, 800)
  tab.press_in("Two Bridges", "right")
  expect tab.has_text(css(".brief"), "Four ribbons share one bridge")
  expect tab.bounding_box("Spool of round beads").x >= 0
}
