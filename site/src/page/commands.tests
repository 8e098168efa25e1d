import test_tabs { css }
import ../looking { open_page }

with test_tabs

test "the keys pick a press, pause, and open the help" {
  set_time_limit(2m)
  tab = open_page()
  tab.press("u")
  expect tab.texts(css(".tools [aria-pressed=true]")) == ["Unfold"]
  tab.press("f")
  expect tab.texts(css(".tools [aria-pressed=true]")) == ["Fold"]
  tab.press("p")
  expect tab.is_visible("Play")
  tab.press("?")
  expect tab.is_visible("Pick the folding press")
  tab.click("Done")
  expect tab.count(css("dialog")) == 0
}

test "no run of clicks and keys breaks the page" {
  set_time_limit(5m)
  tab = open_page()
  tab.run_random_steps(60)
  expect tab.count(css(".ledger")) == 1
}

test "in an upright window, the keyboard can bring a loom into view" {
  set_time_limit(2m)
  tab = open_page()
  tab.resize(390, 800)
  tab.focus("Loom for round beads")
  loom = tab.bounding_box("Loom for round beads")
  expect loom.x >= 0 and loom.x + loom.width <= 390
}

test "the keys zoom and look around, as the wheel and a drag do" {
  set_time_limit(2m)
  tab = open_page()
  tab.focus("Socket 11")
  whole = tab.bounding_box("Socket 11")
  for _ in 0..3 { tab.press("+") }
  close = tab.bounding_box("Socket 11")
  expect close.width > whole.width * 1.3
  for (key, back) in [("right", "left"), ("down", "up")] {
    tab.press(key)
    moved = tab.bounding_box("Socket 11")
    expect (moved.x < close.x - 20, moved.y < close.y - 20) == (key == "right", key == "down")
    tab.press(back)
    expect (tab.bounding_box("Socket 11").x - close.x).abs() < 1
  }

  for _ in 0..4 { tab.press("-") }
  expect tab.bounding_box("Socket 11") == whole
}

test "the keyboard can find out what the first star takes" {
  set_time_limit(2m)
  tab = open_page()
  tab.focus("Two Bridges")
  tab.press("tab")
  test_tabs.wait(1s)
  expect tab.is_visible("900 beads a minute")
}
