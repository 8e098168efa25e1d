import test_tabs { css, wait }
import ./browsing { is_free_play, middle_of, open_page }

with test_tabs

test "the wheel zooms in, a drag pans without placing a press, and a tap still finds its socket" {
  set_time_limit(2m)
  tab = open_page()
  size_before = tab.bounding_box("Socket 11").width
  tab.scroll_by(css("canvas"), 0.0, -200.0)
  expect tab.bounding_box("Socket 11").width > size_before * 1.1

  (x, y) = middle_of(tab.bounding_box("Socket 11"))
  tab.point_at(css("canvas"), x, y)
  tab.pointer_down()
  tab.point_at(css("canvas"), x + 30, y)
  tab.pointer_up()
  expect (middle_of(tab.bounding_box("Socket 11")).0 - x - 30).abs() < 1
  expect tab.texts(css(".hand")) == ["3 in hand"]

  tab.finger_down(css("canvas"), x + 30, y)
  tab.finger_up()
  expect tab.texts(css(".hand")) == ["2 in hand"]
}

test "a finger's tap on a spool opens the dialog, and doesn't also land on it" {
  set_time_limit(2m)
  tab = open_page()
  tab.resize(390, 800)
  for shape in ["round", "square"] {
    spool = tab.bounding_box("Spool of {shape} beads")
    tab.finger_down(css("canvas"), spool.x + spool.width * 0.8, spool.y + spool.height / 2)
    tab.finger_up()
    wait(1s)
    expect tab.count(css("dialog")) == 1 and not is_free_play(tab)
    tab.click("Done")
  }
}
