// The second half of a double click on a spool or a loom, which lands on the dialog.
import test_tabs { BrowserTab, css, wait }
import ../looking { open_page }

with test_tabs

fn middle_of(tab: BrowserTab, spot: Str) -> (F64, F64) {
  box = tab.bounding_box(spot)
  (box.x + box.width / 2, box.y + box.height / 2)
}

// The pointer stays where it is.
fn click(tab: BrowserTab) {
  tab.pointer_down()
  tab.pointer_up()
}

fn double_click_on(tab: BrowserTab, spot: Str) {
  (x, y) = middle_of(tab, spot)
  tab.point_at(css("canvas"), x, y)
  click(tab)
  wait(100ms)
  click(tab)
}

fn is_free_play(tab: BrowserTab) -> Bool { tab.has_text(css(".brief"), "free play") }

test "a double click on a loom or a spool only opens its dialog" {
  set_time_limit(2m)
  tab = open_page()
  tab.resize(1366, 768)
  if each(false, true) { tab.press("p") }
  double_click_on(tab, "Loom for diamond beads")
  expect tab.texts(css("dialog h2")) == ["The ribbon of diamond beads"]
  expect tab.count(css(".gallery .motif")) == 0 and not is_free_play(tab)

  wait(1s)
  click(tab)
  expect tab.count(css(".gallery .motif")) == 1 and is_free_play(tab)

  tab.click("Done")
  double_click_on(tab, "Spool of square beads")
  expect tab.texts(css("dialog h2")) == ["The ribbon of square beads"]
}
