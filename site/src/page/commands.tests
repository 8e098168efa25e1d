import test_tabs { css }
import ../looking { open_page }

with test_tabs

test "the keys pick a press, pause, and open the help" {
  set_time_limit(2m)
  tab = open_page()
  tab.press("u")
  expect tab.texts(css(".tools [aria-pressed=true]")) == ["Unfold"]
  tab.press("f")
  expect tab.texts(css(".tools [aria-pressed=true]")) == ["Fold"]
  tab.press("p")
  expect tab.is_visible("Play")
  tab.press("?")
  expect tab.is_visible("Pick the folding press")
  tab.click("Done")
  expect tab.count(css("dialog")) == 0
}

test "no run of clicks and keys breaks the page" {
  set_time_limit(5m)
  tab = open_page()
  tab.run_random_steps(60)
  expect tab.count(css(".ledger")) == 1
}
