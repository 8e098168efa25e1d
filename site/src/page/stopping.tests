// What stopping a spool does to the ledger, the gauge and the stars.
import test_tabs { css, wait }
import ./browsing { clear_the_jam, is_free_play, numbers_in, open_page, open_spool, switch_spool }

with test_tabs

test "with every spool stopped, the tracks drain and all that was sent is woven" {
  set_time_limit(2m)
  tab = open_page()
  for shape in ["round", "square", "diamond", "hexagon"] { switch_spool(tab, shape) }
  wait(40s)
  [sent, loose, folded, woven] = tab.texts(css(".ledger b")) else panic("four numbers")
  expect (loose, folded, woven) == ("0", "0", sent)
}

test "with every spool stopped, the rate just now falls to 0 before the minute's does" {
  set_time_limit(2m)
  tab = open_page()
  for shape in ["round", "square", "diamond", "hexagon"] { switch_spool(tab, shape) }
  wait(45s)
  expect tab.texts(css(".just-now")) == ["Rate just now: 0"]
  expect 350 <= numbers_in(tab, ".rate strong")[0] <= 450
  wait(75s)
  expect tab.texts(css(".rate, .just-now")) == ["0 beads a minute", "Rate just now: 0"]
  expect not is_free_play(tab)
}

test "no star comes while a spool is stopped, or for a minute of play after it starts" {
  set_time_limit(5m)
  tab = open_page()
  open_spool(tab, "round")
  expect tab.texts(css(".sending p")) == ["Stopping holds back stars."]
  tab.click("Sending")
  tab.click("Done")
  clear_the_jam(tab)
  for _ in 0..12 {
    wait(10s)
    expect tab.count(css(".goal.met")) == 0 and tab.has_text(css(".brief"), "A spool is stopped")
  }

  switch_spool(tab, "round")
  expect tab.has_text(css(".brief"), ": 60 seconds left.")
  wait(30s)
  tab.press("p")
  paused = tab.texts(css(".brief"))
  wait(5m)
  expect tab.texts(css(".brief")) == paused
  tab.press("p")

  // The first frame after a pause only starts the clock.
  wait(29s + 200ms)
  expect tab.count(css(".goal.met")) == 0 and tab.texts(css(".earned"))[0] == ""
  wait(3s)
  expect tab.count(css(".goal.met")) >= 2
}

test "a spool that's stopped and started within one pause costs nothing" {
  set_time_limit(2m)
  tab = open_page()
  clear_the_jam(tab)
  wait(10s)
  tab.press("p")
  usual = tab.texts(css(".brief"))
  switch_spool(tab, "round")
  wait(10s)
  expect tab.has_text(css(".brief"), "A spool is stopped")
  switch_spool(tab, "round")
  expect tab.texts(css(".brief")) == usual and tab.count(css(".goal.met")) == 0
  tab.press("p")
  wait(40s)
  expect tab.count(css(".goal.met")) > 0
}
