// Earning the rosette on the page, and the advice and the hints that lead to it.
import test_tabs { BrowserTab, css, wait }
import ./browsing {
  advice_in, bottom_merge, clear_the_jam, click_middle_of, click_sockets, numbers_in, open_page,
  pick_hinted_tool, save_every_star, send_checks, switch_spool, top_merge,
}

with test_tabs

const announcement = "A rosette! Every loom wove 165 beads or more in a minute."

// Takes back the presses that Two Bridges opens with, and sets up its rosette's answer.
fn set_up_answer(tab: BrowserTab) {
  click_sockets(tab, "Fold", [1, 5, 3, 6])
  click_sockets(tab, "Unfold", [10, 14, 15])
  for merge in [top_merge, bottom_merge] { tab.press_in(merge, "enter") }
  expect tab.texts(css(".hand")) == ["2 in hand"]
}

// Whether each garden's tab shows a rosette.
fn rosettes(tab: BrowserTab) -> List<Bool> {
  List.filled_by(4, k => tab.count(css("[role=tab]:nth-of-type({k + 1}) .rosette")) == 1)
}

test "a fifth press holds the rosette back for a minute of play, and then it's kept for good" {
  set_time_limit(5m)
  tab = open_page()
  tab.click("Pause")
  set_up_answer(tab)
  click_sockets(tab, "Unfold", [1])
  tab.click("Play")
  wait(120s)
  expect numbers_in(tab, ".loom-rate b").all(rate => rate >= 165) and tab.count(css(".short")) == 0
  expect tab.count(css(".rosette")) == 0

  click_sockets(tab, "Unfold", [1])
  wait(30s)
  tab.click("Pause")
  wait(10m)
  tab.click("Play")
  wait(29s)
  expect tab.count(css(".rosette")) == 0 and not tab.is_visible(announcement)
  wait(3s)
  expect rosettes(tab) == [true, false, false, false] and tab.is_visible(announcement)
  expect tab.texts(css(".earned"))[0] == "" and tab.count(css(".goal.met")) == 0

  tab.click("Start over")
  tab.reload()
  wait(1s)
  expect rosettes(tab) == [true, false, false, false] and not tab.is_visible(announcement)
}

test "the rosette is announced once, even in a browser that can't save it" {
  set_time_limit(5m)
  tab = open_page()
  tab.set_storage_full(each(false, true))
  set_up_answer(tab)
  tab.click("Fast forward")
  expect test_tabs.becomes_true(38s, () => tab.is_visible(announcement))
  wait(2s)
  expect tab.texts(css(".toast")).count(toast => toast.contains(announcement)) == 1
  wait(20s)
  expect not tab.is_visible(announcement)
}

// Does only what the hints say, and clicks in the middle of the ring that they draw.
fn follow_hints(tab: BrowserTab) {
  for _ in 0..30 {
    if tab.count(css(".hint")) == 0 { return }
    pick_hinted_tool(tab)
    click_middle_of(tab, css(".hint"))
    wait(400ms)
  }

  panic("the hints never end")
}

fn expect_answer_in_place(tab: BrowserTab) {
  expect tab.texts(css(".hand")) == ["2 in hand"]
  for (spot, words) in [
    ("Socket 3", "Folding press"),
    ("Socket 6", "Folding press"),
    ("Socket 14", "Unfolding press"),
    ("Socket 15", "Unfolding press"),
    (top_merge, "It keeps runs"),
    (bottom_merge, "It keeps runs"),
  ] {
    tab.focus(spot)
    expect tab.has_text(css(".spot-card"), words)
  }
}

test "the hints lead to three stars, and from there to the rosette" {
  set_time_limit(5m)
  tab = open_page()
  tab.press_in(top_merge, "enter")
  follow_hints(tab)
  tab.focus(top_merge)
  expect tab.has_text(css(".spot-card"), "It takes turns")
  tab.click("Fast forward")
  expect test_tabs.becomes_true(38s, () => tab.count(css(".goal.met")) == 3)
  expect tab.texts(css(".hand")) == ["0 in hand"] and tab.count(css(".rosette, .hint")) == 0
  expect tab.has_text(css(".brief"), "The rosette allows 4 presses, so take 2 back")

  tab.click("Hints")
  follow_hints(tab)
  expect_answer_in_place(tab)
  expect tab.has_text(css(".brief"), "seconds left")
  expect test_tabs.becomes_true(38s, () => tab.is_visible(announcement))
  expect rosettes(tab) == [true, false, false, false] and tab.texts(css(".earned"))[0] == "★★★"
  expect tab.has_text(css(".brief"), "All three stars")
}

test "the advice and the hints go by the stars that are saved, and not by this game's" {
  set_time_limit(5m)
  tab = open_page()
  tab.store(:local, "progress", `{"stars":{"two_bridges":3,"confluence":2}}`)
  tab.reload()
  expect tab.count(css(".goal.met")) == 0 and tab.has_text(css(".brief"), "The slowest is")
  tab.click("Hints")
  clear_the_jam(tab)

  // Earning the stars again doesn't turn off the hints to the rosette.
  tab.click("Fast forward")
  expect test_tabs.becomes_true(38s, () => tab.count(css(".goal.met")) == 3)
  expect tab.texts(css(".hint")) == ["Pick Fold, then take this back"]

  tab.click("The Confluence ★★")
  expect tab.has_text(css(".brief"), "Four ribbons share one bridge")
}

test "with three stars saved, the advice is about the rosette until that's saved too" {
  set_time_limit(2m)
  (has_rosette, prize) = each((false, "the rosette"), (true, "stars"))
  tab = open_page()
  save_every_star(tab)
  if has_rosette { tab.store(:local, "rosettes", `{"earned":["two_bridges"]}`) }
  tab.reload()
  expect advice_in(tab).starts_with("The top bridge flows") == has_rosette

  // The hints lead to the rosette either way, which needs no press at socket 7.
  click_sockets(tab, "Fold", [3])
  tab.click("Hints")
  expect tab.bounding_box(css(".hint")).overlaps(tab.bounding_box("Socket 6"))

  switch_spool(tab, "round")
  expect advice_in(tab)
    == "A spool is stopped, which holds back {prize}. Click it, and switch Sending on."
  send_checks(tab, "round")
  expect advice_in(tab)
    == "This is free play, with ribbons of your own choosing. Start over to play for {prize}."
}
