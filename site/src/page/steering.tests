// Steering the merges from the page, and what that does to the looms' rates.
import shading { vec2 }
import test_tabs { BrowserTab, css, wait }
import ../garden/levels { Level }
import ../garden/survey { Survey }
import ./browsing { click_at, click_sockets, conduct_of, numbers_in, open_page, top_merge }

with test_tabs

const three_tracks = "Merge of square, hexagon and clover beads"

test "clicks step a merge through its settings and round again, for no press and no free play" {
  set_time_limit(2m)
  tab = open_page()
  tab.click("The Delta")
  expect conduct_of(tab, three_tracks) == "It takes turns"
  for next in [
    "keeps runs", "favors square", "favors hexagon", "favors clover", "gives even shares",
    "takes turns",
  ] {
    expect tab.is_visible("Click, and it {next}.")
    tab.press_in(three_tracks, "enter")
    expect conduct_of(tab, top_merge) == "It takes turns"
    expect conduct_of(tab, three_tracks) == "It {next}"
  }

  expect tab.texts(css(".hand")) == ["7 in hand"]
  expect tab.has_text(css(".brief"), "Five ribbons and five bridges")
}

test "the pointer steers a merge by its middle or its sign, and still finds the flagstone beside it" {
  set_time_limit(2m)
  tab = open_page()
  click_at(tab, vec2(27, 12))
  expect tab.has_text(css(".spot-card"), "It keeps runs")
  click_at(tab, Survey.of(Level.two_bridges.garden()).merges[0].sign_at)
  expect tab.has_text(css(".spot-card"), "It favors round")
  click_at(tab, vec2(28.2, 12))
  expect tab.texts(css(".hand")) == ["2 in hand"]
  expect conduct_of(tab, top_merge) == "It favors round"
}

fn expect_looms_to_read(tab: BrowserTab, expected: [Int]) {
  rates = numbers_in(tab, ".loom-rate b")
  expect rates.size == expected.size and [rates.sum()] == numbers_in(tab, ".rate strong")
  for ribbon, rate in rates { expect (rate - expected[ribbon]).abs() <= 3 }
}

test "favoring square in The Delta shows in the looms' rates, and from the first frame after a reload" {
  set_time_limit(5m)
  tab = open_page()
  tab.click("The Delta")
  for _ in 0..2 { tab.press_in(three_tracks, "enter") }
  tab.click("Fast forward")
  wait(30s)
  expect_looms_to_read(tab, [120, 144, 120, 48, 48])

  tab.reload()
  tab.click("Pause")
  tab.click("The Delta")
  expect conduct_of(tab, three_tracks) == "It favors square"
  expect_looms_to_read(tab, [120, 144, 120, 48, 48])

  tab.click("Start over")
  expect conduct_of(tab, three_tracks) == "It takes turns"
  expect_looms_to_read(tab, [120, 80, 120, 80, 80])
}

fn give_even_shares(tab: BrowserTab, merge: Str) {
  for _ in 0..(if merge == three_tracks { 5 } else { 4 }) { tab.press_in(merge, "enter") }
  expect conduct_of(tab, merge) == "It gives even shares"
}

test "with no presses, even shares at every merge weave what taking turns does" {
  set_time_limit(5m)
  tab = open_page()
  tab.click("The Delta")
  for merge in [top_merge, three_tracks, "Merge of diamond and clover beads"] {
    give_even_shares(tab, merge)
  }

  expect tab.has_text(css(".spot-card"), "as many beads as the largest piece from another track")
  tab.click("Fast forward")
  wait(30s)
  expect_looms_to_read(tab, [120, 80, 120, 80, 80])
}

fn expect_round_and_diamond_to_be_even(tab: BrowserTab) {
  rates = numbers_in(tab, ".loom-rate b")
  expect 155 <= rates[0] <= 175 and (rates[2] - 160).abs() <= 3
}

test "even shares feed the loom that a folded ribbon starved, and from the first frame after a reload" {
  set_time_limit(5m)
  tab = open_page()
  tab.click("The Delta")
  click_sockets(tab, "Fold", [1])
  click_sockets(tab, "Unfold", [11])
  tab.click("Fast forward")
  wait(30s)
  rates = numbers_in(tab, ".loom-rate b")
  expect (rates[0] - 240).abs() <= 3 and (rates[2] - 48).abs() <= 3

  give_even_shares(tab, top_merge)
  wait(30s)
  expect_round_and_diamond_to_be_even(tab)

  tab.reload()
  tab.click("Pause")
  tab.click("The Delta")
  expect conduct_of(tab, top_merge) == "It gives even shares"
  expect_round_and_diamond_to_be_even(tab)

  tab.click("Start over")
  expect conduct_of(tab, top_merge) == "It takes turns"
}
