import test_tabs { css, wait }
import ../rules/ledger { Ledger }
import ./browsing {
  click_at, click_in_place, click_sockets, middle_of, numbers_in, open_page, pick_hinted_tool,
}

with test_tabs

test "the ledger on the page always adds up, and stands still during a pause" {
  set_time_limit(2m)
  tab = open_page()
  opening = numbers_in(tab, ".ledger b")
  for _ in 0..10 {
    wait(1s)
    [sent, loose, folded, woven] = numbers_in(tab, ".ledger b") else panic("four numbers")
    expect sent == loose + folded + woven and woven > loose > folded > 0
  }

  tab.click("Pause")
  paused = numbers_in(tab, ".ledger b")
  expect 100 < paused[0] - opening[0] < 170
  wait(3s)
  expect numbers_in(tab, ".ledger b") == paused

  tab.click("Fast forward")
  tab.click("Play")
  wait(10s)
  expect 480 < numbers_in(tab, ".ledger b")[0] - paused[0] < 600
}

test "the page runs sixty ticks a second, and its ledger is the game's own" {
  set_time_limit(2m)
  tab = open_page()
  wait(30s)
  tab.click("Pause")

  // A frame is a fifth of a second here, and the first one only starts the clock.
  var model = Game(Level.two_bridges.garden()), ledgers = List<List<Int>>()
  for tick in 1..=1800 {
    model.step()
    count = Ledger.of(model.mill.network)
    if tick >= 1800 - 24 {
      ledgers.push([count.sent, count.loose, count.folded, count.woven])
    }
  }

  expect ledgers.has(numbers_in(tab, ".ledger b"))
}

test "clicking three sockets clears the jam, and earns the stars" {
  set_time_limit(2m)
  tab = open_page()
  expect numbers_in(tab, ".rate strong")[0] < 900 and tab.count(css(".goal.met")) == 0
  click_at(tab, vec2(13, 18))
  click_at(tab, vec2(14, 40))
  expect tab.texts(css(".spot-card h2")) == ["Folding press"]
  tab.click("Unfold")
  click_at(tab, vec2(53, 34))
  expect tab.texts(css(".spot-card h2")) == ["Unfolding press"]
  expect tab.texts(css(".hand")) == ["0 in hand"]

  tab.click("Fast forward")
  expect test_tabs.becomes_true(20s, () => tab.count(css(".goal.met")) == 3)
  expect numbers_in(tab, ".rate strong")[0] >= 1120
  expect tab.is_visible("★★★ 1,120 beads a minute!")
  expect tab.has_text(css(".brief"), "The rosette allows 4 presses")

  tab.reload()
  expect tab.texts(css(".earned"))[0] == "★★★"
  expect tab.count(css(".hint")) == 0
}

test "the first game in README.md goes as it says, at a newcomer's pace" {
  set_time_limit(5m)
  tab = open_page()
  expect numbers_in(tab, ".rate strong") == [800] and tab.is_visible("3 in hand")
  for (label, card) in [
    ("Fold here", "Only the square beads come this way."),
    ("Fold here", "Only the hexagon beads come this way."),
    ("Pick Unfold, then click here", "2 ribbons are mixed together here."),
  ] {
    wait(10s)
    expect tab.texts(css(".hint")) == [label]
    pick_hinted_tool(tab)
    (x, y) = middle_of(tab.bounding_box(css(".hint")))
    tab.point_at(css("canvas"), x, y)
    expect tab.is_visible(card)
    click_in_place(tab)
  }

  expect tab.is_visible("0 in hand")
  tab.press("q")
  expect test_tabs.becomes_true(1m, () => tab.count(css(".goal.met")) == 3)
  tab.click("Hints")
  expect tab.count(css(".hint")) == 1
}

test "with no press in hand the player is told so, and can take one back" {
  set_time_limit(2m)
  tab = open_page()
  click_sockets(tab, "Fold", [2, 3, 4])
  refusal = "All your presses are out. To take one back, pick its kind and click it."
  expect not tab.is_visible(refusal)
  tab.press_in("Socket 6", "enter")
  expect tab.is_visible(refusal) and tab.is_visible("You have no press in hand.")
  tab.press_in("Socket 3", "enter")
  expect tab.texts(css(".hand")) == ["1 in hand"]
  tab.click("Start over")
  expect tab.texts(css(".hand")) == ["3 in hand"]
}

test "another garden has its own presses, goals and advice" {
  set_time_limit(2m)
  tab = open_page()
  tab.click("The Confluence")
  expect tab.texts(css(".hand")) == ["5 in hand"]
  expect tab.texts(css(".rate")) == ["240 beads a minute"]
  expect tab.has_text(css(".brief"), "Four ribbons share one bridge")
}

test "The Island reads 480 from its first frame, and earns nothing by itself" {
  set_time_limit(2m)
  tab = open_page()
  tab.click("The Island")
  for goal in [700, 900, 1000] { expect tab.is_visible("A star at {goal}") }
  tab.click("Fast forward")
  for _ in 0..20 {
    expect tab.texts(css(".rate")) == ["480 beads a minute"] and tab.count(css(".goal.met")) == 0
    wait(1s)
  }
}

test "stars are kept for the garden that earned them, and a worse game takes none away" {
  set_time_limit(5m)
  (tab, island) = (open_page(), Game(Level.island.garden()))
  tab.click("The Island")
  tab.click("Fast forward")
  for stars in [3, 1] {
    tab.click("Start over")
    for (socket, kind) in island.answer() {
      tab.click(if kind == :fold { "Fold" } else { "Unfold" })
      tab.press_in(Spot.socket(socket).name(island), "enter")
    }

    expect test_tabs.becomes_true(30s, () => tab.count(css(".goal.met")) == stars)
  }

  tab.reload()
  expect tab.texts(css("[role=tab]")).map(label => label.contains("★★★"))
    == [false, false, true, false]
}
