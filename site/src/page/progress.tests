import test_tabs { BrowserTab, css }
import ./browsing {
  advice_in, bottom_merge, card_in, chosen, click_sockets, conduct_of, open_page, open_spool,
  send_checks, top_merge,
}

with test_tabs

// Each is something that a player may do in between, without meaning to lose any work.
type Detour = reload | other_garden | other_pattern | other_painting

fn go_on(tab: BrowserTab, detour: Detour) {
  match detour {
    :reload => tab.reload()
    :other_garden => {
      tab.click("The Island")
      tab.press_in("Socket 2", "enter")
      tab.click("Two Bridges")
    }
    :other_pattern | :other_painting => {
      open_spool(tab, "round")
      tab.click("Checks")
      if detour == :other_painting { tab.press_in("Bead 1, violet", "enter") }
      tab.click("Done")
    }
  }
}

// The first garden's presses, as their cards name them.
fn presses(tab: BrowserTab) -> List<Text> {
  var found = List<Text>()
  for number in 1..=16 {
    tab.focus("Socket {number}")
    title = card_in(tab)[0]
    if title.ends_with("press") { found.push("{title} in {number}") }
  }

  found
}

test "whatever the player does in between, their presses and their painting are still there" {
  set_time_limit(5m)
  tab = open_page()
  tab.click("Pause")
  click_sockets(tab, "Fold", [1, 3])
  click_sockets(tab, "Unfold", [16])
  placed = presses(tab)
  expect placed.size == 4

  open_spool(tab, "round")
  tab.click("gold")
  for bead in ["Bead 2, blue", "Bead 9, red"] { tab.press_in(bead, "enter") }
  tab.click("Done")

  for detour in [each(Detour.all), each(Detour.all)] { go_on(tab, detour) }
  expect presses(tab) == placed
  open_spool(tab, "round")
  tab.click("Painting 1")
  expect tab.is_visible("Bead 2, gold") and tab.is_visible("Bead 9, gold")
}

test "starting over forgets this garden's presses for good, and no other garden's" {
  set_time_limit(2m)
  tab = open_page()
  tab.click("The Island")
  tab.press_in("Socket 2", "enter")
  tab.click("Two Bridges")
  opening = presses(tab)
  tab.press_in("Socket 3", "enter")
  tab.click("Start over")
  expect presses(tab) == opening
  tab.reload()
  expect presses(tab) == opening
  tab.click("The Island")
  expect tab.texts(css(".hand")) == ["5 in hand"]
}

test "saved presses that have been tampered with give no more than the garden's six" {
  set_time_limit(2m)
  tab = open_page()
  many =
    List.filled_by(30, k => `{"kind":"fold","x":` + "{k * 7 - 50}" + `,"y":` + "{k % 5 * 10}" + "}")
  tab.store(:local, "layouts", `{"presses":{"two_bridges":[` + many.join(",") + "]}}")
  tab.reload()
  expect 3 < presses(tab).size <= 6
}

test "a look at another garden doesn't throw away the presses in this one" {
  set_time_limit(2m)
  tab = open_page()
  click_sockets(tab, "Fold", [3, 7])
  tab.press_in("Two Bridges", "right")
  expect tab.has_text(css(".brief"), "Four ribbons share one bridge")
  tab.press("left")
  expect tab.texts(css(".hand")) == ["1 in hand"]
}

test "a setting outlasts a reload and another garden, until its own garden starts over" {
  set_time_limit(2m)
  tab = open_page()
  tab.press_in(top_merge, "enter")
  tab.click("The Delta")
  expect conduct_of(tab, top_merge) == "It takes turns"
  for _ in 0..2 { tab.press_in(top_merge, "enter") }
  tab.reload()
  expect conduct_of(tab, top_merge) == "It keeps runs" and tab.texts(css(".hand")) == ["3 in hand"]

  tab.click("Start over")
  expect conduct_of(tab, top_merge) == "It takes turns"
  tab.reload()
  expect conduct_of(tab, top_merge) == "It takes turns"
  tab.click("The Delta")
  expect conduct_of(tab, top_merge) == "It favors round"
}

test "two tabs that steer different gardens don't undo each other's settings" {
  set_time_limit(2m)
  (one, other) = (open_page(), open_page())
  other.click("The Delta")
  for tab in [one, other, one] { tab.press_in(top_merge, "enter") }
  other.reload()
  expect conduct_of(other, top_merge) == "It favors round"
  one.click("The Delta")
  expect conduct_of(one, top_merge) == "It keeps runs"
}

test "a save that has no merges opens with its presses, and every merge taking turns" {
  set_time_limit(2m)
  tab = open_page()
  tab.store(:local, "progress", `{"stars":{"two_bridges":2}}`)
  tab.store(:local, "layouts", `{"presses":{"two_bridges":[{"kind":"fold","x":14,"y":6}]}}`)
  tab.reload()
  expect tab.texts(css(".hand")) == ["5 in hand"] and tab.texts(css(".earned"))[0] == "★★"
  for merge in [top_merge, bottom_merge] { expect conduct_of(tab, merge) == "It takes turns" }
}

test "saved merges open with the settings that they had" {
  set_time_limit(2m)
  tab = open_page()
  tab.store(
    :local,
    "merges",
    `{"settings":{"two_bridges":[{"setting":{"favor":2},"x":27,"y":12},{"setting":"keep_runs","x":27,"y":34}]}}`,
  )
  tab.reload()
  expect conduct_of(tab, top_merge) == "It favors diamond"
  expect conduct_of(tab, bottom_merge) == "It keeps runs"
}

test "a reload ends free play and keeps the presses and merges, and starting over erases them" {
  set_time_limit(2m)
  tab = open_page()
  click_sockets(tab, "Fold", [3])
  tab.press_in(top_merge, "enter")
  send_checks(tab, "round")
  expect advice_in(tab)
    == "This is free play, with ribbons of your own choosing. Start over to play for stars."

  tab.reload()
  expect advice_in(tab).starts_with("The top bridge flows")
  expect conduct_of(tab, top_merge) == "It keeps runs" and tab.texts(css(".hand")) == ["2 in hand"]
  open_spool(tab, "round")
  expect chosen(tab) == ["Seven blue, three red"]
  tab.click("Done")

  tab.click("Start over")
  tab.reload()
  expect conduct_of(tab, top_merge) == "It takes turns" and tab.texts(css(".hand")) == ["3 in hand"]
}

test "of two tabs on one garden, the last to save its presses wins, and that leaves the merges" {
  set_time_limit(2m)
  (first, second) = (open_page(), open_page())
  click_sockets(first, "Fold", [3, 7])
  first.press_in(top_merge, "enter")
  click_sockets(second, "Fold", [2])
  first.reload()
  expect presses(first)
    == ["Folding press in 1", "Folding press in 2", "Folding press in 5", "Unfolding press in 10"]
  expect first.texts(css(".hand")) == ["2 in hand"]
  expect conduct_of(first, top_merge) == "It keeps runs"
}

test "the last tab to save a garden's merges wins too, and that leaves the presses" {
  set_time_limit(2m)
  (first, second) = (open_page(), open_page())
  click_sockets(first, "Fold", [3])
  first.press_in(top_merge, "enter")
  second.press_in(bottom_merge, "enter")
  first.reload()
  expect conduct_of(first, top_merge) == "It takes turns"
  expect conduct_of(first, bottom_merge) == "It keeps runs"
  expect first.texts(css(".hand")) == ["2 in hand"]
}

test "presses and merges are stored under their own keys, by their places" {
  set_time_limit(2m)
  tab = open_page()
  click_sockets(tab, "Fold", [1, 5])
  expect tab.stored_keys(:local) == ["layouts"]
  expect tab.stored(:local, "layouts")
    == `{"presses":{"two_bridges":[{"kind":"unfold","x":52.775,"y":12}]}}`
  for _ in 0..2 { tab.press_in(top_merge, "enter") }
  expect tab.stored(:local, "merges")
    == `{"settings":{"two_bridges":[{"setting":{"favor":0},"x":27,"y":12},{"setting":"take_turns","x":27,"y":34}]}}`

  tab.click("Start over")
  expect tab.stored(:local, "layouts")
    == `{"presses":{"two_bridges":[{"kind":"fold","x":16,"y":6},{"kind":"fold","x":11,"y":29},{"kind":"unfold","x":52,"y":12}]}}`
  expect tab.stored(:local, "merges") == `{"settings":{"two_bridges":[]}}`
}
