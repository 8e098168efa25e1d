import test_tabs { BrowserTab, css }
import ./browsing { click_sockets, open_page, open_spool }

with test_tabs

// Each is something that a player may do in between, without meaning to lose any work.
type Detour = reload | other_garden | other_pattern | other_painting

fn go_on(tab: BrowserTab, detour: Detour) {
  match detour {
    :reload => tab.reload()
    :other_garden => {
      tab.click("The Island")
      tab.press_in("Socket 2", "enter")
      tab.click("Two Bridges")
    }
    :other_pattern | :other_painting => {
      open_spool(tab, "round")
      tab.click("Checks")
      if detour == :other_painting { tab.press_in("Bead 1, violet", "enter") }
      tab.click("Done")
    }
  }
}

// The first garden's presses, as their cards name them.
fn presses(tab: BrowserTab) -> List<Text> {
  var found = List<Text>()
  for number in 1..=16 {
    tab.focus("Socket {number}")
    title = tab.texts(css(".spot-card h2"))[0]
    if title.ends_with("press") { found.push("{title} in {number}") }
  }

  found
}

test "whatever the player does in between, their presses and their painting are still there" {
  set_time_limit(5m)
  tab = open_page()
  tab.click("Pause")
  click_sockets(tab, "Fold", [1, 3])
  click_sockets(tab, "Unfold", [16])
  placed = presses(tab)
  expect placed.size == 4

  open_spool(tab, "round")
  tab.click("gold")
  for bead in ["Bead 2, blue", "Bead 9, red"] { tab.press_in(bead, "enter") }
  tab.click("Done")

  for detour in [each(Detour.all), each(Detour.all)] { go_on(tab, detour) }
  expect presses(tab) == placed
  open_spool(tab, "round")
  tab.click("Painting 1")
  expect tab.is_visible("Bead 2, gold") and tab.is_visible("Bead 9, gold")
}

test "starting over forgets this garden's presses for good, and no other garden's" {
  set_time_limit(2m)
  tab = open_page()
  tab.click("The Island")
  tab.press_in("Socket 2", "enter")
  tab.click("Two Bridges")
  opening = presses(tab)
  tab.press_in("Socket 3", "enter")
  tab.click("Start over")
  expect presses(tab) == opening
  tab.reload()
  expect presses(tab) == opening
  tab.click("The Island")
  expect tab.texts(css(".hand")) == ["5 in hand"]
}

test "saved presses that have been tampered with give no more than the garden's six" {
  set_time_limit(2m)
  tab = open_page()
  many =
    List.filled_by(30, k => `{"kind":"fold","x":` + "{k * 7 - 50}" + `,"y":` + "{k % 5 * 10}" + "}")
  tab.store(:local, "layouts", `{"presses":{"two_bridges":[` + many.join(",") + "]}}")
  tab.reload()
  expect 3 < presses(tab).size <= 6
}
