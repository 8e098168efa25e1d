// Which painting is chosen, and what becomes of the others.
import test_tabs { BrowserTab, css }
import ../looking { open_page }

with test_tabs

// Paints the first few beads of Hearts red.
fn paint_on_hearts(tab: BrowserTab, beads: Int) {
  tab.click("Hearts")
  for bead in 1..=beads { tab.press_in("Bead {bead}, white", "enter") }
}

fn listed(tab: BrowserTab) -> List<Text> { tab.texts(css(".gallery .motif")) }

fn chosen(tab: BrowserTab) -> List<Text> { tab.texts(css(".motif[aria-pressed=true]")) }

// How many beads at the start of the easel are red.
fn red_beads(tab: BrowserTab) -> Int { tab.count(css(".cloth .bead-red:nth-child(-n+11)")) }

test "of two matching paintings, only the chosen one is shown so, and only it is forgotten" {
  set_time_limit(2m)
  tab = open_page()
  tab.press_in("Spool of square beads", "enter")
  for _ in 0..2 { paint_on_hearts(tab, 3) }
  expect listed(tab) == ["Painting 1", "Painting 2"] and chosen(tab) == ["Painting 2"]
  for title in ["Painting 1", "Painting 2"] {
    tab.click(title)
    expect chosen(tab) == [title]
  }

  tab.click("Forget this painting")
  expect listed(tab) == ["Painting 1"] and chosen(tab) == []
  expect tab.is_disabled("Forget this painting")

  tab.reload()
  tab.press_in("Spool of square beads", "enter")
  tab.click("Painting 1")
  expect listed(tab) == ["Painting 1"] and red_beads(tab) == 3
}

test "a new painting that matches an older one on the way leaves that one as it was" {
  set_time_limit(2m)
  tab = open_page()
  tab.press_in("Spool of square beads", "enter")
  for beads in [2, 4] { paint_on_hearts(tab, beads) }
  expect chosen(tab) == ["Painting 2"] and red_beads(tab) == 4
  tab.click("Painting 1")
  expect red_beads(tab) == 2
}
