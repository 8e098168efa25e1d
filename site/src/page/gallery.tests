// Which painting is chosen, and what becomes of the others.
import random
import test_tabs { BrowserTab, css }
import ./browsing { chosen, open_page, open_spool }

with test_tabs

// Paints the first few beads of Hearts red.
fn paint_on_hearts(tab: BrowserTab, beads: Int) {
  tab.click("Hearts")
  for bead in 1..=beads { tab.press_in("Bead {bead}, white", "enter") }
}

fn listed(tab: BrowserTab) -> List<Text> { tab.texts(css(".gallery .motif")) }

// How many beads at the start of the easel are red.
fn red_beads(tab: BrowserTab) -> Int { tab.count(css(".cloth .bead-red:nth-child(-n+11)")) }

test "of two matching paintings, only the chosen one is shown so, and only it is forgotten" {
  set_time_limit(2m)
  tab = open_page()
  open_spool(tab, "square")
  for _ in 0..2 { paint_on_hearts(tab, 3) }
  expect listed(tab) == ["Painting 1", "Painting 2"] and chosen(tab) == ["Painting 2"]
  for title in ["Painting 1", "Painting 2"] {
    tab.click(title)
    expect chosen(tab) == [title]
  }

  tab.click("Forget this painting")
  expect listed(tab) == ["Painting 1"] and chosen(tab) == []
  expect tab.is_disabled("Forget this painting")

  tab.reload()
  open_spool(tab, "square")
  tab.click("Painting 1")
  expect listed(tab) == ["Painting 1"] and red_beads(tab) == 3
}

test "a new painting that matches an older one on the way leaves that one as it was" {
  set_time_limit(2m)
  tab = open_page()
  open_spool(tab, "square")
  for beads in [2, 4] { paint_on_hearts(tab, beads) }
  expect chosen(tab) == ["Painting 2"] and red_beads(tab) == 4
  tab.click("Painting 1")
  expect red_beads(tab) == 2
}

test "no painting is still chosen in a new game" {
  set_time_limit(2m)
  tab = open_page()
  open_spool(tab, "square")
  paint_on_hearts(tab, 1)
  tab.click("Done")
  tab.click("Start over")
  open_spool(tab, "square")
  expect chosen(tab) == ["Hearts"] and tab.is_disabled("Forget this painting")
}

// In this model a picture is Hearts, with its first bead red or not, so most paintings match
// another. Each is told from the rest by the step at which it was begun.
data Picture { begun: Int?, is_red: Bool }

const hearts = Picture { begun: none, is_red: false }

fn red_swatches(tab: BrowserTab) -> List<Bool> {
  List.filled_by(listed(tab).size, k => {
    tab.count(css(".gallery .motif:nth-child({k + 1}) .bead-red:first-child")) == 1
  })
}

fn go_to_spool(tab: BrowserTab, shape: Str) {
  if tab.count(css("dialog")) > 0 { tab.click("Done") }
  open_spool(tab, shape)
}

test "whatever is done at two spools in two tabs, only the chosen painting changes or goes" {
  set_time_limit(5m)
  tabs = [open_page(), open_page()]
  shapes = ["round", "square"]
  for tab in tabs {
    tab.press("p")
    for shape in shapes {
      go_to_spool(tab, shape)
      tab.click("Hearts")
    }
  }

  // There's a seat for each spool in each tab.
  var rng = random.new(each(1, 2, 3)), gallery = List<Picture>(), seats = [hearts; 4], seat = 1
  var forgotten = 0
  for step in 0..60 {
    tab = tabs[seat / 2]
    at = gallery.find(seats[seat])
    expect red_swatches(tab) == gallery.map(picture => picture.is_red)
    expect chosen(tab) == match at {
      some(k) => ["Painting {k + 1}"]
      none if seats[seat].is_red => []
      none => ["Hearts"]
    }

    expect tab.is_disabled("Forget this painting") == (at is none)
    match rng.below(8) {
      0 => {
        tab.click("Hearts")
        seats[seat] = hearts
      }
      1 | 2 if not gallery.is_empty() => {
        k = rng.below(gallery.size)
        tab.click("Painting {k + 1}")
        seats[seat] = gallery[k]
      }
      3 if at is some(k) => {
        tab.click("Forget this painting")
        _ = gallery.remove(k)
        forgotten += 1
      }
      4 | 5 => {
        seat = rng.below(4)
        go_to_spool(tabs[seat / 2], shapes[seat % 2])
      }
      else => {
        seats[seat].is_red = not seats[seat].is_red
        tab.click(if seats[seat].is_red { "red" } else { "white" })
        tab.press_in(css(".cloth button:first-child"), "enter")
        if at is some(k) {
          gallery[k] = seats[seat]
        } else {
          seats[seat].begun = step
          gallery.push(seats[seat])
        }
      }
    }
  }

  expect forgotten > 0 and forgotten + gallery.size > 2
}

test "a gallery that was saved as a plain list of pictures opens whole and in order" {
  set_time_limit(2m)
  tab = open_page()
  tab.store(:local, "gallery", `{"paintings":[["red"],["blue"],["red"],["red","gold"],["blue"]]}`)
  tab.reload()
  open_spool(tab, "round")
  expect red_swatches(tab) == [true, false, true, true, false]
  tab.click("Painting 3")
  tab.click("Forget this painting")
  paint_on_hearts(tab, 1)
  tab.reload()
  open_spool(tab, "round")
  expect red_swatches(tab) == [true, false, true, false, true]
}

test "a look at another pattern doesn't throw away a painting" {
  set_time_limit(2m)
  tab = open_page()
  open_spool(tab, "round")
  tab.click("gold")
  tab.press_in("Bead 2, blue", "enter")
  tab.click("Hearts")
  expect not tab.is_visible("Bead 2, gold")
  tab.click("Painting 1")
  expect tab.is_visible("Bead 2, gold")
}

test "each painting is listed once however long it's worked on, and only the chosen one is forgotten" {
  set_time_limit(2m)
  tab = open_page()
  open_spool(tab, "round")
  expect tab.is_disabled("Forget this painting")
  tab.click("gold")
  for bead in ["Bead 1, blue", "Bead 2, blue"] { tab.press_in(bead, "enter") }
  tab.click("Checks")
  tab.press_in("Bead 3, violet", "enter")
  expect tab.texts(css(".gallery .motif")) == ["Painting 1", "Painting 2"]

  tab.click("Painting 1")
  tab.click("Forget this painting")
  expect tab.texts(css(".gallery .motif")) == ["Painting 1"]
  tab.click("Painting 1")
  expect tab.is_visible("Bead 1, violet") and tab.is_visible("Bead 3, gold")
}
