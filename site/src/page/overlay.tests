// The cards and the looms' labels, which lie over the garden.
import shading { vec2 }
import test_tabs { BoundingBox, css, wait }
import ../garden/levels { Level }
import ./browsing { card_in, hover_at, middle_of, numbers_in, open_page, switch_spool }

with test_tabs

test "pointing at a spot says what it is, and pointing away says nothing" {
  set_time_limit(2m)
  tab = open_page()
  hover_at(tab, vec2(31, 34))
  expect tab.texts(css(".spot-card p"))
    == ["2 ribbons are mixed together here.", "Click to fold here."]
  hover_at(tab, vec2(4, 6))
  expect tab.is_visible("Folded, this pattern takes 44% of the track.")
  hover_at(tab, vec2(72, 29))
  expect tab.texts(css(".spot-card h2")) == ["Loom for square beads"]
  hover_at(tab, vec2(60, 23))
  expect tab.count(css(".spot-card")) == 0
}

test "a press's card counts the time before its garden opened, and none of a pause" {
  set_time_limit(2m)
  tab = open_page()
  tab.press("p")
  tab.focus("Socket 1")
  opening = tab.texts(css(".spot-card p"))[2]
  expect any percent in 43..=50 {
    opening == "What leaves it takes {percent}% of the track that loose beads would."
  }

  wait(5m)
  expect tab.texts(css(".spot-card p"))[2] == opening

  // The card that's showing keeps up with its press, once the spool has stopped.
  switch_spool(tab, "round")
  tab.focus("Socket 1")
  tab.press("p")
  wait(90s)
  expect tab.is_visible("Too few beads have passed lately to tell.")
  for _ in 0..2 { tab.press("enter") }
  expect tab.is_visible("It has only just begun.")
}

test "each loom's rate is beside it and on its card, and one that's short has a mark" {
  set_time_limit(2m)
  tab = open_page()
  tab.click("Pause")
  (rates, boxes) = (numbers_in(tab, ".loom-rate b"), tab.bounding_boxes(css(".loom-rate")))
  expect tab.texts(css(".loom-rate")).map(label => label.contains("▼"))
    == [false, true, false, true]
  for ribbon, shape in ["round", "square", "diamond", "hexagon"] {
    tab.focus("Loom for {shape} beads")
    expect boxes[ribbon].overlaps(tab.bounding_box("Loom for {shape} beads"))
    standing = if ribbon % 2 == 1 { "is short of" } else { "meets" }
    expect tab.is_visible("{rates[ribbon]} in the last minute, which {standing} the rosette's 165.")
  }
}

test "a loom's rate is in the window and covers the middle of no flagstone, however small it is" {
  set_time_limit(2m)
  tab = open_page()
  tab.click("Pause")
  for level in Level.all {
    tab.click(level.title)
    for (width, height) in [(568, 284), (800, 380), (881, 440), (1600, 900)] {
      tab.resize(width, height)
      middles = tab.bounding_boxes(css(".marker[aria-label^=Socket]")).map(box => {
        (x, y) = middle_of(box)
        BoundingBox { x, y, width: 1, height: 1 }
      })

      for rate in tab.bounding_boxes(css(".loom-rate")) {
        expect rate.y >= 0 and rate.x + rate.width <= F64(width)
        expect (level, width, middles.count(middle => middle.overlaps(rate))) == (level, width, 0)
      }
    }
  }
}

test "a press's card says what a click will do with the kind that's picked" {
  set_time_limit(2m)
  tab = open_page()
  tab.click("Pause")
  tab.focus("Socket 10")
  expect card_in(tab).last() == "Click to make it fold instead." and tab.is_visible("3 in hand")
  tab.press("enter")
  expect card_in(tab)[0] == "Folding press" and tab.is_visible("It has only just begun.")
  tab.press("u")
  expect card_in(tab).last() == "Click to make it unfold instead." and tab.is_visible("3 in hand")
  tab.press("enter")
  expect card_in(tab)[2..] == ["0 beads let out so far.", "Click to take it back."]
  expect tab.is_visible("3 in hand")
}

test "an empty socket's card names its ribbon, and a spool's says when it's stopped" {
  set_time_limit(2m)
  tab = open_page()
  tab.focus("Socket 3")
  expect card_in(tab)[..2] == ["Empty socket", "Only the square beads come this way."]
  switch_spool(tab, "square")
  tab.focus("Spool of square beads")
  expect card_in(tab)[1].starts_with("Stopped, with")
  expect card_in(tab)[2..]
    == ["Folded, this pattern takes 34% of the track.", "Click to choose its pattern."]
}
