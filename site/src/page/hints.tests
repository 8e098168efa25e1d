// What a hint's label says, and where it goes when its ring is near the edge of the view or beyond
// it.
import random
import test_tabs { BoundingBox, BrowserTab, css, wait }
import ./browsing {
  click_sockets, is_within, middle_of, open_page, pick_hinted_tool, save_every_star,
}

with test_tabs

// The part of the window that's between the bars, as they're really laid out.
fn room_in(tab: BrowserTab) -> BoundingBox {
  [top, bottom] = tab.bounding_boxes(css(".bar")) else panic("two bars")
  y = top.y + top.height
  BoundingBox { x: 0, y, width: tab.bounding_box(css("canvas")).width, height: bottom.y - y }
}

fn label_in(tab: BrowserTab) -> BoundingBox { tab.bounding_box(css(".hint > span")) }

// What the label's arrow is called, if it has one.
fn arrow_in(tab: BrowserTab) -> Text? {
  arrow = css(".hint [role=img]")
  if tab.count(arrow) == 0 { none } else { tab.name_of(arrow) }
}

fn stands_on_its_ring(tab: BrowserTab) -> Bool {
  (label, ring) = (label_in(tab), tab.bounding_box(css(".hint")))
  (middle_of(label).0 - middle_of(ring).0).abs() < 0.5
    and (ring.y - 8 - label.y - label.height).abs() < 0.5
}

// It goes above the notice that there's no GPU.
fn drag_by(tab: BrowserTab, across: F64) {
  room = room_in(tab)
  (x, y) = ((room.width - across) / 2, room.y + 40)
  tab.point_at(css("canvas"), x, y)
  tab.pointer_down()
  tab.point_at(css("canvas"), x + across, y)
  tab.pointer_up()
}

test "on an upright phone, the third hint can be read, and points to its ring" {
  set_time_limit(2m)
  tab = open_page()
  tab.resize(390, 664)
  spool = tab.bounding_box("Spool of round beads")
  for _ in 0..2 {
    (x, y) = middle_of(tab.bounding_box(css(".hint")))
    tab.finger_down(css("canvas"), x, y)
    tab.finger_up()
    wait(1s)
  }

  expect tab.bounding_box("Spool of round beads") == spool
  expect tab.texts(css(".hint")) == ["Pick Unfold, then click here"]
  expect is_within(label_in(tab), room_in(tab))
  expect arrow_in(tab) == "The ring is to the right"

  // The last tap's card is in the same place, and goes behind it.
  expect label_in(tab).overlaps(tab.bounding_box(css(".spot-card")))
  expect tab.count(css(".hint.on-top")) == 1

  drag_by(tab, 195 - middle_of(tab.bounding_box("Socket 12")).0)
  expect (middle_of(tab.bounding_box(css(".hint"))).0 - 195).abs() < 1
  expect stands_on_its_ring(tab) and arrow_in(tab) is none
}

// Returns what the arrow is called.
fn expect_label_to_be_right(tab: BrowserTab) -> Text? {
  (label, ring, room) = (label_in(tab), tab.bounding_box(css(".hint")), room_in(tab))
  expect is_within(label, room) and not tab.overflows_horizontally(css(".hint > span"))

  (x, y) = middle_of(ring)
  ways = [
    (y < room.y, "above"),
    (y > room.y + room.height, "below"),
    (x < 0, "to the left"),
    (x > room.width, "to the right"),
  ]
    .filter(way => way.0)
    .map(way => way.1)
  if not ways.is_empty() {
    expect arrow_in(tab) == "The ring is {ways.join(" and ")}"
    return arrow_in(tab)
  }

  // It stays on top of its ring if it can, and otherwise tries not to hide it.
  expect arrow_in(tab) is none
  usual = BoundingBox { ..label, x: x - label.width / 2, y: ring.y - 8 - label.height }
  padded = BoundingBox {
    x: usual.x - 4,
    y: usual.y - 4,
    width: usual.width + 8,
    height: usual.height,
  }

  if is_within(padded, room) { expect stands_on_its_ring(tab) }
  if ring.height + 2 * (label.height + 12) < room.height { expect not label.overlaps(ring) }
  none
}

// Uses the keyboard, which can reach a spot that's out of view.
fn follow_hint(tab: BrowserTab) {
  pick_hinted_tool(tab)
  (x, y) = middle_of(tab.bounding_box(css(".hint")))
  spot = tab.bounding_boxes(css(".marker"))
      .find_where(box => (middle_of(box).0 - x).abs() + (middle_of(box).1 - y).abs() < 1)
    else panic("a ring is on no spot")
  tab.press_in(css(".marker:nth-of-type({spot + 1})"), "enter")
}

test "in any window and any view, every hint's label is between the bars and leads to its ring" {
  set_time_limit(5m)
  (width, height, garden) = each(
    (320, 568, "The Confluence"),
    (390, 664, "The Delta"),
    (800, 380, "The Island"),
    (920, 608, "Two Bridges"),
  )
  tab = open_page()
  tab.press("p")
  tab.resize(width, height)
  tab.click(garden)
  save_every_star(tab)
  if tab.count(css(".hint")) == 0 { tab.click("Hints") }
  var rng = random.new(width), arrows = Set<Text?>()
  while tab.count(css(".hint")) > 0 {
    for _ in 0..4 {
      tab.scroll_by(css("canvas"), 0.0, F64(rng.between(-600, 300)))
      drag_by(tab, F64(rng.between(50, width - 10) * (if rng.below(2) == 0 { -1 } else { 1 })))
      key = if rng.below(2) == 0 { "up" } else { "down" }
      for _ in 0..rng.below(5) { tab.press(key) }
      arrows.add(expect_label_to_be_right(tab))
    }

    follow_hint(tab)
    if tab.count(css(".hint")) > 0 { arrows.add(expect_label_to_be_right(tab)) }
  }

  expect arrows.has(none) and arrows.size > 2
}

test "a newcomer is shown where to put each press, and can turn that off" {
  set_time_limit(2m)
  tab = open_page()
  expect tab.texts(css(".hint")) == ["Fold here"]
  expect tab.bounding_box(css(".hint")).overlaps(tab.bounding_box("Socket 3"))
  click_sockets(tab, "Fold", [3, 7])
  expect tab.texts(css(".hint")) == ["Pick Unfold, then click here"]
  tab.click("Unfold")
  expect tab.texts(css(".hint")) == ["Unfold here"]
  tab.click("Hints")
  expect tab.count(css(".hint")) == 0
}

test "a hint to take a press back says when the other kind has to be picked first" {
  set_time_limit(2m)
  tab = open_page()
  click_sockets(tab, "Unfold", [2, 4, 6])
  expect tab.texts(css(".hint")) == ["Take this back"]
  tab.click("Fold")
  expect tab.texts(css(".hint")) == ["Pick Unfold, then take this back"]
}

test "H hides and shows the hints, which outlast starting over but not another garden" {
  set_time_limit(2m)
  tab = open_page()
  expect tab.texts(css(".hint")) == ["Fold here"]
  tab.press("h")
  expect tab.count(css(".hint")) == 0
  tab.press("h")
  expect tab.texts(css(".hint")) == ["Fold here"]
  tab.click("Start over")
  expect tab.texts(css(".hint")) == ["Fold here"]
  for garden in ["The Island", "Two Bridges"] {
    tab.click(garden)
    expect tab.count(css(".hint")) == 0
  }
}
