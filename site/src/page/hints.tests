// Where a hint's label goes, when its ring is near the edge of the view or beyond it.
import test_tabs { BoundingBox, BrowserTab, css, wait }
import ../looking { open_page }

with test_tabs

fn middle_of(box: BoundingBox) -> (F64, F64) { (box.x + box.width / 2, box.y + box.height / 2) }

// The part of the window that's between the bars, as they're really laid out.
fn room_in(tab: BrowserTab) -> BoundingBox {
  [top, bottom] = tab.bounding_boxes(css(".bar")) else panic("two bars")
  y = top.y + top.height
  BoundingBox { x: 0, y, width: tab.bounding_box(css("canvas")).width, height: bottom.y - y }
}

fn is_within(inner: BoundingBox, outer: BoundingBox) -> Bool {
  outer.x <= inner.x
    and inner.x + inner.width <= outer.x + outer.width
    and outer.y <= inner.y
    and inner.y + inner.height <= outer.y + outer.height
}

fn label_in(tab: BrowserTab) -> BoundingBox { tab.bounding_box(css(".hint > span")) }

// What the label's arrow is called, if it has one.
fn arrow_in(tab: BrowserTab) -> Text? {
  arrow = css(".hint [role=img]")
  if tab.count(arrow) == 0 { none } else { tab.name_of(arrow) }
}

fn stands_on_its_ring(tab: BrowserTab) -> Bool {
  (label, ring) = (label_in(tab), tab.bounding_box(css(".hint")))
  (middle_of(label).0 - middle_of(ring).0).abs() < 0.5
    and (ring.y - 8 - label.y - label.height).abs() < 0.5
}

fn drag_by(tab: BrowserTab, across: F64, down: F64) {
  (x, y) = middle_of(room_in(tab))
  tab.point_at(css("canvas"), x, y)
  tab.pointer_down()
  tab.point_at(css("canvas"), x + across, y + down)
  tab.pointer_up()
}

test "on an upright phone, the third hint can be read, and points to its ring" {
  set_time_limit(2m)
  tab = open_page()
  tab.resize(390, 664)
  spool = tab.bounding_box("Spool of round beads")
  for _ in 0..2 {
    (x, y) = middle_of(tab.bounding_box(css(".hint")))
    tab.finger_down(css("canvas"), x, y)
    tab.finger_up()
    wait(1s)
  }

  expect tab.bounding_box("Spool of round beads") == spool
  expect tab.texts(css(".hint")) == ["Pick Unfold, then click here"]
  expect is_within(label_in(tab), room_in(tab))
  expect arrow_in(tab) == "The ring is to the right"

  drag_by(tab, 195 - middle_of(tab.bounding_box("Socket 12")).0, 0)
  expect (middle_of(tab.bounding_box(css(".hint"))).0 - 195).abs() < 1
  expect stands_on_its_ring(tab) and arrow_in(tab) is none
}
