import random
import shading
import test_tabs { css }
import ./browsing { chosen, click_at, is_free_play, open_page, open_spool }

with test_tabs

test "choosing another pattern says what it saves, and starts free play" {
  set_time_limit(2m)
  tab = open_page()
  open_spool(tab, "round")
  expect chosen(tab) == ["Seven blue, three red"]
  expect tab.texts(css(".saving")) == ["Folded, it takes 44% of the track."]
  tab.click("Checks")
  expect tab.texts(css(".saving")) == ["Folded, it takes 100% of the track."]
  tab.click("Done")
  expect tab.count(css("dialog")) == 0 and is_free_play(tab)
}

test "a stroke across the easel paints the beads under it, and cuts their runs" {
  set_time_limit(2m)
  tab = open_page()
  click_at(tab, shading.vec2(4, 6))
  tab.click("gold")
  cloth = tab.bounding_box(css(".cloth"))
  for column in 0..3 {
    tab.point_at(css(".cloth"), cloth.width * (9.5 - F64(column)) / 10, cloth.height * 1.5 / 11)
    if column == 0 { tab.pointer_down() }
  }

  tab.pointer_up()
  expect tab.bounding_box(css(".cloth")) == cloth
  for label in ["Bead 2, gold", "Bead 13, gold", "Bead 24, gold"] { expect tab.is_visible(label) }
  expect tab.count(css(".cloth .bead-gold")) == 3
  expect tab.texts(css(".saving strong")) == ["51%"]
}

test "a right click on the easel paints nothing, and doesn't end the game for stars" {
  set_time_limit(2m)
  tab = open_page()
  open_spool(tab, "round")
  tab.right_click("Bead 2, blue")
  expect tab.is_visible("Bead 2, blue") and not is_free_play(tab)
}

test "a stroke that runs off the top of the easel stops painting" {
  set_time_limit(2m)
  tab = open_page()
  open_spool(tab, "round")
  tab.click("gold")
  tab.point_at(css(".cloth"), 10.0, 10.0)
  tab.pointer_down()
  for x in [10.0, 100.0, 200.0] { tab.point_at(css(".cloth"), x, -30.0) }
  tab.pointer_up()
  expect tab.count(css(".cloth .bead-gold")) == 1
}

test "wherever a stroke wanders, it paints just the beads that it touches" {
  set_time_limit(2m)
  tab = open_page()
  open_spool(tab, "round")
  tab.click("gold")
  cloth = tab.bounding_box(css(".cloth"))
  var rng = random.new(each(1, 2, 3)), touched = Set<Int>()

  // The cloth has ten columns, from right to left, and eleven rows.
  for step in 0..20 {
    (column, row) = if step == 0 { (5, 5) } else { (rng.between(-2, 11), rng.between(-2, 12)) }
    (x, y) = ((9.5 - F64(column)) / 10, (F64(row) + 0.5) / 11)
    tab.point_at(css(".cloth"), x * cloth.width, y * cloth.height)
    if step == 0 { tab.pointer_down() }
    if 0 <= column < 10 and 0 <= row < 11 { touched.add(column * 11 + row + 1) }
  }

  tab.pointer_up()
  expect tab.count(css(".cloth .bead-gold")) == touched.size
  for bead in touched { expect tab.is_visible("Bead {bead}, gold") }
}
