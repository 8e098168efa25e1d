import random
import shading
import test_tabs { css, wait }
import ./browsing {
  chosen, clear_the_jam, click_at, is_free_play, numbers_in, open_page, open_spool, switch_spool,
}

with test_tabs

test "choosing another pattern says what it saves, and starts free play" {
  set_time_limit(2m)
  tab = open_page()
  open_spool(tab, "round")
  expect chosen(tab) == ["Seven blue, three red"]
  expect tab.texts(css(".saving")) == ["Folded, it takes 44% of the track."]
  tab.click("Checks")
  expect tab.texts(css(".saving")) == ["Folded, it takes 100% of the track."]
  tab.click("Done")
  expect tab.count(css("dialog")) == 0 and is_free_play(tab)
}

test "a stroke across the easel paints the beads under it, and cuts their runs" {
  set_time_limit(2m)
  tab = open_page()
  click_at(tab, shading.vec2(4, 6))
  tab.click("gold")
  cloth = tab.bounding_box(css(".cloth"))
  for column in 0..3 {
    tab.point_at(css(".cloth"), cloth.width * (9.5 - F64(column)) / 10, cloth.height * 1.5 / 11)
    if column == 0 { tab.pointer_down() }
  }

  tab.pointer_up()
  expect tab.bounding_box(css(".cloth")) == cloth
  for label in ["Bead 2, gold", "Bead 13, gold", "Bead 24, gold"] { expect tab.is_visible(label) }
  expect tab.count(css(".cloth .bead-gold")) == 3
  expect tab.texts(css(".saving strong")) == ["51%"]
}

test "with every spool stopped, the tracks drain and all that was sent is woven" {
  set_time_limit(2m)
  tab = open_page()
  for shape in ["round", "square", "diamond", "hexagon"] { switch_spool(tab, shape) }
  wait(40s)
  [sent, loose, folded, woven] = tab.texts(css(".ledger b")) else panic("four numbers")
  expect (loose, folded, woven) == ("0", "0", sent)
}

test "with every spool stopped, the rate just now falls to 0 before the minute's does" {
  set_time_limit(2m)
  tab = open_page()
  for shape in ["round", "square", "diamond", "hexagon"] { switch_spool(tab, shape) }
  wait(45s)
  expect tab.texts(css(".just-now")) == ["Rate just now: 0"]
  expect 350 <= numbers_in(tab, ".rate strong")[0] <= 450
  wait(75s)
  expect tab.texts(css(".rate, .just-now")) == ["0 beads a minute", "Rate just now: 0"]
  expect not is_free_play(tab)
}

test "no star comes while a spool is stopped, or for a minute of play after it starts" {
  set_time_limit(5m)
  tab = open_page()
  open_spool(tab, "round")
  expect tab.texts(css(".sending p")) == ["Stopping holds back stars."]
  tab.click("Sending")
  tab.click("Done")
  clear_the_jam(tab)
  for _ in 0..12 {
    wait(10s)
    expect tab.count(css(".goal.met")) == 0 and tab.has_text(css(".brief"), "A spool is stopped")
  }

  switch_spool(tab, "round")
  expect tab.has_text(css(".brief"), ": 60 seconds left.")
  wait(30s)
  tab.press("p")
  paused = tab.texts(css(".brief"))
  wait(5m)
  expect tab.texts(css(".brief")) == paused
  tab.press("p")

  // The first frame after a pause only starts the clock.
  wait(29s + 200ms)
  expect tab.count(css(".goal.met")) == 0 and tab.texts(css(".earned"))[0] == ""
  wait(3s)
  expect tab.count(css(".goal.met")) >= 2
}

test "a spool that's stopped and started within one pause costs nothing" {
  set_time_limit(2m)
  tab = open_page()
  clear_the_jam(tab)
  wait(10s)
  tab.press("p")
  usual = tab.texts(css(".brief"))
  switch_spool(tab, "round")
  wait(10s)
  expect tab.has_text(css(".brief"), "A spool is stopped")
  switch_spool(tab, "round")
  expect tab.texts(css(".brief")) == usual and tab.count(css(".goal.met")) == 0
  tab.press("p")
  wait(40s)
  expect tab.count(css(".goal.met")) > 0
}

test "a finger's tap on a spool opens the dialog, and doesn't also land on it" {
  set_time_limit(2m)
  tab = open_page()
  tab.resize(390, 800)
  for shape in ["round", "square"] {
    spool = tab.bounding_box("Spool of {shape} beads")
    tab.finger_down(css("canvas"), spool.x + spool.width * 0.8, spool.y + spool.height / 2)
    tab.finger_up()
    wait(1s)
    expect tab.count(css("dialog")) == 1 and not is_free_play(tab)
    tab.click("Done")
  }
}

test "a look at another pattern doesn't throw away a painting" {
  set_time_limit(2m)
  tab = open_page()
  open_spool(tab, "round")
  tab.click("gold")
  tab.press_in("Bead 2, blue", "enter")
  tab.click("Hearts")
  expect not tab.is_visible("Bead 2, gold")
  tab.click("Painting 1")
  expect tab.is_visible("Bead 2, gold")
}

test "each painting is listed once however long it's worked on, and only the chosen one is forgotten" {
  set_time_limit(2m)
  tab = open_page()
  open_spool(tab, "round")
  expect tab.is_disabled("Forget this painting")
  tab.click("gold")
  for bead in ["Bead 1, blue", "Bead 2, blue"] { tab.press_in(bead, "enter") }
  tab.click("Checks")
  tab.press_in("Bead 3, violet", "enter")
  expect tab.texts(css(".gallery .motif")) == ["Painting 1", "Painting 2"]

  tab.click("Painting 1")
  tab.click("Forget this painting")
  expect tab.texts(css(".gallery .motif")) == ["Painting 1"]
  tab.click("Painting 1")
  expect tab.is_visible("Bead 1, violet") and tab.is_visible("Bead 3, gold")
}

test "a right click on the easel paints nothing, and doesn't end the game for stars" {
  set_time_limit(2m)
  tab = open_page()
  open_spool(tab, "round")
  tab.right_click("Bead 2, blue")
  expect tab.is_visible("Bead 2, blue") and not is_free_play(tab)
}

test "a stroke that runs off the top of the easel stops painting" {
  set_time_limit(2m)
  tab = open_page()
  open_spool(tab, "round")
  tab.click("gold")
  tab.point_at(css(".cloth"), 10.0, 10.0)
  tab.pointer_down()
  for x in [10.0, 100.0, 200.0] { tab.point_at(css(".cloth"), x, -30.0) }
  tab.pointer_up()
  expect tab.count(css(".cloth .bead-gold")) == 1
}

test "wherever a stroke wanders, it paints just the beads that it touches" {
  set_time_limit(2m)
  tab = open_page()
  open_spool(tab, "round")
  tab.click("gold")
  cloth = tab.bounding_box(css(".cloth"))
  var rng = random.new(each(1, 2, 3)), touched = Set<Int>()

  // The cloth has ten columns, from right to left, and eleven rows.
  for step in 0..20 {
    (column, row) = if step == 0 { (5, 5) } else { (rng.between(-2, 11), rng.between(-2, 12)) }
    (x, y) = ((9.5 - F64(column)) / 10, (F64(row) + 0.5) / 11)
    tab.point_at(css(".cloth"), x * cloth.width, y * cloth.height)
    if step == 0 { tab.pointer_down() }
    if 0 <= column < 10 and 0 <= row < 11 { touched.add(column * 11 + row + 1) }
  }

  tab.pointer_up()
  expect tab.count(css(".cloth .bead-gold")) == touched.size
  for bead in touched { expect tab.is_visible("Bead {bead}, gold") }
}
