// Helpers for the tests that use the page, as a player would.
import shading { Vec2 }
import test_tabs { BoundingBox, BrowserTab, css, open_blank_tab }

// Opens the page with no GPU, which is much quicker for a test that doesn't look at the picture.
pub fn open_page() -> BrowserTab {
  tab = open_blank_tab()
  visit_page(tab)
  tab.set_frame_rate(5)
  tab
}

// In a window of this size, the first garden has ten pixels to a bead, and starts 64 from the top.
pub fn visit_page(tab: BrowserTab) {
  tab.resize(920, 608)
  tab.visit("/")
}

// Where a place in the first garden is in that window.
pub fn pixel_of(place: Vec2) -> (F64, F64) { (F64(place.x) * 10, 64 + F64(place.y) * 10) }

pub fn save_every_star(tab: BrowserTab) {
  tab.store(:local, "progress", `{"stars":{"two_bridges":3,"confluence":3,"island":3,"delta":3}}`)
}

// ## The pointer and the keys

pub fn hover_at(tab: BrowserTab, place: Vec2) {
  (x, y) = pixel_of(place)
  tab.point_at(css("canvas"), x, y)
}

pub fn click_at(tab: BrowserTab, place: Vec2) {
  hover_at(tab, place)
  click_in_place(tab)
}

// The pointer stays where it is.
pub fn click_in_place(tab: BrowserTab) {
  tab.pointer_down()
  tab.pointer_up()
}

pub fn click_middle_of(tab: BrowserTab, target: Str) {
  (x, y) = middle_of(tab.bounding_box(target))
  tab.point_at(css("canvas"), x, y)
  click_in_place(tab)
}

// `tab.press` would take a plus for the joint in a chord such as "ctrl+z".
pub fn type_key(tab: BrowserTab, key: Str) {
  tab.key_down(key)
  tab.key_up(key)
}

// ## Moves in the game

pub const top_merge = "Merge of round and diamond beads"
pub const bottom_merge = "Merge of square and hexagon beads"

pub fn click_sockets(tab: BrowserTab, tool: Str, numbers: [Int]) {
  tab.click(tool)
  for number in numbers { tab.press_in("Socket {number}", "enter") }
}

// Places the three presses that Two Bridges needs for its stars.
pub fn clear_the_jam(tab: BrowserTab) {
  click_sockets(tab, "Fold", [3, 7])
  click_sockets(tab, "Unfold", [12])
}

// Picks the kind of press that the hint asks for, if it asks for one.
pub fn pick_hinted_tool(tab: BrowserTab) {
  for tool in ["Fold", "Unfold"] {
    if tab.has_text(css(".hint"), "Pick {tool},") { tab.click(tool) }
  }
}

pub fn open_spool(tab: BrowserTab, shape: Str) { tab.press_in("Spool of {shape} beads", "enter") }

// Stops a spool that's running, or starts one that's stopped.
pub fn switch_spool(tab: BrowserTab, shape: Str) {
  open_spool(tab, shape)
  tab.click("Sending")
  tab.click("Done")
}

pub fn send_checks(tab: BrowserTab, shape: Str) {
  open_spool(tab, shape)
  tab.click("Checks")
  tab.click("Done")
}

// ## Reading the page

pub fn numbers_in(tab: BrowserTab, selector: Str) -> List<Int> {
  tab.texts(css(selector)).map(text => text.replace(",", "").to_int() else panic("not a number"))
}

pub fn advice_in(tab: BrowserTab) -> Text { tab.texts(css(".brief"))[0] }

// The title and the lines of the card that's showing.
pub fn card_in(tab: BrowserTab) -> List<Text> { tab.texts(css(".spot-card :is(h2, p)")) }

pub fn is_free_play(tab: BrowserTab) -> Bool { tab.has_text(css(".brief"), "free play") }

// The titles that the ribbon dialog shows as chosen.
pub fn chosen(tab: BrowserTab) -> List<Text> { tab.texts(css(".motif[aria-pressed=true]")) }

// What a merge's card says that it does.
pub fn conduct_of(tab: BrowserTab, merge: Str) -> Text {
  tab.focus("Socket 1")
  tab.focus(merge)
  expect tab.texts(css(".spot-card h2")) == [merge]
  tab.texts(css(".spot-card p"))[0].cut(':').0
}

pub fn middle_of(box: BoundingBox) -> (F64, F64) { (box.x + box.width / 2, box.y + box.height / 2) }

pub fn is_within(inner: BoundingBox, outer: BoundingBox) -> Bool {
  outer.x <= inner.x
    and inner.x + inner.width <= outer.x + outer.width
    and outer.y <= inner.y
    and inner.y + inner.height <= outer.y + outer.height
}

pub fn is_in_window(box: BoundingBox, width: Int, height: Int) -> Bool {
  is_within(box, BoundingBox { x: 0, y: 0, width: F64(width), height: F64(height) })
}
