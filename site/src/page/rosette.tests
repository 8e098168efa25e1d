// Earning the rosette on the page, and the advice and the hints that lead to it.
import test_tabs { BrowserTab, css, wait }
import ../looking { numbers_in, open_page }

with test_tabs

const announcement = "A rosette! Every loom wove 165 beads or more in a minute."

fn click_sockets(tab: BrowserTab, tool: Str, numbers: [Int]) {
  tab.click(tool)
  for number in numbers { tab.press_in("Socket {number}", "enter") }
}

// Takes back the presses that Two Bridges opens with, and sets up its rosette's answer.
fn set_up_answer(tab: BrowserTab) {
  click_sockets(tab, "Fold", [1, 5, 3, 6])
  click_sockets(tab, "Unfold", [10, 14, 15])
  for merge in ["round and diamond", "square and hexagon"] {
    tab.press_in("Merge of {merge} beads", "enter")
  }

  expect tab.texts(css(".hand")) == ["2 in hand"]
}

// Whether each garden's tab shows a rosette.
fn rosettes(tab: BrowserTab) -> List<Bool> {
  List.filled_by(4, k => tab.count(css("[role=tab]:nth-of-type({k + 1}) .rosette")) == 1)
}

test "a fifth press holds the rosette back for a minute of play, and then it's kept for good" {
  set_time_limit(5m)
  tab = open_page()
  tab.click("Pause")
  set_up_answer(tab)
  click_sockets(tab, "Unfold", [1])
  tab.click("Play")
  wait(120s)
  expect numbers_in(tab, ".loom-rate b").all(rate => rate >= 165) and tab.count(css(".short")) == 0
  expect tab.count(css(".rosette")) == 0

  click_sockets(tab, "Unfold", [1])
  wait(30s)
  tab.click("Pause")
  wait(10m)
  tab.click("Play")
  wait(29s)
  expect tab.count(css(".rosette")) == 0 and not tab.is_visible(announcement)
  wait(3s)
  expect rosettes(tab) == [true, false, false, false] and tab.is_visible(announcement)
  expect tab.texts(css(".earned"))[0] == "" and tab.count(css(".goal.met")) == 0

  tab.click("Start over")
  tab.reload()
  wait(1s)
  expect rosettes(tab) == [true, false, false, false] and not tab.is_visible(announcement)
}

test "the rosette is announced once, even in a browser that can't save it" {
  set_time_limit(5m)
  tab = open_page()
  tab.set_storage_full(each(false, true))
  set_up_answer(tab)
  tab.click("Fast forward")
  expect test_tabs.becomes_true(38s, () => tab.is_visible(announcement))
  wait(2s)
  expect tab.texts(css(".toast")).count(toast => toast.contains(announcement)) == 1
  wait(20s)
  expect not tab.is_visible(announcement)
}
