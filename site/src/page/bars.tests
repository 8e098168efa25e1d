// How the bars fit windows of different sizes.
import test_tabs { BrowserTab, css }
import ./browsing { clear_the_jam, is_in_window, open_page, save_every_star }

with test_tabs

test "whatever the window's shape, the bars fit in it and cover no socket" {
  set_time_limit(2m)
  tab = open_page()
  for (width, height) in [(390, 800), (800, 380), (920, 608), (1600, 900)] {
    tab.resize(width, height)
    sockets = tab.bounding_boxes(css(".marker[aria-label^=Socket]"))
    expect sockets.size == 16
    for box in tab.bounding_boxes(css(".bar > .panel")) {
      expect is_in_window(box, width, height)
      expect not sockets.any(socket => socket.overlaps(box))
    }
  }
}

fn earn_every_star(tab: BrowserTab) {
  save_every_star(tab)
  expect tab.texts(css(".earned")) == ["★★★", "★★★", "★★★", "★★★"]

  // Rosettes come too, and move no tab.
  tabs = tab.bounding_boxes(css("[role=tab]"))
  tab.store(:local, "rosettes", `{"earned":["two_bridges","confluence","island","delta"]}`)
  expect tab.count(css(".rosette")) == 4 and tab.bounding_boxes(css("[role=tab]")) == tabs
}

test "earning stars doesn't push the gauge out of the window" {
  set_time_limit(2m)
  tab = open_page()
  earn_every_star(tab)
  expect is_in_window(tab.bounding_box(css(".gauge")), 920, 608)
}

test "at any width from a small phone's up, with stars or none, every control is in the window" {
  set_time_limit(5m)
  tab = open_page()
  if each(false, true) {
    // A good player's rate has four digits, which widens the gauge.
    clear_the_jam(tab)
    tab.reload()
    expect tab.has_text(css(".rate"), "1,") and tab.has_text(css(".just-now"), "1,")
    earn_every_star(tab)
  }

  tab.click("Pause")

  // These are each side of every width at which the styles change.
  upright = [320, 360, 390, 480, 481, 700, 880].map(width => (width, width * 2))
  sideways = [568, 640, 641, 740, 880, 881, 1000, 1100, 1101, 1280].map(width => (width, width / 2))
  for (width, height) in upright + sideways {
    tab.resize(width, height)
    boxes = tab.bounding_boxes(
      css(".bar > .panel, .bar button, .goal, .earned:not(:empty), .rosette svg")
    )
    expect boxes.size >= 19
    expect (width, boxes.filter(box => not is_in_window(box, width, height))) == (width, [])

    // Both of the gauge's figures are inside it, clear of each other and of the scale.
    gauge = tab.bounding_box(css(".gauge"))
    [rate, just_now, scale] =
      tab.bounding_boxes(css(".rate, .just-now, .scale")) else panic("three parts")
    expect gauge.y <= rate.y and rate.y + rate.height <= just_now.y
    expect just_now.y + just_now.height <= gauge.y + gauge.height
    expect gauge.x <= just_now.x and just_now.x + just_now.width <= scale.x
  }
}

test "only a sideways window up to 880 pixels wide leaves out the advice and the ledger" {
  set_time_limit(2m)
  tab = open_page()
  for (width, height, has_room) in [(880, 440, false), (881, 440, true), (440, 880, true)] {
    tab.resize(width, height)
    expect [".gauge", ".controls", ".brief", ".ledger"].map(part => tab.is_visible(css(part)))
      == [true, true, has_room, has_room]
  }
}
