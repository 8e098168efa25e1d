// These look closely at the tokens and the presses, in the real picture.
import test_tabs { BrowserTab }
import ../garden/levels { Level }
import ../looking { brightness, color_at, hue, open_garden }
import ../page/browsing { click_at }
import ./digits

with test_tabs

// Checks each pixel that's well inside a stroke of the count, and each that's well clear of them.
fn expect_count(tab: BrowserTab, middle: Vec2, run: Run) {
  var inked = 0
  for x in -3..=3 {
    for y in -4..=4 {
      pixel = ((middle * 10).map(shading.floor) + vec2(F32(x) + 0.5, F32(y) + 0.5)) / 10
      to_stroke = digits.distance_to_number((pixel - middle) / 0.84, u32(run.count))
      if to_stroke < 0.04 {
        ink = brightness(color_at(tab, pixel))
        expect if run.color is :gold | :white | :pink { ink < 60 } else { ink > 215 }
        inked += 1
      } else if to_stroke > 0.18 {
        expect hue(color_at(tab, pixel)) == run.color
      }
    }
  }

  expect inked > 4
}

test "a token shows its count, and so does the window of a press that holds one" {
  set_time_limit(5m)
  (tab, game) = (open_garden(), Game(Level.two_bridges.garden()))
  var on_bridge = 0, in_presses = 0
  for index, stretch in game.mill.network.stretches {
    if stretch.hopper is some(run) and 3 <= run.count <= 9 {
      expect_count(tab, game.survey.joint_at(index), run)
      in_presses += 1
    }

    for piece in stretch.pieces {
      if game.survey.spans[index].gauge == :wide or piece.run.count == 1 { continue }
      expect_count(tab, game.survey.point_on(index, F32(piece.at) / 100), piece.run)
      on_bridge += 1
    }
  }

  expect on_bridge >= 3 and in_presses >= 1
}

test "a press that's taken back leaves a gray tray, whose window shows what it held" {
  set_time_limit(5m)
  (tab, game) = (open_garden(), Game(Level.two_bridges.garden()))
  socket = game.survey.sockets().first_where(
    index => game.press_in(index) == :fold
      and (game.mill.network.stretches[index].hopper?.count else 0) >= 3
  ) else panic("no press holds a token")
  at = game.survey.joint_at(socket)
  click_at(tab, at)
  test_tabs.wait(50ms)
  enamel = color_at(tab, at + vec2(-0.45, -1.83))
  expect (enamel.r - enamel.b).abs() < 20 and 80 < brightness(enamel) < 140
  expect_count(tab, at, game.mill.network.stretches[socket].hopper else panic("it's empty"))
}

test "a press appears where it's clicked, and its dial is longer for the queue beyond it" {
  set_time_limit(10m)
  tab = open_garden()
  tab.click("Hints")
  socket = vec2(14.3, 40)
  expect hue(color_at(tab, socket + vec2(0, -2.95))) is none
  click_at(tab, socket)
  test_tabs.wait(50ms)
  ram = color_at(tab, socket + vec2(0, -2.95))
  expect ram.b > ram.r + 60

  // The new press sees a jam, as the top one does. Beyond the river the track is clear, so the dial
  // of a press there is short.
  (early, late) = (shading.direction(-1.3) * 1.53, vec2(0, 1.53))
  expect brightness(color_at(tab, socket + late)) > 140
  expect brightness(color_at(tab, vec2(14.3, 6) + late)) > 140

  survey = Game(Level.two_bridges.garden()).survey
  beyond = survey.joint_at(survey.nearest_socket(vec2(52, 34)) else panic("no socket"))
  click_at(tab, beyond)
  test_tabs.wait(50ms)
  expect brightness(color_at(tab, beyond + early)) > 140
  expect brightness(color_at(tab, beyond + late)) < 110
}
