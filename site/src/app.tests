import shading { Vec2, vec2 }
import test_tabs { BrowserTab, TestColor, css, open_tab, wait }
import ./draw/plants
import ./draw/pond_life
import ./garden/planting
import ./garden/levels { Level }
import ./garden/survey { Survey }
import ./play/game { Game }
import ./rules/patterns { Motif }
import ./looking { brightness, color_at, hue, is_gravel, is_moss, is_water, open_garden }

with test_tabs

fn is_wood(color: TestColor) -> Bool {
  color.r > color.g + 15 and color.g > color.b + 15 and 70 < color.r < 205
}

test "a browser with no GPU is told what it needs" {
  set_time_limit(2m)
  expect open_tab("/").is_visible("This page needs WebGPU.")
}

test "the garden has gravel, moss, a river, and tracks that pinch in to cross it" {
  set_time_limit(5m)
  tab = open_garden()
  expect is_gravel(color_at(tab, vec2(82, 23)))
  expect is_moss(color_at(tab, vec2(30, -3)))
  expect is_water(color_at(tab, vec2(42, 4)))

  // A trough's wooden rim is a bead from its middle, and at that distance a bridge has only water.
  rim = color_at(tab, vec2(66, 6.95))
  expect rim.r > rim.b + 40 and brightness(rim) < 170
  expect is_water(color_at(tab, vec2(42, 11)))
  rail = color_at(tab, vec2(42, 11.45))
  expect rail.r > 150 and rail.r > 2 * rail.g
}

test "every bead and token is drawn where it is, in its own color and at its own length" {
  set_time_limit(5m)
  (tab, game) = (open_garden(), Game(Level.two_bridges.garden()))
  var beads_seen = 0, tokens_seen = 0
  for index, stretch in game.mill.network.stretches {
    for piece in stretch.pieces {
      // Machines cover the ends of a stretch, and one line passes under another.
      at = game.survey.point_on(index, F32(piece.at) / 100)
      if not 300 < piece.at < stretch.length - 300 or (at - vec2(17.9, 23)).length() < 2 {
        continue
      }

      if piece.run.count == 1 {
        expect hue(color_at(tab, at + vec2(0.1, 0.1))) == piece.run.color
        beads_seen += 1
      } else if game.survey.spans[index].gauge == :narrow {
        for side in [vec2(-0.62, 0), vec2(0.62, 0)] {
          expect hue(color_at(tab, at + side)) == piece.run.color
        }

        tokens_seen += 1
      }
    }
  }

  expect beads_seen > 20 and tokens_seen >= 2
}

test "a folding press is indigo, an unfolding one teal, and an empty socket is a gray flagstone" {
  set_time_limit(5m)
  (tab, game) = (open_garden(), Game(Level.two_bridges.garden()))
  var kinds = List<Text>()
  for socket in game.survey.sockets() {
    (at, heading) = (game.survey.joint_at(socket), game.survey.heading_at_joint(socket))
    if game.mill.joints[socket].press is some(press) {
      enamel = color_at(tab, at + vec2(-0.45, -1.83))
      expect enamel.b > enamel.r + 40
      expect (enamel.g > enamel.b) == (press.kind == :unfold)
      kinds.push(press.kind.name)
    } else {
      stone = color_at(tab, at + vec2(0.6, 1.55).rotate(heading))
      expect (stone.r - stone.b).abs() < 12 and 90 < brightness(stone) < 180
    }
  }

  expect kinds == ["fold", "fold", "unfold"]
}

test "each loom's cloth shows its own ribbon's pattern, and each spool the bead that it sends next" {
  set_time_limit(5m)
  (tab, game) = (open_garden(), Game(Level.two_bridges.garden()))
  rows: [(F32, F32, Motif); 4] = [
    (6, 6, :seven_and_three), (17, 29, :hearts), (29, 17, :diamonds), (40, 40, :goldfish),
  ]
  for ribbon, (spool_y, loom_y, motif) in rows {
    (sent, woven) =
      (game.mill.network.ribbons[ribbon].sent.size, game.mill.network.ribbons[ribbon].woven.size)
    for bead in woven - 150..woven - 22 by 7 {
      columns_out = F32(woven) / 11 - F32(bead / 11)
      at = vec2(75.7 + columns_out * 0.7, loom_y + F32(bead % 11 - 5) * 0.7)
      expect hue(color_at(tab, at + vec2(0.05, 0.05))) == patterns.color_of(motif.pattern(), bead)
    }

    // The next bead comes round from above, to the spool's right side.
    slack = min(F32(game.mill.spools[ribbon].busy) / 11, 1)
    next = vec2(4.3, spool_y) + shading.direction(slack * -0.32) * 2.6
    expect hue(color_at(tab, next + vec2(0.08, 0.08))) == patterns.color_of(motif.pattern(), sent)
  }
}

test "as the spools turn, the second has a square in its middle and the third a diamond" {
  set_time_limit(5m)
  (tab, game) = (open_garden(), Game(Level.two_bridges.garden()))
  tab.set_frame_rate(4)
  for _ in 0..3 {
    tab.set_gpu_drawing(false)
    tab.click("Play")
    wait(750ms)
    tab.click("Pause")
    tab.set_gpu_drawing(true)
    wait(500ms)

    // Only a square reaches these corners, and they'd be dark if it had turned by much.
    for corner in [vec2(0.4, 0.4), vec2(-0.5, 0.4), vec2(0.4, -0.5), vec2(-0.5, -0.5)] {
      expect color_at(tab, game.spool_at(1) + corner).r > 120
      expect color_at(tab, game.spool_at(2) + corner).r < 80
    }
  }
}

test "a cherry tree stands in the largest bed, and koi and lily pads are in the river" {
  set_time_limit(5m)
  (tab, garden) = (open_garden(), Level.two_bridges.garden())
  beds = planting.beds(garden)
  blossom = color_at(tab, beds[0].at)
  expect blossom.r > 200 and blossom.r > blossom.b > blossom.g

  stone = plants.furnish(beds).1
      .first_where(one => 5 < one.at.y < 41 and one.radius > 1 and not one.is_lantern)
    else panic("no rock")
  granite = color_at(tab, stone.at)
  expect (granite.r - granite.g).abs() < 25 and not is_gravel(granite)

  // A fish may be under a bridge or a pad, so only most of them have to show.
  fish = pond_life.koi(garden, 0).filter(koi => 0 < koi.at.y < 46)
  expect fish.count(koi => color_at(tab, koi.at).r > 170) > fish.size / 2
  pads = pond_life.floats(garden, 0).filter(float => float.kind == :pad and 0 < float.at.y < 46)
  expect pads.count(pad => is_moss(color_at(tab, pad.at - pad.heading * 0.3))) > pads.size / 2
}

test "at night the gravel goes dark, but the lanterns, cloth, flagstones and signs are lit" {
  set_time_limit(10m)
  tab = open_garden()
  tab.set_gpu_drawing(false)
  tab.set_frame_rate(4)
  tab.click("Fast forward")
  tab.click("Play")
  wait(37s)
  tab.click("Pause")
  tab.set_gpu_drawing(true)
  wait(500ms)

  gravel = color_at(tab, vec2(11, 23))
  expect 25 < brightness(gravel) < 100 and gravel.b > gravel.r
  stones = plants.furnish(planting.beds(Level.two_bridges.garden())).1
  for lantern in stones.filter(stone => stone.is_lantern and 5 < stone.at.y < 41) {
    expect color_at(tab, lantern.at).r > 240
  }

  // The top row of the hearts is always white.
  expect brightness(color_at(tab, vec2(82, 25.5))) > 130

  // Both ends of an empty flagstone are about as bright as they are by day.
  game = Game(Level.two_bridges.garden())
  for socket in game.survey.sockets().filter(socket => game.press_in(socket) is none) {
    for end in [vec2(0.6, 1.55), vec2(-0.6, -1.55)] {
      at = game.survey.joint_at(socket) + end.rotate(game.survey.heading_at_joint(socket))
      expect brightness(color_at(tab, at)) > 105
    }
  }

  expect_each_setting_to_show(tab)
}

fn is_lacquer(color: TestColor) -> Bool { color.r > 150 and color.r > 2 * color.g }

// Whether there are arrowheads on both sides of a track that comes to a merge.
fn has_chevrons(tab: BrowserTab, at: Vec2, heading: Vec2) -> Bool {
  [1.4, -1.4].all(side => [2.7, 3.65].all(back => {
    is_lacquer(color_at(tab, at + vec2(F32(-back), F32(side)).rotate(heading)))
  }))
}

// Clicks the top merge all the way round, and looks at its sign and its tracks each time.
fn expect_each_setting_to_show(tab: BrowserTab) {
  survey = Survey.of(Level.two_bridges.garden())
  merge = survey.merges[0]
  for clicks in 1..=5 {
    tab.set_gpu_drawing(false)
    tab.press_in("Merge of round and diamond beads", "enter")
    tab.focus(test_tabs.role(:button, "Hints"))
    tab.set_gpu_drawing(true)
    wait(500ms)

    enamel = color_at(tab, merge.sign_at + vec2(-0.5, if clicks == 3 { -0.9 } else { 0.9 }))
    expect (is_moss(enamel), is_lacquer(enamel)) == (clicks == 1, clicks is 2 | 3)
    expect (enamel.b > 150 and enamel.b > 2 * enamel.g) == (clicks == 4)
    expect (brightness(color_at(tab, merge.sign_at)) > 200) == (clicks <= 3)

    // Only the equals sign has two bars.
    bars = [
      vec2(-0.6, -0.45), vec2(0, -0.45), vec2(0.6, -0.45), vec2(-0.6, 0.35), vec2(0, 0.35),
      vec2(0.6, 0.35),
    ]
    expect bars.all(spot => brightness(color_at(tab, merge.sign_at + spot)) > 200) == (clicks == 4)
    for k, track in merge.tracks {
      expect has_chevrons(tab, merge.at, survey.heading_at_joint(track)) == (clicks == k + 2)
    }
  }
}

test "a merge's sign shows each setting, and arrowheads line the track that's favored" {
  set_time_limit(10m)
  tab = open_garden()
  tab.set_frame_rate(4)
  expect_each_setting_to_show(tab)
}

test "the picture comes back after the GPU is lost" {
  set_time_limit(5m)
  tab = open_garden()
  tab.set_frame_rate(1)
  tab.lose_gpu(missing_for: 1s)
  wait(4s)
  expect is_water(color_at(tab, vec2(42, 4)))
}

test "the spools, hubs, overpass and loom frames stand where they should, and cast shadows" {
  set_time_limit(5m)
  tab = open_garden()
  expect is_wood(color_at(tab, vec2(4.3, 9.35)))
  expect is_wood(color_at(tab, vec2(73, 2.5)))

  // A hub's floor is dark where the rims of its two branches would have met.
  expect is_wood(color_at(tab, vec2(56.3, 35.72)))
  expect brightness(color_at(tab, vec2(58.4, 34))) < 75

  // Where the lines cross, the upper one's rim runs over the lower one's groove.
  upper = Level.two_bridges.garden().lines[2].path
  crossing = upper.point_at(13.4)
  expect (crossing - vec2(17.9, 23)).length() < 0.5
  expect is_wood(color_at(tab, crossing + upper.heading_at(13.4).perpendicular() * 0.93))

  (shaded, sunlit) = (color_at(tab, vec2(82, 33.2)), color_at(tab, vec2(82, 34.6)))
  expect brightness(shaded) < brightness(sunlit) - 25
}

test "another garden is drawn with its own rivers, and zooming moves the picture with its buttons" {
  set_time_limit(5m)
  tab = open_garden()
  tab.click("The Island")
  wait(50ms)

  // This garden is 120 beads wide, so it's drawn smaller, and the first river is farther left.
  expect is_water(tab.color_at(css("canvas"), 245.0, 294.0))
  expect not is_water(tab.color_at(css("canvas"), 420.0, 104.0))

  tab.scroll_by(css("canvas"), 0.0, -400.0)
  tab.press_in("Socket 7", "enter")
  wait(50ms)
  box = tab.bounding_box("Socket 7")
  expect box.width > 40
  enamel = tab.color_at(css("canvas"), box.x + box.width / 2, box.y + box.height * (0.5 - 1.87 / 5))
  expect enamel.b > enamel.r + 40
}
