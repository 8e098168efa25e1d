// Fingerprints of five minutes of each garden's traffic. The numbers were recorded from the
// program, so one that changes means that some piece now moves differently.
import random
import ../garden/levels { Level }
import ../garden/survey { Survey }
import ../rules/mill { Mill }
import ../rules/press { Kind }
import ../rules/timing { ticks_per_second }
import ./game { Game }
import ./playing { place_answer }

test "with every merge taking turns, the places of the pieces match their fingerprint" {
  set_time_limit(2m)
  (level, expected) = each(
    (Level.two_bridges, 53_355_996),
    (Level.confluence, 24_199_517),
    (Level.island, 863_071_411),
    (Level.delta, 276_814_874),
  )
  var game = Game(level.garden()), fingerprint = 0
  place_answer(edit game)
  for _ in 0..300 * ticks_per_second {
    game.step()
    for stretch in game.mill.network.stretches {
      for piece in stretch.pieces {
        mark = piece.at + piece.run.count * 7 + piece.run.ribbon
        fingerprint = (fingerprint * 31 + mark) % 1_000_000_007
      }
    }
  }

  expect fingerprint == expected
}

// This covers what goes through every joint, and when. A press is moved and a merge is steered
// every few seconds, to any setting but even shares.
fn fingerprint_of_joints(level: Level) -> Int {
  survey = Survey.of(level.garden())
  var mill = Mill(survey.legs(), survey.garden.motifs.map(motif => motif.pattern()))
  var rng = random.new(17), fingerprint = 0
  sockets = survey.sockets()
  for tick in 0..300 * ticks_per_second {
    if tick % 200 == 0 {
      kinds: [Kind?; 4] = [:fold, :unfold, none, none]
      mill.set_press(sockets[rng.below(sockets.size)], kinds[rng.below(4)])
      merge = rng.below(survey.merges.size)
      settings = survey.settings_for(merge).filter(setting => setting != :even_shares)
      mill.steer(survey.merges[merge].onward, settings[rng.below(settings.size)])
    }

    mill.step()
    for index, joint in mill.joints {
      if joint.passed is some(last) and last.tick == mill.tick {
        for part in [tick, index, Int(last.run.ribbon), Int(last.run.count)] {
          fingerprint = (fingerprint * 131 + part) % 1_000_000_007
        }
      }
    }
  }

  fingerprint
}

test "with random presses and settings, what passes each joint matches its fingerprint" {
  set_time_limit(2m)
  expect Level.all.map(level => fingerprint_of_joints(level))
    == [150308572, 271153372, 423846689, 333951541]
}
