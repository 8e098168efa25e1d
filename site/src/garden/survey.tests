import ../rules/mill { Mill }
import ./levels { Level }

fn surveys() -> List<Survey> { Level.all.map(level => Survey.of(level.garden())) }

test "each ribbon's route is unbroken, from a spool on the left to a loom on the right" {
  survey = each(surveys())
  network = Mill(survey.legs(), []).network
  for ribbon in 0..survey.garden.motifs.size {
    var here = network.first_stretch(ribbon) else panic("a ribbon has no track")
    expect survey.point_on(here, 0).x == 7
    while network.next_stretch(here, ribbon) is some(next) {
      expect (survey.joint_at(here) - survey.point_on(next, 0)).length() < 0.01
      here = next
    }

    expect survey.joint_at(here).x == survey.garden.size.x - 20
    expect network.stretches[here].carries == [ribbon]
  }
}

test "track is narrow over the water, and wide on land" {
  survey = each(surveys())
  for index, span in survey.spans {
    middle = survey.point_on(index, (span.end - span.start) / 2)
    expect (span.gauge == :narrow) == (river.distance_to_water(survey.garden.rivers, middle) < 0)
  }
}

test "a socket is on plain dry track, with room for its press" {
  survey = each(surveys())
  mill = Mill(survey.legs(), [])
  expect survey.sockets().size >= 12
  for index in survey.sockets() {
    at = survey.joint_at(index)
    expect not mill.joints[index].is_merge() and not mill.joints[index].is_loom()
    expect river.distance_to_water(survey.garden.rivers, at) > 2.5
    expect survey.sockets().count(other => (survey.joint_at(other) - at).length() < 5) == 1
    expect survey.nearest_socket(at + shading.vec2(1, 1)) == index
  }
}

test "the merges are just the mill's, with their tracks in the order of their topmost spools" {
  survey = each(surveys())
  mill = Mill(survey.legs(), [])
  expect survey.merges.sum(merge => merge.tracks.size)
    == mill.joints.count(joint => joint.is_merge())
  for merge in survey.merges {
    for track in merge.tracks {
      expect mill.joints[track].is_merge()
      expect mill.joints[track].onward.all(next => next == merge.onward)
    }

    heights = merge.tracks.map(track => {
      firsts = survey.ribbons_on(track).filter_map(ribbon => mill.network.first_stretch(ribbon))
      firsts.map(first => survey.point_on(first, 0).y).min() else panic("no spool")
    })

    expect heights == heights.sorted()
  }
}

test "a merge's sign stands clear of the tracks, and out of every flagstone's reach" {
  survey = each(surveys())
  for merge in survey.merges {
    expect survey.garden.lines.all(line => line.path.distance_to(merge.sign_at) > 2.5)
    expect survey.sockets().all(socket => (survey.joint_at(socket) - merge.sign_at).length() > 5)
  }
}
