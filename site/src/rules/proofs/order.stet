// Why the network keeps each ribbon in order. A run only ever crosses a cut in the list of
// stretches, from the front of all that's behind the cut to the back of all that's ahead of it.
part of network

// Putting a run on the last of these stretches to carry its ribbon puts it behind all of that
// ribbon.
proof fn put_behind(before: [Stretch], after: [Stretch], index: Size, run: Run, ribbon: Int) {
  require index < before.size == after.size
  require every k in 0..before.size { k == index or identical(after[k], before[k]) }
  require every k in index + 1..before.size { not before[k].carries.has(run.ribbon) }
  require after[index].strand(ribbon) == before[index].strand(ribbon) + run.strand(ribbon)
  claim on_the_way(after, ribbon) == on_the_way(before, ribbon) + run.strand(ribbon)

  last = before.size - 1
  cut(before, last, ribbon)
  cut(after, last, ribbon)
  if index < last {
    put_behind(before[..last], after[..last], index, run, ribbon)
    if ribbon == run.ribbon { stays_on_route(before[last], run.ribbon) }
  }
}

// Taking a run from the first of these stretches takes it from the front of its ribbon.
proof fn take_from_front(before: [Stretch], after: [Stretch], index: Size, run: Run, ribbon: Int) {
  require index < before.size == after.size
  require every k in 0..before.size { k == index or identical(after[k], before[k]) }
  require every k in 0..index { not before[k].carries.has(run.ribbon) }
  require run.strand(ribbon) + after[index].strand(ribbon) == before[index].strand(ribbon)
  claim run.strand(ribbon) + on_the_way(after, ribbon) == on_the_way(before, ribbon)

  cut(before, 1, ribbon)
  cut(after, 1, ribbon)
  if index > 0 {
    take_from_front(before[1..], after[1..], index - 1, run, ribbon)
    if ribbon == run.ribbon { stays_on_route(before[0], run.ribbon) }
  }
}

// Handing a run on to the next stretch of its route changes no ribbon.
proof fn hand_on(before: [Stretch], after: [Stretch], from: Size, to: Size, run: Run, ribbon: Int) {
  require to < from < before.size == after.size
  require every k in 0..before.size { k == from or k == to or identical(after[k], before[k]) }
  require every k in to + 1..from { not before[k].carries.has(run.ribbon) }
  require run.strand(ribbon) + after[from].strand(ribbon) == before[from].strand(ribbon)
  require after[to].strand(ribbon) == before[to].strand(ribbon) + run.strand(ribbon)
  claim on_the_way(after, ribbon) == on_the_way(before, ribbon)

  put_behind(before[..from], after[..from], to, run, ribbon)
  take_from_front(before[from..], after[from..], 0, run, ribbon)
}

proof fn cut(stretches: [Stretch], at: Size, ribbon: Int) {
  require at <= stretches.size
  claim on_the_way(stretches, ribbon)
    == on_the_way(stretches[..at], ribbon) + on_the_way(stretches[at..], ribbon)
}

proof fn stays_on_route(stretch: Stretch, ribbon: RibbonId) {
  require not stretch.carries.has(ribbon)
  claim stretch.strand(ribbon).is_empty()
}
