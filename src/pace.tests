import random
import ./samples { nightly_intervals, only_if }

fn changes_in(count: Int, change: fn(Int) -> Int) -> List<PaceChange> {
  intervals = nightly_intervals(count, change)
  changes(intervals, routine.find(intervals))
}

test "three nights of faster growth are a new pace" {
  expect changes_in(90, day => 10 + only_if(day > 87, 500))
    == [PaceChange { day: 87, extra: 500.0 }]
}

test "growth has only stopped after a quiet week" {
  expect changes_in(36, day => only_if(day <= 30, 50)).all(change => change.extra > -50.0)
  expect changes_in(37, day => only_if(day <= 30, 50)) == [PaceChange { day: 30, extra: -50.0 }]
}

test "growth may start and then stop" {
  expect changes_in(80, day => only_if(40 < day <= 70, 50)).map(change => change.day) == [40, 70]
}

test "noise isn't a new pace" {
  var rng = random.new(u64(each(0..30)))
  expect changes_in(60, _ => rng.below(1000)).is_empty()
}
