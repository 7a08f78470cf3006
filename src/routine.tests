import random
import ./samples { nightly_intervals, only_if, sawtooth }
import ./days

fn jump_days(intervals: [Interval]) -> List<Int> {
  var found = List<Int>()
  for at, is_jump in find(intervals).is_jump {
    if is_jump { found.push(intervals[at].to) }
  }

  found
}

test "a rhythm is found once it has repeated" {
  length = each(2, 3, 7, 10, 30)
  expect find(nightly_intervals(length * each(2, 3), day => sawtooth(day, length, 100))).rhythm
    == :fixed(length)
}

test "a rhythm is found through noise, growth and a jump" {
  var rng = random.new(u64(each(0..30)))
  intervals =
    nightly_intervals(42, day => sawtooth(day, 7, 100) + rng.below(40) + only_if(day == 21, 9000))
  expect find(intervals).rhythm == :fixed(7)
  expect jump_days(intervals) == [21]
}

test "a rhythm can follow the calendar" {
  intervals = nightly_intervals(120, day => 100 * (days.date(day).day - days.date(day - 1).day))
  expect find(intervals).rhythm == :by_date
  expect jump_days(intervals).is_empty()
}

test "noise has no rhythm and no jumps" {
  var rng = random.new(u64(each(0..30)))
  intervals = nightly_intervals(60, _ => rng.below(1000))
  expect find(intervals).rhythm == nightly
  expect jump_days(intervals).is_empty()
}

test "two unlike jumps aren't a rhythm" {
  intervals = nightly_intervals(36, day => only_if(day == 3, 100) + only_if(day == 20, 300))
  expect jump_days(intervals) == [3, 20]
}

test "a copy that takes days is a jump, but only once it has ended" {
  expect jump_days(nightly_intervals(30, day => only_if(10 <= day <= 13, 500))) == [10, 11, 12, 13]
  expect jump_days(nightly_intervals(30, day => only_if(27 <= day, 500))).is_empty()
}

test "jumps that keep coming aren't one-time" {
  expect jump_days(nightly_intervals(40, day => only_if(day is 4 | 15 | 31, 500))).is_empty()
}

test "deleting is only a routine after a week, or if the folder fills up again" {
  expect jump_days(nightly_intervals(30, day => only_if(day > 24, -500))).size == 6
  expect jump_days(nightly_intervals(30, day => only_if(day > 23, -500))).is_empty()
  expect jump_days(nightly_intervals(40, day => only_if(day is 4 | 15 | 31, -500))) == [4, 15, 31]
  expect jump_days(nightly_intervals(40, day => 40 + only_if(day is 4 | 15 | 31, -500))).is_empty()
}

test "a large copy is a jump, though it follows two small ones" {
  gains = [3, 1, 500_000]
  expect jump_days(nightly_intervals(30, day => gains.get(day - 28) else 0)) == [30]
}
