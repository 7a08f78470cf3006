// Notices when growth has sped up or slowed down. An average over months would hide a log that
// began to run away last week.
import ./days { Day }
import ./evidence { nights_to_slow_down, nights_to_speed_up }
import ./interval { Interval }
import ./routine { Routine }

// From `day` on, a folder has grown by `extra` more bytes a day than it did before.
pub data PaceChange { day: Day, extra: F64 }

// The square of the t statistic that a change has to reach. Noise very seldom does.
const min_significance = 20.0

// Returns the changes from the earliest to the latest.
pub fn changes(intervals: [Interval], usual: Routine) -> List<PaceChange> {
  ordinary = List.filled_by(intervals.size, at => at).filter(at => not usual.is_jump[at])
  surprises = ordinary.map(at => usual.surprises[at] / F64(intervals[at].days()))

  // Each spell of one pace begins at a bound, and ends at the next.
  var bounds: List<Int> = [0]
  if usual.surge_from is some(from) {
    // A surge is a change of pace, even if it's too uneven to pass for one.
    divide_until(ordinary.count(at => at < from), surprises, edit bounds)
  }

  divide_until(ordinary.size, surprises, edit bounds)
  List.filled_by(max(bounds.size - 2, 0), at => PaceChange {
    day: intervals[ordinary[bounds[at + 1]]].from,
    extra: shift(surprises[bounds[at]..bounds[at + 2]], bounds[at + 1] - bounds[at]),
  })
}

// How much more than usual the folder has gained a day since its pace last changed.
pub fn above_usual(intervals: [Interval], usual: Routine, found: [PaceChange]) -> F64 {
  latest = found.last() else return 0.0
  since = List
    .filled_by(intervals.size, at => at)
    .filter(at => intervals[at].from >= latest.day and not usual.is_jump[at])
  mean(since.map(at => usual.surprises[at] / F64(intervals[at].days())))
}

// Adds a bound for each change between the last bound and `end`, and then one for `end` itself.
fn divide_until(end: Int, values: [F64], edit bounds: List<Int>) {
  var start = bounds[bounds.size - 1]
  while start < end {
    start = if clearest_split(values[start..end]) is some(split) { start + split } else { end }
    bounds.push(start)
  }
}

fn clearest_split(values: [F64]) -> Int? {
  var best: Int? = none, best_explained = 0.0
  for split in nights_to_speed_up..values.size {
    extra = shift(values, split)
    later = values.size - split
    if not has_lasted(values, split) { continue }

    explained = extra * extra * F64(split * later) / F64(values.size)
    variance = (scatter(values[..split]) + scatter(values[split..])) / F64(values.size - 2)
    if explained > best_explained and explained > min_significance * variance {
      best = split
      best_explained = explained
    }
  }

  best
}

// A few very low nights can pull down the average of a whole week, so those are counted one by one.
fn has_lasted(values: [F64], split: Int) -> Bool {
  extra = shift(values, split)
  if extra > 0.0 { return values.size - split >= nights_to_speed_up }
  halfway = mean(values[..split]) + extra / 2.0
  values[split..].count(value => value < halfway) >= nights_to_slow_down
}

fn shift(values: [F64], split: Int) -> F64 { mean(values[split..]) - mean(values[..split]) }

fn mean(values: [F64]) -> F64 { values.sum() / F64(values.size) }

fn scatter(values: [F64]) -> F64 {
  center = mean(values)
  values.sum(value => (value - center).powi(2))
}
