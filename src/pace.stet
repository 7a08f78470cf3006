// Notices when growth has sped up or slowed down. An average over months would hide a log that
// began to run away last week.
import ./days { Day }
import ./routine { Routine, Step, nights_to_slow_down, nights_to_speed_up }

// From `day` on, a folder has grown by `extra` more bytes a day than it did before.
pub data PaceChange { day: Day, extra: F64 }

// The square of the t statistic that a change has to reach. Noise very seldom does.
const min_significance = 20.0

// Returns the changes from the earliest to the latest.
pub fn changes(steps: [Step], usual: Routine) -> List<PaceChange> {
  var ordinary = List.filled_by(steps.size, at => at).filter(at => not usual.is_jump[at])
  var found = List<PaceChange>()
  loop {
    surprises = ordinary.map(at => usual.surprises[at] / F64(steps[at].days()))

    // A surge is a change of pace, even if it's too uneven to pass for one.
    calm = ordinary.count(at => at < (usual.surge_from else 0))
    split = if calm > 0 {
      clearest_split(surprises[..calm]) else calm
    } else {
      clearest_split(surprises) else return found
    }

    found.push(PaceChange { day: steps[ordinary[split]].from, extra: shift(surprises, split) })
    ordinary = ordinary.split_off(split)
  }
}

fn clearest_split(values: [F64]) -> Int? {
  var best: Int? = none, best_explained = 0.0
  for split in nights_to_speed_up..values.size {
    extra = shift(values, split)
    later = values.size - split
    if not has_lasted(values, split) { continue }

    explained = extra * extra * F64(split * later) / F64(values.size)
    variance = (scatter(values[..split]) + scatter(values[split..])) / F64(values.size - 2)
    if explained > best_explained and explained > min_significance * variance {
      best = split
      best_explained = explained
    }
  }

  best
}

// A few very low nights can pull down the average of a whole week, so those are counted one by one.
fn has_lasted(values: [F64], split: Int) -> Bool {
  extra = shift(values, split)
  if extra > 0.0 { return values.size - split >= nights_to_speed_up }
  halfway = mean(values[..split]) + extra / 2.0
  values[split..].count(value => value < halfway) >= nights_to_slow_down
}

fn shift(values: [F64], split: Int) -> F64 { mean(values[split..]) - mean(values[..split]) }

fn mean(values: [F64]) -> F64 { values.sum() / F64(values.size) }

fn scatter(values: [F64]) -> F64 {
  center = mean(values)
  values.sum(value => (value - center).powi(2))
}
