// What the free room shows that the listings don't, such as file system snapshots piling up.
import ./days { Day }
import ./history { History, Night }
import ./pattern
import ./routine { Step }
import ./sources { SizedSource, Source }

// Stands for whatever takes room outside the listing. No folder's path begins with a slash.
pub const unlisted = "/unlisted"

// Returns the room that's being lost beyond what the listings explain, if any is.
pub fn lost(history: History, listed: [SizedSource]) -> Source? {
  steps = falls(history.nights.filter_map(night => room_for(listed, history, night)))
  if steps.all(step => step.bytes <= 0) { return none }
  found = pattern.fit(steps)

  // Where room is gained on the whole, all that counts is a cycle that shows in the free room too.
  // If that only ever falls, it's just falling more slowly than the listing grows.
  is_returned = falls(free_room(history)).any(step => step.bytes < 0)
  counts = found.rate > 0.0 or (found.swing is not none and (found.rate > -1.0 or is_returned))
  if counts { Source { path: unlisted, tracks: [], pattern: found } } else { none }
}

// An amount of room on one night.
data Reading { day: Day, bytes: Int }

// The room that the listed folders had, whether they used it or not. That includes what the
// unreadable ones are assumed to have taken, since the forecast has that already.
fn room_for(listed: [SizedSource], history: History, night: Night) -> Reading? {
  var bytes: Int = try night.measured_capacity
  for part in listed { bytes += try part.unseen_on(history, night.day) }
  Reading { day: night.day, bytes }
}

fn free_room(history: History) -> List<Reading> {
  history.nights.filter_map(night => {
    Reading { day: night.day, bytes: (try night.measured_capacity) - night.used }
  })
}

// How much less room there was at each reading than at the one before.
fn falls(readings: [Reading]) -> List<Step> {
  var steps = List<Step>()
  for at in 1..readings.size {
    before = readings[at - 1]
    after = readings[at]
    steps.push(Step { from: before.day, to: after.day, bytes: before.bytes - after.bytes })
  }

  steps
}
