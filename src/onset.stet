// Finds when a job began, if that was too late for it to be usual in the history as a whole.
import ./evidence { beyond_noise, is_alike }
import ./interval { Interval }
import ./rhythm { Rhythm, longest_rhythm }
import ./routine { Routine }
import ./statistics { ranked, runs }

// Returns the intervals with which a job's first round may have begun. It shows by its cleanups or
// by its gains, but those are no surprise once it has run for half of the history.
pub fn candidates(intervals: [Interval], usual: Routine) -> Set<Int> {
  var signs: List<List<F64>> = [usual.surprises.map(surprise => -surprise), usual.surprises]

  // A job that has kept to the calendar all along would seem to begin again after each long round.
  if not usual.rhythm.has_long_rounds() {
    signs.push(intervals.map(interval => interval.per_day()))
  }

  Set.of(signs.filter_map(changes => find_by(intervals, changes)))
}

// Goes by the largest of the intervals' changes that have come more than once.
fn find_by(intervals: [Interval], changes: [F64]) -> Int? {
  events = try changes
    .filter(change => change > 0.0)
    .sorted_by(change => -change)
    .map(change => runs(changes.map(other => is_alike(other, change))))
    .first_where(alike => alike.size >= 2)

  begun = events.map(event => intervals[event[0]].to)
  var first = events.size - 2
  gap = begun[first + 1] - begun[first]
  length = round_length(gap)
  if length > longest_rhythm or intervals[intervals.size - 1].to - begun[first + 1] >= 2 * length {
    return none
  }

  while first > 0 and round_length(begun[first] - begun[first - 1]) == length { first -= 1 }
  ended = intervals[events[first][events[first].size - 1]].to
  start = try intervals.find_last_where(interval => interval.from <= ended - length)
  if start == 0 { return none }

  // Noise has its likenesses too.
  center = ranked(changes[..start], percent: 50)
  noise = ranked(changes[..start].map(change => (change - center).abs()), percent: 75)
  if changes[events[first][0]] > beyond_noise * noise { start } else { none }
}

fn round_length(gap: Int) -> Int {
  month = Rhythm.by_date
  if month.shortest_length() <= gap <= month.length() { month.length() } else { gap }
}
