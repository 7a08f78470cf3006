// What the free room shows that the listings don't, such as file system snapshots piling up.
import ./amounts { max_bytes }
import ./days { Day }
import ./disk { Disk }
import ./evidence { min_recurrences }
import ./history { History, Night }
import ./interval { Interval, span }
import ./pattern
import ./sources { SizedSource, Source }
import ./statistics { ranked }

// Stands for whatever takes room outside the listing. No folder's path begins with a slash.
pub const unlisted = "/unlisted"

// Returns the room that's being lost beyond what the listings explain, if any is.
pub fn lost(history: History, listed: [SizedSource]) -> Source? {
  intervals = falls(history.nights.filter_map(night => room_for(listed, history, night)))
  if intervals.all(interval => interval.bytes <= 0) { return none }
  found = pattern.fit(intervals)

  // Where room is gained on the whole, all that counts is a cycle that shows in the free room too.
  // If that only ever falls, it's just falling more slowly than the listing grows.
  is_returned = free_room_falls(history.nights).any(interval => interval.bytes < 0)
  counts = found.rate > 0.0 or (found.swing is not none and (found.rate > -1.0 or is_returned))
  if counts { Source { path: unlisted, tracks: [], pattern: found } } else { none }
}

// Whether the free room keeps falling at a pace that uses it up by `day`, whatever takes it. The
// patterns of the folders and of lost room are each an estimate, and their sum can miss that.
pub fn runs_out(disk: Disk, day: Day, parts: [SizedSource] = [], freed: Int = 0) -> Bool {
  level_reached(disk, day, parts) is some(level) and level - freed >= disk.capacity
}

// If the free room keeps falling, returns the most bytes that its pace puts in use by `day`. Any of
// the parts that stop take their share of the pace with them.
pub fn level_reached(disk: Disk, day: Day, parts: [SizedSource]) -> Int? {
  readings = disk.history.readings()
  last = try readings.last()
  intervals = free_room_falls(readings)
  if intervals.size < 2 { return none }
  recent = intervals.last_items(min_recurrences)
  pace = pace_without([], disk.history, recent)
  if pace <= 0.0 { return none }

  // Falls at about this pace take turns with the spells between them. The last is still going on.
  var spells =
    intervals.chunks_by(interval => interval.per_day() > pace / 2.0).map(spell => copy spell)
  current = span(spells.pop() else panic("the latest intervals are a fall"))
  if disk.history.latest().day - last.day > current { return none }

  // A fall that's part of a cycle is only taken to go on for as long as the longest one did.
  var days_to_go = day - last.day
  if longest_cycle(spells) is some(longest) and longest >= current {
    days_to_go = min(days_to_go, longest - current)
  }

  last.used + most_taken(disk.history, recent, parts, last.day, last.day + days_to_go)
}

// Returns the most room that's gone on any day, if the recent falls go on from `start` to `end`.
fn most_taken(
  history: History,
  recent: [Interval],
  parts: [SizedSource],
  start: Day,
  end: Day,
) -> Int {
  stops = Set.of(parts.filter_map(part => part.stops_on)).keys().filter(day => day < end)
  var taken = 0.0, most = 0.0, since = start, stopped = List<SizedSource>()
  for day in stops.sorted() + [end] {
    taken += pace_without(stopped, history, recent) * F64(day - since)
    most = max(most, taken)
    since = day
    stopped += parts.filter(part => part.stops_on == day)
  }

  // Past any capacity, and all that could be freed, the amount is moot.
  most.to_int_clamped(0, 2 * max_bytes)
}

// Returns the slowest of these falls, as it would have been if these parts had kept their sizes.
fn pace_without(stopped: [SizedSource], history: History, recent: [Interval]) -> F64 {
  gains = recent.map(
    interval => stopped.sum(part => part.pace_between(history, interval.from, interval.to))
  )

  // One night's jump doesn't explain a fall that went on every night.
  steady = max(ranked(gains, percent: 0), 0.0)
  paces = List.filled_by(recent.size, at => recent[at].per_day() - min(gains[at], steady))
  ranked(paces, percent: 0)
}

// Returns the days that the longest fall lasted, of those that gave back at least half of their
// room afterward. It takes two to make a cycle. The last of the spells isn't a fall.
fn longest_cycle(spells: [List<Interval>]) -> Int? {
  var cycles = List<Int>()
  for at in spells.size % 2..spells.size by 2 {
    taken = spells[at].sum(interval => interval.bytes)
    returned = -spells[at + 1].sum(interval => interval.bytes)
    if 2 * returned >= taken { cycles.push(span(spells[at])) }
  }

  if cycles.size >= 2 { cycles.max() } else { none }
}

// An amount of room on one night.
data Reading { day: Day, bytes: Int }

// The room that the listed folders had, whether they used it or not. That includes what the
// unreadable ones are assumed to have taken, since that's their growth and not lost room.
fn room_for(listed: [SizedSource], history: History, night: Night) -> Reading? {
  var bytes: Int = try night.measured_capacity
  for part in listed { bytes += try part.unseen_on(history, night.day) }
  Reading { day: night.day, bytes }
}

fn free_room_falls(nights: [Night]) -> List<Interval> {
  falls(nights.filter_map(night => {
    Reading { day: night.day, bytes: (try night.measured_capacity) - night.used }
  }))
}

// How much less room there was at each reading than at the one before.
fn falls(readings: [Reading]) -> List<Interval> {
  var intervals = List<Interval>()
  for at in 1..readings.size {
    before = readings[at - 1]
    after = readings[at]
    intervals.push(Interval { from: before.day, to: after.day, bytes: before.bytes - after.bytes })
  }

  intervals
}
