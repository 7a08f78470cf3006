// Divides a disk among the folders that each have a pattern of their own. A camera that makes a new
// folder every day is one source of steady growth, and not a hundred jumps.
import ./amounts { max_bytes }
import ./days { Day }
import ./folders
import ./history { History }
import ./pattern { Pattern }
import ./routine { Step }

pub data Source {
  path: Text,
  tracks: List<Text>,  // Each track belongs to at most one source.
  pattern: Pattern,
}

pub data SizedSource { source: Source, bytes: Int }

// A shrinking folder can't free more than it holds, and past any capacity the amount is moot.
pub fn SizedSource.rise(self, day: Day) -> Int {
  @source.pattern.rise(day).round().to_int_clamped(-@bytes, max_bytes)
}

// The change on each of a history's nights.
type Series = List<Int>

// Taking a folder out of a source may add this much misfit, for each byte of the folder's routine.
const tolerance = 0.1

// A folder is the site of a jump if it accounts for this much of it.
const site_share = 0.8

// A source that hasn't been read on two nights has no pattern, and is left out.
pub fn find(history: History) -> List<Source> {
  heads = divide(history)
  var groups = history.tracks.keys().group_by(path => folders.owner(path, heads))
  join_pipelines(history, edit groups)
  groups.filter_map((path, tracks) => {
    Source { path, tracks, pattern: try pattern_of(history, path, series_of(history, tracks)) }
  })
}

// Returns the deepest folder that accounts for a jump.
pub fn Source.site_of(self, history: History, day: Day, jump: Int) -> Text {
  changes: Map<Text, Int> = Map.of(@tracks, path => (path, history.tracks[path].change_on(day)))
  sites = folders.totals_within(changes).filter((_, bytes) => F64(bytes) / F64(jump) >= site_share)
  sites.keys().max_by(path => path.size) else @path
}

// Returns what a source is assumed to have gained out of sight by one of the history's nights. That
// isn't known for a night on which it was unreadable, if it has been read since.
pub fn SizedSource.unseen_on(self, history: History, day: Day) -> Int? {
  if not history.tracks[@source.path].unread_days.has(day) { return 0 }
  last_read = @source.pattern.last_day
  if day < last_read { return none }

  // Part of it may still be listed.
  listed = @source.tracks.sum(path => {
    history.tracks[path].changes.filter((on, _) => last_read < on <= day).values().sum()
  })

  @rise(day) - listed
}

// Works down from the top, and makes a folder a source if it has a routine, and what it leaves
// behind is no harder to explain without it. Returns each source's series.
fn divide(history: History) -> Map<Text, Series> {
  paths = history.tracks.keys()
  var candidates = paths.filter(path => path != folders.top).map(path => {
    (path, series_of(history, paths.filter(other => folders.is_within(other, path))))
  })

  candidates.sort_by(((path, series)) => (path.count("/"), -series.sum(bytes => bytes.abs())))

  var heads: Map<Text, Series> = Map.of_pairs([(folders.top, series_of(history, paths))])
  for (path, series) in candidates {
    own = pattern_of(history, path, series) else continue
    routine_bytes = own.splits.sum(split => F64((split.steady + split.cycle).abs()))
    if routine_bytes == 0.0 { continue }

    owner = folders.owner(path, heads)
    rest = List.filled_by(series.size, at => heads[owner][at] - series[at])
    added_misfit = misfit(history, owner, rest) - misfit(history, owner, heads[owner])
    if added_misfit <= tolerance * routine_bytes {
      heads[owner] = rest
      heads[path] = series
    }
  }

  heads
}

// If folders are written in one place, and keep being moved to another where they're deleted, the
// first isn't growing and the second isn't shrinking. They're judged as one.
fn join_pipelines(history: History, edit groups: Map<Text, List<Text>>) {
  for path in groups.keys() {
    own = pattern_of(history, path, series_of(history, groups[path])) else continue
    if own.rate >= 0.0 { continue }

    var nights_fed = Map<Text, Int>()
    for night in history.nights {
      arrivals = night.moves.filter(move => source_at(history, groups, move.to) == path)
      for from in Set.of(arrivals.map(move => source_at(history, groups, move.from))) {
        if from != path { nights_fed.increment(from) }
      }
    }

    if nights_fed.into_list().max_by(((_, count)) => count) is some((feeder, count))
        and count >= 2 {
      groups[feeder] += copy groups[path]
      groups.swap_remove(path)
    }
  }
}

fn source_at(history: History, groups: Map<Text, List<Text>>, path: Str) -> Text {
  track = folders.owner(path, history.tracks)
  for source, tracks in groups {
    if tracks.has(track) { return source }
  }

  panic("every track is in a group")
}

fn series_of(history: History, tracks: [Text]) -> Series {
  history.nights.map(night => tracks.sum(path => history.tracks[path].change_on(night.day)))
}

// A night on which the folder couldn't be read is treated like one with no listing at all.
fn steps_of(history: History, path: Str, series: Series) -> List<Step> {
  var steps = List<Step>(), last_read: Day? = none, bytes = 0
  for at, night in history.nights {
    bytes += series[at]
    if history.tracks[path].unread_days.has(night.day) { continue }
    if last_read is some(from) { steps.push(Step { from, to: night.day, bytes }) }
    last_read = night.day
    bytes = 0
  }

  steps
}

fn pattern_of(history: History, path: Str, series: Series) -> Pattern? {
  steps = steps_of(history, path, series)
  if steps.is_empty() { none } else { pattern.fit(steps) }
}

fn misfit(history: History, path: Str, series: Series) -> F64 {
  routine.find(steps_of(history, path, series)).misfit()
}
