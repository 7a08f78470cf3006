// Divides a disk among the folders that each have a pattern of their own. A camera that makes a new
// folder every day is one source of steady growth, and not a hundred jumps.
import ./amounts { max_bytes }
import ./days { Day }
import ./folders
import ./history { History, max_moves }
import ./interval { Interval }
import ./pattern { Pattern }
import ./routine { Routine }

pub data Source {
  path: Text,
  tracks: List<Text>,  // Each track belongs to at most one source.
  pattern: Pattern,
}

pub data SizedSource {
  source: Source,
  readable_bytes: Int = 0,
  unreadable_bytes: Int = 0,

  // The capacity already allows for all that it had taken by this night, whether seen or not.
  measured_on: Day? = none,

  // A plan supposes that it keeps the size that it has on this day.
  stops_on: Day? = none,
}

// A shrinking folder can't be counted on to free more than it's seen to hold.
pub fn SizedSource.rise(self, day: Day) -> Int {
  start = @measured_on else @source.pattern.last_day
  until = min(day, @stops_on else day)

  // If it stops at a size that's already known, it won't reach the peak that it might have.
  if until < day and until <= max(start, @source.pattern.last_day) { return 0 }
  bounded(@source.pattern.rise_after(start, until), most_freed: @readable_bytes)
}

// A listing can't show who clears a folder. If that's done at irregular times, it may be the owner.
pub fn SizedSource.needs_tending(self) -> Bool { @source.pattern.is_cleared_irregularly() }

// As it would go on with nobody at home.
pub fn SizedSource.untended(self) -> SizedSource {
  if not @needs_tending() { return self }
  SizedSource { ..self, source: Source { ..@source, pattern: @source.pattern.uncleared() } }
}

// Past any capacity the amount is moot.
fn bounded(rise: F64, most_freed: Int) -> Int {
  rise.round().to_int_clamped(-most_freed, max_bytes)
}

// The change on each of a history's nights.
type Series = List<Int>

// Taking a folder out of a source may add this much misfit, for each byte of the folder's routine.
const tolerance = 0.1

// Beside what passes from an inbox to its archive, this share of it is next to nothing.
const minor_share = 0.1

// A folder is the site of a jump if it accounts for this much of it.
const site_share = 0.8

// What these tracks gained or lost since the night at `start`.
pub spec fn change_since(history: History, tracks: [Text], start: Int) -> Int {
  if 0 <= start < history.nights.size {
    history.nights[start + 1..].sum(night => history.change_in(tracks, night.day))
  } else {
    0
  }
}

// Its pattern accounts for all that its tracks gained or lost since the night at `start`.
pub spec fn Source.explains(self, history: History, start: Int) -> Bool {
  0 <= start < history.nights.size
    and @pattern.change_after(history.nights[start].day) == change_since(history, @tracks, start)
}

// A source that hasn't been read on two nights has no pattern, and is left out.
pub fn find(history: History) -> List<Source> {
  claim every start in 0..history.nights.size {
    if history.can_compare_with(start) {
      every source in result { source.explains(history, start) }
    }
  }

  claim every start in 0..history.nights.size {
    if history.can_compare_with(start) {
      result.sum(source => change_since(history, source.tracks, start))
        == history.nights[start + 1..].sum(night => history.change_on(night.day))
    }
  }

  groups = group_tracks(history).into_list()
  var found = List<Source>()
  for at, (path, tracks) in groups {
    invariant every start in 0..history.nights.size {
      if history.can_compare_with(start) {
        (every source in found { source.explains(history, start) })
          and found.sum(source => change_since(history, source.tracks, start))
            == groups[..at].sum(group => change_since(history, group.1, start))
      }
    }

    if source_of(history, path, tracks) is some(source) { found.push(source) }
  }

  prove every start in 0..history.nights.size {
    groups.sum(group => change_since(history, group.1, start))
      == history.nights[start + 1..].sum(night => history.change_on(night.day))
  } by {
    sum_by_rows_or_columns(
      groups,
      history.nights[start + 1..],
      (group, night) => history.change_in(group.1, night.day),
      group => change_since(history, group.1, start),
      night => history.change_on(night.day),
    )
  }

  found
}

fn group_tracks(history: History) -> Map<Text, List<Text>> {
  claim every day: Day {
    change_in_groups(history, result, day) == history.change_on(day)
  }

  heads = divide(history)
  var groups = history.tracks.keys().group_by(path => folders.owner(path, heads))
  prove every day: Day {
    change_in_groups(history, groups, day) == history.change_on(day)
  } by {
    sum_by_groups(
      history.tracks.keys(),
      path => folders.owner(path, heads),
      groups,
      path => if history.tracks.get(path) is some(track) { track.change_on(day) } else { 0 },
    )
  }

  join_pipelines(history, edit groups)
  groups
}

spec fn change_in_groups(history: History, groups: Map<Text, List<Text>>, day: Day) -> Int {
  groups.entry_list().sum(group => history.change_in(group.value, day))
}

fn source_of(history: History, path: Str, tracks: [Text]) -> Source? {
  claim if result is some(source) { source.tracks == tracks }
  claim every start in 0..history.nights.size {
    if history.can_compare_with(start) {
      if result is some(source) {
        source.explains(history, start)
      } else {
        start == history.nights.size - 1
      }
    }
  }

  Source { path, tracks, pattern: try pattern_of(history, path, series_of(history, tracks)) }
}

// Returns the deepest folder that accounts for a jump.
pub fn Source.site_of(self, history: History, day: Day, jump: Int) -> Text {
  changes: Map<Text, Int> = Map.of(@tracks, path => (path, history.tracks[path].change_on(day)))
  sites = folders.totals_within(changes).filter((_, bytes) => F64(bytes) / F64(jump) >= site_share)
  sites.keys().max_by(path => path.size) else @path
}

// Returns what a source is assumed to have gained out of sight by one of the history's nights. That
// isn't known for a night on which it was unreadable, if it has been read since.
pub fn SizedSource.unseen_on(self, history: History, day: Day) -> Int? {
  if not history.tracks[@source.path].unread_days.has(day) { return 0 }
  last_read = @source.pattern.last_day
  if day < last_read { return none }

  // Part of it may still be listed.
  listed = @source.tracks.sum(path => {
    history.tracks[path].changes.filter((on, _) => last_read < on <= day).values().sum()
  })

  bounded(@source.pattern.rise(day), most_freed: @readable_bytes + @unreadable_bytes) - listed
}

// Returns what it gained in a day between two nights. If the history can't show that, it's taken to
// have kept to its pattern.
pub fn SizedSource.pace_between(self, history: History, from: Day, to: Day) -> F64 {
  (some(before), some(after)) =
    (@gained_by(history, from), @gained_by(history, to)) else return @source.pattern.rate
  F64(after - before) / F64(to - from)
}

// All that it has gained from the history's first night to this one, whether seen or not.
fn SizedSource.gained_by(self, history: History, day: Day) -> Int? {
  if day < history.nights[0].day { return none }
  unseen = try @unseen_on(history, day)
  unseen + @source.tracks.sum(path => {
    history.tracks[path].changes.filter((on, _) => on <= day).values().sum()
  })
}

// The folders that have been taken out of those around them.
data Division {
  parts: Map<Text, Part>,

  // These only had one-time jumps. They're no sources, but mustn't hide another folder's rhythm.
  set_aside: Set<Text> = Set(),
}

data Part { series: Series, usual: Routine }

// Works down from the top, and returns the folders that are sources.
fn divide(history: History) -> Map<Text, Part> {
  paths = history.tracks.keys()
  whole = Part.of(history, folders.top, series_of(history, paths))
  var division = Division { parts: Map.of_pairs([(folders.top, whole)]) }
  var waiting = paths.filter(path => path != folders.top).sorted_by(path => {
    (path.count("/"), -division.series_within(history, path).sum(bytes => bytes.abs()))
  })

  // What kept a folder from being taken out may be taken out after it.
  loop {
    before = division.parts.size
    for path in replace(edit waiting, []) {
      if not division.settle(history, path) { waiting.push(path) }
    }

    if division.parts.size == before { break }
  }

  division.parts.filter((path, _) => not division.set_aside.has(path))
}

fn Part.of(history: History, path: Str, series: Series) -> Part {
  Part { series, usual: routine.find(intervals_of(history, path, series)) }
}

// What changed within a folder, apart from the folders that have been taken out of it.
fn Division.series_within(self, history: History, path: Str) -> Series {
  owner = folders.owner(path, @parts)
  series_of(history, history.tracks.keys().filter(other => {
    folders.is_within(other, path) and folders.owner(other, @parts) == owner
  }))
}

// Takes a folder out if what it leaves behind is no harder to explain without it. It's then a
// source if it has a routine. Returns false if it's worth trying again later.
fn Division.settle(edit self, history: History, path: Str) -> Bool {
  series = @series_within(history, path)
  if series.all(bytes => bytes == 0) { return true }
  own = pattern_of(history, path, series) else return true
  routine_bytes =
    own.splits.sum(split => F64((split.steady + split.cycle).abs())) + F64(own.often_deleted())

  owner = folders.owner(path, @parts)
  around = @parts[owner]
  rest = Part.of(history, owner, List.filled_by(series.size, at => around.series[at] - series[at]))
  fits = rest.usual.misfit() - around.usual.misfit() <= tolerance * routine_bytes
  if routine_bytes == 0.0 {
    if not fits and not are_surprises(intervals_of(history, owner, series), around.usual) {
      return true
    }

    @set_aside.add(path)
  } else if not fits {
    return false
  }

  @parts[owner] = rest
  @parts[path] = Part.of(history, path, series)
  true
}

// Whether these changes, which are part of what a routine describes, are mostly what it didn't
// expect.
fn are_surprises(intervals: [Interval], usual: Routine) -> Bool {
  left =
    List.filled_by(intervals.size, at => (usual.surprises[at] - F64(intervals[at].bytes)).abs())
  left.sum() < usual.misfit()
}

// If folders are written in one place, and keep being moved to another where they're deleted, the
// first isn't growing and the second isn't shrinking. They're judged as one.
fn join_pipelines(history: History, edit groups: Map<Text, List<Text>>) {
  claim every day: Day {
    change_in_groups(history, groups, day) == change_in_groups(history, old groups, day)
  }

  for path in groups.keys() {
    own = pattern_of(history, path, series_of(history, groups[path])) else continue
    if own.rate >= 0.0 and own.often_deleted() == 0 { continue }

    feeds = feeds_of(history, groups, path).into_list()
    (feeder, feed) = feeds.max_by(((_, feed)) => feed.nights) else continue
    if feed.nights >= 2 and is_archive(own, feed, series_of(history, groups[feeder])) {
      joined = groups.swap_remove(path) else panic("a group is only joined in its own turn")
      groups[feeder] += joined
    }
  }
}

// What was moved from one source to another.
data Feed {
  nights: Int = 0,
  bytes: F64 = 0.0,
  may_be_more: Bool = false,  // On some night, there wasn't room to note any more arrivals.
}

// Returns what was moved into this source from each of the others.
fn feeds_of(history: History, groups: Map<Text, List<Text>>, path: Str) -> Map<Text, Feed> {
  var feeds = Map<Text, Feed>()
  for night in history.nights {
    arrivals = night.moves.filter(move => source_at(history, groups, move.to) == path)
    for from, moved in arrivals.group_by(move => source_at(history, groups, move.from)) {
      if from == path { continue }
      edit feed = feeds.get_or_insert(from, Feed {})
      feed.nights += 1
      feed.bytes += moved.sum(move => F64(move.bytes))
      if arrivals.size >= max_moves { feed.may_be_more = true }
    }
  }

  feeds
}

// Whether the moves are large enough to link a feeder's gains with this folder's losses, and next
// to nothing is written here that would then be charged to the feeder.
fn is_archive(own: Pattern, feed: Feed, feeder: Series) -> Bool {
  gained = feeder.sum(bytes => F64(max(bytes, 0)))
  fed = if feed.may_be_more { gained } else { min(feed.bytes, gained) }
  lost = own.splits.sum(split => F64(max(-split.steady - split.cycle - split.jump, 0)))
  written = own.splits.sum(split => F64(max(split.steady + split.cycle, 0)))
  fed >= minor_share * min(gained, lost) and written <= minor_share * fed
}

fn source_at(history: History, groups: Map<Text, List<Text>>, path: Str) -> Text {
  track = folders.owner(path, history.tracks)
  for source, tracks in groups {
    if tracks.has(track) { return source }
  }

  panic("every track is in a group")
}

fn series_of(history: History, tracks: [Text]) -> Series {
  claim result.size == history.nights.size
  claim every at, night in history.nights { result[at] == history.change_in(tracks, night.day) }

  history.nights.map(night => tracks.sum(path => history.tracks[path].change_on(night.day)))
}

spec fn bytes_after(intervals: [Interval], day: Day) -> Int {
  intervals.filter(interval => interval.to > day).sum(interval => interval.bytes)
}

// A night on which the folder couldn't be read is treated like one with no listing at all.
fn intervals_of(history: History, path: Str, series: Series) -> List<Interval> {
  claim every start in 0..history.nights.size {
    if history.can_compare_with(start) and series.size == history.nights.size {
      bytes_after(result, history.nights[start].day) == series[start + 1..].sum()
        and (not result.is_empty() or start == history.nights.size - 1)
    }
  }

  var intervals = List<Interval>(), last_read: Day? = none, bytes = 0
  for at, night in history.nights {
    invariant every interval in intervals {
      any earlier in 0..at { interval.to == history.nights[earlier].day }
    }

    invariant every start in 0..at {
      if history.can_compare_with(start) and series.size == history.nights.size {
        last_read is not none
          and bytes_after(intervals, history.nights[start].day) + bytes
            == series[start + 1..at].sum()
          and (at < history.nights.size
            or (bytes == 0 and (start == at - 1 or not intervals.is_empty())))
      }
    }

    bytes += series[at]
    if history.tracks[path].unread_days.has(night.day) { continue }
    if last_read is some(from) { intervals.push(Interval { from, to: night.day, bytes }) }
    last_read = night.day
    bytes = 0
  }

  intervals
}

fn pattern_of(history: History, path: Str, series: Series) -> Pattern? {
  claim every start in 0..history.nights.size {
    if history.can_compare_with(start) and series.size == history.nights.size {
      if result is some(found) {
        found.change_after(history.nights[start].day) == series[start + 1..].sum()
      } else {
        start == history.nights.size - 1
      }
    }
  }

  intervals = intervals_of(history, path, series)
  if intervals.is_empty() { none } else { pattern.fit(intervals) }
}
