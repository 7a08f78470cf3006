// The pruned tree of one disk's folders, with how much each changed on each night.
import bytes { Bytes }
import ./amounts { ByteCount }
import ./days { Day, later }
import ./folders
import ./moves { Move, Renames }
import ./unreadable { Unreadable }

// Long enough to see a monthly cycle four times.
pub const max_days = 124

// The most moves that are noted for a night.
pub const max_moves = 10

pub data Night {
  day: Day,
  used: ByteCount,
  moves: List<Move> = [],

  // The bytes in use plus the free room, if that was given. It falls when room is lost unlisted.
  measured_capacity: ByteCount? = none,
}

// A track covers a folder and all that's below it, apart from folders that have their own tracks.
pub data Track {
  changes: Map<Day, Int> = Map(),  // A night with no change is left out.
  unread_days: Set<Day> = Set(),
  coverage: Coverage = Coverage {},
}

// Even an empty field takes room, so the state saves this apart from the tracks, if it fits.
pub Track is Bytes { skip coverage }

pub data Coverage {
  whole_since: Day? = none,  // None of the folder's later changes are in a track around it.
  masked_on: Day? = none,    // The latest night on which a gain and a loss were added together.
}

pub fn Track.change_on(self, day: Day) -> Int { @changes.get(day) else 0 }

// It takes this many nights with the free room to see that it keeps falling.
pub const kept_readings = 4

pub data History {
  nights: List<Night>,
  tracks: Map<Text, Track> = Map(),

  // Those of the latest few nights with the free room that are too old to be among `nights`.
  earlier_readings: List<Night> = [],
} where nights.size > 0

// All that the folders gained or lost on one night.
pub spec fn History.change_on(self, day: Day) -> Int {
  @tracks.entry_list().sum(entry => entry.value.change_on(day))
}

// All that was gained or lost on one night in a folder's track and those within it.
pub spec fn History.change_within(self, folder: [u8], day: Day) -> Int {
  @tracks.entry_list()
    .filter(entry => folders.lies_in(entry.key, folder))
    .sum(entry => entry.value.change_on(day))
}

// What these tracks gained or lost on one night.
pub spec fn History.change_in(self, paths: [Text], day: Day) -> Int {
  paths.sum(path => if @tracks.get(path) is some(track) { track.change_on(day) } else { 0 })
}

pub spec fn History.is_in_order(self) -> Bool {
  every i in 0..@nights.size {
    every j in i + 1..@nights.size { @nights[i].day < @nights[j].day }
  }
}

// Whether every track could be read on both the night at `start` and the latest.
pub spec fn History.can_compare_with(self, start: Int) -> Bool {
  0 <= start < @nights.size and @is_in_order() and every _, track in @tracks {
    not track.unread_days.has(@nights[start].day)
      and not track.unread_days.has(@nights[@nights.size - 1].day)
  }
}

// The folders' changes add up to each night's change in the bytes in use.
pub spec fn History.adds_up(self) -> Bool {
  nights = @nights
  @is_in_order()
    and (every at in 1..nights.size {
      @change_on(nights[at].day) == nights[at].used - nights[at - 1].used
    })
    and (every day: Day { day <= nights[nights.size - 1].day or @change_on(day) == 0 })
}

// A folder is large if it has a hundredth of the bytes in use. A night's change counts for this
// many times as much as bytes that just sit there.
const large_share = 100.0
const change_weight = 1000.0

pub fn History.latest(self) -> read Night { @nights[@nights.size - 1] }

// The position of the latest night that's at least this many days before the last, or else the
// first.
pub fn History.night_before(self, count: Size) -> Size {
  @nights.find_last_where(night => @latest().day - night.day >= count) else 0
}

// All that the tracks gained or lost since the night at `start`.
pub fn History.change_since(self, start: Size) -> Int {
  require start < @nights.size
  claim result == @nights[start + 1..].sum(night => @change_on(night.day))

  @nights[start + 1..].sum(night => @tracks.map((_, track) => track.change_on(night.day)).sum())
}

pub data Change { day: Day, bytes: Int }

pub fn History.changes_within(self, folder: Str) -> List<Change> {
  var found = List<Change>()
  for path, track in @tracks {
    if folders.is_within(path, folder) {
      found += track.changes.map((day, bytes) => Change { day, bytes })
    }
  }

  found
}

// The nights on which anything changed in a folder, or in the track that it's part of.
pub fn History.days_changed_at(self, folder: Str) -> Set<Day> {
  around = @tracks[folders.owner(folder, @tracks)]
  Set.of(@changes_within(folder).map(change => change.day) + around.changes.keys())
}

// The nights on which the free room was given.
pub fn History.readings(self) -> List<Night> {
  @earlier_readings + @nights.filter(night => night.measured_capacity is not none)
}

// Returns a folder's tracks and the moves within it, as if it were the top. The nights keep the
// whole disk's bytes in use.
pub fn History.of_folder(self, folder: Str) -> History {
  claim result.nights.size == @nights.size
  claim every at, night in @nights { result.nights[at].day == night.day }
  claim every day: Day { result.change_on(day) == @change_within(folder, day) }

  var inner = History {
    nights: @nights.map(night => Night { ..night, moves: moves.within(night.moves, folder) }),
    tracks: @tracks.filter((path, _) => folders.is_within(path, folder)),
  }

  inner.regroup(path => folders.below(path, folder))
  inner
}

// A second listing on the same day brings that night up to date.
pub fn History.add(edit self, take night: Night, changes: Map<Text, Int>) {
  require night.day >= @latest().day
  claim @latest().used == (old night).used
  claim if (old self).adds_up()
      and changes.values().sum() == (old night).used - (old self).latest().used {
    @adds_up()
  }

  day = night.day
  if day == @latest().day {
    @nights[@nights.size - 1] = Night {
      ..night,
      moves: @latest().moves + night.moves,
      measured_capacity: night.measured_capacity else @latest().measured_capacity,
    }
  } else {
    @nights.push(night)
  }

  @count(day, changes)
}

fn History.count(edit self, day: Day, changes: Map<Text, Int>) {
  claim identical(@nights, old @nights)
  claim @change_on(day) == (old self).change_on(day) + changes.values().sum()
  claim every other: Day {
    other == day or @change_on(other) == (old self).change_on(other)
  }

  for path, bytes in changes { @tracks.get_or_insert(path, Track {}).add(day, bytes) }
}

// Notes which tracks couldn't be read on the latest night.
pub fn History.mark_unread(edit self, unreadable: Unreadable) {
  claim identical(@nights, old @nights)
  claim if (old self).adds_up() { @adds_up() }

  day = @latest().day
  for path, edit track in @tracks {
    if unreadable.covers(path) {
      track.unread_days.add(day)
    } else {
      track.unread_days.swap_remove(day)
    }
  }
}

pub fn History.rename(edit self, renames: Renames) {
  claim identical(@nights, old @nights)
  claim if (old self).adds_up() { @adds_up() }

  @regroup(path => renames.apply(path))
}

// Charges what was recorded within one folder, up to this day, to the same paths within another.
pub fn History.transfer(edit self, from: Str, to: Str, until: Day) {
  claim identical(@nights, old @nights)
  claim every day: Day { @change_on(day) == (old self).change_on(day) }

  for path in @tracks.keys().filter(path => folders.is_within(path, from)) {
    earlier = @tracks[path].split_off(until)
    @tracks.get_or_insert(folders.rebase(path, from, to), Track {}).absorb(earlier)
  }
}

// Removes and returns all that it has up to this day.
fn Track.split_off(edit self, until: Day) -> Track {
  claim every day: Day {
    @change_on(day) + result.change_on(day) == (old self).change_on(day)
  }

  var earlier = copy self
  earlier.changes.retain((day, _) => day <= until)
  earlier.unread_days.retain(day => day <= until)
  @changes.retain((day, _) => day > until)
  @unread_days.retain(day => day > until)
  earlier
}

fn History.regroup(edit self, new_path: fn(Str) -> Text) {
  claim identical(@nights, old @nights)
  claim every day: Day { @change_on(day) == (old self).change_on(day) }

  tracks = replace(edit @tracks, Map()).into_list()
  for at, (path, track) in tracks {
    invariant every day: Day {
      @change_on(day) == tracks[..at].sum(entry => entry.1.change_on(day))
    }

    @tracks.get_or_insert(new_path(path), Track {}).absorb(track)
  }
}

fn Track.absorb(edit self, other: Track) {
  claim every day: Day {
    @change_on(day) == (old self).change_on(day) + other.change_on(day)
  }

  for day, bytes in other.changes { @add(day, bytes) }
  @unread_days.add_all(other.unread_days)
  @coverage = Coverage {
    whole_since: later(@coverage.whole_since, other.coverage.whole_since),
    masked_on: later(@coverage.masked_on, other.coverage.masked_on),
  }
}

pub fn Track.add(edit self, day: Day, bytes: Int) {
  edit change = @changes.get_or_insert(day, 0)
  is_masked = change.sign() * bytes.sign() < 0
  change += bytes
  if is_masked { @coverage.masked_on = later(@coverage.masked_on, day) }
}

// Leaves coverage to work out what it can from the changes alone.
pub fn History.forget_coverage(edit self) {
  claim identical(@nights, old @nights)
  claim if (old self).adds_up() { @adds_up() }

  for _, edit track in @tracks { track.coverage = Coverage {} }
}

// The oldest night that's kept becomes the baseline, which has no changes.
pub fn History.keep_days(edit self, count: Size) {
  claim @latest().used == (old self).latest().used
  claim if (old self).adds_up() { @adds_up() }

  oldest = @latest().day - count
  latest_readings = copy @readings().last_items(kept_readings)
  first = @nights.find_where(night => night.day >= oldest) else panic("the latest night is kept")
  @nights.remove_range(0, first)
  baseline = @nights[0].day
  @earlier_readings =
    latest_readings.filter(night => night.day < baseline).map(night => Night { ..night, moves: [] })
  @forget_until(baseline)
}

fn History.forget_until(edit self, baseline: Day) {
  claim identical(@nights, old @nights)
  claim every day: Day {
    day <= baseline or @change_on(day) == (old self).change_on(day)
  }

  for _, edit track in @tracks { track.forget_until(baseline) }
}

fn Track.forget_until(edit self, baseline: Day) {
  claim every day: Day {
    day <= baseline or @change_on(day) == (old self).change_on(day)
  }

  @changes.retain((day, bytes) => day > baseline and bytes != 0)
  @unread_days.retain(day => day >= baseline)
}

pub fn History.keep_moves(edit self, per_night: Size) {
  claim @latest().used == (old self).latest().used
  claim if (old self).adds_up() { @adds_up() }

  for edit night in @nights {
    night.moves.sort_by(move => -move.bytes)
    night.moves.truncate(per_night)
  }
}

// Keeps a track for the top, and for at most `max_tracks` folders that are large or changing. Every
// other track is added to the nearest one above it.
pub fn History.prune(edit self, sizes: Map<Text, Int>, max_tracks: Size) {
  claim identical(@nights, old @nights)
  claim if (old self).adds_up() { @adds_up() }

  var weights = Map<Text, F64>()
  for path, bytes in folders.totals_within(sizes) { weights[path] = F64(bytes) }

  var activity = Map<Text, Int>()
  today = @latest().day
  for path, track in @tracks {
    activity[path] = track.changes.map((day, bytes) => bytes.abs() / (today - day + 1)).sum()
  }

  for path, bytes in folders.totals_within(activity) {
    weights.get_or_insert(path, 0.0) += change_weight * F64(bytes)
  }

  var notable = weights
    .filter((path, weight) => path != folders.top and large_share * weight > F64(@latest().used))
    .into_list()
  notable.sort_by(((path, weight)) => (-weight, path[..]))
  var kept: Map<Text, F64> = Map.of_pairs(notable.first_items(max_tracks))
  kept[folders.top] = 0.0

  for path, edit track in @tracks {
    if not kept.has(path) {
      track.unread_days = Set()
      track.coverage.whole_since = none
    }
  }

  @regroup(path => folders.owner(path, kept))
  for path, _ in kept { _ = @tracks.get_or_insert(path, Track {}) }
}
