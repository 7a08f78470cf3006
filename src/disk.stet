// All that's known about one disk, and how a night's listing is added to it.
import bytes { Bytes }
import ./amounts { ByteCount }
import ./comparison
import ./coverage
import ./days { Day }
import ./filing
import ./folders
import ./history { History, Night }
import ./ledger { Entry, Ledger }
import ./listing { Listing }
import ./moves { Renames }
import ./snapshot { Snapshot }
import ./sources

pub data Disk {
  capacity: ByteCount,
  history: History,
  snapshot: Snapshot,
  is_capacity_stated: Bool = false,  // It was given as such, since the free room last was.
  ledger: Ledger = Ledger {},
}

// The state saves the ledger apart from the disk, if it fits.
pub Disk is Bytes { skip ledger }

// How much is kept. A lower level is only used when the state wouldn't fit in its limit.
pub table Detail | landmarks: Size | tracks: Size | moves_per_night: Size | days: Size {
  full           | 5000            | 400          | history.max_moves     | history.max_days
  high           | 2000            | 300          | history.max_moves     | history.max_days
  good           | 800             | 200          | 5                     | history.max_days
  fair           | 300             | 100          | 3                     | history.max_days
  modest         | 100             | 40           | 2                     | history.max_days
  low            | 30              | 16           | 1                     | history.max_days
  sparse         | 10              | 8            | 1                     | 62
  scant          | 0               | 4            | 1                     | 31
  least          | 0               | 0            | 0                     | 15
}

// A folder with less than a millionth of the bytes in use is pooled, however much room there is.
const landmark_share = 1_000_000

// Each night's changes add up, and the latest night's bytes are those of the snapshot.
pub spec fn Disk.adds_up(self) -> Bool {
  @history.adds_up() and @history.nights[@history.nights.size - 1].used == @snapshot.total()
}

pub type Problem = before_latest(Day) | too_large

pub data UnknownFolder { typed: Text }

// The listing for `first_day` becomes the baseline, so none of it counts as growth.
pub fn Disk.empty(first_day: Day) -> Disk {
  claim result.adds_up()

  Disk {
    capacity: 0,
    history: History { nights: [Night { day: first_day, used: 0 }] },
    snapshot: Snapshot {},
  }
}

pub fn Disk.used(self) -> ByteCount { @history.latest().used }

// Takes the folders as they were typed, and fails at the first that isn't remembered.
pub fn Disk.check_known(self, named: [Text]) {
  // A folder with a history may be empty tonight, as a cache is after its cleanup.
  known = folders.with_ancestors(@snapshot.sizes().keys() + @history.tracks.keys())
  for typed in named {
    if typed == "" or not known.has(folders.normalize(typed)) { fail UnknownFolder { typed } }
  }
}

// The history changes first, since it decides which folders are worth a track. The snapshot is then
// pruned to match those, and the ledger comes last, since it needs to know which they are.
pub fn Disk.record(edit self, day: Day, listing: Listing) {
  claim if succeeds and listing.unreadable.is_empty() { @used() == listing.bytes }
  claim if (old self).adds_up() { @adds_up() }

  if day < @history.latest().day { fail Problem.before_latest(@history.latest().day) }
  found = comparison.compare(@snapshot, listing)
  used = ByteCount.of(found.tonight.bytes()) else fail Problem.too_large

  // The ledger compares the two nights, each as it was before tonight's pruning.
  entry = Entry.of(day, found)
  earlier = copy @history

  @add_night(Night { day, used, moves: found.moves }, found.changes, found.renames)
  before = replace(edit @snapshot, take found.tonight)
  @prune(:full)
  @annotate(listing, is_repeat: day == earlier.latest().day)

  // The first night has nothing to be compared with.
  if day > earlier.nights[0].day {
    @ledger.add(earlier, before, entry, @history.tracks.keys(), max_others: Detail.full.tracks)
    @ledger.prune(@history, max_others: Detail.full.tracks)
  }
}

// Tonight's changes are at tonight's paths, so the tracks are moved there before they're added.
fn Disk.add_night(edit self, take night: Night, changes: Map<Text, Int>, renames: Renames) {
  require night.day >= @history.latest().day
  claim @used() == (old night).used
  claim if (old @history).adds_up()
      and changes.values().sum() == (old night).used - (old self).used() {
    @history.adds_up()
  }

  // A habit has to show in the earlier nights, so tonight's moves mustn't be among them yet.
  filed = filing.habitual(@history, renames)
  @history.rename(@renames_of_sources(renames, filed))

  // This goes by which places have no track, and adding the changes would give them one.
  unfiling = filing.ways_back(@history, filed)
  @history.add(night, changes)
  if not unfiling.targets.is_empty() { @history.rename(unfiling) }
}

// A folder that has its own pattern takes its history with it, unless it's only being filed away.
// Any other leaves it behind, or filing last week's recordings in an archive would make the archive
// seem to have been growing.
fn Disk.renames_of_sources(self, renames: Renames, filed: Renames) -> Renames {
  if renames.targets.is_empty() { return renames }
  holders = folders.with_ancestors(sources.find(@history).map(source => source.path))
  Renames {
    targets: renames.targets.filter((from, _) => holders.has(from) and not filed.targets.has(from)),
  }
}

// Adds what depends on which pools and tracks are left, so it has to follow the pruning.
// `is_repeat` says that the latest night had an earlier listing too.
fn Disk.annotate(edit self, listing: Listing, is_repeat: Bool) {
  claim @used() == (old self).used()
  claim if (old self).adds_up() { @adds_up() }

  @snapshot.note_branches(listing.folders())

  // Giving a history back can make a track, which has to be marked like the others.
  filing.return_histories(edit @history, @snapshot)
  @history.mark_unread(@snapshot.unreadable)
  coverage.note(edit @history, @snapshot, is_repeat)
}

// Takes the room that was left on the latest night.
pub fn Disk.record_free(edit self, free: ByteCount) {
  claim if (old self).adds_up() { @adds_up() }

  @capacity = ByteCount.of(@used() + free) else fail Problem.too_large
  @is_capacity_stated = false
  @history.nights[@history.nights.size - 1].measured_capacity = @capacity
}

pub fn Disk.state_capacity(edit self, capacity: ByteCount) {
  claim if (old self).adds_up() { @adds_up() }

  @capacity = capacity
  @is_capacity_stated = true
}

// If the capacity comes from the free room, returns the night on which that was given.
pub fn Disk.measured_on(self) -> Day? {
  if @is_capacity_stated { return none }
  readings = @history.readings()
  last = try readings.last()

  // In a state from before that field was saved, only the amount shows where it came from.
  if last.measured_capacity == @capacity { last.day } else { none }
}

pub fn Disk.prune(edit self, detail: Detail) {
  claim @used() == (old self).used()
  claim if (old self).adds_up() { @adds_up() }

  @history.keep_days(detail.days)
  @ledger.note_crowded(@history, detail.moves_per_night)
  @history.keep_moves(detail.moves_per_night)
  @history.prune(@snapshot.sizes(), detail.tracks)
  @ledger.prune(@history, max_others: detail.tracks)
  @snapshot.prune(@history.tracks.keys(), detail.landmarks, @used() / landmark_share)
}
