// The tallies of a disk's folders, which are kept up as each night is recorded.
import ./comparison { Comparison }
import ./days { Day }
import ./folders
import ./history { History }
import ./moves { Move }
import ./snapshot { Snapshot }
import ./tally { Tally }

pub data Ledger {
  tallies: Map<Text, Tally> = Map(),
  unnoted: Set<Day> = Set(),  // The nights on which some moves may have no note.
}

// Stands in for the ledger of a history that was saved without one. A night may have lost some of
// its notes if it has as many as one of the `caps`.
pub fn missing(history: History, caps: [Int]) -> Ledger {
  full = history.nights.filter(night => caps.has(night.moves.size))
  Ledger { unnoted: Set.of(full.map(night => night.day)) }
}

pub fn Ledger.tally_of(self, history: History, snapshot: Snapshot, folder: Str) -> Tally {
  if @tallies.get(folder) is some(kept) { return kept }
  tally.from_notes(history, folders.totals_within(snapshot.sizes()), @unnoted, folder)
}

// What one listing did to each folder, with all that's within it.
pub data Entry { day: Day, sizes: Map<Text, Int>, written: Map<Text, Int>, moves: List<Move> }

pub fn Entry.of(day: Day, found: Comparison) -> Entry {
  Entry {
    day,
    sizes: folders.totals_within(found.tonight.sizes()),
    written: folders.totals_within(found.changes),
    moves: found.moves,
  }
}

// Takes the history and the snapshot from before the listing, and the folders that now have tracks.
// A folder may be moved into long before it has one, so some of those are tallied too.
pub fn Ledger.add(
  edit self,
  history: History,
  before: Snapshot,
  tonight: Entry,
  tracked: [Text],
  max_others: Size,
) {
  sizes = folders.totals_within(before.sizes())
  for folder in tracked + busiest(tonight.moves, max_others) {
    if folder == folders.top or @tallies.has(folder) { continue }
    @tallies[folder] = tally.from_notes(history, sizes, @unnoted, folder)
  }

  for folder, edit counted in @tallies {
    written = tonight.written.get(folder) else 0
    unexplained = (tonight.sizes.get(folder) else 0) - (sizes.get(folder) else 0) - written
    concerning = tonight.moves.filter(move => move.concerns(folder))
    counted.add(
      tonight.day,
      written,
      moved(unexplained, concerning, before, folder),
      concerning.size,
    )
  }
}

// Returns the folders that the most bytes were moved from or to.
fn busiest(all: [Move], count: Size) -> List<Text> {
  var ends = Map<Text, Int>()
  for move in all {
    ends.get_or_insert(move.from, 0) += move.bytes
    ends.get_or_insert(move.to, 0) += move.bytes
  }

  largest(folders.totals_within(ends), count)
}

fn largest(amounts: Map<Text, Int>, count: Size) -> List<Text> {
  amounts.keys().sorted_by(path => (-amounts[path], path[..])).first_items(count)
}

// Whatever a folder gained that wasn't written there was moved in. But if it had no pool of its
// own, some of that may have been there already, in the pool around it. The notes then settle how
// much.
fn moved(unexplained: Int, concerning: [Move], before: Snapshot, folder: Str) -> Int {
  if before.pools.has(folder) or concerning.any(move => move.brings(folder)) { return unexplained }
  pooled = before.pools.get(folders.owner(folder, before.pools)) else 0
  concerning.sum(move => move.bytes_into(folder)).clamp(unexplained - pooled, unexplained)
}

// Call this before the history is cut down to so many notes a night.
pub fn Ledger.note_crowded(edit self, history: History, per_night: Size) {
  @unnoted.extend(
    history.nights.filter(night => night.moves.size > per_night).map(night => night.day)
  )
}

// Keeps the history's nights, for the folders that have tracks and for those of the others into or
// out of which the most was moved.
pub fn Ledger.prune(edit self, history: History, max_others: Size) {
  baseline = history.nights[0].day
  @unnoted.retain(day => day > baseline)
  var traffic = Map<Text, Int>()
  for folder, edit counted in @tallies {
    counted.forget_until(baseline)
    if not history.tracks.has(folder) and not counted.moved.is_empty() {
      traffic[folder] = counted.moved.values().sum(bytes => bytes.abs())
    }
  }

  others = Set.of(largest(traffic, max_others))
  @tallies.retain((folder, _) => history.tracks.has(folder) or others.has(folder))
}
