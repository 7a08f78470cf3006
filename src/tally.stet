// Counts what was written in one folder and what was moved in or out, night by night.
// folder_account.stet says why the history can't do that alone.
import bytes { Bytes }
import ./coverage
import ./days { Day }
import ./folders
import ./history { History, Night }
import ./moves { Move }

// A night on which there's nothing to count is left out of each of the maps.
pub data Tally {
  // Each later night's change in size is what was written plus what was moved. This is about the
  // totals alone: a tally goes on while its folder loses a track and gains another.
  balanced_since: Day,
  written: Map<Day, Int> = Map(),  // Deletions count against it.
  moved: Map<Day, Int> = Map(),    // What came in, less what went out.
  moves: Map<Day, Int> = Map(),    // How many moves concerned it.
}

pub Tally is Bytes { balanced_since as "since" }

// Works out as much as the history and its notes of moves show. They may lack some moves on the
// nights that are `unnoted`. Takes each folder's size with all that's within it.
pub fn from_notes(
  history: History,
  sizes: Map<Text, Int>,
  unnoted: Set<Day>,
  folder: Str,
) -> Tally {
  var tally = Tally { balanced_since: coverage.would_be_whole_since(history, sizes, folder) }
  for change in history.changes_within(folder) {
    count(edit tally.written, change.day, change.bytes)
  }

  for night in history.nights[1..] {
    noted = night.moves.filter(move => move.concerns(folder))
    tally.add(
      night.day,
      written: 0,
      moved: noted.sum(move => move.bytes_into(folder)),
      moves: noted.size,
    )
    if unnoted.has(night.day) or noted.any(move => not shows_effect(history, night, move, folder)) {
      tally.balanced_since = max(tally.balanced_since, night.day)
    }
  }

  // If it has no track, whatever it holds that wasn't moved in may be among the changes around it.
  if not history.tracks.has(folder)
      and (sizes.get(folder) else 0) != tally.moved_after(tally.balanced_since) {
    for day in history.days_changed_at(folder) {
      tally.balanced_since = max(tally.balanced_since, day)
    }
  }

  tally
}

// Whether a move's note, beside the history, gives just what the move did to a folder's size.
fn shows_effect(history: History, night: Night, move: Move, folder: Str) -> Bool {
  if not move.crosses(folder) { return true }
  if move.is_around(folder) { return false }

  // The note leaves out what was lost on the way, and doesn't say whether a history went along. If
  // one did, it may have been given back with more than it brought, and have gone on from either
  // end.
  later = history.nights.filter(other => other.day > night.day).flat_map(other => other.moves)
  not history.days_changed_at(move.from).has(night.day)
    and history.days_changed_at(move.to).all(day => day > night.day)
    and history.changes_within(move.from).all(change => change.day < night.day or change.bytes <= 0)
    and not later.any(next => move.concerns(next.from))
}

pub fn Tally.add(edit self, day: Day, written: Int, moved: Int, moves: Int) {
  count(edit @written, day, written)
  count(edit @moved, day, moved)
  count(edit @moves, day, moves)
}

fn count(edit counts: Map<Day, Int>, day: Day, amount: Int) {
  if amount != 0 { counts.get_or_insert(day, 0) += amount }
}

pub fn Tally.forget_until(edit self, baseline: Day) {
  @written.retain((day, _) => day > baseline)
  @moved.retain((day, _) => day > baseline)
  @moves.retain((day, _) => day > baseline)
}

pub fn Tally.written_on(self, day: Day) -> Int { @written.get(day) else 0 }

pub fn Tally.moved_after(self, from: Day) -> Int {
  @moved.filter((day, _) => day > from).values().sum()
}
