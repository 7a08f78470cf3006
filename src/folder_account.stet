// Accounts for the change in one folder's size, as `changes --in` shows it.
//
// That takes two records, since neither is enough alone:
// - The history's tracks say where in the folder bytes were written, so they give the rows. But
//   they leave out moves, and a track follows its folder to a new path, as a forecast needs it to.
//   coverage.stet knows how far back a folder's tracks go.
// - The folder's tally stays at its path, and counts what was written there and what was moved in
//   or out, but not where within it. tally.stet describes one, and ledger.stet keeps them up to
//   date.
import ./changes { Account, Row }
import ./coverage
import ./days { Day }
import ./disk { Disk }
import ./folders
import ./history { History }
import ./tally { Tally }

// Too little is remembered to answer for the nights that were asked about.
pub data TooLittle {
  known_since: Day?,  // The earliest night that could be asked about, if there is one.
}

// Covers the nights from the one at `start` to the latest, in at most `max_rows` rows. The folder
// isn't the top.
pub fn account(disk: Disk, folder: Str, start: Size, max_rows: Size) -> Account {
  require start < disk.history.nights.size
  claim if succeeds {
    result.rows.sum(row => row.bytes) + result.moved + result.remainder == result.total
      and every row in result.rows { folders.lies_in(row.path, folder) }
  }

  (counted, since) = what_is_known(disk, folder) else fail TooLittle { known_since: none }
  if since > disk.history.nights[start].day { fail TooLittle { known_since: since } }
  draw_up(disk, folder, counted, start, max_rows)
}

// Returns the folder's tally, and the night since which its account is known, or none if it has no
// track. The rows need its tracks to be whole, and the total needs its tally to balance. Either may
// have begun later, since a folder can lose its track or its tally and keep the other.
fn what_is_known(disk: Disk, folder: Str) -> (Tally, Day)? {
  rows_since = try coverage.whole_since(disk.history, disk.snapshot, folder)
  counted = disk.ledger.tally_of(disk.history, disk.snapshot, folder)
  since = max(rows_since, counted.balanced_since)
  (counted, since)
}

fn draw_up(disk: Disk, folder: Str, counted: Tally, start: Size, max_rows: Size) -> Account {
  require start < disk.history.nights.size

  from = disk.history.nights[start].day
  var found = add_up(as_written(disk, folder), folder, start, max_rows, counted.moved_after(from))
  found.lacks_notes = lacks_notes(disk.history, folder, counted, from)
  found
}

// Returns the history with the folder's tracks made to agree with their tallies. They differ where
// a folder took its history along as it moved into or out of this one. What it had gained by then
// is among the bytes that were moved, so it's put back where it was written, or it would count
// twice.
fn as_written(disk: Disk, folder: Str) -> History {
  tracks = disk.history.tracks
  var restored = copy disk.history
  inner =
    disk.ledger.tallies.filter((path, _) => tracks.has(path) and folders.is_within(path, folder))
  own = inner.get(folder) else return restored
  for night in disk.history.nights[1..] {
    day = night.day
    recorded =
      folders.totals_within(Map.of_pairs(tracks.map((path, track) => (path, track.change_on(day)))))
    if recorded[folder] == own.written_on(day) { continue }
    for path, counted in inner {
      brought = recorded[path] - counted.written_on(day)
      if brought == 0 { continue }
      restored.tracks[path].add(day, -brought)
      restored.tracks[folders.owner(folders.parent(path), tracks)].add(day, brought)
    }
  }

  restored
}

// The folder is judged as if it were a disk of its own, since its changes may otherwise be part of
// a pattern that belongs to a folder outside it.
fn add_up(history: History, folder: Str, start: Size, max_rows: Size, moved: Int) -> Account {
  require start < history.nights.size and history.tracks.has(folder)
  claim result.moved == moved
    and result.total
      == moved + history.nights[start + 1..].sum(night => history.change_within(folder, night.day))
  claim result.rows.sum(row => row.bytes) + result.moved + result.remainder == result.total
  claim every row in result.rows { folders.lies_in(row.path, folder) }
  claim if history.of_folder(folder) returns own and changes.ranked_rows(own, start) returns all {
    result.rows.size <= min(all.size, max_rows)
      and (every at, row in result.rows { row.bytes == all[at].bytes })
      and if own.can_compare_with(start) {
        result.remainder == all[result.rows.size..].sum(row => row.bytes)
      }
  }

  inner = history.of_folder(folder)
  rows = changes.most_notable(changes.ranked_rows(inner, start), max_rows)
  written = inner.change_since(start)
  Account {
    folder,
    from: history.nights[start].day,
    to: history.latest().day,
    rows: rows.map(row => Row { ..row, path: folders.join(folder, row.path) }),
    moved,
    remainder: written - rows.sum(row => row.bytes),
    total: written + moved,
  }
}

// Whether the history has no note of some move that concerned the folder after this night.
fn lacks_notes(history: History, folder: Str, counted: Tally, from: Day) -> Bool {
  history.nights.filter(night => night.day > from).any(night => {
    noted = night.moves.filter(move => move.concerns(folder))

    // Folders that are too small to remember never have one.
    noted.size < (counted.moves.get(night.day) else 0)
      or ((counted.moved.get(night.day) else 0) != 0
        and not noted.any(move => move.crosses(folder)))
  })
}
