// Tells a folder that's filed away and begun afresh from one that has a new name. Only the second
// should take its history along, since growth is charged to where the bytes first appear.
import ./days { Day }
import ./evidence { likeness }
import ./folders
import ./history { Change, History }
import ./moves { Move, Renames }
import ./snapshot { Snapshot }
import ./statistics { ranked }

// Returns the renames of folders that have gone to such a place before, and were then made again
// rather than moved back.
pub fn habitual(history: History, renames: Renames) -> Renames {
  earlier = history.nights.flat_map(night => night.moves)
  routes = Set.of(earlier.map(move => (move.from, place(move.to))))
  arrivals = Set.of(earlier.map(move => move.to))
  Renames {
    targets: renames.targets.filter((from, to) => {
      routes.has((from, place(to))) and not arrivals.has(from)
    }),
  }
}

// Archives are often divided by date.
fn place(path: Str) -> List<u8> {
  folders.parent(path).bytes.filter(byte => not byte.is_digit())
}

// What's written to a folder on the night that it's filed away belongs with the rest of its
// history. Returns the renames that put it there, apart from places that have changes of their own.
pub fn ways_back(history: History, filed: Renames) -> Renames {
  fresh = filed.targets.filter((_, to) => not history.tracks.has(to))
  Renames { targets: Map.of_pairs(fresh.map((from, to) => (to, from))) }
}

// The first time that a folder is filed away, nothing shows that it will be back. So it's given its
// history again once it is.
pub fn return_histories(edit history: History, snapshot: Snapshot) {
  claim identical(history.nights, old history.nights)
  claim if (old history).adds_up() { history.adds_up() }

  sizes = folders.totals_within(snapshot.sizes())
  for night in reverse copy history.nights {
    for move in night.moves {
      if snapshot.unreadable.covers(move.to) { continue }
      if has_come_back(history, move, night.day, bytes_there: sizes.get(move.to) else 0) {
        history.transfer(move.to, move.from, until: night.day)
      }
    }
  }
}

// Whether a folder took its history along, and its growth has gone on at the old path and not the
// new.
fn has_come_back(history: History, move: Move, moved_on: Day, bytes_there: Int) -> Bool {
  here = history.changes_within(move.from)
  if here.is_empty() or here.any(change => change.day < moved_on) { return false }
  there = history.changes_within(move.to)
  gains = there.filter(change => change.day < moved_on and change.bytes > 0)
  if gains.is_empty() { return false }

  // If it joined or replaced other folders, their histories can't be told from its own.
  earlier = history.nights.filter(night => night.day < moved_on).flat_map(night => night.moves)
  if earlier.any(other => other.to == move.to) { return false }
  since = there.filter(change => change.day > moved_on)
  written_as_it_moved = gained(there.filter(change => change.day == moved_on))
  if bytes_there - since.sum(change => change.bytes) > move.bytes + written_as_it_moved {
    return false
  }

  // A note that's left in either place isn't its growth.
  enough = ranked(gains.map(change => F64(change.bytes)), percent: 50) / likeness
  F64(gained(since)) < enough <= F64(gained(here))
}

fn gained(changes: [Change]) -> Int { changes.sum(change => max(change.bytes, 0)) }
