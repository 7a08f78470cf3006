// Works out how far back a folder's history is whole. While a folder has no track, its changes are
// added to the track around it, and can't be taken out of that again.
import ./days { Day }
import ./folders
import ./history { History }
import ./snapshot { Snapshot }

// Returns the night after which all of a folder's changes are in its own tracks, if it has any.
pub fn whole_since(history: History, snapshot: Snapshot, folder: Str) -> Day? {
  if not history.tracks.has(folder) { return none }
  would_be_whole_since(history, folders.totals_within(snapshot.sizes()), folder)
}

// The same for any folder, as if it were given a track now. Takes each folder's size with all
// that's within it.
pub fn would_be_whole_since(history: History, sizes: Map<Text, Int>, folder: Str) -> Day {
  work_out(history, sizes, folder, is_repeat: false)
}

// Notes that night in each track that lacks it. Later on, a folder that was quiet couldn't be told
// from one that had no track. `is_repeat` says that the latest night had an earlier listing too.
pub fn note(edit history: History, snapshot: Snapshot, is_repeat: Bool) {
  claim identical(history.nights, old history.nights)
  claim if (old history).adds_up() { history.adds_up() }

  sizes = folders.totals_within(snapshot.sizes())

  // A folder sorts before all that's within it.
  for path in history.tracks.keys().sorted() {
    since = work_out(history, sizes, path, is_repeat)
    history.tracks[path].coverage.whole_since = since
  }
}

fn work_out(history: History, sizes: Map<Text, Int>, folder: Str, is_repeat: Bool) -> Day {
  if history.tracks.get(folder)?.coverage.whole_since is some(noted) { return noted }
  if folder == folders.top { return history.nights[0].day }

  // It has had a track at least since its first change. One that's noted was brought by a move.
  began = history.tracks
    .filter_map((path, track) => {
      if track.coverage.whole_since is not none or not folders.is_within(path, folder) {
        return none
      }

      track.changes.keys().min()
    })
    .min()

  // If it's new, then whatever was written at its path before that was also deleted.
  is_new = (sizes.get(folder) else 0) == bytes_arrived(history, folder, began)
  outer = folders.owner(folders.parent(folder), history.tracks)
  around = history.tracks[outer]
  var since = work_out(history, sizes, outer, is_repeat)
  for night in history.nights {
    is_shared = is_repeat and night.day == history.latest().day
    if began is some(day) and night.day >= day and not (night.day == day and is_shared) { break }
    change = around.change_on(night.day)
    is_masked = around.coverage.masked_on is some(last) and night.day <= last
    if is_masked or change < 0 or (change > 0 and not is_new) { since = max(since, night.day) }
  }

  since
}

// What a folder would hold if it was empty until its track began, or something was moved in.
fn bytes_arrived(history: History, folder: Str, began: Day?) -> Int {
  var bytes = 0, first = began else history.latest().day
  for night in history.nights {
    for move in night.moves {
      if folders.is_within(move.to, folder) and not folders.is_within(move.from, folder) {
        bytes += move.bytes
        first = min(first, night.day)
      }
    }
  }

  bytes + history.changes_within(folder)
    .filter(change => change.day >= first)
    .sum(change => change.bytes)
}
