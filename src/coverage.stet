// Works out how far back a folder's history is whole. While a folder has no track, its changes are
// added to the track around it, and can't be taken out of that again.
import ./days { Day }
import ./folders
import ./history { History }
import ./snapshot { Snapshot }

// Returns the night after which all of a folder's changes are in its own tracks, if it has any.
pub fn whole_since(history: History, snapshot: Snapshot, folder: Str) -> Day? {
  if not history.tracks.has(folder) { return none }
  work_out(history, folders.totals_within(snapshot.sizes()), folder)
}

fn work_out(history: History, sizes: Map<Text, Int>, folder: Str) -> Day {
  if folder == folders.top { return history.nights[0].day }

  // It has had a track at least since the first change that's recorded in it.
  began = history.changes_within(folder).map(change => change.day).min()
  earlier = history.nights.filter(night => if began is some(day) { night.day < day } else { true })

  // If it's new, then whatever was written at its path before that was also deleted.
  is_new = (sizes.get(folder) else 0) == bytes_arrived(history, folder, began)
  outer = folders.owner(folders.parent(folder), history.tracks)
  doubtful = earlier.map(night => night.day).filter(day => {
    change = history.tracks[outer].change_on(day)
    if is_new { change < 0 } else { change != 0 }
  })

  inherited = work_out(history, sizes, outer)
  max(inherited, doubtful.last() else inherited)
}

// What a folder would hold if it was empty until its track began, or something was moved in.
fn bytes_arrived(history: History, folder: Str, began: Day?) -> Int {
  var bytes = 0, first = began else history.latest().day
  for night in history.nights {
    for move in night.moves {
      if folders.is_within(move.to, folder) and not folders.is_within(move.from, folder) {
        bytes += move.bytes
        first = min(first, night.day)
      }
    }
  }

  bytes + history.changes_within(folder)
    .filter(change => change.day >= first)
    .sum(change => change.bytes)
}
