// The steps that a plan supposes, and what they do to a disk's forecast.
import ./days { Day }
import ./disk { Disk }
import ./folders
import ./room
import ./sources { SizedSource }

pub data Steps { paused: List<Text> = [] }

pub data UnknownFolder { typed: Text }

// Takes the folders as they were typed. Sorts them, and leaves out any step that another covers.
pub fn choose(disk: Disk, to_pause: [Text]) -> Steps {
  // A folder with a history may be empty tonight, as a cache is after its cleanup.
  known = folders.with_ancestors(disk.snapshot.sizes().keys() + disk.history.tracks.keys())
  for typed in to_pause {
    if typed == "" or not known.has(folders.normalize(typed)) { fail UnknownFolder { typed } }
  }

  Steps { paused: outermost(to_pause) }
}

fn outermost(typed: [Text]) -> List<Text> {
  var kept = List<Text>()

  // A folder sorts before all that's within it.
  for path in typed.map(each => folders.normalize(each)).sorted() {
    if not is_within_any(path, kept) { kept.push(path) }
  }

  kept
}

// Room that's lost outside the listing is in no folder, not even the top.
fn is_within_any(path: Str, outer: [Text]) -> Bool {
  path != room.unlisted and outer.any(folder => folders.is_within(path, folder))
}

// Returns the parts of a forecast as they'd go on with these steps taken.
pub fn Steps.apply(self, parts: [SizedSource], today: Day) -> List<SizedSource> {
  parts.map(part => if is_within_any(part.source.path, @paused) {
    SizedSource { ..part, stops_on: today }
  } else {
    part
  })
}
