// The steps that a plan supposes, and what they do to a disk's forecast.
import ./days { Day }
import ./disk { Disk }
import ./folders
import ./room
import ./snapshot { Snapshot }
import ./sources { SizedSource }

pub data Steps { deleted: List<Text> = [], paused: List<Text> = [] }

pub data Effect {
  parts: List<SizedSource>,
  freed: Int,  // The bytes that come off the level on every day, from the latest night on.
}

// Takes the folders as they were typed. Sorts them, and leaves out any step that another covers.
pub fn choose(disk: Disk, to_delete: [Text], to_pause: [Text]) -> Steps {
  disk.check_known(to_delete + to_pause)
  deleted = outermost(to_delete)
  Steps { deleted, paused: outermost(to_pause).filter(path => not is_within_any(path, deleted)) }
}

fn outermost(typed: [Text]) -> List<Text> {
  var kept = List<Text>()

  // A folder sorts before all that's within it.
  for path in typed.map(each => folders.normalize(each)).sorted() {
    if not is_within_any(path, kept) { kept.push(path) }
  }

  kept
}

// Room that's lost outside the listing is in no folder, not even the top.
fn is_within_any(path: Str, outer: [Text]) -> Bool {
  path != room.unlisted and outer.any(folder => folders.is_within(path, folder))
}

pub fn Steps.and_pause(self, path: Str) -> Steps { Steps { ..self, paused: @paused + [path] } }

// Returns the parts of a forecast as they'd go on with these steps taken.
pub fn Steps.apply(self, disk: Disk, parts: [SizedSource], today: Day) -> Effect {
  claim if self == Steps {} { result.freed == 0 and identical(result.parts, parts) }
  claim if deletable(disk.snapshot, @deleted) returns sizes { result.freed <= sizes.values().sum() }

  gone = deletable(disk.snapshot, @deleted)
  var by_track: Map<Text, Int> = Map.of(disk.history.tracks.keys(), path => (path, 0))
  for path, bytes in gone { by_track[folders.owner(path, by_track)] += bytes }

  var effect = Effect { parts, freed: gone.values().sum() }
  prove if self == Steps {} {
    gone.is_empty() and every _, bytes in by_track { bytes == 0 }
  }

  prove every _, bytes in by_track { bytes >= 0 }
  for edit part in effect.parts {
    invariant effect.freed <= gone.values().sum()
    invariant if self == Steps {} { effect.freed == 0 and identical(effect.parts, parts) }

    if @stopping_day(disk, part.source.path, today) is some(day) { part.stops_on = day }
    bytes = part.source.tracks.sum(path => by_track[path])

    // A cycle would have cleared what it was holding anyway, and will fill as far again.
    is_gone = @removes(disk, part.source.path)
    held = if is_gone { 0 } else { min(bytes, part.source.pattern.held()) }
    effect.freed -= held

    // What's deleted isn't there to be freed again as the folder shrinks.
    part.readable_bytes -= bytes - held
  }

  effect
}

// Whatever couldn't be read is only paused.
fn Steps.removes(self, disk: Disk, path: Str) -> Bool {
  is_within_any(path, @deleted) and not disk.snapshot.unreadable.covers(path)
}

fn Steps.stopping_day(self, disk: Disk, path: Str, today: Day) -> Day? {
  if @removes(disk, path) { return disk.history.latest().day }
  if is_within_any(path, @deleted) or is_within_any(path, @paused) { today } else { none }
}

// Returns the remembered bytes at each path that deleting these folders would take away.
pub fn deletable(snapshot: Snapshot, deleted: [Text]) -> Map<Text, Int> {
  claim every path, bytes in result {
    bytes > 0
      and snapshot.sizes().get(path) == bytes
      and not snapshot.unreadable.hides(path)
      and any folder in deleted { folders.lies_in(path, folder) }
  }

  snapshot.sizes().filter((path, bytes) => {
    bytes > 0 and is_within_any(path, deleted) and not snapshot.unreadable.covers(path)
  })
}
