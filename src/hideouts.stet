// Guesses whether the folders that are gone tonight went somewhere that can't be read.
import ./contents { Folder, bytes_in }
import ./fates { Fates, is_replaced }
import ./folders
import ./moves { Move, Renames }
import ./snapshot { Snapshot }
import ./unreadable { Unreadable }

// The unreadable folders in which one that's gone tonight may have ended up.
pub data Hideouts {
  paths: List<Text>,
  is_likely: Bool,  // One of them is known to have taken something out of sight.
  is_guess: Bool,   // Some bytes that are counted in one of them may really be in another.

  // Last night's paths of the folders that seem to have become one of them.
  moved_from: List<Text>,
}

pub spec fn has_turned_unreadable(was: Folder, before: Snapshot, tonight: Unreadable) -> Bool {
  tonight.hides(was.path) and not before.unreadable.hides(was.path)
}

// Hideouts are the folders that have just turned unreadable, and what's left of an earlier guess
// that's partly in sight again. Any other can't be one, or nothing could be deleted on a disk that
// has a lost+found. Any moves that this assumes are added to `renames`.
pub fn find(
  before: Snapshot,
  tonight: Unreadable,
  present: Set<Text>,
  missing: [Folder],
  edit renames: Renames,
) -> Hideouts {
  claim if any was in before.landmarks { has_turned_unreadable(was, before, tonight) } {
    result.is_likely and not result.paths.is_empty()
  }

  claim if tonight.paths.is_empty() { result.paths.is_empty() }

  was_unreadable = before.unreadable.renamed(renames)
  closed = tonight.paths.keys().filter(path => not was_unreadable.covers(path)).sorted()

  // One that seems to have moved with its parent may be a small folder that was there all along.
  arrived = tonight.paths.keys().filter(path => not before.unreadable.covers(path)).sorted()

  // These held a remembered folder last night, whatever has moved to their paths since.
  swallowed = before.landmarks
    .filter(was => not before.unreadable.covers(was.path))
    .filter_map(was => tonight.around(was.path))

  known = folders.with_ancestors(before.sizes().keys().map(path => renames.apply(path)))
  strangers = tonight.paths.keys().filter(path => not known.has(path)).sorted()
  moved_from = assume_moves(before.unreadable, missing, strangers, edit renames, path => {
    not present.has(path) and not tonight.covers(path)
  })

  assumed = moved_from.map(from => renames.apply(from))
  reopened = tonight.left_of_guesses(before.hidden, renames)

  // A wrong guess only matters for a folder that may hold some bytes.
  holders = folders.with_ancestors(
    before.sizes().filter((_, bytes) => bytes > 0).keys()
      + before.hidden.flat_map(group => group.behind)
  )

  Hideouts {
    paths: Set.of(closed + reopened + assumed + swallowed + arrived).keys(),
    is_likely: not swallowed.is_empty()
      or closed.any(path => known.has(path))
      or moved_from.any(from => not before.unreadable.covers(from)),
    is_guess: not reopened.is_empty() or moved_from.any(from => holders.has(from)),
    moved_from,
  }
}

// If a folder vanishes on the night that an unknown, unreadable one appears, it may have become
// that stranger. That's assumed if they have the same name or the same parent, or if both are
// unreadable. Returns last night's paths of those that it renames.
fn assume_moves(
  was_unreadable: Unreadable,
  missing: [Folder],
  strangers: [Text],
  edit renames: Renames,
  is_vacant: fn(Str) -> Bool,
) -> List<Text> {
  claim if strangers.is_empty() { result.is_empty() }

  if strangers.is_empty() { return [] }
  by_name: Map<Text, Text> = Map.of(strangers, path => (folders.name(path), path))
  by_parent: Map<Text, Text> = Map.of(strangers, path => (folders.parent(path), path))

  var moved_from = List<Text>()
  for path in was_unreadable.paths.keys() + missing.map(was => was.path) {
    if not is_vacant(renames.apply(path)) { continue }
    var from = path[..]
    while not by_name.has(folders.name(from)) and is_vacant(renames.apply(folders.parent(from))) {
      from = folders.parent(from)
    }

    likeliest =
      by_name.get(folders.name(from)) else by_parent.get(renames.apply(folders.parent(from)))
    if likeliest is none and not was_unreadable.covers(path) { continue }
    renames.targets[from] = likeliest else strangers[0]
    moved_from.push(from)
  }

  moved_from
}

// Whether a folder that's gone may have become one of these, though its path is in use again. The
// signs are the same as for one that has vanished.
pub fn Hideouts.may_hold(
  self,
  gone: [Folder],
  before: Snapshot,
  tonight: Snapshot,
  found: Fates,
) -> Bool {
  if gone.any(was => before.unreadable.covers(was.path)) { return true }

  stayed = found.paired.filter(((was, position)) => {
    now = tonight.landmarks[position]
    was.path == now.path and not is_replaced(was, now, tonight.unreadable)
  })

  var emptied = folders.with_ancestors(gone.map(was => was.path))
    .difference(folders.with_ancestors(stayed.map(((was, _)) => was.path)))
  emptied.extend(gone.map(was => was.path).filter(path => path != folders.top))
  names = Set.of(@paths.map(path => folders.name(path)))
  parents = Set.of(@paths.map(path => folders.parent(path)))
  emptied.any(path => {
    names.has(folders.name(path)) or parents.has(found.renames.apply(folders.parent(path)))
  })
}

// Takes the folders that are gone to have been moved into the first hideout. Adds them to tonight's
// landmarks there, and returns those moves.
pub fn Hideouts.take_in(
  self,
  gone: [Folder],
  renames: Renames,
  present: Set<Text>,
  edit landmarks: List<Folder>,
) -> List<Move> {
  claim bytes_in(landmarks) == bytes_in(old landmarks) + bytes_in(gone)

  var guessed = Map<Text, Move>()
  for was in gone {
    path = renames.apply(was.path)
    var from = path[..]
    while not present.has(folders.parent(from)) { from = folders.parent(from) }
    to = folders.normalize("{@paths[0]}/{folders.name(from)}")
    landmarks.push(Folder { ..was, path: folders.rebase(path, from, to) })
    edit move = guessed.get_or_insert(from, Move { from, to, bytes: 0, is_certain: false })
    move.bytes += was.contents.bytes
  }

  guessed.values()
}
