// Compares tonight's listing with last night's snapshot, and separates real changes from moves.
import ./contents { Folder }
import ./folders
import ./listing { Listing }
import ./matching
import ./moves { Move, Renames }
import ./snapshot { Snapshot }

pub data Comparison {
  tonight: Snapshot,  // It isn't pruned yet.

  // The bytes that were written or deleted at each path. They add up to the change in the total.
  changes: Map<Text, Int> = Map(),
  moves: List<Move> = [],
  renames: Renames = Renames {},
}

pub fn compare(before: Snapshot, listing: Listing) -> Comparison {
  listed = listing.folders()
  present = folders.totals_within(contents.sizes(listed))
  partners = matching.pair_up(before.landmarks, listed)

  var unpaired = Map<Text, Int>(), found = List<Move>(), missing = List<Folder>()
  for position, now in listed { unpaired[now.path] = position }
  for from, was in before.landmarks {
    to = partners[from] else {
      missing.push(was)
      continue
    }

    now = listed[to]
    unpaired.swap_remove(now.path)
    if was.path != now.path { found.push(move_between(was, now)) }
  }

  var comparison = Comparison { tonight: Snapshot { landmarks: listed } }
  comparison.find_moves(before, found, present)
  for from, was in before.landmarks {
    if partners[from] is some(to) { comparison.count_paired(was, to) }
  }

  comparison.count_missing(missing, found, edit unpaired, present)
  comparison.count_pools(before, unpaired.values())
  comparison
}

fn move_between(was: Folder, now: Folder) -> Move {
  bytes = min(was.contents.bytes, now.contents.bytes)
  Move { from: was.path, to: now.path, bytes, is_certain: was.contents == now.contents }
}

fn Comparison.find_moves(edit self, before: Snapshot, found: [Move], present: Map<Text, Int>) {
  known = folders.totals_within(before.sizes())
  in_landmarks = folders.totals_within(contents.sizes(before.landmarks))
  @moves = moves.combine(found, path => known.has(path), path => present.has(path))
  for edit move in @moves {
    if not present.has(move.from) and 2 * move.bytes > in_landmarks[move.from] {
      @renames.targets[move.from] = move.to
      move.bytes += known[move.from] - in_landmarks[move.from]  // Its pools went along.
    }
  }
}

fn Comparison.count(edit self, path: Str, bytes: Int) {
  if bytes != 0 { @changes.get_or_insert(path, 0) += bytes }
}

fn Comparison.count_paired(edit self, was: Folder, position: Int) {
  now = @tonight.landmarks[position]
  change = now.contents.bytes - was.contents.bytes
  if change > 0 { @count(now.path, change) } else { @count(@renames.apply(was.path), change) }
}

// Counts the landmarks that weren't recognized anywhere.
fn Comparison.count_missing(
  edit self,
  missing: [Folder],
  found: [Move],
  edit unpaired: Map<Text, Int>,
  present: Map<Text, Int>,
) {
  var origins: Map<Text, Text> = Map.of(found, move => (move.to, move.from))
  for was in missing {
    path = @renames.apply(was.path)
    if unpaired.swap_remove(path) is some(position) {
      @count_paired(was, position)
      continue
    }

    // In a rotation, each backup moves over the next, and a new one takes the first name. The one
    // that's lost counts against that name, which would otherwise seem to grow every night.
    var first = copy path
    while origins.swap_remove(first) is some(origin) { first = origin }
    @count(if present.has(first) { first } else { path }, -was.contents.bytes)
  }
}

// A folder that's left unpaired is either new or was pooled. So up to the grain, its bytes are set
// against its pool, and the rest are new for certain.
fn Comparison.count_pools(edit self, before: Snapshot, unpaired: [Int]) {
  var pools = Map<Text, Int>()
  for path, bytes in before.pools { pools.get_or_insert(@renames.apply(path), 0) -= bytes }
  for position in unpaired {
    path = @tonight.landmarks[position].path
    bytes = @tonight.landmarks[position].contents.bytes
    pooled = min(bytes, before.grain)
    pools.get_or_insert(folders.owner(path, pools), 0) += pooled
    @count(path, bytes - pooled)
  }

  certain = moves.beyond_moves(pools.values())
  for position, bytes in certain { @count(pools.key_at(position), bytes) }
  @count(folders.top, pools.values().sum() - certain.sum())
}
