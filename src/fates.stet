// Works out what became of each of last night's landmarks, and which moves that amounts to.
import ./contents { Folder, bytes_in }
import ./folders
import ./listing { Listing }
import ./matching
import ./moves { Move, Renames }
import ./snapshot { Snapshot }
import ./unreadable { Unreadable }

pub data Fates {
  paired: List<(Folder, Int)> = [],  // Each is given with its position tonight.
  missing: List<Folder> = [],
  moved: List<Move> = [],  // There's one for each landmark that has a new path.
  moves: List<Move> = [],  // These are the same, as a person would have made them.
  renames: Renames = Renames {},
}

pub spec fn Fates.bytes(self) -> Int {
  @paired.sum(pair => pair.0.contents.bytes) + bytes_in(@missing)
}

pub spec fn Fates.are_among(self, earlier: [Folder]) -> Bool {
  (every pair in @paired { earlier.has(pair.0) }) and every was in @missing { earlier.has(was) }
}

// Whether a folder has none of its files left, so that another may have been made in its place.
pub fn is_replaced(was: Folder, now: Folder, unreadable: Unreadable) -> Bool {
  not was.contents.shares_any_name_with(now.contents) and not unreadable.covers(now.path)
}

// `tonight` has the listing's folders. `present` has those and every folder above them.
pub fn find(before: Snapshot, tonight: Snapshot, listing: Listing, present: Set<Text>) -> Fates {
  claim result.bytes() == bytes_in(before.landmarks)
  claim result.are_among(before.landmarks)

  var fates = pair_landmarks(before, tonight, listing, Renames {})
  fates.find_moves(before, tonight.unreadable, present)

  // A tree that moved may have taken unreadable folders along, which mustn't be paired with
  // lookalikes. That's only known once the move has been found.
  if not listing.unreadable.is_empty() and not fates.renames.targets.is_empty() {
    fates = pair_landmarks(before, tonight, listing, fates.renames.outermost())
    fates.find_moves(before, tonight.unreadable, present)
  }

  fates
}

fn pair_landmarks(
  before: Snapshot,
  tonight: Snapshot,
  listing: Listing,
  expected: Renames,
) -> Fates {
  claim result.bytes() == bytes_in(before.landmarks)
  claim result.are_among(before.landmarks)

  var fates = Fates {}, visible = List<Folder>()
  for at, was in before.landmarks {
    invariant fates.bytes() + bytes_in(visible) == bytes_in(before.landmarks[..at])
    invariant fates.are_among(before.landmarks)
      and every each in visible { before.landmarks.has(each) }

    is_out_of_sight = tonight.unreadable.covers(expected.apply(was.path))
    if is_out_of_sight { fates.missing.push(was) } else { visible.push(was) }
  }

  partners = matching.pair_up(visible, tonight.landmarks, listing)
  have_locks_changed =
    not tonight.unreadable.paths.is_empty() and tonight.unreadable != before.unreadable
  for from, was in visible {
    invariant fates.bytes() + bytes_in(visible[from..]) == bytes_in(before.landmarks)

    if partners[from] is some(to)
        and not (have_locks_changed
          and is_lookalike(was, tonight.landmarks[to], before.poolable_size())) {
      now = tonight.landmarks[to]
      if was.path != now.path { fates.moved.push(move_between(was, now)) }
      fates.paired.push((was, to))
    } else {
      fates.missing.push(was)
    }
  }

  fates
}

// A folder may have gone out of sight. So it isn't taken for a smaller one elsewhere that has lost
// most of its bytes, or that may have been there all along, too small to remember.
fn is_lookalike(was: Folder, now: Folder, poolable: Int) -> Bool {
  (before, after) = (was.contents.bytes, now.contents.bytes)
  was.path != now.path and after < before and (2 * after < before or after <= poolable)
}

fn move_between(was: Folder, now: Folder) -> Move {
  bytes = min(was.contents.bytes, now.contents.bytes)
  Move { from: was.path, to: now.path, bytes, is_certain: was.contents == now.contents }
}

fn Fates.find_moves(edit self, before: Snapshot, unreadable: Unreadable, present: Set<Text>) {
  known = folders.totals_within(before.sizes())
  in_landmarks = folders.totals_within(contents.sizes(before.landmarks))
  @moves = moves.combine(@moved, path => known.has(path), path => present.has(path))
  for edit move in @moves {
    if present.has(move.from) { continue }

    // It's a rename if most of the bytes arrived, or would now be where they can't be read.
    unseen = unreadable.paths.keys()
      .filter(path => folders.is_within(path, move.to))
      .sum(path => in_landmarks.get(folders.rebase(path, move.to, move.from)) else 0)
    if 2 * (move.bytes + unseen) > in_landmarks[move.from] {
      @renames.targets[move.from] = move.to
      move.bytes += known[move.from] - in_landmarks[move.from]  // Its pools went along.
    }
  }
}
