// Compares tonight's listing with last night's snapshot, and separates real changes from moves and
// from folders that couldn't be read.
import ./charges { Charges }
import ./contents
import ./fates
import ./folders
import ./hideouts { has_turned_unreadable }
import ./landmarks { has_shrunk }
import ./listing { Listing }
import ./moves { Move, Renames }
import ./pools
import ./snapshot { Snapshot }
import ./unreadable { Hidden, Unreadable }

pub data Comparison {
  tonight: Snapshot,  // It isn't pruned yet.

  // The bytes that were written or deleted at each path. They add up to the change in the total.
  changes: Map<Text, Int>,
  moves: List<Move>,
  renames: Renames,
}

// Whether bytes are counted as freed at this path.
spec fn Comparison.frees(self, path: Text) -> Bool { (@changes.get(path) else 0) < 0 }

pub fn compare(before: Snapshot, listing: Listing) -> Comparison {
  claim result.changes.values().sum() == result.tonight.total() - before.total()
  claim if listing.unreadable.is_empty() { result.tonight.total() == listing.bytes }

  // Nothing in an unreadable folder is counted as freed.
  claim identical(result.tonight.unreadable.paths, listing.unreadable)
  claim every path: Text {
    not (result.frees(path) and result.tonight.unreadable.hides(path))
  }

  // Nor is anything that may have gone out of sight along with a folder that's remembered. On that
  // night, a folder has to be seen to have shrunk.
  claim if any was in before.landmarks {
    has_turned_unreadable(was, before, result.tonight.unreadable)
  } {
    every path: Text {
      not result.frees(path)
        or has_shrunk(before.landmarks, listing.folders(), result.renames, path)
    }
  }

  var tonight = Snapshot {
    landmarks: listing.folders(),
    unreadable: Unreadable { paths: listing.unreadable },
  }

  // First work out where last night's folders went, whether that can be seen or only guessed.
  present = folders.with_ancestors(tonight.sizes().keys())
  var found = fates.find(before, tonight, listing, present)
  unseen = hideouts.find(before, tonight.unreadable, present, found.missing, edit found.renames)
  is_wary = not unseen.paths.is_empty()

  // Then count what changed, in the landmarks and then in the pools.
  var charged = Charges {}
  left = landmarks.count(edit charged, edit tonight, found, proof_only(before.landmarks), is_wary)
  has_hidden_more =
    pools.count(edit charged, edit tonight, before, left.unpaired, found.renames, unseen)

  // What's gone is settled last, as a pooled folder that turns unreadable only shows by the bytes
  // that it hides.
  is_out_of_sight = is_wary
    and (unseen.is_likely or has_hidden_more or unseen.may_hold(left.gone, before, tonight, found))
  if is_out_of_sight {
    found.moves += unseen.take_in(left.gone, found.renames, present, edit tonight.landmarks)
  } else {
    landmarks.count_deleted(edit charged, left.gone, found, tonight.unreadable, present)
  }

  if unseen.is_guess or (is_out_of_sight and not left.gone.is_empty()) {
    tonight.hidden.push_unique(Hidden { behind: unseen.paths, bytes: 0 })
  }

  contents.sort_largest_first(edit tonight.landmarks)
  Comparison { tonight, changes: charged.by_path, moves: found.moves, renames: found.renames }
}
