// Compares tonight's listing with last night's snapshot, and separates real changes from moves and
// from folders that couldn't be read.
part proofs/comparison

import ./amounts { ByteCount }
import ./charges { Charges }
import ./contents { Folder, bytes_in }
import ./fates { Fates, is_replaced }
import ./folders
import ./hideouts { has_turned_unreadable }
import ./listing { Listing }
import ./moves { Move, Renames }
import ./pools
import ./snapshot { Snapshot }
import ./unreadable { Hidden, Unreadable }

pub type Comparison {
  pub tonight: Snapshot,  // It isn't pruned yet.

  // The bytes that were written or deleted at each path. They add up to the change in the total.
  pub changes: Charges = Charges {},
  pub moves: List<Move> = [],
  pub renames: Renames = Renames {},

  // Every folder that's in tonight's listing, or above one that is.
  present: Set<Text>,

  // The position of each of tonight's folders, and its bytes until it's paired with an earlier one.
  positions: Map<Text, Int>,
  unpaired: List<ByteCount?>,
}

// Whether bytes are counted as freed at this path.
spec fn Comparison.frees(self, path: Text) -> Bool { @changes.frees(path) }

// Whether a remembered folder is listed again with fewer bytes, and was or is at this path.
spec fn has_shrunk(earlier: [Folder], listed: [Folder], renames: Renames, path: Text) -> Bool {
  any was in earlier {
    any now in listed {
      was.contents.shares_any_name_with(now.contents)
        and now.contents.bytes < was.contents.bytes
        and (path == now.path or path == renames.apply(was.path))
    }
  }
}

pub fn compare(before: Snapshot, listing: Listing) -> Comparison {
  claim result.changes.total() == result.tonight.total() - before.total()
  claim if listing.unreadable.is_empty() { result.tonight.total() == listing.bytes }

  // Nothing in an unreadable folder is counted as freed.
  claim identical(result.tonight.unreadable.paths, listing.unreadable)
  claim every path: Text {
    not (result.frees(path) and result.tonight.unreadable.hides(path))
  }

  // Nor is anything that may have gone out of sight along with a folder that's remembered. On that
  // night, a folder has to be seen to have shrunk.
  claim if any was in before.landmarks {
    has_turned_unreadable(was, before, result.tonight.unreadable)
  } {
    every path: Text {
      not result.frees(path)
        or has_shrunk(before.landmarks, listing.folders(), result.renames, path)
    }
  }

  var comparison = Comparison.of(listing)
  var found = fates.find(before, comparison.tonight, listing, comparison.present)
  unseen = hideouts.find(
    before,
    comparison.tonight.unreadable,
    comparison.present,
    found.missing,
    edit found.renames,
  )
  comparison.moves = found.moves
  comparison.renames = found.renames
  gone = comparison.count_landmarks(
    found,
    proof_only(before.landmarks),
    is_wary: not unseen.paths.is_empty(),
  )

  // A pooled folder that turns unreadable only shows by the bytes that it hides.
  has_hidden_more = pools.count(
    edit comparison.changes,
    edit comparison.tonight,
    before,
    comparison.unpaired,
    found.renames,
    unseen,
  )
  is_out_of_sight = not unseen.paths.is_empty()
    and (unseen.is_likely
      or has_hidden_more
      or unseen.may_hold(gone, before, comparison.tonight, found))

  if is_out_of_sight {
    comparison.moves += unseen.take_in(
      gone,
      found.renames,
      comparison.present,
      edit comparison.tonight.landmarks,
    )
  } else {
    comparison.count_deleted(gone, found.moved)
  }

  if unseen.is_guess or (is_out_of_sight and not gone.is_empty()) {
    comparison.tonight.hidden.push_unique(Hidden { behind: unseen.paths, bytes: 0 })
  }

  contents.sort_largest_first(edit comparison.tonight.landmarks)
  comparison
}

fn Comparison.of(listing: Listing) -> Comparison {
  claim result.changes.by_path.is_empty() and result.knows_unpaired()
  claim result.tonight.total() == listing.bytes and result.unpaired_bytes() == listing.bytes
  claim identical(result.tonight.landmarks, listing.folders())
  claim identical(result.tonight.unreadable.paths, listing.unreadable)

  tonight = Snapshot {
    landmarks: listing.folders(),
    unreadable: Unreadable { paths: listing.unreadable },
  }

  present = folders.with_ancestors(tonight.sizes().keys())
  var positions = Map<Text, Int>()
  for position, folder in tonight.landmarks { positions[folder.path] = position }
  unpaired: List<ByteCount?> = tonight.landmarks.map(folder => some(folder.contents.bytes))
  Comparison { tonight, present, positions, unpaired }
}

fn Comparison.count_paired(edit self, was: Folder, position: Int) {
  require @unpaired[position] is not none
  proved require @knows_unpaired()
  claim @knows_unpaired()
  claim @unchanged() - @unpaired_bytes()
    == (old self).unchanged() - (old self).unpaired_bytes() + was.contents.bytes
  claim if @tonight.unreadable.paths.is_empty() { @tonight.total() == (old @tonight).total() }
  claim @tonight.landmarks.size == old @tonight.landmarks.size
  claim every at, bytes in @unpaired {
    bytes is none
      or (old @unpaired)[at] is not none
        and identical(@tonight.landmarks[at], (old @tonight.landmarks)[at])
  }

  claim every path: Text {
    listed = (old @tonight.landmarks)[position]
    not @frees(path)
      or (old self).frees(path)
      or (not @tonight.unreadable.hides(path)
        and not @tonight.unreadable.hides(listed.path)
        and listed.contents.bytes < was.contents.bytes
        and (path == listed.path or path == @renames.apply(was.path)))
  }

  path = @tonight.landmarks[position].path
  @unpaired[position] = none

  // A folder that was only partly read may have grown, but can't be known to have shrunk.
  edit now = @tonight.landmarks[position].contents
  if now.bytes < was.contents.bytes and @tonight.unreadable.covers(path) { now = was.contents }

  change = now.bytes - was.contents.bytes
  origin = @renames.apply(was.path)
  @changes.add(
    if change < 0 and not @tonight.unreadable.covers(origin) { origin } else { path },
    change,
  )
}

// Returns the landmarks that are gone. If `is_wary`, those include any that has none of its files
// left, since another may have been made in its place.
fn Comparison.count_landmarks(
  edit self,
  fates: Fates,
  earlier: ProofOnly<[Folder]>,
  is_wary: Bool,
) -> List<Folder> {
  proved require @knows_unpaired() and @changes.by_path.is_empty() and fates.are_among(earlier)
  claim @frees_only_shrunk(earlier, old @tonight.landmarks, is_wary)
  claim every was in result { not @tonight.unreadable.hides(@renames.apply(was.path)) }
  claim if @tonight.unreadable.paths.is_empty() { @tonight.total() == (old @tonight).total() }
  claim @unchanged() - @unpaired_bytes() + bytes_in(result)
    == (old self).unchanged() - (old self).unpaired_bytes() + fates.bytes()

  var missing = copy fates.missing, gone = List<Folder>()
  for at, (was, position) in fates.paired {
    invariant @knows_unpaired() and @keeps_unpaired(old @tonight.landmarks)
    invariant @frees_only_shrunk(earlier, old @tonight.landmarks, is_wary)
    invariant if @tonight.unreadable.paths.is_empty() { @tonight.total() == (old @tonight).total() }
    invariant every each in missing { earlier.has(each) }
    invariant @unchanged() - @unpaired_bytes() + bytes_in(missing)
      == (old self).unchanged()
        - (old self).unpaired_bytes()
        + bytes_in(fates.missing)
        + fates.paired[..at].sum(pair => pair.0.contents.bytes)

    if is_wary and is_replaced(was, @tonight.landmarks[position], @tonight.unreadable) {
      missing.push(was)
    } else {
      @count_paired(was, position)
    }
  }

  for at, was in missing {
    invariant @knows_unpaired() and @keeps_unpaired(old @tonight.landmarks)
    invariant @frees_only_shrunk(earlier, old @tonight.landmarks, is_wary)
    invariant if @tonight.unreadable.paths.is_empty() { @tonight.total() == (old @tonight).total() }
    invariant every each in missing { earlier.has(each) }
    invariant @unchanged() - @unpaired_bytes() + bytes_in(gone) + bytes_in(missing[at..])
      == (old self).unchanged() - (old self).unpaired_bytes() + fates.bytes()

    path = @renames.apply(was.path)
    if @positions.get(path) is some(position)
        and @unpaired[position] is not none
        and not (is_wary and is_replaced(was, @tonight.landmarks[position], @tonight.unreadable)) {
      @count_paired(was, position)
    } else if @tonight.unreadable.covers(path) {
      @tonight.landmarks.push(Folder { path, contents: was.contents })
    } else {
      gone.push(was)
    }
  }

  gone
}

fn Comparison.count_deleted(edit self, gone: [Folder], found: [Move]) {
  proved require every was in gone { not @tonight.unreadable.hides(@renames.apply(was.path)) }
  claim @changes.frees_no_more_unread(old @changes, @tonight.unreadable)
  claim @unchanged() == (old self).unchanged() + bytes_in(gone)

  var origins: Map<Text, Text> = Map.of(found, move => (move.to, move.from))
  for was in gone {
    // In a rotation, each backup moves over the next, and a new one takes the first name. The one
    // that's lost counts against that name, which would otherwise seem to grow every night.
    path = @renames.apply(was.path)
    var first = copy path
    while origins.swap_remove(first) is some(origin) { first = origin }
    is_listed = @present.has(first) and not @tonight.unreadable.covers(first)
    @changes.add(if is_listed { first } else { path }, -was.contents.bytes)
  }
}
