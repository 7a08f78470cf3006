// Counts the changes in the folders that are too small to remember, which are only known as sums.
import ./amounts { ByteCount }
import ./branches
import ./charges { Charges }
import ./contents { Folder, bytes_in }
import ./folders
import ./hideouts { Hideouts }
import ./moves { Renames }
import ./snapshot { Snapshot }
import ./unreadable { Unreadable }

pub spec fn unpaired_bytes(unpaired: [ByteCount?]) -> Int { unpaired.sum(bytes => bytes else 0) }

// Sets tonight's unpaired folders against last night's pools. `unpaired` has the bytes of each, at
// its position among tonight's landmarks. Any pooled bytes that can't be seen are kept in
// `tonight`, and this returns whether more of them went out of sight.
pub fn count(
  edit charges: Charges,
  edit tonight: Snapshot,
  before: Snapshot,
  unpaired: [ByteCount?],
  renames: Renames,
  unseen: Hideouts,
) -> Bool {
  claim charges.frees_no_more_unread(old charges, tonight.unreadable)
  claim unseen.paths.is_empty() or charges.frees_no_more_than(old charges)
  claim if tonight.unreadable.paths.is_empty() and unseen.paths.is_empty() {
    tonight.total() == (old tonight).total()
  }

  claim tonight.total() - charges.total()
    == (old tonight).total()
      - (old charges).total()
      - unpaired_bytes(unpaired)
      + before.total()
      - bytes_in(before.landmarks)

  var changes = Map<Text, Int>()
  for path, bytes in before.pools { changes.get_or_insert(renames.apply(path), 0) -= bytes }
  prove changes.values().sum() == -before.pools.values().sum()
  count_unpaired(edit charges, edit changes, before, tonight.landmarks, unpaired)

  was_unreadable = before.unreadable.renamed(renames)
  was_hidden = before.hidden.map(group => group.renamed(renames))
  prove was_hidden.sum(group => group.bytes) == before.hidden.sum(group => group.bytes)

  // If an assumed move is wrong, the unreadable folder was there all along, in the pool around it.
  left_pools = unseen.moved_from.flat_map(from => {
    [from, renames.apply(from)].map(path => renames.apply(folders.owner(path, before.pools)))
  })

  hidden =
    tonight.unreadable.hide(was_unreadable, was_hidden, unseen.paths, left_pools, edit changes)
  if not hidden.is_empty() { tonight.grain = before.grain }
  tonight.hidden += hidden
  small = small_unpaired(tonight.landmarks, unpaired, before.poolable_size())
  by_branch = before.branches.changes_by_pool(renames, small, changes)
  count_beyond_moves(edit charges, changes, by_branch, proof_only(tonight.unreadable))
  hidden.any(group => not was_hidden.has(group))
}

// A folder that's left unpaired is either new or was pooled. A small one is set against its pool.
// Most of a larger one is new for certain, since no pooled folder was larger than the grain.
fn count_unpaired(
  edit charges: Charges,
  edit pool_changes: Map<Text, Int>,
  before: Snapshot,
  listed: [Folder],
  unpaired: [ByteCount?],
) {
  claim charges.frees_no_more_than(old charges)
  claim charges.total() + pool_changes.values().sum()
    == (old charges).total() + (old pool_changes).values().sum() + unpaired_bytes(unpaired)

  small = before.poolable_size()
  for at, left in unpaired {
    invariant pool_changes.values().sum()
      == (old pool_changes).values().sum()
        + unpaired[..at].sum(each => if each is some(bytes) and bytes <= small { bytes } else { 0 })

    if left is some(bytes) and bytes <= small {
      pool_changes.get_or_insert(folders.owner(listed[at].path, pool_changes), 0) += bytes
    }
  }

  doubtful = min(before.grain, pool_changes.values().sum(change => max(-change, 0)))
  spec so_far = charges.total() + pool_changes.values().sum()
  for at, left in unpaired {
    invariant charges.total() + pool_changes.values().sum()
      == so_far
        + unpaired[..at].sum(each => if each is some(bytes) and bytes > small { bytes } else { 0 })

    if left is some(bytes) and bytes > small {
      path = listed[at].path
      pool_changes.get_or_insert(folders.owner(path, pool_changes), 0) += doubtful
      charges.add(path, bytes - doubtful)
    }
  }
}

// The bytes of each of tonight's folders that was set against its pool.
fn small_unpaired(listed: [Folder], unpaired: [ByteCount?], poolable: Int) -> Map<Text, Int> {
  var small = Map<Text, Int>()
  for at, left in unpaired {
    if left is some(bytes) and bytes <= poolable { small[listed[at].path] = bytes }
  }

  small
}

fn count_beyond_moves(
  edit charges: Charges,
  pool_changes: Map<Text, Int>,
  branch_changes: Map<Text, Map<Text, Int>>,
  unreadable: ProofOnly<Unreadable>,
) {
  proved require unreadable.spares(pool_changes)
  claim charges.frees_no_more_unread(old charges, unreadable)
  claim pool_changes.values().sum() < 0 or charges.frees_no_more_than(old charges)
  claim charges.total() == (old charges).total() + pool_changes.values().sum()

  certain = moves.beyond_moves(pool_changes.values())
  for position, bytes in certain {
    invariant charges.total() == (old charges).total() + certain[..position].sum()

    pool = pool_changes.key_at(position)
    if bytes > 0 and branch_changes.get(pool) is some(within) {
      count_growth(
        edit charges,
        pool,
        bytes,
        branches.gains(within, pool_changes[pool], growth: bytes),
      )
    } else {
      charges.add(pool, bytes)
    }
  }

  charges.add(folders.top, pool_changes.values().sum() - certain.sum())
}

// Charges a pool's growth to the branches that gained it, and the rest to the pool.
fn count_growth(edit charges: Charges, pool: Str, growth: Int, gains: [(Text, Int)]) {
  proved require growth > 0
  claim charges.frees_no_more_than(old charges)
  claim charges.total() == (old charges).total() + growth

  var left = growth
  for (branch, gain) in gains {
    if 0 < gain <= left {
      charges.add(branch, gain)
      left -= gain
    }
  }

  charges.add(pool, left)
}
