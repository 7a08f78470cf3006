// Traces a pool's growth to the folders within it. Without that, a camera whose folders are all too
// small to remember would never be seen to change, and so would never get a history of its own.
import ./folders
import ./moves { Renames }

const max_branches = 2000

// A branch is a folder within a pool that has pooled folders below it. Each has the pooled bytes
// for which it's the nearest branch.
pub data Branches { bytes: Map<Text, Int> = Map() }

// Returns the largest branches, given the bytes of each pooled folder.
pub fn largest(pooled: Map<Text, Int>, pools: Map<Text, Int>) -> Branches {
  var found = choose(pooled, pools)
  found.add(pooled, pools)
  found
}

// Returns the largest branches, with no bytes yet.
fn choose(pooled: Map<Text, Int>, pools: Map<Text, Int>) -> Branches {
  var below = Map<Text, Int>()
  for path, bytes in pooled { below.get_or_insert(folders.parent(path), 0) += bytes }
  var ranked = folders.totals_within(below).filter((path, _) => not pools.has(path)).into_list()
  ranked.sort_by(((path, bytes)) => (-bytes, path[..]))
  Branches { bytes: Map.of(ranked.first_items(max_branches), ((path, _)) => (path, 0)) }
}

fn Branches.add(edit self, pooled: Map<Text, Int>, pools: Map<Text, Int>) {
  for path, bytes in pooled {
    nearest = folders.nearest(path, folder => @bytes.has(folder) or pools.has(folder)) else continue
    if edit @bytes.get(nearest) is some(held) { held += bytes }
  }
}

// Returns how much each of a pool's branches has changed, given tonight's small folders.
pub fn Branches.changes_by_pool(
  self,
  renames: Renames,
  small: Map<Text, Int>,
  pools: Map<Text, Int>,
) -> Map<Text, Map<Text, Int>> {
  if @bytes.is_empty() { return Map() }

  // A new branch counts from its first night. Whatever it held before looks like a move into it.
  var changes = choose(small, pools)
  for path, bytes in @bytes { changes.bytes.get_or_insert(renames.apply(path), 0) -= bytes }
  changes.add(small, pools)

  var by_pool = Map<Text, Map<Text, Int>>()
  for path, bytes in changes.bytes {
    by_pool.get_or_insert(folders.owner(path, pools), Map())[path] = bytes
  }

  by_pool
}

// Returns what each branch gained for certain, in a pool that changed by `change`. All of that but
// `growth` may have been moved in from other pools.
pub fn gains(changes: Map<Text, Int>, change: Int, growth: Int) -> List<(Text, Int)> {
  elsewhere = [change - changes.values().sum(), growth - change]
  certain = moves.beyond_moves(changes.values() + elsewhere)
  List.filled_by(changes.size, at => (changes.key_at(at), certain[at]))
}

expect gains(Map.of_pairs([("a", 10), ("b", -3)]), change: 7, growth: 7) == [("a", 7), ("b", 0)]
expect gains(Map.of_pairs([("a", 10)]), change: 12, growth: 2) == [("a", 0)]
