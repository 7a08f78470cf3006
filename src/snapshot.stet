// What's remembered of the latest listing, so that the next one can be compared with it.
import ./branches { Branches }
import ./contents { Folder }
import ./folders
import ./unreadable { Hidden, Unreadable }

pub data Snapshot {
  // The folders that are remembered one by one, the largest first.
  landmarks: List<Folder> = [],

  // The bytes in all other folders, added up under the nearest folder of the pruned tree.
  pools: Map<Text, Int> = Map(),

  // The size of the largest folder that isn't a landmark.
  grain: Int = 0,
  unreadable: Unreadable = Unreadable {},
  hidden: List<Hidden> = [],
  branches: Branches = Branches {},
}

// The most that a folder can hold tonight and still be taken to have been pooled. This leaves it
// room to grow.
pub fn Snapshot.poolable_size(self) -> Int { 2 * @grain }

// The bytes that are known to be at each path, not counting those at the paths below it.
pub fn Snapshot.sizes(self) -> Map<Text, Int> {
  var sizes = contents.sizes(@landmarks)
  for path, bytes in @pools {
    if bytes > 0 { sizes.get_or_insert(path, 0) += bytes }
  }

  for group in @hidden { sizes.get_or_insert(group.behind[0], 0) += group.bytes }
  for path in @unreadable.paths { _ = sizes.get_or_insert(path, 0) }
  sizes
}

// The bytes that are taken to be in each unreadable folder.
pub fn Snapshot.unreadable_sizes(self) -> Map<Text, Int> {
  totals = folders.totals_within(@sizes())
  Map.of(@unreadable.paths.keys(), path => (path, totals[path]))
}

pub spec fn Snapshot.total(self) -> Int {
  @landmarks.sum(folder => folder.contents.bytes)
    + @pools.values().sum()
    + @hidden.sum(group => group.bytes)
}

pub fn Snapshot.bytes(self) -> Int {
  claim result == @total()

  @landmarks.sum(folder => folder.contents.bytes)
    + @pools.values().sum()
    + @hidden.sum(group => group.bytes)
}

// Leaves one pool for each folder of `tree`, and pools the landmarks that are too small or too
// many. Each pool's largest folder stays a landmark, so that it's noticed when the whole pool
// moves. The branches are given up, since they no longer match the pools.
pub fn Snapshot.prune(edit self, tree: [Text], max_landmarks: Int, min_bytes: Int) {
  claim @total() == (old self).total()

  var pools: Map<Text, Int> = Map.of(tree, path => (path, 0))
  pools[folders.top] = 0
  prove pools.values().sum() == 0
  for path, bytes in @pools { pools[folders.owner(path, pools)] += bytes }
  prove pools.values().sum() == @pools.values().sum()

  var represented = Set<Text>(), out_of_sight = Map<Text, Int>()
  for rank, folder in replace(edit @landmarks, []) {
    invariant @landmarks.sum(kept => kept.contents.bytes)
        + pools.values().sum()
        + out_of_sight.values().sum()
      == (old @landmarks)[..rank].sum(seen => seen.contents.bytes) + @pools.values().sum()

    bytes = folder.contents.bytes
    if bytes == 0 { continue }
    pool = folders.owner(folder.path, pools)
    if (rank < max_landmarks and bytes >= min_bytes) or not represented.has(pool) {
      represented.add(pool)
      @landmarks.push(folder)
      continue
    }

    @grain = max(@grain, bytes)
    if @unreadable.around(folder.path) is some(path) {
      out_of_sight.get_or_insert(path, 0) += bytes
    } else {
      pools[pool] += bytes
    }
  }

  @hidden += out_of_sight.map((path, bytes) => Hidden { behind: [path], bytes })
  @pools = pools
  @branches = Branches {}
}

// Notes where in their pools tonight's folders went, once the snapshot has been pruned.
pub fn Snapshot.note_branches(edit self, listed: [Folder]) {
  claim @total() == (old self).total()

  remembered = contents.sizes(@landmarks)
  pooled = contents.sizes(listed)
    .filter((path, _) => not remembered.has(path) and not @unreadable.covers(path))
  @branches = branches.largest(pooled, @pools)
}
