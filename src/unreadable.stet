// What can't be read is taken to be still there.
import ./folders
import ./moves { Renames }

// Pooled bytes that went out of sight when these folders became unreadable. A group with no bytes
// records a guess: what's counted in one of these folders may really be in another.
pub data Hidden { behind: List<Text>, bytes: Int } where behind.size > 0

pub fn Hidden.renamed(self, renames: Renames) -> Hidden {
  claim result.bytes == @bytes

  Hidden { ..self, behind: @behind.map(path => renames.apply(path)) }
}

// The folders that couldn't be read on one night.
pub data Unreadable { paths: Set<Text> = Set() }

// Returns the unreadable folder that `path` is in, if there is one.
pub fn Unreadable.around(self, path: Str) -> Text? {
  claim (result is not none) == @hides(path)

  folders.nearest(path, folder => @paths.has(folder))
}

pub spec fn Unreadable.hides(self, path: [u8]) -> Bool {
  any folder in @paths { folders.lies_in(path, folder) }
}

pub fn Unreadable.covers(self, path: Str) -> Bool {
  claim result == @hides(path)

  @around(path) is not none
}

pub fn Unreadable.renamed(self, renames: Renames) -> Unreadable {
  Unreadable { paths: Set.of(@paths.map(path => renames.apply(path))) }
}

// Returns as much of these folders as is unreadable.
fn Unreadable.parts_of(self, wholes: [Text]) -> List<Text> {
  claim if result.is_empty() {
    every whole in wholes { not @hides(whole) }
  }

  claim if @paths.is_empty() { result.is_empty() }

  readable = Set.of(wholes.filter(whole => not @covers(whole)))
  wholes.filter(whole => @covers(whole)) + @paths.keys()
    .filter(path => folders.nearest(path, folder => readable.has(folder)) is not none)
}

// If a guess can be partly checked tonight, returns the folders in which its bytes may still be.
pub fn Unreadable.left_of_guesses(self, was_hidden: [Hidden], renames: Renames) -> List<Text> {
  claim if @paths.is_empty() { result.is_empty() }

  was_hidden
    .filter(group => group.bytes == 0)
    .map(group => group.renamed(renames))
    .filter(group => not group.behind.all(path => @covers(path)))
    .flat_map(group => @parts_of(group.behind))
}

// No pool within an unreadable folder is taken to have lost anything.
pub spec fn Unreadable.spares(self, pool_changes: Map<Text, Int>) -> Bool {
  every pool, change in pool_changes { change >= 0 or not @hides(pool) }
}

// Corrects the change that was seen in each pool for what went out of sight or came back into it,
// and returns what's hidden now. Nobody knows how much of a pool was in a folder that has just
// become unreadable, so all that the pool lost that night is taken to be there.
pub fn Unreadable.hide(
  self,
  before: Unreadable,
  was_hidden: [Hidden],
  hideouts: [Text],    // Whatever is gone tonight may be in these.
  left_pools: [Text],  // Something may have moved out of sight from these.
  edit pool_changes: Map<Text, Int>,
) -> List<Hidden> {
  claim pool_changes.values().sum() - (old pool_changes).values().sum()
    == result.sum(group => group.bytes) - was_hidden.sum(group => group.bytes)
  claim @spares(pool_changes)
  claim hideouts.is_empty() or pool_changes.values().sum() >= 0
  claim if @paths.is_empty() and hideouts.is_empty() { result.is_empty() }

  var hidden = @hide_whole_pools(edit pool_changes)
  var doubtful_pools = Set.of(left_pools)
  var behind = @paths.keys().filter(path => not before.covers(path)) + hideouts

  // A group that has come partly or wholly into sight is given back, and may be hidden again below.
  for at, group in was_hidden {
    invariant pool_changes.values().sum() - (old pool_changes).values().sum()
      == hidden.sum(each => each.bytes) - was_hidden[..at].sum(each => each.bytes)
    invariant every pool, change in pool_changes {
      change >= 0 or not @hides(pool) or (doubtful_pools.has(pool) and not behind.is_empty())
    }

    invariant hideouts.is_empty() or not behind.is_empty()
    invariant if @paths.is_empty() and hideouts.is_empty() {
      hidden.is_empty() and behind.is_empty()
    }

    if group.behind.all(path => @covers(path)) {
      if group.bytes != 0 or not hidden.has(group) { hidden.push(group) }
      continue
    }

    still_unreadable = @parts_of(group.behind)
    pool = folders.owner(still_unreadable.first() else group.behind[0], pool_changes)
    prove if still_unreadable.is_empty() { not @hides(pool) } by {
      prove every folder in @paths { not folders.lies_in(pool, folder) } by {
        folders.lies_in_outer(group.behind[0], pool, folder)
      }
    }

    pool_changes.get_or_insert(pool, 0) -= group.bytes
    doubtful_pools.add(pool)
    behind += still_unreadable
  }

  doubtful_pools.extend(behind.map(path => folders.owner(path, pool_changes)))
  if behind.is_empty() { return hidden }

  // Bytes that came into sight may mask others that left it, so tonight's folders make one group.
  bytes = take_back_losses(doubtful_pools, edit pool_changes)
  if bytes > 0 { hidden.push(Hidden { behind: Set.of(behind).keys(), bytes }) }
  hidden
}

// Hides all that's missing from the pools that are within unreadable folders.
fn Unreadable.hide_whole_pools(self, edit pool_changes: Map<Text, Int>) -> List<Hidden> {
  claim pool_changes.values().sum()
    == (old pool_changes).values().sum() + result.sum(group => group.bytes)
  claim @spares(pool_changes)
  claim if @paths.is_empty() { result.is_empty() }

  var hidden = List<Hidden>()
  for pool, edit change in pool_changes {
    if @covers(pool) and change < 0 {
      hidden.push(Hidden { behind: [pool], bytes: -change })
      change = 0
    }
  }

  hidden
}

// Returns the bytes that the pools are no longer taken to have lost.
fn take_back_losses(doubtful_pools: Set<Text>, edit pool_changes: Map<Text, Int>) -> Int {
  claim result >= 0 and pool_changes.values().sum() == (old pool_changes).values().sum() + result
  claim pool_changes.values().sum() >= 0
  claim every pool, change in pool_changes {
    change >= 0 or (not doubtful_pools.has(pool) and ((old pool_changes).get(pool) else 0) < 0)
  }

  seen = pool_changes.values().sum()
  for pool, edit change in pool_changes {
    if doubtful_pools.has(pool) and change < 0 { change = 0 }
  }

  // A small folder may have moved in from any other pool, and masked the loss or gone out of sight
  // itself. So the pools don't lose anything on the whole.
  shortfall = max(-pool_changes.values().sum(), 0)
  pool_changes.get_or_insert(folders.top, 0) += shortfall
  pool_changes.values().sum() - seen
}
