// What can't be read is taken to be still there.
import ./folders

// Pooled bytes that went out of sight when these folders became unreadable.
pub data Hidden { behind: List<Text>, bytes: Int } where behind.size > 0

// An unreadable folder that may hold some of a pool's bytes.
pub data Suspect { pool: Text, path: Text }

// The folders that couldn't be read on one night.
pub data Unreadable { paths: Set<Text> = Set() }

// Returns the unreadable folder that `path` is in, if there is one.
pub fn Unreadable.around(self, path: Str) -> Text? {
  folders.nearest(path, folder => @paths.has(folder))
}

pub fn Unreadable.covers(self, path: Str) -> Bool { @around(path) is not none }

// Returns as much of these folders as is unreadable.
fn Unreadable.parts_of(self, wholes: [Text]) -> List<Text> {
  readable = Set.of(wholes.filter(whole => not @covers(whole)))
  wholes.filter(whole => @covers(whole)) + @paths.keys()
    .filter(path => folders.nearest(path, folder => readable.has(folder)) is not none)
}

// Corrects the change that was seen in each pool for what went out of sight or came back into it,
// and returns what's hidden now. Nobody knows how much of a pool was in a folder that has just
// become unreadable, so all that the pool lost that night is taken to be there.
pub fn Unreadable.hide(
  self,
  before: Unreadable,
  was_hidden: [Hidden],
  departed: [Suspect],  // These moved away from their pools tonight.
  edit pool_changes: Map<Text, Int>,
) -> List<Hidden> {
  var hidden = List<Hidden>()
  var obscured = @paths.keys().filter(path => not before.covers(path))
  obscured += pool_changes.keys().filter(pool => @covers(pool))
  for group in was_hidden {
    if group.behind.all(path => @covers(path)) {
      hidden.push(group)
      continue
    }

    still_unreadable = @parts_of(group.behind)
    pool = folders.owner(still_unreadable.first() else group.behind[0], pool_changes)
    pool_changes.get_or_insert(pool, 0) -= group.bytes
    obscured += still_unreadable
  }

  suspects = obscured.map(path => Suspect { pool: folders.owner(path, pool_changes), path })
  for pool, group in (suspects + departed).group_by(suspect => suspect.pool) {
    if edit pool_changes.get(pool) is some(change) and change < 0 {
      behind = Set.of(group.map(suspect => suspect.path)).keys()
      hidden.push(Hidden { behind, bytes: -change })
      change = 0
    }
  }

  hidden
}
