// Turns the many folders that were found at new paths into the few moves that a person made.
import ./folders

pub data Move {
  from: Text,
  to: Text,
  bytes: Int,

  // Whether some folder arrived unchanged. If none did, one may have been deleted and a similar one
  // written, as when tonight's backup replaces the oldest.
  is_certain: Bool,
}

// A move from or to the top is only of the files that are directly in it.
pub fn Move.concerns(self, folder: Str) -> Bool {
  [@from, @to].any(end => end != folders.top and folders.overlap(end, folder))
}

// Whether it may have taken bytes into or out of a folder.
pub fn Move.crosses(self, folder: Str) -> Bool {
  @concerns(folder) and not (folders.is_within(@from, folder) and folders.is_within(@to, folder))
}

// Whether it's from or to a folder further up, so that only part of it can be this one's.
pub fn Move.is_around(self, folder: Str) -> Bool {
  [@from, @to].any(end => end != folders.top and end != folder and folders.is_within(folder, end))
}

// Whether a folder is part of what arrived.
pub fn Move.brings(self, folder: Str) -> Bool {
  @to != folders.top and folders.is_within(folder, @to)
}

// What a folder gained by it, unless it's around that folder.
pub fn Move.bytes_into(self, folder: Str) -> Int {
  (if folders.is_within(@to, folder) { @bytes } else { 0 })
    - (if folders.is_within(@from, folder) { @bytes } else { 0 })
}

// The folders that went somewhere as a whole, and left nothing behind.
pub data Renames { targets: Map<Text, Text> = Map() }

// Returns where one of last night's paths is tonight.
pub fn Renames.apply(self, path: Str) -> Text {
  from = folders.nearest(path, folder => @targets.has(folder)) else return path
  folders.rebase(path, from, @targets[from])
}

// Leaves out the renames of folders that were inside other renamed folders.
pub fn Renames.outermost(self) -> Renames {
  Renames {
    targets: @targets.filter((from, _) => {
      folders.nearest(folders.parent(from), folder => @targets.has(folder)) is none
    }),
  }
}

// Returns the moves that stayed within a folder, as if it were the top.
pub fn within(all: [Move], folder: Str) -> List<Move> {
  all
    .filter(move => folders.is_within(move.from, folder) and folders.is_within(move.to, folder))
    .map(move => {
      Move { ..move, from: folders.below(move.from, folder), to: folders.below(move.to, folder) }
    })
}

// Joins a/1 to b/1 and a/2 to b/2 into one move of a to b, if a is gone and b is new.
// Returns the largest first.
pub fn combine(found: [Move], existed: fn(Str) -> Bool, exists: fn(Str) -> Bool) -> List<Move> {
  var combined = Map<(Text, Text), Move>()
  for move in found {
    var from = move.from[..], to = move.to[..]
    while folders.name(from) == folders.name(to)
        and not exists(folders.parent(from))
        and not existed(folders.parent(to)) {
      from = folders.parent(from)
      to = folders.parent(to)
    }

    edit whole = combined.get_or_insert((from, to), Move { from, to, bytes: 0, is_certain: false })
    whole.bytes += move.bytes
    if move.is_certain { whole.is_certain = true }
  }

  combined.values().sorted_by(move => -move.bytes)
}

// Pooled folders can't be recognized, so what one pool lost may be what another gained. Returns the
// part of each pool's change that no such move could explain.
pub fn beyond_moves(changes: [Int]) -> List<Int> {
  claim result.size == changes.size

  // If bytes only went from pool to pool, none of them grew or shrank.
  claim if changes.sum() == 0 {
    every change in result { change == 0 }
  }

  // A pool isn't blamed for bytes that any other pool lost.
  claim every at, change in result {
    every other in changes {
      if change > 0 and other < 0 { change <= changes[at] + other }
    }
  }

  // Growth is counted in full when no pool lost anything.
  claim if changes.all(change => change >= 0) { result == changes }

  // Nothing is freed from a pool that lost nothing, or from any if they lost nothing on the whole.
  claim every at, change in result { change >= 0 or (changes[at] < 0 and changes.sum() < 0) }
  claim if changes.sum() >= 0 { result.sum() <= changes.sum() }

  gained = changes.sum(change => max(change, 0))
  lost = changes.sum(change => max(-change, 0))
  changes.map(change => if change > 0 { max(change - lost, 0) } else { min(change + gained, 0) })
}

expect beyond_moves([10, -3, 2]) == [7, 0, 0]
expect Renames { targets: Map.of_pairs([("a", "x/y")]) }.apply("a/b") == "x/y/b"
