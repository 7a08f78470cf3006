// Paths of folders within one disk, such as "media/films". They are compared, and never opened.

pub const top = ""

// Drops empty names and ".", so that "./a//b/" and "/a/b" are both "a/b".
pub fn normalize(path: Str) -> Text {
  path.split('/').filter(name => name != "" and name != ".").join("/")
}

// Whether `path` is this folder, or is somewhere below it.
pub spec fn lies_in(path: [u8], folder: [u8]) -> Bool {
  folder.size == 0
    or path == folder
    or (path.size > folder.size and path[..folder.size] == folder and path[folder.size] == '/')
}

pub proof fn lies_in_outer(path: [u8], inner: [u8], outer: [u8]) {
  claim if lies_in(path, inner) and lies_in(inner, outer) { lies_in(path, outer) }
}

// The top is its own parent.
pub fn parent(path: Str) -> Str {
  claim every folder: Text {
    lies_in(path, folder) == (path == folder or lies_in(result, folder))
  }

  (before, after) = path.cut_last('/')
  if after is none { top } else { before }
}

pub fn name(path: Str) -> Str { path.cut_last('/').1 else path }

// A folder counts as being within itself.
pub fn is_within(path: Str, folder: Str) -> Bool {
  if folder == top { return true }
  path.strip_prefix(folder) is some(rest) and (rest == "" or rest.starts_with("/"))
}

pub fn overlap(one: Str, other: Str) -> Bool { is_within(one, other) or is_within(other, one) }

// Returns where a path within `from` ends up if that folder is moved to `to`.
pub fn rebase(path: Str, from: Str, to: Str) -> Text { normalize("{to}/{path[from.size..]}") }

// Returns a path within `folder` as it would be if that were the top.
pub fn below(path: Str, folder: Str) -> Text { rebase(path, folder, top) }

// The reverse of `below`, for a folder that isn't the top.
pub fn join(folder: Str, path: Str) -> Text {
  claim lies_in(result, folder)

  if path == top { folder } else { "{folder}/{path}" }
}

// Returns the deepest folder that's wanted, among this one and those above it.
pub fn nearest(path: Str, is_wanted: fn(Str) -> Bool) -> Text? {
  claim if result is some(found) { lies_in(path, found) and is_wanted(found) }
  claim if result is none {
    every folder: Text { not (lies_in(path, folder) and is_wanted(folder)) }
  }

  var folder = path[..]
  while not is_wanted(folder) {
    invariant every other: Text {
      if lies_in(path, other) and is_wanted(other) { lies_in(folder, other) }
    }

    if folder == top { return none }
    folder = parent(folder)
  }

  folder
}

// In a pruned tree, a folder's bytes belong to the nearest folder that was kept.
pub fn owner<T>(path: Str, kept: Map<Text, T>) -> Text {
  claim lies_in(path, result)

  nearest(path, folder => kept.has(folder)) else top
}

pub fn with_ancestors(paths: [Text]) -> Set<Text> {
  var all = Set<Text>()
  for path in paths {
    var folder = path[..]
    while all.add(folder) { folder = parent(folder) }
  }

  all
}

// Adds each folder's amount to its own total, and to that of every folder above it.
pub fn totals_within(amounts: Map<Text, Int>) -> Map<Text, Int> {
  var totals = Map<Text, Int>()
  for path, amount in amounts {
    var folder = path[..]
    loop {
      totals.get_or_insert(folder, 0) += amount
      if folder == top { break }
      folder = parent(folder)
    }
  }

  totals
}

expect normalize(each("a/b", "./a/b", "/a//b/")) == "a/b"
expect normalize(each("", ".", "/")) == top
expect is_within("a/b", each("", "a", "a/b"))
expect not is_within("ab/c", each("a", "ab/c/d", "c"))
expect nearest("a/b/c", folder => folder.size < 4) == "a/b"
expect nearest("a/b/c", folder => folder == "b") is none

expect totals_within(Map.of_pairs([("a/b", 1), ("a", 2), ("c", 4)]))
  == Map.of_pairs([("a/b", 1), ("a", 3), ("c", 4), (top, 7)])
