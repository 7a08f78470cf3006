import ./samples { disk_with, listed }

test "steps are sorted by name, without those that are repeated or covered" {
  recorded = disk_with(listed("5 a/b/c/x, 5 a-z/y, 5 d/z"))
  expect choose(recorded, ["d/", "a/b/c", "a-z", "./a/", "/d", "a/b"])
    == Steps { paused: ["a", "a-z", "d"] }
  expect choose(recorded, ["a", each("/", ".")]) == Steps { paused: [folders.top] }
}

test "a folder that isn't remembered is refused, even if another step covers it" {
  recorded = disk_with(listed("9000000000 films/x, 500 films/notes/y"))
  typed = each("film", "films/x", "films/notes/", "", "(elsewhere)", room.unlisted)
  expect choose(recorded, ["films", typed]) fails UnknownFolder { typed }
}

test "a folder is remembered while it's unreadable, or empty after a cleanup" {
  var recorded = disk_with(listed("5 a/x, 5 cache/y"))
  recorded.record(1, listed("5 a/x, ? lost+found"))
  recorded.record(2, listed("5 a/x, ? lost+found, 9 cache/z"))
  recorded.record(3, listed("5 a/x, ? lost+found"))
  expect choose(recorded, ["cache", "lost+found"]).paused.size == 2
}
