import ./forecast
import ./samples { disk_with, listed, saved_within }
import ./worlds { World }

test "steps are sorted by name, without those that are repeated or covered" {
  recorded = disk_with(listed("5 a/b/c/x, 5 a-z/y, 5 d/z"))
  expect choose(recorded, [], ["d/", "a/b/c", "a-z", "./a/", "/d", "a/b"])
    == Steps { paused: ["a", "a-z", "d"] }
  expect choose(recorded, [], ["a", each("/", ".")]) == Steps { paused: [folders.top] }
}

test "a folder that isn't remembered is refused, even if another step covers it" {
  recorded = disk_with(listed("9000000000 films/x, 500 films/notes/y"))
  typed = each("film", "films/x", "films/notes/", "", "(elsewhere)", room.unlisted)
  expect choose(recorded, [], ["films", typed]) fails disk.UnknownFolder { typed }
  expect choose(recorded, ["films", typed], []) fails disk.UnknownFolder { typed }
}

test "a folder is remembered while it's unreadable, or empty after a cleanup" {
  var recorded = disk_with(listed("5 a/x, 5 cache/y"))
  recorded.record(1, listed("5 a/x, ? lost+found"))
  recorded.record(2, listed("5 a/x, ? lost+found, 9 cache/z"))
  recorded.record(3, listed("5 a/x, ? lost+found"))
  expect choose(recorded, [], ["cache", "lost+found"]).paused.size == 2
}

test "a deletion covers any step within it, and a pause covers no deletion" {
  recorded = disk_with(listed("5 a/b/c/x, 5 a-z/y, 5 d/z"))
  expect choose(recorded, ["d", "a/b/c", "a/b/", "d/"], ["d", "a/b/c", "a-z", "a"])
    == Steps { deleted: ["a/b", "d"], paused: ["a", "a-z"] }
}

test "a deletion never frees more than could be read in its folders" (seed: u64) {
  limit = each(1024, 4 << 20)
  var world = World.new(seed), recorded = Disk.empty(0)
  for day in 0..=8 {
    for _ in 0..3 { world.change_anything() }
    world.write()
    recorded.record(day, world.listing())
    recorded = saved_within(limit, recorded)
  }

  parts = forecast.parts_of(recorded)
  for typed in ["/", "0 0/1", "1/2 2", "2/0/1"] {
    chosen = Steps { deleted: outermost(typed.words().map(path => copy path)) }
    readable = world.listing().folders().filter(each => is_within_any(each.path, chosen.deleted))
    remembered = deletable(recorded.snapshot, chosen.deleted).values().sum()
    freed = chosen.apply(recorded, parts, 8).freed
    expect 0 <= freed <= remembered <= readable.sum(each => each.contents.bytes)
  }
}
