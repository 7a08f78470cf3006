import random
import ./disk { Detail }
import ./samples { disk_with, home_server, listed, only_if, printed_bytes }
import ./wording
import ./worlds { World }

test "a folder that's part of a pattern further up has rows of its own" {
  server = home_server(30)
  expect wording.account("tank", server, account(server, "camera/12", 0, 10)) == """
    tank, in camera/12/, from 1970-01-01 to 1970-01-31
      kind                bytes     about  folder
      jump       +2,147,483,648  +2.0 GiB  camera/12/  on 1970-01-13
      remainder               0       0 B
      total      +2,147,483,648  +2.0 GiB

    """
}

// Each night's file is written in one folder, moved to the other and deleted there a night later.
fn with_pipeline(inbox: Str, archive: Str) -> Disk {
  var recorded = disk_with(listed("1000 {inbox}/0/file0, 5000 kept/x"))
  for day in 1..=12 {
    written = "{1000 + day} {inbox}/{day}/file{day}"
    recorded.record(
      day,
      listed("{written}, {999 + day} {archive}/{day}/file{day - 1}, 5000 kept/x"),
    )
  }

  recorded
}

test "an archive is only judged with its inbox if both are in the folder" {
  both = account(with_pipeline("cam/inbox", "cam/archive"), "cam", 2, 10)
  expect both.rows.map(row => (row.path, row.bytes)) == [("cam/inbox", 20)] and both.total == 20

  archive = account(with_pipeline("inbox", "archive"), "archive", 2, 10)
  expect archive.rows.map(row => (row.path, row.bytes)) == [("archive", -10_055)]
  expect archive.moved == 10_065 and archive.total == 10
}

fn tracked_folders(recorded: Disk) -> List<Text> {
  recorded.history.tracks.keys().filter(path => path != folders.top)
}

// What `account` answers for all the nights, or would if it didn't refuse some folders.
fn whole_account(recorded: Disk, folder: Str, max_rows: Size) -> Account {
  account(recorded, folder, 0, max_rows) catch _ {
    counted = recorded.ledger.tally_of(recorded.history, recorded.snapshot, folder)
    draw_up(recorded, folder, counted, 0, max_rows)
  }
}

test "a folder's printed rows are its own and add up, whatever happened" (
  seed: u64,
  detail: Detail,
) {
  var world = World(seed), recorded = disk_with(world.listing())
  for day in 1..=10 {
    for _ in 0..world.rng.below(8) { world.change_anything() }
    recorded.record(day, world.listing())
    recorded.prune(detail)
  }

  for folder in tracked_folders(recorded) {
    printed = wording.account("tank", recorded, whole_account(recorded, folder, 3))
    counted = recorded.ledger.tally_of(recorded.history, recorded.snapshot, folder)
    (written, moved) = (counted.written.values().sum(), counted.moved.values().sum())
    rows = printed_bytes(printed, ["steady", "cycle", "jump"])
    expect printed_bytes(printed, ["moved"]).sum() == moved
    expect printed_bytes(printed, ["remainder", "total"]) == [written - rows.sum(), written + moved]
    expect printed.lines()[2..2 + rows.size].all(line => line.contains("  {folder}/"))
  }
}

test "a move is no folder's growth or loss" (seed: u64, detail: Detail) {
  var world = World(seed), recorded = disk_with(world.listing())
  for day in 1..=5 {
    _ = world.move()
    recorded.record(day, world.listing())
    recorded.prune(detail)
  }

  for folder in tracked_folders(recorded) {
    found = whole_account(recorded, folder, 10)
    expect found.rows.is_empty() and found.total == found.moved
    expect recorded.history.changes_within(folder).is_empty()
  }
}

// Nothing is moved, and every folder is remembered one by one, but few have room for a track.
test "whenever a folder's history is said to be whole, its total is the true change" (seed: u64) {
  paths: List<Text> = ["a", "a/x", "a/x/p", "a/y", "ab", "c/z"]
  var rng = random.new(seed), recorded = Disk.empty(0), day = 0
  var sizes = List.filled(paths.size, 0), by_day = Map<Int, List<Int>>()
  for _ in 0..16 {
    for edit bytes in sizes {
      match rng.below(10) {
        0 => bytes = 0
        1 | 2 => bytes = 20_000 + rng.below(10.pow(4 + rng.below(6)))
        else => {}
      }
    }

    entries: List<Text> = List.filled_by(paths.size, at => {
      if sizes[at] == 0 { "" } else { "{sizes[at]} {paths[at]}/file{at}" }
    })

    recorded.record(day, listed("{coverage.films}, {entries.join(",")}"))
    if rng.below(4) == 0 {
      recorded.history.prune(recorded.snapshot.sizes(), rng.below(5))
    }

    by_day[day] = sizes
    day += rng.below(3)
  }

  for folder in paths + ["c"] {
    since = coverage.whole_since(recorded.history, recorded.snapshot, folder) else continue
    for start, night in recorded.history.nights {
      if night.day < since { continue }
      gained = List.filled_by(paths.size, at => {
        only_if(folders.is_within(paths[at], folder), sizes[at] - by_day[night.day][at])
      })

      found = add_up(recorded.history, folder, start, 100, moved: 0)
      expect found.total == gained.sum()
      expect found.rows.all(row => folders.is_within(row.path, folder))
    }
  }
}
