import random
import ./disk { Detail }
import ./ledger
import ./samples { disk_with, home_server, listed, only_if, printed_bytes, saved_within }
import ./tales { Tale, random_nights }
import ./wording
import ./worlds { World }

test "a folder that's part of a pattern further up has rows of its own" {
  server = home_server(30)
  expect wording.account("tank", server, account(server, "camera/12", 0, 10)) == """
    tank, in camera/12/, from 1970-01-01 to 1970-01-31
      kind                bytes     about  folder
      jump       +2,147,483,648  +2.0 GiB  camera/12/  on 1970-01-13
      remainder               0       0 B
      total      +2,147,483,648  +2.0 GiB

    """
}

// Each night's file is written in one folder, moved to the other and deleted there a night later.
fn with_pipeline(inbox: Str, archive: Str) -> Disk {
  var recorded = disk_with(listed("1000 {inbox}/0/file0, 5000 kept/x"))
  for day in 1..=12 {
    written = "{1000 + day} {inbox}/{day}/file{day}"
    recorded.record(
      day,
      listed("{written}, {999 + day} {archive}/{day}/file{day - 1}, 5000 kept/x"),
    )
  }

  recorded
}

test "an archive is only judged with its inbox if both are in the folder" {
  both = account(with_pipeline("cam/inbox", "cam/archive"), "cam", 2, 10)
  expect both.rows.map(row => (row.path, row.bytes)) == [("cam/inbox", 20)] and both.total == 20

  archive = account(with_pipeline("inbox", "archive"), "archive", 2, 10)
  expect archive.rows.map(row => (row.path, row.bytes)) == [("archive", -10_055)]
  expect archive.moved == 10_065 and archive.total == 10
}

fn tracked_folders(recorded: Disk) -> List<Text> {
  recorded.history.tracks.keys().filter(path => path != folders.top)
}

// What `account` answers for all the nights, or would if it didn't refuse some folders.
fn whole_account(recorded: Disk, folder: Str, max_rows: Size) -> Account {
  account(recorded, folder, 0, max_rows) catch _ {
    counted = recorded.ledger.tally_of(recorded.history, recorded.snapshot, folder)
    draw_up(recorded, folder, counted, 0, max_rows)
  }
}

test "a folder's printed rows are its own and add up, whatever happened" (
  seed: u64,
  detail: Detail,
) {
  var world = World(seed), recorded = disk_with(world.listing())
  for day in 1..=10 {
    for _ in 0..world.rng.below(8) { world.change_anything() }
    recorded.record(day, world.listing())
    recorded.prune(detail)
  }

  for folder in tracked_folders(recorded) {
    printed = wording.account("tank", recorded, whole_account(recorded, folder, 3))
    counted = recorded.ledger.tally_of(recorded.history, recorded.snapshot, folder)
    (written, moved) = (counted.written.values().sum(), counted.moved.values().sum())
    rows = printed_bytes(printed, ["steady", "cycle", "jump"])
    expect printed_bytes(printed, ["moved"]).sum() == moved
    expect printed_bytes(printed, ["remainder", "total"]) == [written - rows.sum(), written + moved]
    expect printed.lines()[2..2 + rows.size].all(line => line.contains("  {folder}/"))
  }
}

test "a move is no folder's growth or loss" (seed: u64, detail: Detail) {
  var world = World(seed), recorded = disk_with(world.listing())
  for day in 1..=5 {
    _ = world.move()
    recorded.record(day, world.listing())
    recorded.prune(detail)
  }

  for folder in tracked_folders(recorded) {
    found = whole_account(recorded, folder, 10)
    expect found.rows.is_empty() and found.total == found.moved
    expect recorded.history.changes_within(folder).is_empty()
  }
}

// Nothing is moved, and every folder is remembered one by one, but few have room for a track.
test "whenever a folder's history is said to be whole, its total is the true change" (seed: u64) {
  paths: List<Text> = ["a", "a/x", "a/x/p", "a/y", "ab", "c/z"]
  var rng = random.new(seed), recorded = Disk.empty(0), day = 0
  var sizes = List.filled(paths.size, 0), by_day = Map<Int, List<Int>>()
  for _ in 0..16 {
    for edit bytes in sizes {
      match rng.below(10) {
        0 => bytes = 0
        1 | 2 => bytes = 20_000 + rng.below(10.pow(4 + rng.below(6)))
        else => {}
      }
    }

    entries: List<Text> = List.filled_by(paths.size, at => {
      if sizes[at] == 0 { "" } else { "{sizes[at]} {paths[at]}/file{at}" }
    })

    recorded.record(day, listed("{coverage.films}, {entries.join(",")}"))
    if rng.below(4) == 0 {
      recorded.history.prune(recorded.snapshot.sizes(), rng.below(5))
    }

    by_day[day] = sizes
    day += rng.below(3)
  }

  for folder in paths + ["c"] {
    since = coverage.whole_since(recorded.history, recorded.snapshot, folder) else continue
    for start, night in recorded.history.nights {
      if night.day < since { continue }
      gained = List.filled_by(paths.size, at => {
        only_if(folders.is_within(paths[at], folder), sizes[at] - by_day[night.day][at])
      })

      found = add_up(recorded.history, folder, start, 100, moved: 0)
      expect found.total == gained.sum()
      expect found.rows.all(row => folders.is_within(row.path, folder))
    }
  }
}

// Checks every answer about any folder and any days, and returns how many there were.
fn check_folder_accounts(recorded: Disk, tales: [Tale], knows_moved: Bool) -> Int {
  var answers = 0
  latest = tales[tales.size - 1]
  for folder in tracked_folders(recorded) {
    recorded.check_known([folder])
    for days_back in 1..tales.size {
      start = recorded.history.night_before(days_back)
      found = account(recorded, folder, start, 2) catch TooLittle(_) { continue }
      printed = wording.account("tank", recorded, found)
      first = tales[found.from]
      change = latest.bytes_in(folder) - first.bytes_in(folder)
      expect printed_bytes(printed, ["total"]).sum() == change
      expect printed_bytes(printed, ["steady", "cycle", "jump", "moved", "remainder"]).sum()
        == change
      if knows_moved {
        moved = (latest.moved_in.get(folder) else 0) - (first.moved_in.get(folder) else 0)
        expect printed_bytes(printed, ["moved"]).sum() == moved
        expect printed.contains("  moved  ") == (moved != 0)
        expect moved == 0 or printed.contains("moved to") or printed.contains("Other moves")
      }

      answers += 1
    }
  }

  answers
}

test "whatever is written, deleted or moved, a folder's table adds up to its change in size" (
  seed: u64,
  is_mixed: Bool,
) {
  (recorded, tales) =
    random_nights(seed, is_mixed, (_, edit saved) => saved = saved_within(4 << 20, saved))
  expect check_folder_accounts(recorded, tales, knows_moved: not is_mixed) >= 8
}

type Night8 = Int where 0 <= it <= 8

fn check_upgrade(seed: u64, is_mixed: Bool, upgraded_on: Night8) {
  (recorded, tales) = random_nights(seed, is_mixed, (day, edit saved) => {
    if day <= upgraded_on { saved.ledger = ledger.missing(saved.history, caps: [10]) }
  })

  _ = check_folder_accounts(recorded, tales, knows_moved: false)
}

test "nights that were saved without a ledger give a folder's true change, or are refused" (
  seed: u64,
  is_mixed: Bool,
  upgraded_on: Night8,
) {
  check_upgrade(seed, is_mixed, upgraded_on)
}

test "so do those on which a history was given back, with another folder's" {
  check_upgrade(1041, false, 6)
  check_upgrade(2186, true, 8)
}

type FewTracks = Int where 1 <= it <= 12
type FewNotes = Int where 0 <= it <= 3

fn check_squeezed(seed: u64, is_mixed: Bool, tracks: FewTracks, notes: FewNotes) {
  (recorded, tales) = random_nights(seed, is_mixed, (_, edit saved) => {
    saved.ledger.note_crowded(saved.history, notes)
    saved.history.keep_moves(notes)
    saved.history.prune(saved.snapshot.sizes(), tracks)
    saved.ledger.prune(saved.history, max_others: tracks)
  })

  _ = check_folder_accounts(recorded, tales, knows_moved: not is_mixed)
}

test "with little room for histories and notes, a folder's total is still true, or is refused" (
  seed: u64,
  is_mixed: Bool,
  tracks: FewTracks,
  notes: FewNotes,
) {
  check_squeezed(seed, is_mixed, tracks, notes)
}

test "a folder isn't taken to be new because it holds as much as was once moved in" {
  check_squeezed(4175, false, 6, 3)
  check_squeezed(4966, true, 9, 3)
}
