import random
import ./disk { Detail }
import ./samples { disk_with, home_server, listed }
import ./wording
import ./worlds { World }

test "each kind of change is told apart" {
  server = home_server(30)
  expect wording.account("tank", server, account(server.history, 0, 10)) == """
    tank, from 1970-01-01 to 1970-01-31
      kind                  bytes       about  folder
      cycle       +42,949,672,960   +40.0 GiB  backups/  fills and clears 120.0 GiB every 7 days
      jump        +85,899,345,920   +80.0 GiB  iso/      on 1970-01-11
      steady      +64,424,509,440   +60.0 GiB  camera/   +2.0 GiB a day
      remainder               +30       +30 B
      total      +193,273,528,350  +180.0 GiB
      Not growth: inbox/ moved to photos/ on 1970-01-21 (700.0 GiB).

    """
}

test "rows that aren't shown go in the remainder" {
  server = home_server(30)
  found = account(server.history, server.history.night_before(7), 1)
  expect found.rows.map(row => row.path) == ["backups"]
  expect found.remainder == (14 << 30) + 7
}

// The remainder is a difference, so it would absorb a mistake in any row without a trace.
test "before any row is left out, there's no remainder" (seed: u64) {
  var rng = random.new(seed), recorded = disk_with(listed("1 x")), day = 0
  for _ in 0..12 {
    day += rng.below(3)
    entries = List.filled_by(6, at => "{rng.below(1000)} {rng.below(2)}/{rng.below(3)}/file{at}")
    recorded.record(day, listed(entries.join(",")))
  }

  past = recorded.history
  first = past.nights[rng.below(past.nights.size)]
  rows = sources.find(past).flat_map(source => rows_of(source, past, first.day))
  expect rows.sum(row => row.bytes) == recorded.used() - first.used
}

// Reads the column of exact bytes back from the lines of a printed account that have these kinds.
fn printed_bytes(printed: Str, kinds: [Str]) -> List<Int> {
  printed.lines().filter_map(line => {
    words = line.words().list()
    if not kinds.has(words[0]) { return none }
    words[1].replace(",", "").to_int()
  })
}

test "what's printed adds up to the true change, whatever happened in between" (
  seed: u64,
  detail: Detail,
  max_rows: u8,
) {
  var world = World(seed), recorded = disk_with(world.listing())
  at_first = world.bytes()
  for day in 1..=10 {
    for _ in 0..world.rng.below(8) { world.change_anything() }
    if day == 10 { world.locked.clear() }
    recorded.record(day, world.listing())
    recorded.prune(detail)
  }

  found = account(recorded.history, 0, max_rows)
  printed = wording.account("tank", recorded, found)
  rows = printed_bytes(printed, ["steady", "cycle", "jump"])
  change = world.bytes() - at_first
  expect rows == found.rows.map(row => row.bytes)
  expect printed_bytes(printed, ["remainder", "total"]) == [change - rows.sum(), change]
  expect ranked_rows(recorded.history, 0).sum(row => row.bytes) == change
}

test "a folder that's part of a pattern further up has rows of its own" {
  server = home_server(30)
  expect wording.account("tank", server, account_in(server.history, "camera/12", 0, 10, moved: 0))
    == """
      tank, in camera/12/, from 1970-01-01 to 1970-01-31
        kind                bytes     about  folder
        jump       +2,147,483,648  +2.0 GiB  camera/12/  on 1970-01-13
        remainder               0       0 B
        total      +2,147,483,648  +2.0 GiB

      """
}

// Each night's file is written in one folder, moved to the other and deleted there a night later.
fn with_pipeline(inbox: Str, archive: Str) -> History {
  var recorded = disk_with(listed("1000 {inbox}/0/file0, 5000 kept/x"))
  for day in 1..=12 {
    written = "{1000 + day} {inbox}/{day}/file{day}"
    recorded.record(
      day,
      listed("{written}, {999 + day} {archive}/{day}/file{day - 1}, 5000 kept/x"),
    )
  }

  recorded.history
}

test "an archive is only judged with its inbox if both are in the folder" {
  both = account_in(with_pipeline("cam/inbox", "cam/archive"), "cam", 2, 10, moved: 0)
  expect both.rows.map(row => (row.path, row.bytes)) == [("cam/inbox", 20)] and both.total == 20

  archive = account_in(with_pipeline("inbox", "archive"), "archive", 2, 10, moved: 0)
  expect archive.rows.map(row => (row.path, row.bytes)) == [("archive", -10_055)]
}

test "a folder's printed rows are its own and add up, whatever happened" (
  seed: u64,
  detail: Detail,
) {
  var world = World(seed), recorded = disk_with(world.listing())
  for day in 1..=10 {
    for _ in 0..world.rng.below(8) { world.change_anything() }
    recorded.record(day, world.listing())
    recorded.prune(detail)
  }

  for folder in recorded.history.tracks.keys().filter(path => path != folders.top) {
    found = account_in(recorded.history, folder, 0, 3, moved: 0)
    printed = wording.account("tank", recorded, found)
    change = recorded.history.changes_within(folder).sum(each => each.bytes)
    rows = printed_bytes(printed, ["steady", "cycle", "jump"])
    expect printed_bytes(printed, ["remainder", "total"]) == [change - rows.sum(), change]
    expect printed.lines()[2..2 + rows.size].all(line => line.contains("  {folder}/"))
  }
}

test "a move is no folder's growth or loss" (seed: u64, detail: Detail) {
  var world = World(seed), recorded = disk_with(world.listing())
  for day in 1..=5 {
    _ = world.move()
    recorded.record(day, world.listing())
    recorded.prune(detail)
  }

  for folder in recorded.history.tracks.keys().filter(path => path != folders.top) {
    found = account_in(recorded.history, folder, 0, 10, moved: 0)
    expect found.rows.is_empty() and found.total == 0
  }
}
