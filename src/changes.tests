import random
import ./disk { Detail }
import ./samples { disk_with, home_server, listed, printed_bytes }
import ./wording
import ./worlds { World }

test "each kind of change is told apart" {
  server = home_server(30)
  expect wording.account("tank", server, account(server.history, 0, 10)) == """
    tank, from 1970-01-01 to 1970-01-31
      kind                  bytes       about  folder
      cycle       +42,949,672,960   +40.0 GiB  backups/  fills and clears 120.0 GiB every 7 days
      jump        +85,899,345,920   +80.0 GiB  iso/      on 1970-01-11
      steady      +64,424,509,440   +60.0 GiB  camera/   +2.0 GiB a day
      remainder               +30       +30 B
      total      +193,273,528,350  +180.0 GiB
      Not growth: inbox/ moved to photos/ on 1970-01-21 (700.0 GiB).

    """
}

test "rows that aren't shown go in the remainder" {
  server = home_server(30)
  found = account(server.history, server.history.night_before(7), 1)
  expect found.rows.map(row => row.path) == ["backups"]
  expect found.remainder == (14 << 30) + 7
}

// The remainder is a difference, so it would absorb a mistake in any row without a trace.
test "before any row is left out, there's no remainder" (seed: u64) {
  var rng = random.new(seed), recorded = disk_with(listed("1 x")), day = 0
  for _ in 0..12 {
    day += rng.below(3)
    entries = List.filled_by(6, at => "{rng.below(1000)} {rng.below(2)}/{rng.below(3)}/file{at}")
    recorded.record(day, listed(entries.join(",")))
  }

  past = recorded.history
  first = past.nights[rng.below(past.nights.size)]
  rows = sources.find(past).flat_map(source => rows_of(source, past, first.day))
  expect rows.sum(row => row.bytes) == recorded.used() - first.used
}

test "what's printed adds up to the true change, whatever happened in between" (
  seed: u64,
  detail: Detail,
  max_rows: u8,
) {
  var world = World(seed), recorded = disk_with(world.listing())
  at_first = world.bytes()
  for day in 1..=10 {
    for _ in 0..world.rng.below(8) { world.change_anything() }
    if day == 10 { world.locked.clear() }
    recorded.record(day, world.listing())
    recorded.prune(detail)
  }

  found = account(recorded.history, 0, max_rows)
  printed = wording.account("tank", recorded, found)
  rows = printed_bytes(printed, ["steady", "cycle", "jump"])
  change = world.bytes() - at_first
  expect rows == found.rows.map(row => row.bytes)
  expect printed_bytes(printed, ["remainder", "total"]) == [change - rows.sum(), change]
  expect ranked_rows(recorded.history, 0).sum(row => row.bytes) == change
}
