import ./samples { disk_with, listed }

fn busy_state() -> State {
  var busy = disk_with(listed("1 x"))
  for day in 1..=20 {
    busy.record(day, listed(List.filled_by(30, at => "{day * 1000 + at} {at}/file{at}").join(",")))
  }

  State { disks: Map.of_pairs([("tank", busy)]) }
}

test "detail is given up to fit the limit, but no bytes are" {
  limit = each(600, 1000, 3000, 100_000)
  var state = State { ..busy_state(), limit }
  saved = state.encode_within_limit()
  expect saved.size <= limit
  expect decode(saved) == state

  tank = state.disks["tank"]
  expect tank.used() == 600_435 and tank.snapshot.bytes() == 600_435
  expect tank.history.tracks.values().sum(track => track.changes.values().sum())
    == tank.used() - tank.history.nights[0].used
}

test "a state that fits loses nothing" {
  var state = busy_state()
  expect decode(state.encode_within_limit()) == busy_state()
}

test "a limit that can't be met is refused" {
  var state = State { ..busy_state(), limit: 50 }
  expect state.encode_within_limit() fails OverLimit { .. }
}

test "damage is noticed" (position: u16, is_cut: Bool) {
  var saved = State { disks: Map.of_pairs([("tank", disk_with(listed("5 a/x")))]) }.encode()
  at = Int(position) % saved.size
  if is_cut { saved.truncate(at) } else { saved[at] = ~saved[at] }
  expect decode(saved) is none
}
