import codec
import ./samples { disk_with, listed }

fn busy_state() -> State {
  var busy = disk_with(listed("1 x"))
  for day in 1..=20 {
    busy.record(day, listed(List.filled_by(30, at => "{day * 1000 + at} {at}/file{at}").join(",")))
  }

  State { disks: Map.of_pairs([("tank", busy)]) }
}

test "detail is given up to fit the limit, but no bytes are" {
  limit = each(600, 1000, 3000, 100_000)
  var state = State { ..busy_state(), limit }
  saved = state.encode_within_limit()
  expect saved.size <= limit
  expect decode(saved) == state

  tank = state.disks["tank"]
  expect tank.used() == 600_435 and tank.snapshot.bytes() == 600_435
  expect tank.history.tracks.values().sum(track => track.changes.values().sum())
    == tank.used() - tank.history.nights[0].used
}

test "a state that fits loses nothing" {
  var state = busy_state()
  expect decode(state.encode_within_limit()) == busy_state()
}

test "a limit that can't be met is refused" {
  var state = State { ..busy_state(), limit: 50 }
  expect state.encode_within_limit() fails OverLimit { .. }
}

test "damage is noticed" (position: u16, is_cut: Bool) {
  var state = State { disks: Map.of_pairs([("tank", disk_with(listed("5 a/x")))]) }
  var saved = state.encode_within_limit()
  at = Int(position) % saved.size
  if is_cut { saved.truncate(at) } else { saved[at] = ~saved[at] }
  expect decode(saved) is none
}

// Eight nights of a 100-byte file, recorded with a falling --free before nights kept their room.
const first_layout =
  "b60faef382f31feeeb624474616e6b832ea191a5aecb852107b368767b3cd72ce160816146606441"
    + "61004000a102ed82b1c9834414f9acb5b5a102f4a6b5b51bea30c42e18641f4b9f14c837ecc39e18"
    + "64416100187e82ecd022eb64416182b01a63ec60604082b01a63ec6060a803c8043407b2c5186460"
    + "19474d18646019484d18646019494d186460194a4d186460194b4d186460194c4d186460194d4d18"
    + "6460194e4d1a000040"

test "nights that were saved in the first layout open as nights without --free" {
  saved = codec.from_hex(first_layout) else panic("it's hex")
  tank = (decode(saved) else panic("it's a state")).disks["tank"]
  expect tank.used() == 100 and tank.capacity == 126 and tank.history.nights.size == 8
  expect tank.history.nights.all(night => night.measured_capacity is none)
}

test "nights with --free are kept within the limit too" {
  var tank = disk_with(listed("5 a/x"))
  for day in 1..=130 {
    tank.record(day, listed("5 a/x"))
    tank.record_free((1 << 50) - day)
  }

  var state = State { limit: each(400, 1000, 100_000), disks: Map.of_pairs([("tank", tank)]) }
  saved = state.encode_within_limit()
  expect saved.size <= state.limit and decode(saved) == state
  expect state.disks["tank"].history.latest().measured_capacity == tank.capacity
}

test "giving the free room never costs any other detail" {
  var without = State { ..busy_state(), limit: each(600, 800, 1000, 1500, 3000, 5000) }
  var given = copy without
  for edit night in given.disks["tank"].history.nights { night.measured_capacity = 1 << 40 }
  _ = without.encode_within_limit()
  _ = given.encode_within_limit()

  for edit night in given.disks["tank"].history.nights { night.measured_capacity = none }
  expect given == without
}

test "as much room is set aside for the free room however it was given" {
  without = busy_state()
  var given = copy without
  edit past = given.disks["tank"].history
  past.nights[3].measured_capacity = 1 << 40
  past.earlier_readings.push(Night { day: -200, used: 5, measured_capacity: 9 })
  expect given.size_with_every_reading() == without.size_with_every_reading()
  expect given.encode().size <= given.size_with_every_reading()
}

test "the ledger and coverage are the first things to go, and take no room once they have" {
  var bare = State { ..busy_state(), limit: 1000 }
  bare.disks["tank"].history.forget_coverage()
  bare.limit = bare.size_with_every_reading()
  bare.forget_ledgers()
  var noted = State { ..busy_state(), limit: bare.limit }
  expect noted != bare
  expect noted.encode_within_limit() == bare.encode() and noted == bare
}

test "the ledger goes before coverage does, and its quiet folders go first" {
  var whole = busy_state()
  whole.disks["tank"].ledger.tallies["7"].moved[3] = 5
  var tight = State { ..whole, limit: whole.size_with_every_reading() + 1000 }
  expect decode(tight.encode_within_limit()) == tight
  expect tight.disks["tank"].history == whole.disks["tank"].history
  expect tight.disks["tank"].ledger.tallies.keys() == ["7"]
}
