// These tests give the free room beside folders with any habits, and save the disk after each
// night.
import random
import ./forecast
import ./habits { Habit }
import ./listing { Listing }
import ./samples { gib, listed, only_if, saved_within }

// One that locks turns unreadable for good partway through.
data Folder { habit: Habit, locks: Bool }
type Folders = List<Folder> where it.size <= 3
type Nights = Int where 8 <= it <= 24
type Pace = Int where 1 <= it <= 200

fn listings_of(drawn: Folders, nights: Int, edit rng: random.Rng) -> List<Listing> {
  var entries: List<Text> = List.filled(nights, "5 notes")
  for at, folder in drawn {
    turn = 2 + rng.below(nights - 2)
    for day, bytes in folder.habit.sizes(nights - 1, turn, edit rng) {
      entries[day].add(
        if folder.locks and day >= turn { ", ? {at}" } else { ", {bytes} {at}/{at}" }
      )
    }
  }

  entries.map(tonight => listed(tonight))
}

// With the tight ones, detail and old nights are given up along the way.
type Limit = Int where 600 <= it <= 2048 or it == 4 << 20

// Records and saves one night a day from day 0, and gives the free room unless that's none.
fn saved_disk(listings: [Listing], limit: Limit, free: fn(Int) -> Int?) -> Disk {
  var made = Disk.empty(0)
  made.state_capacity(gib)
  for day, tonight in listings {
    made.record(day, tonight)
    if free(day) is some(bytes) { made.record_free(bytes) }
    made = saved_within(limit, made)
  }

  made
}

test "whatever the listings show, room that's steadily running out is never said to last" (
  drawn: Folders,
  nights: Nights,
  pace: Pace,
  days_left: Nights,
  limit: Limit,
  seed: u64,
) {
  var rng = random.new(seed)
  listings = listings_of(drawn, nights, edit rng)
  today = nights - 1
  spacing = 1 + rng.below(2)
  first = rng.below(nights - 3 * spacing)
  recorded = saved_disk(listings, limit, day => {
    is_given = day >= first and (day - first) % spacing == 0
    if is_given { pace * (today + days_left - day) } else { none }
  })

  expect forecast.outlook(recorded, today, days_left).verdict != :lasts
}

type Spacing = Int where 3 <= it <= 14

test "room that's running out is never said to last, though it's seldom given" (
  drawn: Folders,
  spacing: Spacing,
  pace: Pace,
  days_left: Nights,
  limit: Limit,
  seed: u64,
) {
  var rng = random.new(seed)
  today = 3 * spacing + rng.below(spacing)
  recorded = saved_disk(listings_of(drawn, today + 1, edit rng), limit, day => {
    if day % spacing == 0 { pace * (today + days_left - day) } else { none }
  })

  expect forecast.outlook(recorded, today, days_left).verdict != :lasts
}

type Days = Int where 1 <= it <= 12
type LongEnough = Int where 3 <= it <= 12

// The room falls for some days, and then rests for some. It may first get back what it lost.
data Fall { days: Days, rest: Days, is_returned: Bool }
type Falls = List<Fall> where it.size <= 4

test "after earlier falls, room that's running out is only said to last if it's a safe cycle" (
  drawn: Folders,
  earlier: Falls,
  current: LongEnough,
  days_left: Days,
  pace: Pace,
  limit: Limit,
  seed: u64,
) {
  var lost: List<Int> = [0, 0, 0, 0], returned = List<(Day, Days)>()
  for fall in earlier {
    lost.grow_by(fall.days, pace)
    if fall.is_returned { returned.push((lost.size - 1, fall.days)) }
    lost.push(only_if(fall.is_returned, -pace * fall.days))
    lost.grow_by(fall.rest - 1, 0)
  }

  // There has to have been room for the earlier falls, so that's taken in one go if need be.
  deepest = returned.map(((_, length)) => length).max() else 0
  if deepest > current + days_left { lost += [pace * (deepest - current - days_left), 0] }
  lost.grow_by(current, pace)

  var rng = random.new(seed)
  listings = listings_of(drawn, lost.size, edit rng)
  recorded = saved_disk(listings, limit, day => pace * days_left + lost[day + 1..].sum())

  // Only the nights that the limit has left count.
  oldest = recorded.history.nights[0].day
  cycles = returned.map(((last, length)) => min(length, last - oldest)).filter(length => length > 0)
  is_safe_cycle = cycles.size >= 2 and current <= (cycles.max() else 0) < current + days_left
  expect is_safe_cycle or forecast.outlook(recorded, lost.size - 1, days_left).verdict != :lasts
}

test "whatever the free room did before its last reading, it never makes the forecast more hopeful" (
  drawn: Folders,
  outside: Folders,
  nights: Nights,
  trip: Nights,
  limit: Limit,
  seed: u64,
) {
  var rng = random.new(seed)
  listings = listings_of(drawn, nights, edit rng)
  taken = listings_of(outside, nights, edit rng).map(unseen => unseen.bytes)
  today = nights - 1
  room = 1 + rng.below(5000)
  free: List<Int?> = List.filled_by(nights, day => if day % 5 == 3 {
    none
  } else {
    Size.of(room + taken[today] - taken[day])
  })

  watched = saved_disk(listings, limit, day => free[day])
  last_given = free.find_last_where(bytes => bytes is not none)
  unwatched = saved_disk(listings, limit, day => if day == last_given { free[day] } else { none })

  found = forecast.outlook(watched, today, trip)
  baseline = forecast.outlook(unwatched, today, trip)
  expect found.peak >= baseline.peak
  if baseline.full_on is some(day) { expect found.full_on is some(sooner) and sooner <= day }
  if found.verdict is :lasts { expect baseline.verdict is :lasts }
}

test "whatever an unreadable folder used to do, the forecast frees none of it" (
  drawn: Folders,
  nights: Nights,
  locked_nights: Days,
  pace: Pace,
  is_free_given: Bool,
  seed: u64,
) {
  var rng = random.new(seed)
  listings = listings_of(drawn, nights, edit rng) + List.filled(locked_nights, listed("? ."))
  var recorded = Disk.empty(0)
  for day, hidden in listings {
    var tonight = listed("{1 + pace * day} camera/x")
    for path in hidden.unreadable { tonight.add("?\tshared/{path}") }
    for folder in hidden.folders() {
      tonight.add("{folder.contents.bytes}\tshared/{folder.path}/{folder.path}.dat")
    }

    recorded.record(day, tonight)
    if is_free_given { recorded.record_free(gib) }
  }

  expect forecast.outlook(recorded, listings.size - 1, 21).peak >= recorded.used() + 21 * pace
}
