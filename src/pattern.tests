import ./samples { nightly_intervals, only_if, sawtooth }

fn is_near(actual: F64, expected: Int) -> Bool { (actual - F64(expected)).abs() < 0.01 }

type Length = Int where 2 <= it <= 14
type ExtraNights = Int where 0 <= it <= 30

test "growth, a cycle and a jump are told apart, and the future is exact" (
  growth: u8,
  length: Length,
  extra: ExtraNights,
  jump_day: Length,
) {
  count = 14 + 3 * length + extra
  pattern = fit(nightly_intervals(count, day => {
    growth + sawtooth(day, length, 1000) + only_if(day == jump_day, 1_000_000)
  }))

  expect is_near(pattern.rate, growth)
  expect pattern.swing is some(swing) and is_near(swing, 1000 * (length - 1))
  for found in pattern.splits {
    day = found.day
    expect found == Split {
      day,
      steady: growth,
      cycle: sawtooth(day, length, 1000),
      jump: only_if(day == jump_day, 1_000_000),
    }
  }

  for ahead in 1..40 {
    cycle = 1000 * ((count + ahead) % length - count % length)
    expect is_near(pattern.rise(count + ahead), ahead * growth + cycle)
  }
}

test "a missed night doesn't disturb a cycle" {
  var intervals = nightly_intervals(35, day => 10 + sawtooth(day, 7, 100))
  at = each(0..34)
  missed = intervals.remove(at)
  intervals[at] = Interval {
    from: missed.from,
    to: intervals[at].to,
    bytes: missed.bytes + intervals[at].bytes,
  }

  pattern = fit(intervals)
  expect is_near(pattern.rate, 10) and is_near(pattern.rise(41), 660)
}

test "a folder whose cleanup has stopped grows as fast as it fills" {
  old_jump = each(0, 1_000_000)
  pattern = fit(nightly_intervals(each(35..70), day => {
    only_if(day == 3, old_jump) + if day <= 28 { sawtooth(day, 7, 100) } else { 100 }
  }))

  expect is_near(pattern.rate, 100) and pattern.stalled_since == 28 and pattern.rate_since == 28
}

test "a folder that's cleared at odd times may peak on any day" {
  levels = [0, 5, 9, 0, 3, 6, 9, 0, 2, 4, 6, 8, 9, 0, 3, 6, 9, 0, 1, 3, 5, 7, 8, 9, 0, 4]
  pattern = fit(nightly_intervals(levels.size - 1, day => levels[day] - levels[day - 1]))
  expect pattern.rhythm == nightly
  expect pattern.swing == 9.0 and is_near(pattern.rise(each(26..50)), 5)
}

test "peaks that grow are followed, though the troughs stay put" {
  pattern = fit(nightly_intervals(56, day => {
    only_if(day % 7 == 5, 1000 + 10 * day) - only_if(day % 7 == 6, 990 + 10 * day)
  }))

  expect is_near(pattern.rise(75), 1750)
}

test "a recent surge sets the rate, and the cycle is kept" {
  pattern = fit(nightly_intervals(60, day => sawtooth(day, 7, 100) + only_if(day > 55, 150)))
  expect is_near(pattern.rate, 150) and pattern.rate_since == 55 and pattern.rhythm == :fixed(7)
}

test "weekly gains that are never cleared are steady growth" {
  pattern = fit(nightly_intervals(28, day => only_if(day % 7 == 1, 700)))
  expect is_near(pattern.rate, 100) and pattern.swing is none and is_near(pattern.rise(29), 700)
}

type Gap = Int where 1 <= it <= 3
type Change = Int where -(1 << 53) <= it <= 1 << 53

test "any history is split without losing a byte, and has a forecast" (
  first: (Gap, Change),
  rest: List<(Gap, Change)>,
) {
  var intervals: List<Interval> = [Interval { from: 0, to: first.0, bytes: first.1 }]
  for (gap, bytes) in rest {
    from = span(intervals)
    intervals.push(Interval { from, to: from + gap, bytes })
  }

  pattern = fit(intervals)
  expect pattern.splits.map(found => found.steady + found.cycle + found.jump)
    == intervals.map(interval => interval.bytes)
  expect pattern.rise(pattern.last_day + 1).abs() < F64.infinity()
}

type Pace = Int where 0 <= it <= 9
type Spell = Int where 10 <= it <= 30

test "whatever paces came before, the rate is that of the nights since it last changed" (
  spells: [(Pace, Spell); 3],
) {
  // These are too close for any night to be a jump.
  gains = spells.flat_map(((pace, nights)) => List.filled(nights, 100 + 20 * pace))
  pattern = fit(nightly_intervals(gains.size, day => gains[day - 1]))
  since = gains[(pattern.rate_since else 0)..]
  expect is_near(pattern.rate * F64(since.size), since.sum())
}

test "a folder fills at its average on the days when it didn't shrink, once it has begun" {
  (changes, rate): (List<Int>, Int) = each(
    ([1, 9, 2, -12, 0, 6, -1, 6], 4),
    ([0, 6, 6, -12, 0, 6, -1, 6], 4),
    ([0, 0, 0, 6, 6, -12, 0, 8], 5),
  )

  var intervals = nightly_intervals(changes.size, day => changes[day - 1])
  expect is_near(fit(intervals).fill_rate, rate)

  // An interval over missed nights counts for each of them.
  intervals.push(Interval { from: changes.size, to: changes.size + 3, bytes: 3 * rate })
  expect is_near(fit(intervals).fill_rate, rate)
}

// What a monthly job does on its day. A dump is kept for that many nights.
type Work = dumps(Kept) | clears | adds
type Kept = Int where 1 <= it <= 20

// The days of four years from 2024, and the nights that README.md asks for.
type Start = Int where 19_723 <= it < 19_723 + 1461
type Months = Int where 93 <= it <= 124

// The folder's size on each of `count` days. It was last left empty by a run before the first.
fn Work.sizes(self, first: Day, count: Int, runs_on: fn(Day) -> Bool) -> List<Int> {
  var sizes = List<Int>(), age = 0, runs = 0
  for day in first - 35..first + count {
    age += 1
    if runs_on(day) {
      age = 0
      runs += 1
    }

    if day < first { continue }
    sizes.push(match self {
      :dumps(kept) => only_if(age < kept, 30_000)
      :clears => 1000 * age
      :adds => 30_000 * runs
    })
  }

  sizes
}

// Returns how far the peak that's forecast for each trip of up to five weeks is above the true one.
fn errors(work: Work, first: Day, nights: Int, growth: Int, runs_on: fn(Day) -> Bool) -> List<Int> {
  sizes = work.sizes(first, nights + 35, runs_on)
  last = nights - 1
  pattern = fit(List.filled_by(last, at => {
    Interval { from: first + at, to: first + at + 1, bytes: growth + sizes[at + 1] - sizes[at] }
  }))

  var found = List<Int>(), expected = 0, actual = 0
  for ahead in 1..=35 {
    expected = max(expected, whole_bytes(pattern.rise(first + last + ahead)))
    actual = max(actual, growth * ahead + sizes[last + ahead] - sizes[last])
    found.push(expected - actual)
  }

  found
}

type LastWeek = Int where 1 <= it <= 7
type Trickle = Int where 0 <= it <= 50

test "a job that's counted from the month's end has its true peak foreseen, for any trip" (
  work: Work,
  before_next_month: LastWeek,
  first: Start,
  nights: Months,
  growth: Trickle,
) {
  found = errors(work, first, nights, growth, day => days.date(day + before_next_month).day == 1)

  // What's never cleared is forecast as growth by the day, and months differ by three days. After
  // two rounds of 31 days, the same peak may also come up to three days later.
  expect found.all(error => {
    if work is :adds { error.abs() <= 4000 } else { -10 <= error <= 10 + 3 * growth }
  })
}

// A weekday, from 1 for Monday, in the first to fourth week of each month. The fifth means its
// last.
data Weekday { number: LastWeek, week: Week }
type Week = Int where 1 <= it <= 5

fn Weekday.is_on(self, day: Day) -> Bool {
  date = days.date(day)
  date.weekday() == @number
    and if @week == 5 {
      days.date(day + 7).month != date.month
    } else {
      (date.day + 6) / 7 == @week
    }
}

test "a job on any weekday of the month is never forecast below its true peak, for any trip" (
  dump: Kept?,
  weekday: Weekday,
  first: Start,
  nights: Months,
  growth: Trickle,
) {
  work: Work = if dump is some(kept) { :dumps(kept) } else { :clears }
  found = errors(work, first, nights, growth, day => weekday.is_on(day))
  expect found.all(error => error >= -10)

  // Until it has had a long round, it may also be one that runs every 28 days and is overdue. Even
  // then, a month's fourth week may so far have been its last.
  runs = List.filled_by(nights - 1, at => first + 1 + at).filter(day => weekday.is_on(day))
  if runs[1..].any(day => (day - runs[1]) % 28 != 0) and weekday.week <= 3 {
    expect found.all(error => error <= 10)
  }
}

test "a job that runs every 28 days is forecast as such, once the calendar can't explain it" (
  dump: Kept?,
  first: Start,
  offset: u8,
  growth: Trickle,
) {
  // Either its runs or its cleanups may happen to keep to a weekday of the month.
  for lag in [0, dump else 0] {
    runs = List.filled_by(123, at => first + 1 + at).filter(day => (day + offset - lag) % 28 == 0)
    number = days.date(runs[0]).weekday()
    if [1, 2, 3, 4, 5].any(week => runs.all(day => Weekday { number, week }.is_on(day))) { return }
  }

  work: Work = if dump is some(kept) { :dumps(kept) } else { :clears }
  found = errors(work, first, 124, growth, day => (day + offset) % 28 == 0)
  expect found.all(error => error.abs() <= 10)
}

// Gains 1,000 a day, and is emptied on its weekday and by hand. Only some nights are recorded.
fn disturbed(
  weekday: Weekday,
  first: Day,
  by_hand: [Int],
  is_recorded: fn(Int) -> Bool,
) -> List<Interval> {
  var intervals = List<Interval>(), from = first, held = 0, seen = 0
  for night in 1..124 {
    held = if weekday.is_on(first + night) or by_hand.has(night) { 0 } else { held + 1000 }
    if night < 123 and not is_recorded(night) { continue }
    intervals.push(Interval { from, to: first + night, bytes: held - seen })
    from = first + night
    seen = held
  }

  intervals
}

type Night = Int where 1 <= it < 124
type Nights = List<Night> where it.size <= 3

test "a job on a weekday of the month has a forecast, whatever is emptied or missed" (
  weekday: Weekday,
  first: Start,
  by_hand: Nights,
  spacing: Length,
  is_missed: Bool,
) {
  pattern = fit(disturbed(weekday, first, by_hand, night => (night % spacing == 0) != is_missed))
  expect pattern.rise(pattern.last_day + 1).abs() < F64.infinity()
}

test "so has one that's emptied by hand in its fifth week, or is seldom recorded" {
  first_sunday = Weekday { number: 7, week: 1 }
  (by_hand, spacing) = each((each(28..37), 1), (0, each(2..40)))
  pattern = fit(disturbed(first_sunday, 19_783, [by_hand], night => night % spacing == 0))
  expect pattern.rise(pattern.last_day + 1).abs() < F64.infinity()
}

test "a long round is foreseen though the job's weekday is never recorded" {
  (week, first) = (each(1..=5), 19_783 + 7 * each(0..52))
  sunday = Weekday { number: 7, week }
  intervals = disturbed(sunday, first, [], night => days.date(first + night).weekday() <= 5)
  pattern = fit(intervals)
  var rise = 0
  while not sunday.is_on(pattern.last_day + rise + 1) { rise += 1 }
  highest = List.filled_by(rise + 1, ahead => pattern.rise(pattern.last_day + ahead))

  // The last two days of each round are never seen.
  expect ranked(highest, percent: 100) >= F64(1000 * (rise - 1)) - 10.0
}

fn expect_round_foreseen(weekday: Weekday, first: Day, by_hand: [Int]) {
  pattern = fit(disturbed(weekday, first, by_hand, _ => true))
  var days_left = 0
  while not weekday.is_on(pattern.last_day + days_left + 1) { days_left += 1 }
  highest = List.filled_by(days_left + 1, ahead => pattern.rise(pattern.last_day + ahead))
  expect ranked(highest, percent: 100) >= F64(1000 * days_left) - 10.0
}

test "a long round is foreseen though the job began in the middle of one" (
  weekday: Weekday,
  first: Start,
) {
  expect_round_foreseen(weekday, first, by_hand: [])
}

test "it's also foreseen if the last long one was emptied by hand" {
  // The history begins on a first Sunday, and its long round is from night 56 to night 91.
  expect_round_foreseen(Weekday { number: 7, week: 1 }, 19_820, by_hand: [each(57..91)])
}

test "growth in a long round doesn't make its cleanup look like a surge" {
  third_sunday = Weekday { number: 7, week: 3 }
  found = errors(:clears, 20_470, 93, each(1, 300), day => third_sunday.is_on(day))
  expect found.all(error => error.abs() <= 10)
}
