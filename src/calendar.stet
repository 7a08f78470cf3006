// Finds jobs that run once a month, but not on the same date in each.
import time
import ./days { Day }
import ./evidence { likeness, min_recurrences, rounds_needed }
import ./interval { Interval, span }
import ./statistics { ranked, runs }

pub const shortest_month = 28

// A weekday is a day's number, modulo 7.
pub type Occasion =
  | before_end(Int)  // This many days before a month's last.
  | weekday(weekday: Int, weeks_in: Int)
  | last_weekday(Int)

// An occasion on which a folder's largest changes came.
pub data Sighting {
  occasion: Occasion,
  is_certain: Bool,  // They were too many for chance, and not just four weeks apart.
}

// Returns its day in the month that begins on `first`.
fn Occasion.within(self, first: Int, length: Int) -> Int {
  match self {
    :before_end(count) => first + length - 1 - count
    :weekday(weekday, weeks_in) => first + 7 * weeks_in + (weekday - first).floor_mod(7)
    :last_weekday(weekday) => first + length - 7 + (weekday - first - length).floor_mod(7)
  }
}

// The most days from one to the next.
pub fn Occasion.longest_round(self) -> Int {
  if self is :before_end(_) { 31 } else { 35 }
}

// It's 0 on the occasion itself.
pub fn Occasion.days_before(self, day: Day) -> Int {
  date = days.date(day)
  first = day - date.day + 1
  due = @within(first, time.days_in_month(date.year, date.month))
  if due <= day { return day - due }

  previous = if date.month == 1 { 31 } else { time.days_in_month(date.year, date.month - 1) }
  day - @within(first - previous, previous)
}

// The length of the latest round that has ended by this day.
pub fn Occasion.round_until(self, day: Day) -> Int { @days_before(day - @days_before(day) - 1) + 1 }

pub fn Occasion.falls_in(self, interval: Interval) -> Bool {
  @days_before(interval.to) < interval.days()
}

fn occasions_on(day: Day) -> List<Occasion> {
  date = days.date(day)
  left = time.days_in_month(date.year, date.month) - date.day
  var found = List<Occasion>()
  if date.day <= 28 { found.push(:weekday(day.floor_mod(7), (date.day - 1) / 7)) }
  if left < 7 {
    found += [:before_end(left), :last_weekday(day.floor_mod(7))]
  }

  found
}

// A job goes by its gains if those stand out, since its cleanup may only be what follows them.
pub fn sightings(intervals: [Interval]) -> List<Sighting> {
  if span(intervals) + 1 < 2 * shortest_month { return [] }
  ordinary = ranked(intervals.map(interval => interval.per_day()), percent: 50)
  gains = intervals.map(interval => F64(interval.bytes) - ordinary * F64(interval.days()))
  needed = rounds_needed(intervals)
  by_gains = sightings_by(intervals, gains, needed)
  if by_gains.is_empty() {
    sightings_by(intervals, gains.map(gain => -gain), needed)
  } else {
    by_gains
  }
}

fn sightings_by(intervals: [Interval], changes: [F64], needed: Int) -> List<Sighting> {
  // The very largest may be a one-time jump.
  typical = changes.sorted_by(change => -change).get(1) else return []
  events = runs(changes.map(change => change > 0.0 and likeness * change >= typical))
    .map(run => intervals[run[0]])

  candidates = events.last_items(2).flat_map(event => {
    List.filled_by(event.days(), back => occasions_on(event.to - back)).flat_map(all => all)
  })

  var found = List<Sighting>()
  for occasion in Set.of(candidates) {
    kept = events.filter(event => occasion.falls_in(event))

    // If nights were missed, two have to have been seen as long after it, or any day would fit.
    delays = Set.of(kept.map(event => occasion.days_before(event.to)))
    if kept.size < needed or delays.size == kept.size { continue }
    skipped = List.filled_by(intervals.size, at => at).count(at => {
      changes[at] <= 0.0 and intervals[at].days() == 1 and occasion.falls_in(intervals[at])
    })

    // One round in four may go wrong, but a stray that keeps to the weekday shows a count of weeks.
    strays = events.filter(event => not occasion.falls_in(event))
    if 3 * (skipped + strays.size) > kept.size { continue }
    dates = kept.map(event => event.to - occasion.days_before(event.to))
    if strays.any(stray => (stray.to - dates[0]).floor_mod(7) < stray.days()) { continue }

    is_four_weekly = dates.all(date => (date - dates[0]) % 28 == 0)
    found.push(Sighting {
      occasion,
      is_certain: kept.size >= min_recurrences and not is_four_weekly,
    })
  }

  found
}
