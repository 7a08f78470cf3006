// Days are counted from 1970. They're turned into dates to be shown, and to follow monthly jobs.
import time

pub type Day = time.DayNumber

pub fn date(day: Day) -> time.Date { time.Date.from_day_number(day) }

pub fn later(one: Day?, other: Day?) -> Day? {
  if (one, other) is (some(first), some(second)) { max(first, second) } else { one else other }
}
