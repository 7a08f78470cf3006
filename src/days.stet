// Days are counted from 1970, and are only turned into dates to be shown.
import time

pub type Day = time.DayNumber

pub fn date(day: Day) -> time.Date { time.Date.from_day_number(day) }
