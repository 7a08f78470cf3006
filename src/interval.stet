// What patterns are found in: a folder's changes from each night on which it was read to the next.
import ./days { Day }

// The change between two nights on which a folder was read.
pub data Interval { from: Day, to: Day, bytes: Int } where from < to

pub fn Interval.days(self) -> Int { @to - @from }

pub fn Interval.per_day(self) -> F64 { F64(@bytes) / F64(@days()) }

pub fn span(intervals: [Interval]) -> Int { intervals.sum(interval => interval.days()) }

// Whether a fair part of what's gained is lost again, and much of what's lost comes back.
pub fn rises_and_falls(intervals: [Interval]) -> Bool {
  gained = intervals.sum(interval => max(interval.bytes, 0))
  lost = intervals.sum(interval => max(-interval.bytes, 0))
  lost > gained / 10 and gained > lost / 2
}
