// How a folder's nights repeat. A day's phase is its place in a round, and days with the same phase
// are expected to be alike. What sets a calendar job apart is kept here, so that other modules
// only ask whether a rhythm has long rounds.
import ./amounts { whole_bytes }
import ./calendar { Occasion, shortest_month }
import ./days { Day }
import ./interval { Interval, span }
import ./statistics { median_toward }

pub type Rhythm =
  // A round takes this many days.
  | fixed(Int)
  // A round is a month, and the phase is the date. It doesn't say on which date a job runs.
  | by_date
  // A round begins when a monthly job runs, on a day that moves about, such as the first Sunday.
  // The phase is the days since then, so some rounds are long, and reach phases that the others
  // don't.
  | by_occasion(Occasion)

// The rhythm of a folder whose nights are all alike.
pub const nightly = Rhythm.fixed(1)

pub const longest_rhythm = 42

// The most days in a round.
pub fn Rhythm.length(self) -> Int {
  match self {
    :fixed(length) => length
    :by_date => 31
    :by_occasion(occasion) => occasion.longest_round()
  }
}

pub fn Rhythm.shortest_length(self) -> Int {
  if self is :fixed(length) { length } else { shortest_month }
}

pub fn Rhythm.phase(self, day: Day) -> Int {
  match self {
    :fixed(length) => day.floor_mod(length)
    :by_date => days.date(day).day - 1
    :by_occasion(occasion) => occasion.days_before(day)
  }
}

// If so, a folder fills further in some rounds just because they're longer.
pub fn Rhythm.has_long_rounds(self) -> Bool { self is :by_occasion(_) }

// Whether only a long round reaches this phase.
pub fn Rhythm.is_overtime(self, phase: Int) -> Bool {
  @has_long_rounds() and phase >= shortest_month
}

// Whether the rhythm says that its job ran in this interval.
fn Rhythm.is_due_in(self, interval: Interval) -> Bool {
  self is :by_occasion(occasion) and occasion.falls_in(interval)
}

// Returns the median change for each phase. If nights were missed, nobody knows on which of them a
// change came, so such an interval is only used for a phase that has nothing better.
pub fn Rhythm.usual_changes(self, intervals: [Interval]) -> List<F64> {
  var exact = List.filled(@length(), List<F64>()), spread = copy exact
  for interval in intervals {
    edit samples = if interval.days() == 1 { exact } else { spread }

    // But a job's change is put down to its own day, if that's known.
    if @is_due_in(interval) {
      samples[0].push(F64(interval.bytes))
      continue
    }

    for day in interval.from + 1..=interval.to { samples[@phase(day)].push(interval.per_day()) }
  }

  overall = median_toward(0.0, intervals.map(interval => interval.per_day()))
  List.filled_by(@length(), phase => {
    median_toward(overall, if exact[phase].is_empty() { spread[phase] } else { exact[phase] })
  })
}

// A cleanup frees more after a long round. Returns the intervals as if no round had been long.
pub fn Rhythm.with_even_rounds(self, intervals: [Interval]) -> List<Interval> {
  :by_occasion(occasion) = self else return copy intervals
  usual = @usual_changes(intervals)

  // What a whole round gains is growth, which no cleanup frees.
  cleanups = List.filled_by(intervals.size, at => at).filter(at => @is_due_in(intervals[at]))
  growth = median_toward(0.0, List.filled_by(cleanups.size - 1, at => {
    round = intervals[cleanups[at] + 1..cleanups[at + 1] + 1]
    F64(round.sum(interval => interval.bytes)) / F64(span(round))
  }))

  intervals.map(interval => {
    if usual[0] >= 0.0 or not @is_due_in(interval) { return interval }
    extra = usual[shortest_month..occasion.round_until(interval.to)].sum(gain => gain - growth)
    Interval { ..interval, bytes: interval.bytes + whole_bytes(extra) }
  })
}
