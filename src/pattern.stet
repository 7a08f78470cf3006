// Splits a folder's history into steady growth, a fill-and-clear cycle and one-time jumps, and
// carries the first two into the future.
import ./amounts { whole_bytes }
import ./days { Day }
import ./evidence { min_recurrences }
import ./interval { Interval, rises_and_falls, span }
import ./onset
import ./pace { PaceChange }
import ./rhythm { Rhythm, longest_rhythm, nightly }
import ./routine { Routine }
import ./statistics { ranked, runs }

// One interval's change, by its kind.
pub data Split { day: Day, steady: Int, cycle: Int, jump: Int }

pub data Pattern {
  splits: List<Split>,
  rate: F64,                   // The bytes that it now gains in a day, on average.
  rate_since: Day?,            // If the rate has changed, when it did.
  swing: F64?,                 // If it has a cycle, the distance from trough to peak.
  stalled_since: Day? = none,  // If it used to be cleared and no longer is, when it last was.

  // A cycle whose rhythm is nightly is cleared at no regular time.
  rhythm: Rhythm,

  // For each phase, the highest recent level apart from growth, relative to that on `last_day`.
  crests: List<F64>,
  last_day: Day,

  // Other readings of the same nights that may yet prove right. The forecast is never below them.
  floors: List<Course> = [],
  fill_rate: F64 = 0.0,  // The bytes that it has gained in a day, on average, between cleanups.
}

// The part of a pattern that carries it into the future.
pub data Course { rate: F64, rhythm: Rhythm, crests: List<F64> }

pub spec fn Split.bytes(self) -> Int { @steady + @cycle + @jump }

// All that it changed by in the intervals that ended after this day.
pub spec fn Pattern.change_after(self, day: Day) -> Int {
  @splits.filter(split => split.day > day).sum(split => split.bytes())
}

// Each interval is split into parts that add up to it.
pub spec fn Pattern.divides(self, intervals: [Interval]) -> Bool {
  @splits.size == intervals.size and every at, interval in intervals {
    @splits[at].day == interval.to and @splits[at].bytes() == interval.bytes
  }
}

data Level { day: Day, bytes: F64 }

// How far above its last known size the folder may be on a later day.
pub fn Pattern.rise(self, day: Day) -> F64 { @rise_after(@last_day, day) }

// The same, apart from what it's taken to have gained or lost unseen by `start`.
pub fn Pattern.rise_after(self, start: Day, day: Day) -> F64 {
  var highest = @course().rise_after(@last_day, start, day)
  for floor in @floors {
    highest = max(highest, floor.rise_after(@last_day, start, day))
  }

  highest
}

pub fn Pattern.is_cleared_irregularly(self) -> Bool { @swing is not none and @rhythm == nightly }

// If it has a cycle, how far above its trough it was on `last_day`.
pub fn Pattern.held(self) -> Int {
  claim result >= 0

  swing = @swing else return 0
  max(whole_bytes(swing - ranked(@crests, percent: 100)), 0)
}

// As it would go on if it were never cleared again.
pub fn Pattern.uncleared(self) -> Pattern {
  Pattern { ..self, rate: @fill_rate, swing: none, rhythm: nightly, crests: [0.0], floors: [] }
}

fn Pattern.course(self) -> Course { Course { rate: @rate, rhythm: @rhythm, crests: @crests } }

fn Course.rise_after(self, last_seen: Day, start: Day, day: Day) -> F64 {
  rise = @rate * F64(day - max(start, last_seen)) + @crests[@rhythm.phase(day)]

  // With no rhythm it may peak on any day, so its peak can't be taken to have come already.
  if start <= last_seen or @rhythm == nightly { return rise }
  rise - @crests[@rhythm.phase(start)]
}

// How far it rises in the time that it takes for any cycle to come round.
fn Pattern.peak(self) -> F64 {
  ranked(List.filled_by(longest_rhythm, ahead => @rise(@last_day + 1 + ahead)), percent: 100)
}

// Forecasts the higher of the two on each day, and is described as the one that peaks higher.
fn Pattern.or_worse(take self, other: Pattern) -> Pattern {
  claim identical(result.splits, old @splits)

  (worse, better) = if other.peak() > @peak() { (other, self) } else { (self, other) }
  Pattern { ..worse, splits: @splits, floors: worse.floors + better.floors + [better.course()] }
}

// Takes a cycle to be this many bytes ahead of or behind its usual round, and to get back to it.
// It can't be emptier than its trough, so any further fall is something else, and for good.
fn Pattern.displace(edit self, bytes: F64) {
  claim identical(@splits, old @splits)

  swing = @swing else return
  offset = max(bytes, ranked(@crests, percent: 100) - swing)
  for edit crest in @crests { crest -= offset }
}

// The bytes that it lost in jumps, if there were too many of those for chance.
pub fn Pattern.often_deleted(self) -> Int {
  drops = @splits.filter(found => found.jump < 0)
  if drops.size >= min_recurrences { -drops.sum(found => found.jump) } else { 0 }
}

// The intervals have to follow on from each other. Each layer allows for one more way in which the
// nights may be read, and forecasts the worse:
// - `fit_one_routine` takes them all to follow the usual routine.
// - `fit_with_overdue_cleanup` allows that its cleanups may have stopped.
// - `fit_with_calendar_jobs` allows that it may really go by the calendar.
// - This one allows that a job may have begun lately.
pub fn fit(intervals: [Interval]) -> Pattern {
  require intervals.size > 0
  claim result.divides(intervals)

  usual = routine.find(intervals)
  var pattern = fit_with_calendar_jobs(intervals, usual)
  for start in onset.candidates(intervals, usual) {
    job = fit_new_job(intervals, start) else continue
    pattern = if job.peak() > pattern.peak() {
      job.or_worse(pattern)
    } else {
      pattern.or_worse(job)
    }
  }

  pattern.fill_rate = fill_rate(intervals)
  pattern
}

// Any drop counts as a cleanup here, since one that comes soon after the last is a small one.
fn fill_rate(intervals: [Interval]) -> F64 {
  // If it was never again idle for as long as it was at first, it hadn't begun yet.
  idle = runs(intervals.map(interval => interval.bytes == 0))
  is_late = intervals[0].bytes == 0 and idle[1..].all(spell => spell.size < idle[0].size)
  fills =
    intervals[if is_late { idle[0].size } else { 0 }..].filter(interval => interval.bytes >= 0)
  if fills.is_empty() { return 0.0 }
  F64(fills.sum(interval => interval.bytes)) / F64(span(fills))
}

// A job that began lately is judged as if the history began with it, if it then has a rhythm.
fn fit_new_job(intervals: [Interval], start: Int) -> Pattern? {
  claim if result is some(found) { found.divides(intervals) }

  (before, since) = (intervals[..start], intervals[start..])
  usual = routine.find(since)
  if usual.rhythm == nightly { return none }
  var job = fit_with_calendar_jobs(since, usual)
  if job.swing is none and job.rate <= 0.0 { return none }  // It only deletes.
  job.splits = fit_one_routine(before, routine.find(before)).splits + job.splits
  job.rate_since = job.rate_since else since[0].from
  job
}

// A few rounds can't show whether a job goes by the calendar, so it's expected either way.
fn fit_with_calendar_jobs(intervals: [Interval], usual: Routine) -> Pattern {
  claim result.divides(intervals)

  var pattern = fit_with_overdue_cleanup(intervals, usual)
  for job in routine.other_calendar_jobs(intervals, usual) {
    pattern = pattern.or_worse(fit_one_routine(intervals, job))
  }

  pattern
}

// If a cleanup is overdue, the nights since the last one are judged apart from those before it.
fn fit_with_overdue_cleanup(intervals: [Interval], usual: Routine) -> Pattern {
  claim result.divides(intervals)

  stall = find_stall(intervals, usual) else return fit_one_routine(intervals, usual)
  (before, since) = (intervals[..stall.at], intervals[stall.at..])
  var earlier = fit_one_routine(before, routine.find(before)), pattern = fit(since)
  pattern.splits = earlier.splits + pattern.splits
  pattern.mark_stalled(since, stall.cleared)

  // Until a few rounds have passed, the job's past says more about it than the nights since.
  waited = span(since)
  swing = earlier.swing else return pattern
  if waited >= min_recurrences * stall.round { return pattern }
  held = levels_of(since, _ => -earlier.rate)

  // If it hasn't stayed full since the cleanup was due, it has only missed a run or been late.
  due = since[0].from + min(stall.round, waited)
  if held.any(level => level.day >= due and level.bytes < swing / 2.0) {
    earlier.displace(held[held.size - 1].bytes)
    earlier.last_day = pattern.last_day
    return pattern.or_worse(earlier)
  }

  fills = without_clears(intervals, stall.cleared)
  var piling_up = fit_one_routine(fills, routine.find(fills))
  piling_up.mark_stalled(since, stall.cleared)
  pattern.or_worse(piling_up)
}

// Takes the intervals since the last usual cleanup, and the bytes that it freed.
fn Pattern.mark_stalled(edit self, since: [Interval], cleared: Int) {
  claim identical(@splits, old @splits)

  @rate_since = @rate_since else since[0].from
  @stalled_since = if @swing is none and @rate > 0.0 { last_cleanup(since, cleared) } else { none }
}

// A drop counts as a cleanup too if it frees a third of what a known one did.
fn is_like_cleanup(freed: Int, cleared: Int) -> Bool { 3 * freed >= cleared }

// A drop that's forecast as one-time was still a cleanup, if it was like the usual one or took half
// of what had built up.
fn last_cleanup(since: [Interval], cleared: Int) -> Day {
  var day = since[0].from, held = 0
  for interval in since {
    freed = -interval.bytes
    if freed > 0 and (is_like_cleanup(freed, cleared) or 2 * freed >= held) {
      day = interval.to
      held = 0
    } else {
      held += interval.bytes
    }
  }

  day
}

// The intervals as they'd have been with no cleanup, whose nights are taken to be like the
// quietest.
fn without_clears(intervals: [Interval], cleared: Int) -> List<Interval> {
  quietest = intervals.map(interval => interval.bytes).filter(bytes => bytes >= 0).min() else 0
  intervals.map(interval => if is_like_cleanup(-interval.bytes, cleared) {
    Interval { ..interval, bytes: quietest }
  } else {
    interval
  })
}

// A cleanup that's overdue.
data Stall {
  at: Int,       // The position of the first interval after the last cleanup.
  round: Int,    // The most days that there used to be between two.
  cleared: Int,  // The bytes that the last one freed.
}

fn find_stall(intervals: [Interval], usual: Routine) -> Stall? {
  if not rises_and_falls(without(intervals, at => jump_at(usual, at))) { return none }

  // A cleanup that was missed looks like a jump up, so only jumps down are taken out.
  actual = without(intervals, at => min(jump_at(usual, at), 0))
  clears = find_clears(actual, usual.rhythm)
  last = try clears.last()
  waited = span(intervals[last + 1..])
  cleared = -actual[last].bytes
  is_missed = usual.rhythm != nightly
    and waited >= usual.rhythm.shortest_length()
    and usual.surprises[last + 1..].any(surprise => 0.5 <= surprise / F64(cleared) <= 2.5)
  if is_missed {
    return Stall { at: last + 1, round: usual.rhythm.length(), cleared }
  }

  // A cleanup that has no rhythm, or has been missed as often as not, is no surprise on any night.
  gaps =
    List.filled_by(clears.size - 1, at => intervals[clears[at + 1]].to - intervals[clears[at]].to)
  round = gaps.max() else panic("a cycle has several cleanups")

  // With a rhythm, one long wait only means that a night without a listing hid the cleanup.
  is_overdue = if usual.rhythm == nightly { 2 * waited > 3 * round } else { waited >= 2 * round }
  if is_overdue { Stall { at: last + 1, round, cleared } } else { none }
}

// Returns the position at which each large drop begins, or nothing if they're too few for a cycle.
fn find_clears(intervals: [Interval], rhythm: Rhythm) -> List<Int> {
  deepest = intervals.map(interval => interval.bytes).min() else return []
  is_drop =
    intervals.map(interval => interval.bytes < 0 and is_like_cleanup(-interval.bytes, -deepest))
  clears = List
    .filled_by(intervals.size, at => at)
    .filter(at => is_drop[at] and (at == 0 or not is_drop[at - 1]))
  needed = if rhythm == nightly { min_recurrences } else { 2 }
  if clears.size >= needed { clears } else { [] }
}

fn fit_one_routine(intervals: [Interval], usual: Routine) -> Pattern {
  claim result.divides(intervals)

  rhythm = usual.rhythm
  calm = without(intervals, at => jump_at(usual, at))
  clears = if rises_and_falls(calm) { find_clears(calm, rhythm) } else { [] }
  has_cycle = not clears.is_empty()
  pace_changes = pace.changes(intervals, usual)

  // These are as if it had always grown as it does now. A jump's night is left as a usual one.
  above_usual = pace.above_usual(intervals, usual, pace_changes)
  levels = levels_of(calm, at => {
    if usual.is_jump[at] { above_usual } else { pace_gained_after(intervals[at], pace_changes) }
  })

  rate = growth_rate(levels, rhythm, clears)

  is_irregular = has_cycle and rhythm == nightly
  recent_days = if is_irregular { span(intervals) + 1 } else { min_recurrences * rhythm.length() }

  recent = recent_without_growth(levels, rate, recent_days)
  highest = crests(recent, rhythm)
  swing = ranked(highest, percent: 100) - ranked(recent.map(level => level.bytes), percent: 0)

  var pattern = Pattern {
    splits: List.filled_by(intervals.size, at => {
      trend = (rate - pace_gained_after(intervals[at], pace_changes)) * F64(intervals[at].days())
      split(intervals[at], jump_at(usual, at), if has_cycle { whole_bytes(trend) } else { none })
    }),
    rate,
    rate_since: pace_changes.last()?.day,
    swing: if has_cycle { swing } else { none },
    rhythm,
    crests: highest,
    last_day: intervals[intervals.size - 1].to,
  }

  // A drop since the last cleanup may only be the next one come early.
  if clears.last() is some(last) {
    pattern.displace(F64(min(pattern.splits[last + 1..].sum(found => found.jump), 0)))
  }

  pattern
}

// `trend` is the growth beneath a cycle, or none if there's no cycle.
fn split(interval: Interval, jump: Int, trend: Int?) -> Split {
  claim result.steady + result.cycle + result.jump == interval.bytes and result.day == interval.to

  steady = trend else (interval.bytes - jump)
  Split { day: interval.to, steady, cycle: interval.bytes - jump - steady, jump }
}

fn without(intervals: [Interval], excess: fn(Int) -> Int) -> List<Interval> {
  List.filled_by(intervals.size, at => Interval {
    ..intervals[at],
    bytes: intervals[at].bytes - excess(at),
  })
}

fn jump_at(usual: Routine, at: Int) -> Int {
  if usual.is_jump[at] { whole_bytes(usual.surprises[at]) } else { 0 }
}

fn pace_gained_after(interval: Interval, pace_changes: [PaceChange]) -> F64 {
  pace_changes.filter(change => change.day >= interval.to).sum(change => change.extra)
}

// The level before each interval and after the last, if each had gained this much more a day.
fn levels_of(intervals: [Interval], extra: fn(Int) -> F64) -> List<Level> {
  var levels: List<Level> = [Level { day: intervals[0].from, bytes: 0.0 }], bytes = 0.0
  for at, interval in intervals {
    bytes += F64(interval.bytes) + extra(at) * F64(interval.days())
    levels.push(Level { day: interval.to, bytes })
  }

  levels
}

// Peaks may grow while troughs don't, and it's the peaks that fill a disk.
fn growth_rate(levels: [Level], rhythm: Rhythm, clears: [Int]) -> F64 {
  overall = slope_within_phases(levels, rhythm)
  var peaks = clears.map(at => comparable_peak(levels[..at + 1], rhythm))
  peaks.dedup_by(peak => peak.day)
  if peaks.size < min_recurrences { return overall }
  of_peaks = median_slope(peaks)

  // A few peaks that are close together can fall far faster than the folder ever has.
  if rhythm == nightly { return max(of_peaks, min(overall, 0.0)) }

  // A round that's cut short lowers both of those, but not the troughs.
  of_cleanups = max(of_peaks, median_slope(clears.map(at => levels[at + 1])))

  // A job with long rounds goes by its cleanups alone, as those mark the same point in each.
  if rhythm.has_long_rounds() { of_cleanups } else { max(overall, of_cleanups) }
}

// Takes the levels up to a cleanup. A round that's only longer than the others isn't growth.
fn comparable_peak(levels: [Level], rhythm: Rhythm) -> Level {
  levels.last_where(level => not rhythm.is_overtime(rhythm.phase(level.day)))
    else levels[levels.size - 1]
}

// Compares Mondays with Mondays, so that a cycle adds nothing wherever the history starts and ends.
fn slope_within_phases(levels: [Level], rhythm: Rhythm) -> F64 {
  var gained = 0.0, elapsed = 0
  for _, alike in levels.group_by(level => rhythm.phase(level.day)) {
    gained += alike[alike.size - 1].bytes - alike[0].bytes
    elapsed += alike[alike.size - 1].day - alike[0].day
  }

  gained / F64(elapsed)
}

fn median_slope(levels: [Level]) -> F64 {
  var slopes = List<F64>()
  for at, later in levels {
    for earlier in levels[..at] {
      slopes.push((later.bytes - earlier.bytes) / F64(later.day - earlier.day))
    }
  }

  ranked(slopes, percent: 50)
}

// Returns the latest levels, as they'd be if they came again today, relative to today's.
fn recent_without_growth(levels: [Level], rate: F64, recent_days: Int) -> List<Level> {
  last = levels[levels.size - 1]
  levels.filter(level => last.day - level.day < recent_days).map(level => {
    Level { day: level.day, bytes: level.bytes + rate * F64(last.day - level.day) - last.bytes }
  })
}

// A phase that hasn't been seen lately is taken to be as high as any, unless it's overtime.
fn crests(recent: [Level], rhythm: Rhythm) -> List<F64> {
  by_phase = recent.group_by(level => rhythm.phase(level.day))
  var found = List<F64>()
  for phase in 0..rhythm.length() {
    seen = by_phase.get(phase).map(alike => highest_of(alike))
    crest = if rhythm.is_overtime(phase) {
      overtime_crest(found, seen)
    } else {
      seen else highest_of(recent)
    }

    found.push(crest)
  }

  found
}

fn highest_of(levels: [Level]) -> F64 { ranked(levels.map(level => level.bytes), percent: 100) }

// Returns the crest that follows the `earlier` ones. Long rounds are few, and the last may have
// been cut short. So the next is taken to go on filling as it did in the weeks before.
fn overtime_crest(earlier: [F64], seen: F64?) -> F64 {
  phase = earlier.size
  weekly = min(earlier[phase - 7] - earlier[phase - 14], earlier[phase - 14] - earlier[phase - 21])
  max(earlier[phase - 7] + weekly, seen else earlier[phase - 1])
}
