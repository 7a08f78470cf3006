// Finds what a folder does on an ordinary night, and the one-time jumps that stand out from that.
import ./calendar
import ./evidence {
  beyond_noise, is_alike, likeness, min_recurrences, nights_to_slow_down, nights_to_speed_up,
  rounds_needed,
}
import ./interval { Interval, span }
import ./rhythm { Rhythm, longest_rhythm, nightly }
import ./statistics { ranked, runs }

pub data Routine {
  rhythm: Rhythm,
  surprises: List<F64>,  // How far each interval is from what's usual for its days.
  is_jump: List<Bool>,
  // If the latest intervals all gained far more than usual, the first of them.
  surge_from: Int? = none,
}

// Tries every rhythm that has had time to repeat. To be believed, one has to leave under half the
// surprises that the best shorter one does, since a weekly folder also repeats every two weeks.
pub fn find(intervals: [Interval]) -> Routine {
  plain = routine_with(nightly, intervals)
  repeats = rounds_needed(intervals)
  var best = copy plain, bar = 0.5
  for rhythm in List.filled_by(longest_rhythm - 1, at => Rhythm.fixed(at + 2)) + [Rhythm.by_date] {
    if span(intervals) + 1 < repeats * rhythm.length() { continue }
    candidate = routine_with(rhythm, intervals)
    if candidate.misses_clears(intervals) { continue }
    share = candidate.share_unexplained(plain, intervals) else continue

    // A rhythm that's nearly right can get a good share by passing off its misses as jumps.
    explains_jumps = share < 0.5 and 3.0 * candidate.misfit() < best.misfit()
    if explains_jumps or (share < bar and candidate.misfit() <= best.misfit()) {
      best = candidate
      bar = share / 2.0
    }
  }

  for sighting in calendar.sightings(intervals) {
    if not sighting.is_certain { continue }
    candidate = routine_with(:by_occasion(sighting.occasion), intervals)
    if candidate.misfit() < best.misfit() { best = candidate }
  }

  best.settle_jumps(intervals)
  best
}

// Returns the routine of each monthly job that the intervals may also be the work of.
pub fn other_calendar_jobs(intervals: [Interval], usual: Routine) -> List<Routine> {
  calendar.sightings(intervals).filter_map(sighting => {
    if usual.rhythm == :by_occasion(sighting.occasion) { return none }
    var job = routine_with(:by_occasion(sighting.occasion), intervals)
    job.settle_jumps(intervals)
    job
  })
}

fn Routine.settle_jumps(edit self, intervals: [Interval]) {
  for at in @deletions_by_hand(intervals) { @is_jump[at] = true }
  @note_surge(intervals)
}

// The bytes that the routine doesn't explain.
pub fn Routine.misfit(self) -> F64 { @surprises.sum(surprise => surprise.abs()) }

// What each interval would have been if it were usual.
fn Routine.expected(self, intervals: [Interval]) -> List<F64> {
  List.filled_by(intervals.size, at => F64(intervals[at].bytes) - @surprises[at])
}

// Compares this routine's surprises with the plain one's. A phase that was seen once fits whatever
// happened, so it's no evidence, and one interval of every other phase is discounted too.
fn Routine.share_unexplained(self, plain: Routine, intervals: [Interval]) -> F64? {
  // Among quiet nights any miss is a jump, but a near miss is still evidence.
  evidence = List
    .filled_by(intervals.size, at => at)
    .filter(at => not @is_jump[at] or 2.0 * @surprises[at].abs() < plain.surprises[at].abs())
  var left = 0.0, whole = 0.0, count = 0, phases = 0
  for _, group in evidence.group_by(at => @rhythm.phase(intervals[at].to)) {
    if group.size < 2 { continue }
    left += group.sum(at => @surprises[at].abs())
    whole += group.sum(at => plain.surprises[at].abs())
    count += group.size
    phases += 1
  }

  if whole == 0.0 { return none }
  left / whole * F64(count) / F64(count - phases)
}

// Among so many rhythms, one may fit most of a few irregular cleanups by chance. So only one
// cleanup in every four rounds may come when it isn't expected.
fn Routine.misses_clears(self, intervals: [Interval]) -> Bool {
  deepest = ranked(@expected(intervals), percent: 0)
  strays = @surprises.count(surprise => 2.0 * deepest < surprise < deepest / 2.0)
  4 * strays * @rhythm.length() > span(intervals)
}

fn routine_with(rhythm: Rhythm, intervals: [Interval]) -> Routine {
  if intervals.is_empty() { return Routine { rhythm, surprises: [], is_jump: [] } }
  evened = rhythm.with_even_rounds(intervals)
  usual = rhythm.usual_changes(evened)
  surprises = evened.map(interval => {
    var surprise = F64(interval.bytes)
    for day in interval.from + 1..=interval.to { surprise -= usual[rhythm.phase(day)] }
    surprise.round()
  })

  // A jump is far beyond the noise, and is several nights' worth of ordinary change.
  noise = ranked(surprises.map(surprise => surprise.abs()), percent: 75)
  ordinary = ranked(intervals.map(interval => interval.per_day().abs()), percent: 50)
  threshold = max(beyond_noise * noise, 3.0 * ordinary)
  is_jump =
    surprises.map(surprise => surprise.abs() > threshold and is_one_time(surprise, surprises))
  Routine { rhythm, surprises, is_jump }
}

// Nights in a row are one event, as when a large copy takes days, unless it may still be going on.
fn is_one_time(surprise: F64, surprises: [F64]) -> Bool {
  alike = surprises.map(other => is_alike(other, surprise))
  is_ongoing =
    alike.count(is_so => is_so) >= min_recurrences and alike.last_items(min_recurrences).has(true)
  runs(alike).size < min_recurrences and not is_ongoing
}

// Someone who makes room before a trip won't go on doing so while they're away, however often
// they've done it. So a drop that isn't usual is one-time, unless it's the work of a job.
fn Routine.deletions_by_hand(self, intervals: [Interval]) -> List<Int> {
  rises = @surprises.filter(surprise => surprise >= 0.0)
  if rises.is_empty() { return [] }

  // A drop that's no deeper than the usual cleanup may be that cleanup come early.
  expected = @expected(intervals)
  threshold = max(beyond_noise * ranked(rises, percent: 75), -ranked(expected, percent: 0))
  is_drop = List.filled_by(intervals.size, at => {
    intervals[at].bytes < 0 and expected[at] >= 0.0 and -@surprises[at] > threshold
  })

  runs(is_drop)
    .filter(run => run.size < nights_to_slow_down)
    .flat_map(run => run)
    .filter(at => not @undoes_gain(at) and not @keeps_being_cleared(intervals, @surprises[at]))
}

// If the gain isn't a jump, then neither is the drop, or the two would add up to growth.
fn Routine.undoes_gain(self, drop_at: Int) -> Bool {
  List.filled_by(drop_at, at => at).any(at => {
    not @is_jump[at] and is_alike(@surprises[at], -@surprises[drop_at])
  })
}

// Whether there have been several drops like this one, and the folder has filled up between them.
fn Routine.keeps_being_cleared(self, intervals: [Interval], drop: F64) -> Bool {
  drops = runs(@surprises.map(surprise => is_alike(surprise, drop)))
  if drops.size < min_recurrences { return false }

  // It takes a week to believe that the usual growth is being cleared, unless it always has been.
  is_settled =
    intervals.size - drops[1][0] >= nights_to_slow_down or drops[0][0] <= drops[2][0] - drops[0][0]
  usual_pace = @expected(intervals).sum() / F64(span(intervals))
  var filled = 0.0, cleared = 0.0
  for at in drops[0][drops[0].size - 1] + 1..=drops[drops.size - 1][0] {
    change = @surprises[at] + if is_settled { usual_pace * F64(intervals[at].days()) } else { 0.0 }
    if is_alike(@surprises[at], drop) { cleared -= change } else { filled += change }
  }

  filled >= cleared / 2.0
}

// Returns the first of the latest intervals, if they all gained far more than any ordinary one
// before. One surge may follow on another, and the last is the one that counts.
fn Routine.find_surge(self, intervals: [Interval]) -> Int? {
  var fastest = 0.0, found: Int? = none
  for from in 0..=intervals.size - nights_to_speed_up {
    if from >= min_recurrences
        and intervals[from..].all(interval => interval.per_day() > likeness * fastest) {
      found = from
    }

    if not @is_jump[from] { fastest = max(fastest, intervals[from].per_day()) }
  }

  found
}

// A folder that's running away seldom gains the same on each night, so its nights needn't be alike.
// A jump among them only stays one if it dwarfs the rest.
fn Routine.note_surge(edit self, intervals: [Interval]) {
  from = @find_surge(intervals) else return
  @surge_from = from
  typical = ranked(intervals[from..].map(interval => interval.per_day()), percent: 50)
  for at in from..intervals.size {
    @is_jump[at] = @is_jump[at] and intervals[at].per_day() > likeness * likeness * typical
  }
}
