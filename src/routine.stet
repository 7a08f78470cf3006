// Finds what a folder does on an ordinary night, and the one-time jumps that stand out from that.
import ./amounts { whole_bytes }
import ./calendar { Occasion }
import ./days { Day }
import ./statistics { median_toward, ranked, runs }

// The change between two nights on which a folder was read.
pub data Step { from: Day, to: Day, bytes: Int } where from < to

pub fn Step.days(self) -> Int { @to - @from }

pub fn Step.per_day(self) -> F64 { F64(@bytes) / F64(@days()) }

pub fn span(steps: [Step]) -> Int { steps.sum(step => step.days()) }

// Whether a fair part of what's gained is lost again, and much of what's lost comes back.
pub fn rises_and_falls(steps: [Step]) -> Bool {
  gained = steps.sum(step => max(step.bytes, 0))
  lost = steps.sum(step => max(-step.bytes, 0))
  lost > gained / 10 and gained > lost / 2
}

pub type Rhythm = fixed(Int) | monthly | on(Occasion)

pub const shortest_month = 28

// The rhythm of a folder whose nights are all alike.
pub const nightly = Rhythm.fixed(1)

pub fn Rhythm.length(self) -> Int {
  match self {
    :fixed(length) => length
    :monthly => 31
    :on(occasion) => occasion.longest_round()
  }
}

pub fn Rhythm.shortest_length(self) -> Int {
  if self is :fixed(length) { length } else { shortest_month }
}

pub fn Rhythm.phase(self, day: Day) -> Int {
  match self {
    :fixed(length) => day.floor_mod(length)
    :monthly => days.date(day).day - 1
    :on(occasion) => occasion.days_before(day)
  }
}

pub data Routine {
  rhythm: Rhythm,
  surprises: List<F64>,  // How far each step is from what's usual for its days.
  is_jump: List<Bool>,
  // If the latest steps all gained far more than usual, the first of them.
  surge_from: Int? = none,
}

pub const longest_rhythm = 42

// Something that has happened this often isn't a one-time event.
pub const min_recurrences = 3

// Surprises are alike if neither is more than this many times the other.
pub const likeness = 3.0

// A jump is this many times the noise.
pub const beyond_noise = 5.0

// Good news takes longer to be believed than bad.
pub const nights_to_speed_up = 3
pub const nights_to_slow_down = 7

// Tries every rhythm that has had time to repeat. To be believed, one has to leave under half the
// surprises that the best shorter one does, since a weekly folder also repeats every two weeks.
pub fn find(steps: [Step]) -> Routine {
  plain = routine_with(nightly, steps)

  // Two equal gains may be chance, but filling and clearing twice alike hardly is.
  repeats = if rises_and_falls(steps) { 2 } else { min_recurrences }
  var best = copy plain, bar = 0.5
  for rhythm in List.filled_by(longest_rhythm - 1, at => Rhythm.fixed(at + 2)) + [Rhythm.monthly] {
    if span(steps) + 1 < repeats * rhythm.length() { continue }
    candidate = routine_with(rhythm, steps)
    if candidate.misses_clears(steps) { continue }
    share = candidate.share_unexplained(plain, steps) else continue

    // A rhythm that's nearly right can get a good share by passing off its misses as jumps.
    explains_jumps = share < 0.5 and 3.0 * candidate.misfit() < best.misfit()
    if explains_jumps or (share < bar and candidate.misfit() <= best.misfit()) {
      best = candidate
      bar = share / 2.0
    }
  }

  for sighting in calendar.sightings(steps) {
    if not sighting.is_certain { continue }
    candidate = routine_with(:on(sighting.occasion), steps)
    if candidate.misfit() < best.misfit() { best = candidate }
  }

  best.settle_jumps(steps)
  best
}

// Returns the routine of each monthly job that the steps may also be the work of.
pub fn rivals(steps: [Step], usual: Routine) -> List<Routine> {
  calendar.sightings(steps).filter_map(sighting => {
    if usual.rhythm == :on(sighting.occasion) { return none }
    var rival = routine_with(:on(sighting.occasion), steps)
    rival.settle_jumps(steps)
    rival
  })
}

fn Routine.settle_jumps(edit self, steps: [Step]) {
  for at in @deletions_by_hand(steps) { @is_jump[at] = true }
  @note_surge(steps)
}

// The bytes that the routine doesn't explain.
pub fn Routine.misfit(self) -> F64 { @surprises.sum(surprise => surprise.abs()) }

// What each step would have been if it were usual.
fn Routine.expected(self, steps: [Step]) -> List<F64> {
  List.filled_by(steps.size, at => F64(steps[at].bytes) - @surprises[at])
}

// Compares this routine's surprises with the plain one's. A phase that was seen once fits whatever
// happened, so it's no evidence, and one step of every other phase is discounted too.
fn Routine.share_unexplained(self, plain: Routine, steps: [Step]) -> F64? {
  // Among quiet nights any miss is a jump, but a near miss is still evidence.
  evidence = List
    .filled_by(steps.size, at => at)
    .filter(at => not @is_jump[at] or 2.0 * @surprises[at].abs() < plain.surprises[at].abs())
  var left = 0.0, whole = 0.0, count = 0, phases = 0
  for _, group in evidence.group_by(at => @rhythm.phase(steps[at].to)) {
    if group.size < 2 { continue }
    left += group.sum(at => @surprises[at].abs())
    whole += group.sum(at => plain.surprises[at].abs())
    count += group.size
    phases += 1
  }

  if whole == 0.0 { return none }
  left / whole * F64(count) / F64(count - phases)
}

// Among so many rhythms, one may fit most of a few irregular cleanups by chance. So only one
// cleanup in every four rounds may come when it isn't expected.
fn Routine.misses_clears(self, steps: [Step]) -> Bool {
  deepest = ranked(@expected(steps), percent: 0)
  strays = @surprises.count(surprise => 2.0 * deepest < surprise < deepest / 2.0)
  4 * strays * @rhythm.length() > span(steps)
}

fn routine_with(rhythm: Rhythm, steps: [Step]) -> Routine {
  if steps.is_empty() { return Routine { rhythm, surprises: [], is_jump: [] } }
  evened: List<Step> = if rhythm is :on(occasion) {
    with_even_rounds(occasion, steps)
  } else {
    copy steps
  }

  usual = usual_changes(rhythm, evened)
  surprises = evened.map(step => {
    var surprise = F64(step.bytes)
    for day in step.from + 1..=step.to { surprise -= usual[rhythm.phase(day)] }
    surprise.round()
  })

  // A jump is far beyond the noise, and is several nights' worth of ordinary change.
  noise = ranked(surprises.map(surprise => surprise.abs()), percent: 75)
  ordinary = ranked(steps.map(step => step.per_day().abs()), percent: 50)
  threshold = max(beyond_noise * noise, 3.0 * ordinary)
  is_jump =
    surprises.map(surprise => surprise.abs() > threshold and is_one_time(surprise, surprises))
  Routine { rhythm, surprises, is_jump }
}

// A cleanup frees more after a longer round. Returns the steps with each as if after four weeks.
fn with_even_rounds(occasion: Occasion, steps: [Step]) -> List<Step> {
  usual = usual_changes(:on(occasion), steps)

  // What a whole round gains is growth, which no cleanup frees.
  cleanups = List.filled_by(steps.size, at => at).filter(at => occasion.falls_in(steps[at]))
  growth = median_toward(0.0, List.filled_by(cleanups.size - 1, at => {
    round = steps[cleanups[at] + 1..cleanups[at + 1] + 1]
    F64(round.sum(step => step.bytes)) / F64(span(round))
  }))

  steps.map(step => {
    if usual[0] >= 0.0 or not occasion.falls_in(step) { return step }
    extra = usual[shortest_month..occasion.round_until(step.to)].sum(gain => gain - growth)
    Step { ..step, bytes: step.bytes + whole_bytes(extra) }
  })
}

// Returns the median change for each phase. If nights were missed, nobody knows on which of them a
// change came, so such a step is only used for a phase that has nothing better.
fn usual_changes(rhythm: Rhythm, steps: [Step]) -> List<F64> {
  var exact = List.filled(rhythm.length(), List<F64>()), spread = copy exact
  for step in steps {
    edit samples = if step.days() == 1 { exact } else { spread }

    // But a monthly job's change is put down to its own day.
    if rhythm is :on(occasion) and occasion.falls_in(step) {
      samples[0].push(F64(step.bytes))
      continue
    }

    for day in step.from + 1..=step.to { samples[rhythm.phase(day)].push(step.per_day()) }
  }

  overall = median_toward(0.0, steps.map(step => step.per_day()))
  List.filled_by(rhythm.length(), phase => {
    median_toward(overall, if exact[phase].is_empty() { spread[phase] } else { exact[phase] })
  })
}

// Nights in a row are one event, as when a large copy takes days, unless it may still be going on.
fn is_one_time(surprise: F64, surprises: [F64]) -> Bool {
  alike = surprises.map(other => is_alike(other, surprise))
  is_ongoing =
    alike.count(is_so => is_so) >= min_recurrences and alike.last_items(min_recurrences).has(true)
  runs(alike).size < min_recurrences and not is_ongoing
}

pub fn is_alike(one: F64, other: F64) -> Bool { 1.0 / likeness <= one / other <= likeness }

// Someone who makes room before a trip won't go on doing so while they're away, however often
// they've done it. So a drop that isn't usual is one-time, unless it's the work of a job.
fn Routine.deletions_by_hand(self, steps: [Step]) -> List<Int> {
  rises = @surprises.filter(surprise => surprise >= 0.0)
  if rises.is_empty() { return [] }

  // A drop that's no deeper than the usual cleanup may be that cleanup come early.
  expected = @expected(steps)
  threshold = max(beyond_noise * ranked(rises, percent: 75), -ranked(expected, percent: 0))
  is_drop = List.filled_by(steps.size, at => {
    steps[at].bytes < 0 and expected[at] >= 0.0 and -@surprises[at] > threshold
  })

  runs(is_drop)
    .filter(run => run.size < nights_to_slow_down)
    .flat_map(run => run)
    .filter(at => not @undoes_gain(at) and not @keeps_being_cleared(steps, @surprises[at]))
}

// If the gain isn't a jump, then neither is the drop, or the two would add up to growth.
fn Routine.undoes_gain(self, drop_at: Int) -> Bool {
  List.filled_by(drop_at, at => at).any(at => {
    not @is_jump[at] and is_alike(@surprises[at], -@surprises[drop_at])
  })
}

// Whether there have been several drops like this one, and the folder has filled up between them.
fn Routine.keeps_being_cleared(self, steps: [Step], drop: F64) -> Bool {
  drops = runs(@surprises.map(surprise => is_alike(surprise, drop)))
  if drops.size < min_recurrences { return false }

  // It takes a week to believe that the usual growth is being cleared, unless it always has been.
  is_settled =
    steps.size - drops[1][0] >= nights_to_slow_down or drops[0][0] <= drops[2][0] - drops[0][0]
  usual_pace = @expected(steps).sum() / F64(span(steps))
  var filled = 0.0, cleared = 0.0
  for at in drops[0][drops[0].size - 1] + 1..=drops[drops.size - 1][0] {
    change = @surprises[at] + if is_settled { usual_pace * F64(steps[at].days()) } else { 0.0 }
    if is_alike(@surprises[at], drop) { cleared -= change } else { filled += change }
  }

  filled >= cleared / 2.0
}

// Returns the first of the latest steps, if they all gained far more than any ordinary one before.
// One surge may follow on another, and the last is the one that counts.
fn Routine.find_surge(self, steps: [Step]) -> Int? {
  var fastest = 0.0, found: Int? = none
  for from in 0..=steps.size - nights_to_speed_up {
    if from >= min_recurrences and steps[from..].all(step => step.per_day() > likeness * fastest) {
      found = from
    }

    if not @is_jump[from] { fastest = max(fastest, steps[from].per_day()) }
  }

  found
}

// A folder that's running away seldom gains the same on each night, so its nights needn't be alike.
// A jump among them only stays one if it dwarfs the rest.
fn Routine.note_surge(edit self, steps: [Step]) {
  from = @find_surge(steps) else return
  @surge_from = from
  typical = ranked(steps[from..].map(step => step.per_day()), percent: 50)
  for at in from..steps.size {
    @is_jump[at] = @is_jump[at] and steps[at].per_day() > likeness * likeness * typical
  }
}
